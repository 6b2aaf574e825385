import ../rules/skyline_model
import ./filling { Filling }

test "an obstacle covers just the sky that it hides, even from behind the observer" (
  obstacle: Obstacle,
  facing: u16,
) {
  set_time_limit(2m)

  camera = Camera.facing(Direction { altitude: each(20.0, 90.0), azimuth: F64(facing) / 7.0 })
  drawn = Filling(camera.silhouette(obstacle))
  for altitude in 2..90 by 12 {
    for azimuth in 0..360 by 15 {
      direction = Direction { altitude: F64(altitude), azimuth: F64(azimuth) }
      at = camera.locate(direction)
      if not (0.0 < at.x < width and 0.0 < at.y) { continue }
      if skyline_model.is_near_edge(obstacle, direction) { continue }
      expect drawn.covers(at) == skyline_model.is_inside(obstacle, direction)
    }
  }
}
