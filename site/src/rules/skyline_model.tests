// A slow, plain account of how far a patch is from an obstacle. It works the other way round from
// the real one: it walks the obstacle's edges, and measures from each point to the patch.
import ./observatory { Observatory }
import ./obstacles { Obstacle }
import ./patches { Patch }
import ./sky { Direction, Position }
import ./spans { Minute }

const steps_per_degree = 5

pub fn is_between_sides(obstacle: Obstacle, azimuth: F64) -> Bool {
  (from, to) = (F64(obstacle.from), F64(obstacle.to))
  if from < to { from <= azimuth <= to } else { from <= azimuth or azimuth <= to }
}

pub fn is_inside(obstacle: Obstacle, direction: Direction) -> Bool {
  direction.altitude <= F64(obstacle.height) and is_between_sides(obstacle, direction.azimuth)
}

// Within half a degree or so of an edge, a picture may go either way.
pub fn is_near_edge(obstacle: Obstacle, direction: Direction) -> Bool {
  (direction.altitude - F64(obstacle.height)).abs() < 0.5
    or [obstacle.from, obstacle.to].any(side => {
      sky.signed(direction.azimuth - F64(side)).abs() * sky.cos(direction.altitude) < 0.5
    })
}

// The sides and the top, among the stars.
fn edges(place: Observatory, obstacle: Obstacle, time: Minute) -> List<Position> {
  var points = List<Direction>()
  for step in 0..=360 * steps_per_degree {
    angle = F64(step) / F64(steps_per_degree)
    if is_between_sides(obstacle, angle) {
      points.push(Direction { altitude: F64(obstacle.height), azimuth: angle })
    }

    if angle <= F64(obstacle.height) {
      points.push(Direction { altitude: angle, azimuth: F64(obstacle.from) })
      points.push(Direction { altitude: angle, azimuth: F64(obstacle.to) })
    }
  }

  points.map(point => {
    up = sky.sin(point.altitude)
    north = sky.cos(point.altitude) * sky.cos(point.azimuth)
    east = sky.cos(point.altitude) * sky.sin(point.azimuth)
    to_pole = up * sky.sin(place.latitude) + north * sky.cos(place.latitude)
    to_equator = up * sky.cos(place.latitude) - north * sky.sin(place.latitude)
    Position {
      ra: sky.sidereal_angle(time, place.longitude) + east.atan2(to_equator).to_degrees(),
      dec: sky.arcsin(to_pole),
    }
  })
}

// It's the distance to a true point of the patch, and next to the least one if that's small.
fn distance(point: Position, patch: Patch) -> F64 {
  middle = patch.center()
  nearest = Position {
    ra: middle.ra + sky.signed(point.ra - middle.ra).clamp(-7.5, 7.5),
    dec: point.dec.clamp(middle.dec - 5.0, middle.dec + 5.0),
  }

  // From just beyond a pole, the nearest point is the pole itself.
  [
    nearest,
    Position { ..nearest, dec: middle.dec - 5.0 },
    Position { ..nearest, dec: middle.dec + 5.0 },
  ]
      .map(other => sky.separation(point, other))
      .min()
    else panic("there are three")
}

// The patches, which have to be up, each with its angle from the obstacle, or 2° if it's further.
pub fn clearances(
  place: Observatory,
  obstacle: Obstacle,
  among: [Patch],
  time: Minute,
) -> List<(Patch, F64)> {
  outline = edges(place, obstacle, time)
  among.map(patch => {
    middle = patch.center()
    var least = if is_inside(obstacle, place.direction(middle, time)) { 0.0 } else { 2.0 }
    for point in outline {
      if least == 0.0 { break }
      if (point.dec - middle.dec).abs() < 7.0 { least = min(least, distance(point, patch)) }
    }

    (patch, least)
  })
}
