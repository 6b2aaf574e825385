// Where things go in the view from the observing site. The projection is stereographic, which keeps
// the horizon straight and the constellations in shape.
import ../rules/obstacles { Obstacle }
import ../rules/sky { Direction }
import ./shapes { Point }

pub const width = 360.0
pub const height = 200.0
pub const ground = 180.0

pub data Camera { azimuth: F64, scale: F64 }

// It takes in more of the sky if that's needed to show a high target.
pub fn Camera.facing(target: Direction) -> Camera {
  top = max(target.altitude + 15.0, 55.0)
  Camera { azimuth: target.azimuth, scale: ground / (top / 2.0).to_radians().tan() }
}

// This is 1 straight ahead, and -1 straight behind.
fn Camera.forwardness(self, direction: Direction) -> F64 {
  sky.cos(direction.altitude) * sky.cos(direction.azimuth - @azimuth)
}

pub fn Camera.sees(self, direction: Direction) -> Bool { @forwardness(direction) > -0.5 }

pub fn Camera.locate(self, direction: Direction) -> Point {
  stretch = @scale / max(1.0 + @forwardness(direction), 1e-9)
  right = sky.cos(direction.altitude) * sky.sin(direction.azimuth - @azimuth)
  Point { x: width / 2.0 + stretch * right, y: ground - stretch * sky.sin(direction.altitude) }
}

// The outline of made-up hills, whose peaks just reach the observer's horizon.
pub fn Camera.hills(self, horizon: F64) -> List<Point> {
  ridge = List.filled_by(261, step => {
    azimuth = @azimuth + F64(step - 130)
    waves =
      0.2 * sky.sin(9.0 * azimuth) + 0.1 * sky.sin(23.0 * azimuth) + 0.03 * sky.sin(61.0 * azimuth)
    @locate(Direction { altitude: horizon - min(horizon, 8.0) * (0.33 + waves), azimuth })
  })

  ridge + [Point { x: 2.0 * width, y: height }, Point { x: -width, y: height }]
}

pub fn Camera.silhouette(self, obstacle: Obstacle) -> Text {
  shapes.outline(obstacle.outline(0).map(direction => @locate(direction)))
}

pub table Compass | label: Str {
  north           | "N"
  northeast       | "NE"
  east            | "E"
  southeast       | "SE"
  south           | "S"
  southwest       | "SW"
  west            | "W"
  northwest       | "NW"
}

pub fn Compass.nearest(azimuth: F64) -> Compass {
  Compass.all[(azimuth / 45.0).round().to_int_clamped().floor_mod(Compass.all.size)]
}

pub fn Compass.direction(self) -> Direction {
  Direction { altitude: 0.0, azimuth: F64(Int(self)) * 45.0 }
}

expect Compass.nearest(350.0) == :north and Compass.nearest(113.0) == :southeast

test "the target is always in the picture" {
  target = Direction { altitude: each(5.0, 40.0, 70.0, 90.0), azimuth: 75.0 }
  at = Camera.facing(target).locate(target)
  expect at.x == width / 2.0 and 20.0 < at.y < ground
}

test "facing east, the south is to the right" {
  expect Camera.facing(Compass.east.direction()).locate(Compass.southeast.direction()).x
    > width / 2.0
}
