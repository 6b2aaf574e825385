// The ridges, roofs and masts that stand above the observer's horizon.
import json { Json }
import ./sky { Direction }

pub const most = 36

// Bearings run from true north through east.
pub type Bearing = Int where 0 <= it <= 360, "Enter a bearing in whole degrees, from 0 to 360."
pub type Height = Int where 1 <= it <= 90, "Enter a height in whole degrees, from 1 to 90."

// It hides all from the ground up to its height, clockwise from one bearing to the other.
pub data Obstacle is Json { name: Text, from: Bearing, to: Bearing, height: Height }
  where from % 360 != to % 360

pub type Obstacles = List<Obstacle> where it.size <= most

pub fn Obstacle.width(self) -> Int { (@to - @from).floor_mod(360) }

// How far round a bearing is from the nearer side, or 0 if it's between the two.
fn Obstacle.degrees_aside(self, azimuth: F64) -> F64 {
  half_width = F64(@width()) / 2.0
  max(sky.signed(azimuth - F64(@from) - half_width).abs() - half_width, 0.0)
}

// The angle on the sky to its nearest point, from a direction that's above the ground.
pub fn Obstacle.distance_to(self, direction: Direction) -> F64 {
  // These are the direction's parts in the upright plane through that point.
  up = sky.sin(direction.altitude)
  along = sky.cos(direction.altitude) * sky.cos(@degrees_aside(direction.azimuth))
  nearest = min(up.atan2(along).to_degrees(), F64(@height))
  sky.arccos(up * sky.sin(nearest) + along * sky.cos(nearest))
}
