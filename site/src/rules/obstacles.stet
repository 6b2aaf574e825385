// The ridges, roofs and masts that stand above the observer's horizon.
import json { Json }

pub const most = 36

// Bearings run from true north through east.
pub type Bearing = Int where 0 <= it <= 360, "Enter a bearing in whole degrees, from 0 to 360."
pub type Height = Int where 1 <= it <= 90, "Enter a height in whole degrees, from 1 to 90."

// It hides all from the ground up to its height, clockwise from one bearing to the other.
pub data Obstacle is Json { name: Text, from: Bearing, to: Bearing, height: Height }
  where from % 360 != to % 360

pub type Obstacles = List<Obstacle> where it.size <= most
