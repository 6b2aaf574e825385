// The ridges, roofs and masts that stand above the observer's horizon.
import json { Json }
import unicode
import ./sky { Direction }

pub const most = 36

// Bearings run from true north through east.
pub type Bearing = Int where 0 <= it <= 360, "Enter a bearing in whole degrees, from 0 to 360."
pub type Height = Int where 1 <= it <= 90, "Enter a height in whole degrees, from 1 to 90."

// It hides all from the ground up to its height, clockwise from one bearing to the other.
pub data Obstacle is Json { name: Text, from: Bearing, to: Bearing, height: Height }
  where from % 360 != to % 360

pub type Obstacles = List<Obstacle> where it.size <= most

pub fn Obstacle.width(self) -> Int { (@to - @from).floor_mod(360) }

// How far round a bearing is from the nearer side, or 0 if it's between the two.
fn Obstacle.degrees_aside(self, azimuth: F64) -> F64 {
  half_width = F64(@width()) / 2.0
  max(sky.signed(azimuth - F64(@from) - half_width).abs() - half_width, 0.0)
}

pub fn Obstacle.hides(self, direction: Direction) -> Bool {
  direction.altitude <= F64(@height) and @degrees_aside(direction.azimuth) == 0.0
}

// The angle on the sky to its nearest point, from a direction that's above the ground.
pub fn Obstacle.distance_to(self, direction: Direction) -> F64 {
  aside = @degrees_aside(direction.azimuth)
  if aside == 0.0 { return max(direction.altitude - F64(@height), 0.0) }

  // These are the direction's parts in the upright plane through that point.
  up = sky.sin(direction.altitude)
  along = sky.cos(direction.altitude) * sky.cos(aside)
  nearest = min(up.atan2(along).to_degrees(), F64(@height))
  sky.arccos(up * sky.sin(nearest) + along * sky.cos(nearest))
}

// A point for each degree of the way round it and back to the start, cut off at the height `foot`.
pub fn Obstacle.outline(self, foot: Int) -> List<Direction> {
  var points = List<(Int, Int)>()
  for up in foot..@height { points.push((up, 0)) }
  for round in 0..@width() { points.push((@height, round)) }
  for down in reverse foot..=@height { points.push((down, @width())) }
  for round in reverse 0..@width() { points.push((foot, round)) }

  // A point on the ground itself could be one that a picture has no single place for.
  points.map(((up, round)) => Direction {
    altitude: max(F64(up), 0.1),
    azimuth: F64(@from + round),
  })
}

// An obstacle as it's being typed. A number is none while its field is empty or invalid.
pub data Entry {
  key id: Int,
  name: Text = "",
  from: Bearing? = none,
  to: Bearing? = none,
  height: Height? = none,
}

pub table Mistake | advice: Str {
  no_bearing      | "Give both bearings, in whole degrees from 0 to 360."
  no_width        | "The two bearings can't point the same way."
  no_height       | "Give the height, in whole degrees from 1 to 90."
}

pub fn entries_for(obstacles: [Obstacle]) -> List<Entry> {
  List.filled_by(obstacles.size, id => {
    kept = obstacles[id]
    Entry { id, name: kept.name, from: kept.from, to: kept.to, height: kept.height }
  })
}

pub fn Entry.to_obstacle(self) -> Obstacle {
  claim succeeds
    == (@from is some(from)
      and @to is some(to)
      and @height is not none
      and (to - from).abs() is not (0 | 360))
  claim if succeeds {
    @from == result.from and @to == result.to and @height == result.height
  }

  (some(from), some(to)) = (@from, @to) else fail Mistake.no_bearing
  if from % 360 == to % 360 { fail Mistake.no_width }
  height = @height else fail Mistake.no_height
  name = unicode.trim(@name)
  Obstacle { name: if name.is_empty() { "Obstacle" } else { name }, from, to, height }
}

pub fn Entry.mistake(self) -> Mistake? {
  _ = @to_obstacle() catch mistake { return mistake }
  none
}

// It's none if any entry has a mistake, since to leave that one out would uncover hidden sky.
pub fn from_entries(entries: [Entry]) -> Obstacles? {
  claim if result is some(found) {
    found.size == entries.size and every i, entry in entries {
      entry.from == found[i].from and entry.to == found[i].to and entry.height == found[i].height
    }
  }

  var found = List<Obstacle>()
  for entry in entries {
    found.push(entry.to_obstacle() catch _ { return none })
  }

  Obstacles.of(found)
}
