// Where the observer stands, and what can be seen from there.
import json { Json }
import ./obstacles { Obstacle, Obstacles }
import ./patches { Patch }
import ./sky { Direction, Position, degrees_per_hour }
import ./spans { Minute }

// A patch is never clear within the first of these angles of an obstacle, and never hidden beyond
// the second. The first is more than the sky turns in half a minute, so nothing slips behind an
// obstacle between one minute and the next.
const least_clearance = 0.2
const sure_clearance = 0.5

pub type Latitude = F64 where -90.0 <= it <= 90.0, "Enter a latitude from -90 to 90."
pub type Longitude = F64 where -180.0 <= it <= 180.0, "Enter a longitude from -180 to 180."
pub type Horizon = Int where 0 <= it <= 60, "Enter a height from 0 to 60 degrees."

// Nautical twilight begins at 12°, and by then there's no hope of a faint comet.
pub type SunDepth = Int where 12 <= it <= 18, "Enter a depth from 12 to 18 degrees."

pub data Observatory {
  latitude: Latitude,
  longitude: Longitude,
  // The least height of the skyline, all round.
  horizon: Horizon,
  // How far below the true horizon the Sun has to be.
  sun_depth: SunDepth,
  obstacles: Obstacles = [],
}

// Old settings leave the obstacles out, but a null in their place is damage.
pub Observatory is Json { null_is_none = false }

pub fn Observatory.hour_angle(self, position: Position, time: Minute) -> F64 {
  sky.signed(sky.sidereal_angle(time, @longitude) - position.ra)
}

pub fn Observatory.direction(self, position: Position, time: Minute) -> Direction {
  hour_angle = @hour_angle(position, time)
  Direction {
    altitude: sky.altitude(hour_angle, position.dec, @latitude),
    azimuth: sky.azimuth(hour_angle, position.dec, @latitude),
  }
}

// The formulas that turn the stars' sphere into the observer's also turn it back.
pub fn Observatory.position(self, direction: Direction, time: Minute) -> Position {
  hour_angle = sky.azimuth(direction.azimuth, direction.altitude, @latitude)
  Position {
    ra: (sky.sidereal_angle(time, @longitude) - hour_angle).floor_mod(360.0),
    dec: sky.altitude(direction.azimuth, direction.altitude, @latitude),
  }
}

pub fn Observatory.sun_altitude(self, time: Minute) -> F64 {
  sun = sky.sun(time)
  sky.altitude(@hour_angle(sun, time), sun.dec, @latitude)
}

// The altitude of the lowest point of a patch that's up. That point is on its north or south edge,
// as far from the meridian as the patch reaches.
pub fn Observatory.lowest_altitude(self, patch: Patch, time: Minute) -> F64 {
  farthest = min(@hour_angle(patch.center(), time).abs() + degrees_per_hour / 2.0, 180.0)
  min(
    sky.altitude(farthest, patch.point(0.5, 0.0).dec, @latitude),
    sky.altitude(farthest, patch.point(0.5, 1.0).dec, @latitude),
  )
}

pub fn Observatory.is_dark(self, time: Minute) -> Bool { @sun_altitude(time) <= -F64(@sun_depth) }

// Whether all of the patch has cleared the horizon.
pub fn Observatory.is_up(self, patch: Patch, time: Minute) -> Bool {
  @lowest_altitude(patch, time) > F64(@horizon)
}

// Whether the obstacle hides any part of a patch that's up.
pub fn Observatory.is_behind(self, obstacle: Obstacle, patch: Patch, time: Minute) -> Bool {
  @meets(obstacle, @piece(patch.center(), 1.0, time), time)
}

// Whether all of the patch is above the horizon, and no part is behind an obstacle.
pub fn Observatory.is_clear(self, patch: Patch, time: Minute) -> Bool {
  claim result
    == (@is_up(patch, time)
      and every obstacle in @obstacles { not @is_behind(obstacle, patch, time) })

  if not @is_up(patch, time) { return false }
  if @obstacles.is_empty() { return true }
  whole = @piece(patch.center(), 1.0, time)
  @obstacles.all(obstacle => not @meets(obstacle, whole, time))
}

// A part of a patch, whose sides are `scale` times as long as the patch's.
data Piece { middle: Position, scale: F64, direction: Direction }

fn Observatory.piece(self, middle: Position, scale: F64, time: Minute) -> Piece {
  Piece { middle, scale, direction: @direction(middle, time) }
}

// A mast can pass between any few points of a patch. So a piece is quartered until its middle is at
// the obstacle, or too far off for any of the piece to be. That takes five rounds at most.
fn Observatory.meets(self, obstacle: Obstacle, piece: Piece, time: Minute) -> Bool {
  reach = piece.scale * patches.radius + least_clearance

  // Most pieces are far above most obstacles, which is much quicker to tell.
  if piece.direction.altitude - F64(obstacle.height) > reach { return false }
  distance = obstacle.distance_to(piece.direction)
  if distance > reach { return false }
  if distance <= sure_clearance { return true }

  east = piece.scale * degrees_per_hour / 4.0
  north = piece.scale * F64(patches.degrees_per_band) / 4.0
  [(-east, -north), (east, -north), (-east, north), (east, north)].any(((ra, dec)) => {
    middle = Position { ra: piece.middle.ra + ra, dec: piece.middle.dec + dec }
    @meets(obstacle, @piece(middle, piece.scale / 2.0, time), time)
  })
}

pub fn Observatory.is_rising(self, patch: Patch, time: Minute) -> Bool {
  @hour_angle(patch.center(), time) < 0.0
}
