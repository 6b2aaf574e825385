// Where the observer stands, and what can be seen from there.
import json { Json }
import ./obstacles { Obstacles }
import ./patches { Patch }
import ./sky { Direction, Position, degrees_per_hour }
import ./spans { Minute }

pub type Latitude = F64 where -90.0 <= it <= 90.0, "Enter a latitude from -90 to 90."
pub type Longitude = F64 where -180.0 <= it <= 180.0, "Enter a longitude from -180 to 180."
pub type Horizon = Int where 0 <= it <= 60, "Enter a height from 0 to 60 degrees."

// Nautical twilight begins at 12°, and by then there's no hope of a faint comet.
pub type SunDepth = Int where 12 <= it <= 18, "Enter a depth from 12 to 18 degrees."

pub data Observatory {
  latitude: Latitude,
  longitude: Longitude,
  // The least height of the skyline, all round.
  horizon: Horizon,
  // How far below the true horizon the Sun has to be.
  sun_depth: SunDepth,
  obstacles: Obstacles = [],
}

// Old settings leave the obstacles out, but a null in their place is damage.
pub Observatory is Json { null_is_none = false }

fn Observatory.hour_angle(self, position: Position, time: Minute) -> F64 {
  sky.signed(sky.sidereal_angle(time, @longitude) - position.ra)
}

pub fn Observatory.direction(self, position: Position, time: Minute) -> Direction {
  hour_angle = @hour_angle(position, time)
  Direction {
    altitude: sky.altitude(hour_angle, position.dec, @latitude),
    azimuth: sky.azimuth(hour_angle, position.dec, @latitude),
  }
}

pub fn Observatory.sun_altitude(self, time: Minute) -> F64 {
  sun = sky.sun(time)
  sky.altitude(@hour_angle(sun, time), sun.dec, @latitude)
}

// The altitude of the lowest point of a patch that's up. That point is on its north or south edge,
// as far from the meridian as the patch reaches.
pub fn Observatory.lowest_altitude(self, patch: Patch, time: Minute) -> F64 {
  farthest = min(@hour_angle(patch.center(), time).abs() + degrees_per_hour / 2.0, 180.0)
  min(
    sky.altitude(farthest, patch.point(0.5, 0.0).dec, @latitude),
    sky.altitude(farthest, patch.point(0.5, 1.0).dec, @latitude),
  )
}

pub fn Observatory.is_dark(self, time: Minute) -> Bool { @sun_altitude(time) <= -F64(@sun_depth) }

// Whether all of the patch has cleared the horizon.
pub fn Observatory.is_up(self, patch: Patch, time: Minute) -> Bool {
  @lowest_altitude(patch, time) > F64(@horizon)
}

pub fn Observatory.is_rising(self, patch: Patch, time: Minute) -> Bool {
  @hour_angle(patch.center(), time) < 0.0
}
