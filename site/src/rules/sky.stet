// Where the Sun, the Moon and the stars are. Every angle is in degrees, right ascension included.
// The Sun and the Moon follow the Astronomical Almanac's low-precision formulas.
import ./spans { Minute, minutes_per_day }

pub const degrees_per_hour = 15.0

const obliquity = 23.436

// The formulas count days from noon on 1 January 2000.
const epoch = 15_778_800.0

// A place among the stars, by its right ascension and declination.
pub data Position { ra: F64, dec: F64 }

// Where to point. The azimuth runs from north through east.
pub data Direction { altitude: F64, azimuth: F64 }

pub fn sin(angle: F64) -> F64 { angle.floor_mod(360.0).to_radians().sin() }
pub fn cos(angle: F64) -> F64 { angle.floor_mod(360.0).to_radians().cos() }

// Rounding can take a sine a hair past 1, which has no angle.
pub fn arcsin(sine: F64) -> F64 { sine.clamp(-1.0, 1.0).asin().to_degrees() }
pub fn arccos(cosine: F64) -> F64 { 90.0 - arcsin(cosine) }

// The same angle, from -180 up to 180.
pub fn signed(angle: F64) -> F64 { (angle + 180.0).floor_mod(360.0) - 180.0 }

fn days_from_epoch(time: Minute) -> F64 { (F64(time) - epoch) / F64(minutes_per_day) }

// The right ascension that's crossing the meridian.
pub fn sidereal_angle(time: Minute, longitude: F64) -> F64 {
  (280.46061837 + 360.98564736629 * days_from_epoch(time) + longitude).floor_mod(360.0)
}

pub fn from_ecliptic(longitude: F64, latitude: F64) -> Position {
  x = cos(latitude) * cos(longitude)
  y = cos(latitude) * sin(longitude) * cos(obliquity) - sin(latitude) * sin(obliquity)
  z = cos(latitude) * sin(longitude) * sin(obliquity) + sin(latitude) * cos(obliquity)
  Position { ra: y.atan2(x).to_degrees().floor_mod(360.0), dec: arcsin(z) }
}

pub fn sun(time: Minute) -> Position {
  days = days_from_epoch(time)
  anomaly = 357.528 + 0.9856003 * days
  from_ecliptic(280.46 + 0.9856474 * days + 1.915 * sin(anomaly) + 0.02 * sin(2.0 * anomaly), 0.0)
}

pub fn moon(time: Minute) -> Position {
  centuries = days_from_epoch(time) / 36_525.0
  longitude = 218.32
    + 481_267.881 * centuries
    + 6.29 * sin(135.0 + 477_198.87 * centuries)
    - 1.27 * sin(259.3 - 413_335.36 * centuries)
    + 0.66 * sin(235.7 + 890_534.22 * centuries)
    + 0.21 * sin(269.9 + 954_397.74 * centuries)
    - 0.19 * sin(357.5 + 35_999.05 * centuries)
  latitude = 5.13 * sin(93.3 + 483_202.02 * centuries)
    + 0.28 * sin(228.2 + 960_400.89 * centuries)
    - 0.28 * sin(318.3 + 6_003.15 * centuries)
  from_ecliptic(longitude, latitude)
}

// How much of the Moon's face is lit, from 0 to 1.
pub fn moon_phase(time: Minute) -> F64 { (1.0 - cos(separation(sun(time), moon(time)))) / 2.0 }

pub fn separation(a: Position, b: Position) -> F64 {
  arccos(sin(a.dec) * sin(b.dec) + cos(a.dec) * cos(b.dec) * cos(a.ra - b.ra))
}

// The hour angle is how far west of the meridian something has turned.
pub fn altitude(hour_angle: F64, dec: F64, latitude: F64) -> F64 {
  arcsin(sin(latitude) * sin(dec) + cos(latitude) * cos(dec) * cos(hour_angle))
}

pub fn azimuth(hour_angle: F64, dec: F64, latitude: F64) -> F64 {
  east = -cos(dec) * sin(hour_angle)
  north = cos(latitude) * sin(dec) - sin(latitude) * cos(dec) * cos(hour_angle)
  east.atan2(north).to_degrees().floor_mod(360.0)
}
