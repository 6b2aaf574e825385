// The grid. A patch is one hour of right ascension wide and ten degrees of declination tall.
import json { Json }
import ./sky { Position, degrees_per_hour }

pub const hour_count = 24
pub const band_count = 18
pub const degrees_per_band = 10

// No point of a patch is further than this from its middle.
pub const radius = degrees_per_hour.hypot(F64(degrees_per_band)) / 2.0

pub type Hour = Int where 0 <= it < hour_count

// Bands are numbered from the south pole.
pub type Band = Int where 0 <= it < band_count

pub data Patch is Json { hour: Hour, band: Band }

pub const all: List<Patch> = List.filled_by(hour_count * band_count, index => Patch {
  hour: index / band_count,
  band: index % band_count,
})

// The hour may be any number, since the sky goes round.
pub fn at(hour: Int, band: Band) -> Patch { Patch { hour: hour.floor_mod(hour_count), band } }

pub fn hour_of(ra: F64) -> Int { (ra / degrees_per_hour).floor().to_int_clamped() }

pub fn Patch.south_edge(self) -> Int { @band * degrees_per_band - 90 }

// A point in the patch, by how far it is to the east and to the north, each from 0 to 1.
pub fn Patch.point(self, east: F64, north: F64) -> Position {
  Position {
    ra: (F64(@hour) + east) * degrees_per_hour,
    dec: F64(@south_edge()) + north * F64(degrees_per_band),
  }
}

pub fn Patch.center(self) -> Position { @point(0.5, 0.5) }

// A patch is named for the corner where both of its coordinates are least, as in "17h +20°".
pub fn Patch.name(self) -> Text { "{@hour}h {declination_text(@south_edge())}" }

pub fn declination_text(degrees: Int) -> Text {
  if degrees < 0 { "−{-degrees}°" } else if degrees > 0 { "+{degrees}°" } else { "0°" }
}

// The patches whose names begin this way, as far as a keyboard can spell them. So "17 -2" finds
// 17h −20°. The hour has to be whole.
pub fn matching(typed: Str) -> List<Patch> {
  var plain = typed.lower_ascii().replace("−", "-").replace("-", " -")
  for mark in ["h", "°", "+"] { plain = plain.replace(mark, " ") }
  words = plain.words().list()
  hour = words.first() else return all
  declination = words[1..].join("")
  all.filter(it => hour.to_int() == it.hour and "{it.south_edge()}".starts_with(declination))
}

// Patches shrink toward the poles, so counting them would overstate how much sky they cover.
pub fn Patch.share_of_sky(self) -> F64 {
  (sky.sin(@point(0.0, 1.0).dec) - sky.sin(@point(0.0, 0.0).dec)) / 2.0 / F64(hour_count)
}
