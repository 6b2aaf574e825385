// When each morning's darkness ends, and which patches are coming out of the twilight.
import ./observatory { Observatory }
import ./patches { Patch }
import ./sky
import ./spans { Minute, minutes_per_day }

const minutes_per_degree = 4.0
const half_a_day = minutes_per_day / 2

// A patch counts as new for this many mornings, and is announced this many ahead.
pub const emerging_days = 14

pub data Morning {
  // When the Sun is lowest.
  midnight: Minute,
  // The last dark minute. A summer night far from the equator may have none.
  dawn: Minute?,
}

// The morning that follows whichever midnight is nearest to `time`.
pub fn Morning.new(place: Observatory, time: Minute) -> Morning {
  // Starting from mean midnight gives the very same answer at any time of the night.
  ahead_of_utc = minutes_to_turn(place.longitude)
  day = (time + ahead_of_utc + half_a_day).floor_div(minutes_per_day)
  mean = day * minutes_per_day - ahead_of_utc
  past_lowest = sky.signed(sky.sidereal_angle(mean, place.longitude) - sky.sun(mean).ra - 180.0)
  midnight = mean - minutes_to_turn(past_lowest)
  Morning { midnight, dawn: last_dark_minute(place, midnight) }
}

// The first morning that isn't over.
pub fn Morning.next(place: Observatory, now: Minute) -> Morning {
  nearest = Morning(place, now)
  if now < nearest.end() { nearest } else { nearest.plus_days(place, 1) }
}

pub fn Morning.plus_days(self, place: Observatory, days: Int) -> Morning {
  Morning(place, @midnight + days * minutes_per_day)
}

fn minutes_to_turn(angle: F64) -> Int { (angle * minutes_per_degree).round().to_int_clamped() }

// The Sun climbs from midnight to noon, so dawn can be found by halving. In a polar night, the
// morning ends at noon.
fn last_dark_minute(place: Observatory, midnight: Minute) -> Minute? {
  if not place.is_dark(midnight) { return none }
  var dark = midnight, light = midnight + half_a_day
  while light - dark > 1 {
    middle = dark + (light - dark) / 2
    if place.is_dark(middle) { dark = middle } else { light = middle }
  }

  dark
}

pub fn Morning.end(self) -> Minute { @dawn else @midnight }

// `in_days` counts to the patch's first morning, so it's 0 or less once the patch is out.
pub data Emergence { patch: Patch, in_days: Int }

pub fn Emergence.is_out(self) -> Bool { @in_days <= 0 }

// The patches that have lately come within reach in the east, or soon will, from the earliest to
// the latest. To be within reach, a patch has to be up `minutes_needed` before dawn.
pub fn emergences(place: Observatory, morning: Morning, minutes_needed: Int) -> List<Emergence> {
  last_chances = List.filled_by(2 * emerging_days + 1, index => {
    morning.plus_days(place, index - emerging_days).dawn.map(dawn => dawn - minutes_needed)
  })

  found = patches.all.filter_map(patch => emergence(place, patch, last_chances))
  found.sorted_by(emerged => emerged.in_days)
}

// `last_chances` has a time for each morning, with this morning's in the middle.
fn emergence(place: Observatory, patch: Patch, last_chances: [Minute?]) -> Emergence? {
  counts = List.filled_by(2 * emerging_days, index => index + 1 - emerging_days)
  arrivals = counts.filter(in_days => {
    index = in_days + emerging_days
    rises_into_reach(place, patch, last_chances[index - 1], last_chances[index])
  })

  Emergence { patch, in_days: try (arrivals.last_where(it => it <= 0) else arrivals.first()) }
}

// When dawn comes much earlier each day, it uncovers sky in the west, which is hardly new.
fn rises_into_reach(
  place: Observatory,
  patch: Patch,
  day_before: Minute?,
  last_chance: Minute?,
) -> Bool {
  time = last_chance else return false
  if not place.is_rising(patch, time) or not place.is_up(patch, time) { return false }
  not (day_before is some(earlier) and place.is_up(patch, earlier))
}
