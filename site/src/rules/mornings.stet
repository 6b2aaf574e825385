// When each morning's darkness ends, and which patches are coming out of the twilight.
import ./observatory { Observatory }
import ./patches { Patch }
import ./sky
import ./spans { Minute, Span, minutes_per_day }

const minutes_per_degree = 4.0
const half_a_day = minutes_per_day / 2

// A patch counts as new for this many mornings, and is announced this many ahead.
pub const emerging_days = 14

// No patch's way up takes longer than this.
const days_per_year = 366

pub data Morning {
  // When the Sun is lowest.
  midnight: Minute,
  // The last dark minute. A summer night far from the equator may have none.
  dawn: Minute?,
}

// The morning that follows whichever midnight is nearest to `time`.
pub fn Morning.new(place: Observatory, time: Minute) -> Morning {
  // Starting from mean midnight gives the very same answer at any time of the night.
  ahead_of_utc = minutes_to_turn(place.longitude)
  day = (time + ahead_of_utc + half_a_day).floor_div(minutes_per_day)
  mean = day * minutes_per_day - ahead_of_utc
  past_lowest = sky.signed(sky.sidereal_angle(mean, place.longitude) - sky.sun(mean).ra - 180.0)
  midnight = mean - minutes_to_turn(past_lowest)
  Morning { midnight, dawn: last_dark_minute(place, midnight) }
}

// The first morning that isn't over.
pub fn Morning.next(place: Observatory, now: Minute) -> Morning {
  nearest = Morning(place, now)
  if now < nearest.end() { nearest } else { nearest.plus_days(place, 1) }
}

pub fn Morning.plus_days(self, place: Observatory, days: Int) -> Morning {
  Morning(place, @midnight + days * minutes_per_day)
}

fn minutes_to_turn(angle: F64) -> Int { (angle * minutes_per_degree).round().to_int_clamped() }

// The Sun climbs from midnight to noon, so dawn can be found by halving. In a polar night, the
// morning ends at noon.
fn last_dark_minute(place: Observatory, midnight: Minute) -> Minute? {
  if not place.is_dark(midnight) { return none }
  var dark = midnight, light = midnight + half_a_day
  while light - dark > 1 {
    middle = dark + (light - dark) / 2
    if place.is_dark(middle) { dark = middle } else { light = middle }
  }

  dark
}

pub fn Morning.end(self) -> Minute { @dawn else @midnight }

pub fn Morning.last_turn(self, minutes_each: Int) -> Span {
  Span { start: @end() - minutes_each, end: @end() }
}

// `in_days` counts to the patch's first morning, so it's 0 or less once the patch is out.
pub data Emergence { patch: Patch, in_days: Int }

pub fn Emergence.is_out(self) -> Bool { @in_days <= 0 }

// The patches that have lately come within reach in the east, or soon will, from the earliest to
// the latest.
//
// A patch may come and go, both within a turn and from one week to the next. So it has to be clear
// for the whole last turn, and only the first time on its way up counts.
pub fn emergences(place: Observatory, morning: Morning, minutes_each: Int) -> List<Emergence> {
  today = days_per_year + emerging_days
  days = List.filled_by(today + emerging_days + 1, index => morning.plus_days(place, index - today))
  oldest = today + 1 - emerging_days
  found = patches.all.filter_map(patch => {
    first = oldest + try days[oldest..].find_where(
      day => place.is_rising(patch, day.last_turn(minutes_each).start)
        and day.has_in_view(place, patch, minutes_each)
    )
    if was_in_view(place, patch, days[..first], minutes_each) { return none }
    Emergence { patch, in_days: first - today }
  })

  found.sorted_by(emerged => emerged.in_days)
}

// Whether a patch is clear for the whole last turn. Trying dawn first rules most out much sooner.
fn Morning.has_in_view(self, place: Observatory, patch: Patch, minutes_each: Int) -> Bool {
  if @dawn is none or not place.is_clear(patch, @end()) { return false }
  turn = @last_turn(minutes_each)
  for time in turn.start..turn.end {
    if not place.is_clear(patch, time) { return false }
  }

  true
}

// Whether a patch was in view on the latest of these mornings, or on any other of its way up.
fn was_in_view(place: Observatory, patch: Patch, earlier: [Morning], minutes_each: Int) -> Bool {
  // The way up began under the pole. The meridian is no sign of that, since a patch can slip back
  // across it when dawn comes much earlier each day.
  last_down = earlier.find_last_where(
    day => place.hour_angle(patch.center(), day.last_turn(minutes_each).start) > 90.0
  )
  way_up = earlier[min((last_down else -1) + 1, earlier.size - 1)..]
  way_up.last_where(day => day.has_in_view(place, patch, minutes_each)) is not none
}
