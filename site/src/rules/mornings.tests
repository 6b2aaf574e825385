import ./fixtures { japan, kochi, kochi_with, ridge, utc }
import ./obstacles { Obstacle }

const tromso = Observatory { ..kochi, latitude: 69.65, longitude: 18.96 }

test "astronomical twilight begins in Tokyo at 05:20 on New Year's Day" {
  tokyo = Observatory { ..kochi, latitude: 35.66, longitude: 139.74, sun_depth: 18 }
  dawn = Morning(tokyo, japan("2027-01-01 00:00")).end()
  expect (dawn - japan("2027-01-01 05:20")).abs() <= 1
}

test "an arctic summer has no dawn, and nothing emerges" {
  morning = Morning(tromso, utc("2027-06-21 00:00"))
  expect morning.dawn is none
  expect emergences(tromso, morning, 10).is_empty()
}

test "a polar night's morning ends at noon" {
  morning = Morning(Observatory { ..kochi, latitude: 90.0 }, japan("2026-12-21 00:00"))
  expect morning.dawn == morning.midnight + 719
}

test "Antares comes back in January, and is old news by March" {
  antares = patches.at(16, 6)
  for (date, is_listed) in [("2026-12-01", false), ("2027-01-09", true), ("2027-03-02", false)] {
    found = emergences(kochi, Morning(kochi, japan("{date} 00:00")), 10)
    expect found.any(emerged => emerged.patch == antares) == is_listed
  }
}

test "a patch emerges in the east, on the first morning that it's up in time" {
  place = Observatory { ..kochi, latitude: each(33.56, -31.3, 0.0, 52.0) }
  morning = Morning(place, japan(each("2027-01-09 00:00", "2027-04-20 00:00")))
  found = emergences(place, morning, 10)
  expect not found.is_empty()
  for emerged in found {
    midnight = morning.midnight + emerged.in_days * 1440
    first = Morning(place, midnight).end() - 10
    expect -13 <= emerged.in_days <= 14
    expect place.is_up(emerged.patch, first)
    expect place.direction(emerged.patch.center(), first).azimuth < 180.0
    expect not place.is_up(emerged.patch, Morning(place, midnight - 1440).end() - 10)
  }
}

test "the next morning stays the same from one dawn until the next" {
  morning = Morning(kochi, japan("2027-03-02 00:00"))
  for now in ["03-01 06:00", "03-01 13:00", "03-01 23:59", "03-02 05:00"] {
    expect Morning.next(kochi, japan("2027-{now}")) == morning
  }

  expect Morning.next(kochi, morning.end()) == morning.plus_days(kochi, 1)
}

test "between the polar circles, midnight is when the Sun is lowest, and dawn is the last dark minute" (
  latitude: i8,
  longitude: i16,
  day: u16,
) {
  place = Observatory {
    ..kochi,
    latitude: F64(latitude % 67),
    longitude: F64(longitude % 181),
    sun_depth: each(12, 18),
  }

  morning = Morning(place, Int(day) * 1440)
  (lowest, limit) = (place.sun_altitude(morning.midnight), -F64(place.sun_depth))
  expect [-5, 5].all(minutes => lowest < place.sun_altitude(morning.midnight + minutes))
  expect (morning.dawn is none) == (lowest > limit)
  if morning.dawn is some(dawn) {
    expect place.sun_altitude(dawn) <= limit < place.sun_altitude(dawn + 1)
  }
}

// All of a patch at −50° clears the horizon for 3 minutes from Hamamatsu, and for 14 from a little
// further south. There it's up for the last turn of 10 April, and of no other morning.
test "a patch that skims the southern horizon needs a whole turn, and is still new a week later" {
  hamamatsu = Observatory { ..kochi, latitude: 34.71, longitude: 137.73 }
  further_south = Observatory { ..kochi, latitude: 34.6 }
  skimmer = patches.at(17, 4)
  for date in ["04-12", "04-19"] { expect days_to_emerge(skimmer, hamamatsu, date) is none }
  expect days_to_emerge(skimmer, further_south, "04-10") == 0
  expect days_to_emerge(skimmer, further_south, "04-17") == -7
}

test "an obstacle that's lower than the horizon changes neither list" {
  (latitude, date) = each((34.71, "2027-04-12"), (58.0, "2027-08-20"))
  level = Observatory { ..kochi, latitude }
  fenced = Observatory { ..level, obstacles: [Obstacle { ..ridge, height: 1 }] }
  morning = Morning(level, japan("{date} 00:00"))
  expect emergences(level, morning, 10) == emergences(fenced, morning, 10)
}

test "every patch that rises into reach is announced, and is then out for 14 mornings" {
  set_time_limit(2m)

  (latitude, horizon) = each((33.56, 6), (34.71, 5), (26.21, 3), (48.85, 0), (-34.93, 24))
  place = Observatory { ..kochi, latitude, horizon }
  start = Morning(place, japan(each("2027-03-15 00:00", "2027-09-15 00:00")))
  days = List.filled_by(42, day => start.plus_days(place, day))
  listed = days.map(morning => emergences(place, morning, 10))
  var count = 0
  for day in 14..28 {
    (before, first) = (days[day - 1].end() - 10, days[day].end() - 10)
    for patch in patches.all {
      if place.is_up(patch, before) or not place.is_up(patch, first) { continue }
      if not place.is_rising(patch, first) { continue }
      count += 1
      expect listed[day - 14..day].all(found => found.any(it => it.patch == patch))
      expect listed[day..day + 14].all(found => found.any(it => it.patch == patch and it.is_out()))
    }
  }

  expect count > 0
}

fn days_to_emerge(patch: Patch, place: Observatory, date: Str) -> Int? {
  found = emergences(place, Morning(place, japan("2027-{date} 00:00")), 10)
  found.first_where(emerged => emerged.patch == patch)?.in_days
}

test "a ridge puts off the patches that rise behind it, and no others" {
  place = kochi_with([ridge])
  expect days_to_emerge(patches.at(21, 11), place, "03-02") is none
  expect days_to_emerge(patches.at(21, 11), place, "03-28") is some(-3..=-1)
  expect days_to_emerge(patches.at(20, 12), place, "03-02") is some(-9..=-7)
  expect days_to_emerge(patches.at(20, 9), place, "03-02") == -8
  expect days_to_emerge(patches.at(21, 13), place, "03-02") is some(3..=6)
}

test "passing behind a hill doesn't make a patch new again, but rising behind it puts it off" {
  place = kochi_with([Obstacle { name: "Hill", from: 100, to: 130, height: 35 }])
  passing = patches.at(19, 10)
  expect days_to_emerge(passing, place, "01-26") == 0
  for (date, is_clear) in [("02-25", false), ("03-18", true)] {
    dawn = Morning(place, japan("2027-{date} 00:00")).end()
    expect place.is_clear(passing, dawn - 10) == is_clear
  }

  expect days_to_emerge(passing, place, each("03-10", "03-20")) is none
  expect days_to_emerge(patches.at(19, 9), place, "03-20") is some(8..=10)
}

// Follows a patch forward through the mornings, and gives the ones on which it came out.
fn first_mornings(place: Observatory, patch: Patch, days: [Morning], minutes: Int) -> List<Int> {
  var found = List<Int>(), was_clear = true, has_been_clear = true, last_angle = 0.0
  for day, morning in days {
    start = morning.end() - minutes
    angle = sky.signed(sky.sidereal_angle(start, place.longitude) - patch.center().ra)
    if angle < last_angle - 180.0 { has_been_clear = false }
    is_clear = morning.dawn is not none
      and List.filled_by(minutes + 1, i => start + i).all(time => place.is_clear(patch, time))
    if is_clear and angle < 0.0 and not was_clear and not has_been_clear { found.push(day) }
    (was_clear, has_been_clear, last_angle) = (is_clear, has_been_clear or is_clear, angle)
  }

  found
}

test "with or without obstacles, the lists come of following each patch through the year" {
  set_time_limit(3m)

  (latitude, minutes) = each((33.56, 10), (34.71, 4), (-31.3, 3), (0.0, 2), (50.0, 2), (58.0, 2))
  obstacles = [
    Obstacle { name: "Wood", from: 340, to: 25, height: 30 },
    Obstacle { name: "Block", from: 60, to: 110, height: 70 },
    Obstacle { name: "Mast", from: 170, to: 171, height: 50 },
  ]
  place = Observatory { ..each(kochi_with(obstacles), kochi), latitude }
  start = Morning(place, japan("2026-01-01 00:00"))
  days = List.filled_by(760, day => start.plus_days(place, day))
  firsts = patches.all.map(patch => (patch, first_mornings(place, patch, days, minutes)))
  expect firsts.count(((_, found)) => not found.is_empty()) > 100
  for today in 380..745 by 20 {
    expected = firsts.filter_map(((patch, found)) => {
      Emergence { patch, in_days: (try found.first_where(day => -13 <= day - today <= 14)) - today }
    })

    expect emergences(place, days[today], minutes) == expected.sorted_by(it => it.in_days)
  }
}
