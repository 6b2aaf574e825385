import ./fixtures { japan, kochi, utc }

const tromso = Observatory { ..kochi, latitude: 69.65, longitude: 18.96 }

test "astronomical twilight begins in Tokyo at 05:20 on New Year's Day" {
  tokyo = Observatory { ..kochi, latitude: 35.66, longitude: 139.74, sun_depth: 18 }
  dawn = Morning(tokyo, japan("2027-01-01 00:00")).end()
  expect (dawn - japan("2027-01-01 05:20")).abs() <= 1
}

test "an arctic summer has no dawn, and nothing emerges" {
  morning = Morning(tromso, utc("2027-06-21 00:00"))
  expect morning.dawn is none
  expect emergences(tromso, morning, 10).is_empty()
}

test "a polar night's morning ends at noon" {
  morning = Morning(Observatory { ..kochi, latitude: 90.0 }, japan("2026-12-21 00:00"))
  expect morning.dawn == morning.midnight + 719
}

test "Antares comes back in January, and is old news by March" {
  antares = patches.at(16, 6)
  for (date, is_listed) in [("2026-12-01", false), ("2027-01-09", true), ("2027-03-02", false)] {
    found = emergences(kochi, Morning(kochi, japan("{date} 00:00")), 10)
    expect found.any(emerged => emerged.patch == antares) == is_listed
  }
}

test "a patch emerges in the east, on the first morning that it's up in time" {
  place = Observatory { ..kochi, latitude: each(33.56, -31.3, 0.0, 52.0) }
  morning = Morning(place, japan(each("2027-01-09 00:00", "2027-04-20 00:00")))
  found = emergences(place, morning, 10)
  expect not found.is_empty()
  for emerged in found {
    midnight = morning.midnight + emerged.in_days * 1440
    first = Morning(place, midnight).end() - 10
    expect -13 <= emerged.in_days <= 14
    expect place.is_up(emerged.patch, first)
    expect place.direction(emerged.patch.center(), first).azimuth < 180.0
    expect not place.is_up(emerged.patch, Morning(place, midnight - 1440).end() - 10)
  }
}

test "the next morning stays the same from one dawn until the next" {
  morning = Morning(kochi, japan("2027-03-02 00:00"))
  for now in ["03-01 06:00", "03-01 13:00", "03-01 23:59", "03-02 05:00"] {
    expect Morning.next(kochi, japan("2027-{now}")) == morning
  }

  expect Morning.next(kochi, morning.end()) == morning.plus_days(kochi, 1)
}

test "between the polar circles, midnight is when the Sun is lowest, and dawn is the last dark minute" (
  latitude: i8,
  longitude: i16,
  day: u16,
) {
  place = Observatory {
    ..kochi,
    latitude: F64(latitude % 67),
    longitude: F64(longitude % 181),
    sun_depth: each(12, 18),
  }

  morning = Morning(place, Int(day) * 1440)
  (lowest, limit) = (place.sun_altitude(morning.midnight), -F64(place.sun_depth))
  expect [-5, 5].all(minutes => lowest < place.sun_altitude(morning.midnight + minutes))
  expect (morning.dawn is none) == (lowest > limit)
  if morning.dawn is some(dawn) {
    expect place.sun_altitude(dawn) <= limit < place.sun_altitude(dawn + 1)
  }
}

// From Hamamatsu, all of a patch at −50° clears the horizon for only a few minutes.
test "a patch that just skims the southern horizon is still new a week after it emerged" {
  hamamatsu = Observatory { ..kochi, latitude: 34.71, longitude: 137.73 }
  for (date, in_days) in [("2027-04-12", 0), ("2027-04-19", -7)] {
    found = emergences(hamamatsu, Morning(hamamatsu, japan("{date} 00:00")), 10)
    expect found.has(Emergence { patch: patches.at(17, 4), in_days })
  }
}

test "every patch that rises into reach is announced, and is then out for 14 mornings" {
  set_time_limit(2m)

  (latitude, horizon) = each((33.56, 6), (34.71, 5), (26.21, 3), (48.85, 0), (-34.93, 24))
  place = Observatory { ..kochi, latitude, horizon }
  start = Morning(place, japan(each("2027-03-15 00:00", "2027-09-15 00:00")))
  days = List.filled_by(42, day => start.plus_days(place, day))
  listed = days.map(morning => emergences(place, morning, 10))
  var count = 0
  for day in 14..28 {
    (before, first) = (days[day - 1].end() - 10, days[day].end() - 10)
    for patch in patches.all {
      if place.is_up(patch, before) or not place.is_up(patch, first) { continue }
      if not place.is_rising(patch, first) { continue }
      count += 1
      expect listed[day - 14..day].all(found => found.any(it => it.patch == patch))
      expect listed[day..day + 14].all(found => found.any(it => it.patch == patch and it.is_out()))
    }
  }

  expect count > 0
}
