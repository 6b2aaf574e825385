import ./fixtures { house, japan, kochi, kochi_with, sweep, usual_pace }
import ./obstacles { Obstacle }
import ./sky
import ./skyline_model

fn plan_for(
  date: Str,
  log: [Session],
  place: Observatory = kochi,
  pace: Pace = usual_pace,
) -> List<Stop> {
  morning = Morning(place, japan("{date} 00:00"))
  emergences = mornings.emergences(place, morning, pace.minutes_each)
  suggest(place, morning, pace, History.before(morning, log, emergences))
}

fn patches_for(date: Str, log: [Session]) -> List<Patch> {
  plan_for(date, log).map(stop => stop.patch)
}

test "the plan fills the 90 minutes before dawn, in the east" {
  dawn = Morning(kochi, japan("2027-01-09 00:00")).end()
  stops = plan_for("2027-01-09", [])
  expect stops.map(stop => dawn - stop.span.start) == [90, 80, 70, 60, 50, 40, 30, 20, 10]
  expect stops.all(stop => stop.span.length() == 10 and kochi.is_rising(stop.patch, stop.span.end))
}

// The Sun is lowest at 00:13 and dawn is at 05:57, which leaves room for five of the nine hours.
test "a plan that's too long for the morning loses its first turns" {
  stops = plan_for("2027-01-09", [], pace: Pace { patch_count: 9, minutes_each: 60 })
  expect stops.map(stop => stop.span.start)
    == ["00:57", "01:57", "02:57", "03:57", "04:57"].map(time => japan("2027-01-09 {time}"))
}

test "it ends on a patch that has just emerged" {
  found = mornings.emergences(kochi, Morning(kochi, japan("2027-01-09 00:00")), 10)
  expect found.map(emerged => emerged.patch).has(patches_for("2027-01-09", [])[8])
}

test "yesterday's deep sweep sends the plan elsewhere, but a hazy one changes nothing" {
  first = patches_for("2027-01-09", [])
  expect not patches_for("2027-01-09", [sweep("2027-01-08 04:30", first)]).any(it => first.has(it))
  expect patches_for("2027-01-09", [sweep("2027-01-08 04:30", first, faintest: 10.9)]) == first
}

test "the one patch that has been neglected is in the plan" {
  neglected = patches.at(14, 11)
  others = patches.all.filter(patch => patch != neglected)
  log = [sweep("2026-09-01 04:00", patches.all), sweep("2027-01-07 04:00", others)]
  expect patches_for("2027-01-09", log).has(neglected)
}

test "it keeps clear of a bright Moon, even if only the sky round it is overdue" {
  moon = sky.moon(japan("2027-01-25 05:00"))
  far = patches.all.filter(patch => sky.separation(patch.center(), moon) > 35.0)
  found = patches_for("2027-01-25", [sweep("2027-01-24 04:00", far)])
  expect found.size == 9 and found.all(patch => far.has(patch))
}

test "a white night has no plan" {
  expect plan_for("2027-06-21", [], place: Observatory { ..kochi, latitude: 60.0 }).is_empty()
}

// The nights' lengths were worked out by a separate program. At 51°, midsummer has 42 dark minutes
// after midnight.
test "at any latitude and season, the dark turns are filled with patches that clear the hills" {
  (latitude, sizes) = each(
    (-90.0, [0, 9, 0]),
    (-31.3, [9, 9, 9]),
    (0.0, [9, 9, 9]),
    (51.0, [9, 4, 9]),
    (78.0, [9, 0, 9]),
    (90.0, [0, 0, 9]),
  )
  season = each(0..3)
  place = Observatory { ..kochi, latitude, horizon: 20 }
  stops = plan_for(["2027-03-02", "2027-06-21", "2027-12-21"][season], [], place: place)
  expect stops.size == sizes[season]
  for stop in stops {
    for time in [stop.span.start, stop.span.end] {
      expect place.direction(sky.sun(time), time).altitude <= -15.0
      for (east, north) in [(0.0, 0.0), (0.0, 1.0), (1.0, 0.0), (1.0, 1.0)] {
        expect place.direction(stop.patch.point(east, north), time).altitude > 20.0
      }
    }
  }
}

// From the pole, only the 48 patches north of +70° ever clear 60°, and the Moon is new.
test "the plan is full even if little is in view, and all of that was swept yesterday" {
  stops = plan_for(
    "2027-01-08",
    [sweep("2027-01-07 04:00", patches.all)],
    place: Observatory { ..kochi, latitude: 90.0, horizon: 60 },
    pace: Pace { patch_count: 24, minutes_each: 10 },
  )
  expect stops.size == 24 and stops.all(stop => stop.patch.south_edge() >= 70)
}

test "a house leaves seven patches clear for the last turn" {
  turn = Span { start: japan("2027-03-02 05:15"), end: japan("2027-03-02 05:25") }
  expect patches.all.filter(it => is_observable(kochi_with([house]), it, turn)).map(it => it.name())
    == ["18h +10°", "18h +20°", "19h 0°", "19h +10°", "19h +20°", "20h 0°", "20h +10°"]
}

test "every stop keeps to the one gap in a wall that runs through north" {
  stops = plan_for("2027-03-02", [], place: kochi_with([house]))
  expect stops.size == 9
  for stop in stops {
    for time in stop.span.start..=stop.span.end {
      for step in 0..121 {
        point = stop.patch.point(F64(step % 11) / 10.0, F64(step / 11) / 10.0)
        expect 70.0 < kochi.direction(point, time).azimuth < 125.0
      }
    }
  }
}

// The patches that the model finds more than `margin` from every obstacle, all through a dark turn.
fn clear_by(margin: F64, place: Observatory, among: [Patch], turn: Span) -> List<Patch> {
  var clear: List<Patch> = among
  for time in turn.start..=turn.end {
    clear.retain(patch => place.is_dark(time) and place.is_up(patch, time))
    for obstacle in place.obstacles {
      found = skyline_model.clearances(place, obstacle, clear, time)
      clear = found.filter(((_, angle)) => angle > margin).map(((patch, _)) => patch)
    }
  }

  clear
}

// The wall leaves so little sky that the other obstacle matters, and some turns are empty.
test "no stop is behind the skyline, and no turn is empty that has a patch 1° clear of it" (
  other: Obstacle,
  gap: u8,
  day: u16,
) {
  set_time_limit(3m)

  wall = Obstacle { ..house, from: Int(gap) + 30, to: Int(gap) }
  (place, pace) = (kochi_with([wall, other]), Pace { patch_count: 4, minutes_each: 2 })
  morning = Morning(place, Int(day) * 1440)
  stops = suggest(
    place,
    morning,
    pace,
    History.before(morning, [], mornings.emergences(place, morning, 2)),
  )
  for turns_left in 1..=4 {
    start = morning.end() - 2 * turns_left
    turn = Span { start, end: start + 2 }
    if stops.first_where(stop => stop.span == turn) is some(stop) {
      expect clear_by(0.0, place, [stop.patch], turn) == [stop.patch]
    } else {
      for patch in clear_by(1.0, place, patches.all, turn) {
        expect priority.is_in_moon_glare(place, patch, start)
          or stops.any(stop => stop.patch == patch and stop.span.start > start)
      }
    }
  }
}
