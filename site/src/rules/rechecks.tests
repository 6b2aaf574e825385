import ./fixtures { altair, japan, kochi, kochi_with, usual_pace, vega }
import ./observatory { Observatory }
import ./obstacles { Obstacle }
import ./plan { History, Pace }

// Each patch crosses this gap in an hour or two, and none is left for the first turn of 3 March.
const courtyard = kochi_with([Obstacle { name: "Wall", from: 115, to: 75, height: 90 }])

fn order_on(place: Observatory, date: Str, pace: Pace = usual_pace) -> Order {
  morning = Morning(place, japan("2027-{date} 00:00"))
  history = History.before(morning, [], mornings.emergences(place, morning, pace.minutes_each))
  Order(place, morning, pace, history)
}

fn rechecked(usual: Order, patch: Patch, chosen_at: Minute) -> Order {
  Recheck { patch, chosen_at, midnight: 0 }.fit(usual)
}

// The turns that aren't as usual, numbered from 1, with what they have now.
fn changes(usual: Order, patch: Patch, chosen_at: Minute = 0) -> List<Text> {
  after = rechecked(usual, patch, chosen_at)
  var changed = List<Text>()
  for index, turn in usual.turns {
    now = after.patch_at(turn)
    if now != usual.patch_at(turn) { changed.push("{index + 1}: {now?.name() else "empty"}") }
  }

  changed
}

test "a turn has begun from its first minute" {
  (usual, hercules) = (order_on(kochi, "03-02"), patches.at(16, 11))
  expect changes(usual, hercules, chosen_at: japan("2027-03-02 04:34")) == ["5: 16h +20°"]
  expect changes(usual, hercules, chosen_at: japan("2027-03-02 04:35")) == ["6: 16h +20°"]
  expect changes(usual, hercules, chosen_at: japan("2027-03-02 05:14")) == ["9: 16h +20°"]
  expect changes(usual, hercules, chosen_at: japan("2027-03-02 05:15")) fails Refusal.no_turn_left

  fifth = usual.stops[4].patch
  expect changes(usual, fifth, chosen_at: japan("2027-03-02 04:34")).is_empty()
  expect changes(usual, fifth, chosen_at: japan("2027-03-02 04:35")) fails Refusal.turn_has_begun
}

// A separate program puts the lowest corner of 21h +20° at 4.3° at 04:55, and at 6.3° at 05:05.
test "a patch waits until it has risen, and one that never does has no turn" {
  usual = order_on(kochi, "03-02")
  expect changes(usual, patches.at(21, 11)) == ["8: 21h +20°"]
  expect changes(usual, patches.at(23, 9)) fails Refusal.no_turn_left
}

test "a white night has no turn" {
  usual = order_on(Observatory { ..kochi, latitude: 60.0 }, "06-21")
  expect changes(usual, patches.at(0, 17)) fails Refusal.no_turn_left
}

test "a trade doesn't send the other stop behind a wall" {
  usual = order_on(courtyard, "03-02")
  chosen = patches.at(19, 10)
  expect usual.stops[5].patch == chosen and plan.is_observable(courtyard, chosen, usual.turns[0])
  expect changes(usual, chosen) == ["3: 19h +10°", "6: 18h +20°"]
}

test "a trade doesn't send the other stop into the glare of a Moon that has risen" {
  usual = order_on(kochi, "07-27")
  chosen = patches.at(4, 11)
  expect usual.stops[3].patch == chosen and plan.is_observable(kochi, chosen, usual.turns[0])
  expect changes(usual, chosen) == ["2: 4h +20°", "4: {usual.stops[1].patch.name()}"]
}

test "an empty turn can be taken, and the patch still comes once" {
  usual = order_on(courtyard, "03-03")
  expect usual.stops.size == 8 and usual.turns.size == 9
  expect changes(usual, patches.at(19, 10)) == ["1: 19h +10°", "6: empty"]
}

test "a recheck stays with its morning when the site moves, and is for no other" {
  morning = Morning(kochi, japan("2027-03-02 00:00"))
  chosen = Recheck { patch: patches.at(0, 0), chosen_at: 0, midnight: morning.midnight }
  place = Observatory { ..kochi, longitude: each(133.53, 144.0, 124.0) }
  expect [-1, 0, 1].map(days => chosen.is_for(morning.plus_days(place, days)))
    == [false, true, false]
}

test "the rechecks that a browser has saved are read, and are written the same way" {
  saved =
    `{"stet_version":2,"standing":[{"patch":{"hour":18,"band":12},"chosen_at":1,"midnight":5}],`
      + `"chosen":{"patch":{"hour":19,"band":9},"chosen_at":9,"midnight":5}}`
  both = Rechecks {
    standing: [Recheck { patch: vega, chosen_at: 1, midnight: 5 }],
    chosen: Recheck { patch: altair, chosen_at: 9, midnight: 5 },
  }

  expect json.decode_saved<Rechecks>(saved) == both and json.encode(both) == saved
}

// Tries the patch in each turn, and keeps the first order in which every stop can be swept.
fn model(usual: Order, patch: Patch, chosen_at: Minute) -> List<Stop> {
  for stop in usual.stops {
    if stop.patch == patch and stop.span.start <= chosen_at { fail Refusal.turn_has_begun }
  }

  for turn in usual.turns.filter(it => it.start > chosen_at) {
    var stops = usual.stops.filter(stop => stop.patch != patch and stop.span != turn)
    stops.push(Stop { patch, span: turn })
    for own in usual.stops.filter(stop => stop.patch == patch and stop.span != turn) {
      for other in usual.stops.filter(stop => stop.span == turn) {
        stops.push(Stop { patch: other.patch, span: own.span })
      }
    }

    can_be_swept = stops.all(
      stop => usual.stops.has(stop)
        or plan.is_observable(usual.place, stop.patch, stop.span)
          and (stop.patch == patch
            or not priority.is_in_moon_glare(usual.place, stop.patch, stop.span.start))
    )
    if can_be_swept { return stops.sorted_by(stop => stop.span.start) }
  }

  fail Refusal.no_turn_left
}

test "every patch, chosen before or during the morning, gets the order that a model gives" {
  set_time_limit(2m)

  (place, date, pace) = each(
    (kochi, "03-02", usual_pace),
    (kochi, "12-21", usual_pace),
    (kochi, "01-25", Pace { patch_count: 9, minutes_each: 60 }),
    (courtyard, "03-02", usual_pace),
    (courtyard, "03-06", Pace { patch_count: 24, minutes_each: 5 }),
  )
  usual = order_on(place, date, pace: pace)
  chosen_at = each(0, usual.turns[1].start, usual.turns[3].start - 1)
  for patch in patches.all {
    expected = model(usual, patch, chosen_at) catch refusal {
      _ = rechecked(usual, patch, chosen_at) catch found {
        expect found == refusal
        continue
      }

      panic("{patch.name()} wasn't refused")
    }

    expect rechecked(usual, patch, chosen_at).stops == expected
    expect expected.size <= pace.patch_count
  }
}
