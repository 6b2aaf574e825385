import ./fixtures { japan, kochi, kochi_with }
import ./obstacles { Obstacle }
import ./plan { History, Pace }

const usual_pace = Pace { patch_count: 9, minutes_each: 10 }

// Each patch crosses this gap in an hour or two, and none is left for the first turn of 3 March.
const courtyard = kochi_with([Obstacle { name: "Wall", from: 115, to: 75, height: 90 }])

data Night { place: Observatory, turns: List<Span>, usual: List<Stop> }

fn Night.new(place: Observatory, date: Str, pace: Pace = usual_pace) -> Night {
  morning = Morning(place, japan("2027-{date} 00:00"))
  history = History.before(morning, [], mornings.emergences(place, morning, pace.minutes_each))
  Night { place, turns: pace.turns_on(morning), usual: plan.suggest(place, morning, pace, history) }
}

fn Night.recheck(self, patch: Patch, chosen_at: Minute = 0) -> List<Stop> {
  Recheck { patch, chosen_at, midnight: 0 }.fit(@usual, @turns, @place)
}

// The turns that aren't as usual, numbered from 1, with what they have now.
fn Night.changes(self, patch: Patch, chosen_at: Minute = 0) -> List<Text> {
  order = @recheck(patch, chosen_at: chosen_at)
  var changed = List<Text>()
  for index, turn in @turns {
    now = patch_at(order, turn)
    if now != patch_at(@usual, turn) { changed.push("{index + 1}: {now?.name() else "empty"}") }
  }

  changed
}

test "a turn has begun from its first minute" {
  (night, hercules) = (Night(kochi, "03-02"), patches.at(16, 11))
  expect night.changes(hercules, chosen_at: japan("2027-03-02 04:34")) == ["5: 16h +20°"]
  expect night.changes(hercules, chosen_at: japan("2027-03-02 04:35")) == ["6: 16h +20°"]
  expect night.changes(hercules, chosen_at: japan("2027-03-02 05:14")) == ["9: 16h +20°"]
  expect night.changes(hercules, chosen_at: japan("2027-03-02 05:15")) fails Refusal.no_turn_left

  fifth = night.usual[4].patch
  expect night.changes(fifth, chosen_at: japan("2027-03-02 04:34")).is_empty()
  expect night.changes(
    fifth,
    chosen_at: japan("2027-03-02 04:35"),
  ) fails Refusal.usual_turn_has_begun
}

// A separate program puts the lowest corner of 21h +20° at 4.3° at 04:55, and at 6.3° at 05:05.
test "a patch waits until it has risen, and one that never does has no turn" {
  night = Night(kochi, "03-02")
  expect night.changes(patches.at(21, 11)) == ["8: 21h +20°"]
  expect night.changes(patches.at(23, 9)) fails Refusal.no_turn_left
}

test "a white night has no turn" {
  night = Night(Observatory { ..kochi, latitude: 60.0 }, "06-21")
  expect night.changes(patches.at(0, 17)) fails Refusal.no_turn_left
}

test "a trade doesn't send the other stop behind a wall" {
  night = Night(courtyard, "03-02")
  chosen = patches.at(19, 10)
  expect night.usual[5].patch == chosen and plan.is_observable(courtyard, chosen, night.turns[0])
  expect night.changes(chosen) == ["3: 19h +10°", "6: 18h +20°"]
}

test "a trade doesn't send the other stop into the glare of a Moon that has risen" {
  night = Night(kochi, "07-27")
  chosen = patches.at(4, 11)
  expect night.usual[3].patch == chosen and plan.is_observable(kochi, chosen, night.turns[0])
  expect night.changes(chosen) == ["2: 4h +20°", "4: {night.usual[1].patch.name()}"]
}

test "an empty turn can be taken, and the patch still comes once" {
  night = Night(courtyard, "03-03")
  expect night.usual.size == 8 and night.turns.size == 9
  expect night.changes(patches.at(19, 10)) == ["1: 19h +10°", "6: empty"]
}

test "a recheck stays with its morning when the site moves, and is for no other" {
  morning = Morning(kochi, japan("2027-03-02 00:00"))
  chosen = Recheck { patch: patches.at(0, 0), chosen_at: 0, midnight: morning.midnight }
  place = Observatory { ..kochi, longitude: each(133.53, 144.0, 124.0) }
  expect [-1, 0, 1].map(days => chosen.is_for(morning.plus_days(place, days)))
    == [false, true, false]
}

// Tries the patch in each turn, and keeps the first order in which every stop can be swept.
fn Night.model(self, patch: Patch, chosen_at: Minute) -> List<Stop> {
  for stop in @usual {
    if stop.patch == patch and stop.span.start <= chosen_at { fail Refusal.usual_turn_has_begun }
  }

  for turn in @turns.filter(it => it.start > chosen_at) {
    var order = @usual.filter(stop => stop.patch != patch and stop.span != turn)
    order.push(Stop { patch, span: turn })
    for own in @usual.filter(stop => stop.patch == patch and stop.span != turn) {
      for other in @usual.filter(stop => stop.span == turn) {
        order.push(Stop { patch: other.patch, span: own.span })
      }
    }

    can_be_swept = order.all(
      stop => @usual.has(stop)
        or plan.is_observable(@place, stop.patch, stop.span)
          and (stop.patch == patch
            or not priority.is_in_moon_glare(@place, stop.patch, stop.span.start))
    )
    if can_be_swept { return order.sorted_by(stop => stop.span.start) }
  }

  fail Refusal.no_turn_left
}

test "every patch, chosen before or during the morning, gets the order that a model gives" {
  set_time_limit(2m)

  (place, date, pace) = each(
    (kochi, "03-02", usual_pace),
    (kochi, "12-21", usual_pace),
    (kochi, "01-25", Pace { patch_count: 9, minutes_each: 60 }),
    (courtyard, "03-02", usual_pace),
    (courtyard, "03-06", Pace { patch_count: 24, minutes_each: 5 }),
  )
  night = Night(place, date, pace: pace)
  chosen_at = each(0, night.turns[1].start, night.turns[3].start - 1)
  for patch in patches.all {
    expected = night.model(patch, chosen_at) catch refusal {
      _ = night.recheck(patch, chosen_at: chosen_at) catch found {
        expect found == refusal
        continue
      }

      panic("{patch.name()} wasn't refused")
    }

    expect night.recheck(patch, chosen_at: chosen_at) == expected
    expect expected.size <= pace.patch_count
  }
}
