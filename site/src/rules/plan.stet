// The order in which to sweep on one morning.
import json { Json }
import ./coverage { Coverage }
import ./mornings { Emergence, Morning }
import ./observatory { Observatory }
import ./patches { Patch }
import ./priority
import ./sessions { Session }
import ./spans { Span }

pub type PatchCount = Int where 1 <= it <= 24, "Enter from 1 to 24 patches."
pub type PatchMinutes = Int where 2 <= it <= 60, "Enter from 2 to 60 minutes."

pub data Pace is Json { patch_count: PatchCount, minutes_each: PatchMinutes }

// The turns that fit between the middle of the night and dawn, or one turn if none does.
pub fn Pace.span_on(self, morning: Morning) -> Span {
  turns = ((morning.end() - morning.midnight) / @minutes_each).clamp(1, @patch_count)
  Span { start: morning.end() - turns * @minutes_each, end: morning.end() }
}

// Every turn of the morning, from the first to the last, whether or not a patch is found for it.
pub fn Pace.turns_on(self, morning: Morning) -> List<Span> {
  claim result.size <= @patch_count
  claim every turn in result {
    morning.midnight <= turn.start
      and turn.end <= morning.end()
      and turn.end - turn.start == @minutes_each
  }

  claim every later in 0..result.size {
    every earlier in 0..later { result[earlier].end <= result[later].start }
  }

  claim every turn in 0..@patch_count {
    start = turn_start(morning, self, turn)
    if morning.midnight <= start { result.has(Span { start, end: start + @minutes_each }) }
  }

  var turns = List<Span>(), end = morning.end()
  for _ in 0..@patch_count {
    turn = Span { start: end - @minutes_each, end }
    if turn.start < morning.midnight { break }
    turns.insert(0, turn)
    end = turn.start
  }

  turns
}

pub data Stop { patch: Patch, span: Span }

// What's known of the sky so far, which decides what's worth a look.
pub data History { coverage: Coverage, emerging: List<Patch> }

// The morning's own sessions are left out, so that logging one doesn't reshuffle its plan.
pub fn History.before(morning: Morning, log: [Session], emergences: [Emergence]) -> History {
  out = emergences.filter(it => it.is_out())
  History { coverage: Coverage(log, morning.midnight), emerging: out.map(it => it.patch) }
}

// Turns are counted back from dawn, so turn 0 is the last.
spec fn turn_start(morning: Morning, pace: Pace, turn: Int) -> Int {
  morning.end() - (turn + 1) * pace.minutes_each
}

spec fn is_sweepable(place: Observatory, patch: Patch, span: Span) -> Bool {
  opaque

  is_observable(place, patch, span) and not priority.is_in_moon_glare(place, patch, span.start)
}

// Whether a turn has no stop, though some patch that no later stop has could be swept in it.
spec fn is_wasted(turn: Span, place: Observatory, stops: [Stop]) -> Bool {
  (every stop in stops { stop.span != turn }) and any patch in patches.all {
    is_sweepable(place, patch, turn)
      and every stop in stops { stop.patch != patch or stop.span.start < turn.end }
  }
}

// The plan is filled backward from dawn, because the patches nearest the Sun are only up at the
// very end, while the rest can be swept at any time.
pub fn suggest(place: Observatory, morning: Morning, pace: Pace, history: History) -> List<Stop> {
  // In every minute of its turn, a patch is above the horizon and the Sun is far enough below it.
  claim every stop in result {
    every time in stop.span.start..=stop.span.end {
      place.lowest_altitude(stop.patch, time) > F64(place.horizon)
        and place.sun_altitude(time) <= -F64(place.sun_depth)
    }
  }

  claim every stop in result { is_observable(place, stop.patch, stop.span) }

  // No part of it is behind an obstacle in any of those minutes.
  claim every stop in result {
    every time in stop.span.start..=stop.span.end {
      every obstacle in place.obstacles { not place.is_behind(obstacle, stop.patch, time) }
    }
  }

  // Whatever the settings, nobody is sent to look at the ground, or into a bright sky.
  claim every stop in result {
    every time in stop.span.start..=stop.span.end {
      place.lowest_altitude(stop.patch, time) > 0.0 and place.sun_altitude(time) <= -12.0
    }
  }

  // The telescope is never wanted in two places at once, and no patch comes up twice.
  claim every later in 0..result.size {
    every earlier in 0..later {
      result[earlier].span.end <= result[later].span.start
        and result[earlier].patch != result[later].patch
    }
  }

  // The order never starts before the middle of the night, or runs past dawn.
  claim every stop in result {
    morning.midnight <= stop.span.start and stop.span.end <= morning.end()
  }

  // It keeps to the observer's pace.
  claim result.size <= pace.patch_count
  claim every stop in result { stop.span.end - stop.span.start == pace.minutes_each }
  claim every stop in result { pace.turns_on(morning).has(stop.span) }

  // None of the turns that fit between midnight and dawn goes to waste.
  claim every turn in 0..pace.patch_count {
    start = turn_start(morning, pace, turn)
    if morning.midnight <= start {
      not is_wasted(Span { start, end: start + pace.minutes_each }, place, result)
    }
  }

  var stops = List<Stop>(), end = morning.end()
  for done in 0..pace.patch_count {
    invariant end == morning.end() - done * pace.minutes_each
    invariant every stop in stops { end <= stop.span.start }
    invariant every turn in 0..done {
      start = turn_start(morning, pace, turn)
      if morning.midnight <= start {
        not is_wasted(Span { start, end: start + pace.minutes_each }, place, stops)
      }
    }

    span = Span { start: end - pace.minutes_each, end }
    if span.start < morning.midnight { break }
    if best_patch(place, span, history, stops) is some(patch) {
      stops.insert(0, Stop { patch, span })
    }

    end = span.start
  }

  stops
}

pub fn is_observable(place: Observatory, patch: Patch, span: Span) -> Bool {
  claim result
    == every time in span.start..=span.end { place.is_clear(patch, time) and place.is_dark(time) }

  // Nothing stricter than the observer's own limits is asked, or turns could be left empty.
  claim result or any time in span.start..=span.end {
    not (place.lowest_altitude(patch, time) > F64(place.horizon)
        and place.sun_altitude(time) <= -F64(place.sun_depth))
      or any obstacle in place.obstacles { place.is_behind(obstacle, patch, time) }
  }

  for time in span.start..=span.end {
    if not place.is_clear(patch, time) or not place.is_dark(time) { return false }
  }

  true
}

fn best_patch(place: Observatory, span: Span, history: History, later: [Stop]) -> Patch? {
  claim if result is some(patch) {
    is_observable(place, patch, span) and every stop in later { stop.patch != patch }
  }

  claim if result is none {
    every patch in patches.all {
      if is_sweepable(place, patch, span) {
        any stop in later { stop.patch == patch }
      }
    }
  }

  ranked(place, span, history, later.first()?.patch).first_where(
    patch => later.all(stop => stop.patch != patch)
      and is_observable(place, patch, span)
      and not priority.is_in_moon_glare(place, patch, span.start)
  )
}

// Every patch, with the most worthwhile first.
fn ranked(place: Observatory, span: Span, history: History, next: Patch?) -> List<Patch> {
  claim every patch in patches.all { result.has(patch) }

  scored = patches.all.map(patch => {
    need = priority.need(history.coverage.days_unseen(patch), history.emerging.has(patch))
    worth = need * priority.promise(place, patch, span.start)
    (patch, worth - priority.slew_cost(patch, next else patch))
  })

  scored.sorted_by(((_, score)) => -score).map(((patch, _)) => patch)
}
