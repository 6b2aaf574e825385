// A morning's rechecks, and which of them a new choice or a clear leaves standing. `had` is always
// that morning's turns which the observer has had: those that were shown in time, and have begun.
import json { Json }
import ./mornings { Morning }
import ./order { Order, Recheck, Refusal }
import ./recorded_turns { RecordedTurn }

pub data Rechecks {
  // Those that were replaced or cleared too late to be undone, in the order that they were chosen.
  standing: List<Recheck> = [],
  chosen: Recheck? = none,
}

pub Rechecks is Json {
  is_saved = true
  version = 2
  fn upgrade(take old: Recheck) -> Rechecks { Rechecks { chosen: old } }
}

pub fn Rechecks.on(self, morning: Morning) -> Rechecks {
  Rechecks {
    standing: @standing.filter(it => it.is_for(morning)),
    chosen: if @chosen is some(it) and it.is_for(morning) { it } else { none },
  }
}

pub fn Rechecks.all(self) -> List<Recheck> {
  if @chosen is some(last) { @standing + [last] } else { @standing }
}

// The usual order, with each of them that still fits.
pub fn Rechecks.fit(self, usual: Order) -> Order {
  // It's still an order for that site, morning and pace, with all that this means.
  claim identical(result.place, usual.place)
    and result.turns == usual.turns
    and result.pace == usual.pace

  fit_next(@chosen, fit_each(@standing, usual))
}

// Each is fitted into the order that the ones before it made.
spec fn fitted(list: [Recheck], usual: Order) -> Order {
  last = list.last() else return usual
  fit_next(last, fitted(list[..list.size - 1], usual))
}

fn fit_each(list: [Recheck], usual: Order) -> Order {
  claim identical(result, fitted(list, usual))
  claim identical(result.place, usual.place)
    and result.turns == usual.turns
    and result.pace == usual.pace

  var so_far = copy usual
  for next in list { so_far = fit_next(next, so_far) }

  so_far
}

fn fit_next(next: Recheck?, so_far: Order) -> Order {
  (next else return so_far).fit(so_far) catch _ { so_far }
}

// A recheck that was accepted can lose its turn later, if the settings or the log change.
pub fn Rechecks.why_left_out(self, usual: Order) -> Refusal? {
  // The chosen one has a turn that hadn't begun when it was chosen, or else there's a reason.
  claim if @chosen is some(last) {
    (result is none) == any stop in @fit(usual).stops {
      stop.patch == last.patch and last.chosen_at < stop.span.start
    }
  }

  _ = (try @chosen).fit(fit_each(@standing, usual)) catch why { return why }
  none
}

pub fn Rechecks.cleared(self, usual: Order, had: [RecordedTurn]) -> Rechecks {
  claim result.chosen is none

  // No turn that the observer has had is changed.
  claim every turn in had {
    if turn.is_in(@fit(usual)) { turn.is_in(result.fit(usual)) }
  }

  // Once the chosen one has had its turn, the order stays as it is.
  claim if @chosen is some(last)
      and had.any(turn => turn.patch == last.patch and last.chosen_at < turn.span.start) {
    identical(result.fit(usual), @fit(usual))
  }

  // If its turn is still to come, it's undone.
  claim if @chosen is some(last)
      and (every turn in had {
        turn.patch != last.patch and every stop in @fit(usual).stops {
          stop.patch != last.patch or turn.span.start < stop.span.start
        }
      }) {
    result.standing == @standing
  }

  last = @chosen else return self
  without = fit_each(@standing, usual)
  shown = fit_next(last, without)

  // If a change moved its own turn into the past, the other half of its trade may still be had.
  stands = had.any(
    turn => turn.patch == last.patch and last.chosen_at < turn.span.start
      or turn.is_in(shown) and not turn.is_in(without)
  )
  Rechecks { standing: if stands { @standing + [last] } else { @standing } }
}

pub fn Rechecks.choosing(self, choice: Recheck, usual: Order, had: [RecordedTurn]) -> Rechecks {
  // It's fitted into the order that clearing would leave, just as a first one is into the usual.
  spec left = @cleared(usual, had).fit(usual)
  claim succeeds == (choice.fit(left) succeeds and every turn in had { turn.patch != choice.patch })
  claim if succeeds {
    result.chosen == choice and identical(result.fit(usual), choice.fit(left))
  }

  // No turn that the observer has had is changed.
  claim if succeeds {
    every turn in had {
      if turn.span.start <= choice.chosen_at and turn.is_in(@fit(usual)) {
        turn.is_in(result.fit(usual))
      }
    }
  }

  // A change may since have taken that turn out of the order.
  if had.any(turn => turn.patch == choice.patch) { fail Refusal.turn_has_begun }

  changed = Rechecks { ..@cleared(usual, had), chosen: choice }
  why = changed.why_left_out(usual) else return changed
  if why == :turn_has_begun and not choice.has_begun_in(@fit(usual)) {
    fail Refusal.usual_turn_has_begun
  }

  fail why
}
