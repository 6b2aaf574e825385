// The rules for rechecks. The first half fits one into an order, and the second decides which ones
// stand after a new choice or a clear. `usual` is always the order that has no rechecks.
import json { Json }
import ./mornings { Morning }
import ./order { Order }
import ./patches { Patch }
import ./plan { Stop }
import ./priority
import ./recorded_turns { RecordedTurn }
import ./spans { Minute, Span, minutes_per_day }

// `midnight` names the morning that it's for.
pub data Recheck is Json { patch: Patch, chosen_at: Minute, midnight: Minute }

pub type Refusal =
  | no_turn_left
  | turn_has_begun
  // The page shows the patch in a turn that's still to come. But only the recheck that it would
  // replace put it there, so it would go back to one that has begun. That takes a recheck which a
  // change has moved into the past.
  | usual_turn_has_begun

// Midnight moves with the site, so it's for the morning whose midnight is nearest.
pub fn Recheck.is_for(self, morning: Morning) -> Bool {
  morning.midnight - minutes_per_day / 2 <= @midnight < morning.midnight + minutes_per_day / 2
}

// Whether the patch has a turn in this order that had begun when it was chosen.
fn Recheck.has_begun_in(self, shown: Order) -> Bool {
  shown.stops.any(stop => stop.patch == @patch and stop.span.start <= @chosen_at)
}

// Whether a turn is the second look that this asks for.
fn Recheck.is_met_by(self, patch: Patch?, turn: Span) -> Bool {
  patch == @patch and @chosen_at < turn.start
}

// Whether the patch could have a turn, along with any trade that this would take.
spec fn is_open_to(chosen: Recheck, turn: Span, so_far: Order) -> Bool {
  chosen.chosen_at < turn.start
    and plan.is_observable(so_far.place, chosen.patch, turn)
    and every own in so_far.stops {
      every other in so_far.stops {
        if own.patch == chosen.patch and other.span == turn and other != own {
          plan.is_observable(so_far.place, other.patch, own.span)
            and not priority.is_in_moon_glare(so_far.place, other.patch, own.span.start)
        }
      }
    }
}

// The order, with the patch in it. `so_far` has the morning's earlier rechecks, if there were any.
pub fn Recheck.fit(self, so_far: Order) -> Order {
  // It's still an order for that site, morning and pace, with all that this means.
  claim if succeeds {
    identical(result.place, so_far.place)
      and result.turns == so_far.turns
      and result.pace == so_far.pace
  }

  // It's refused just when its own turn had begun, or no turn is open to it.
  claim fails
    == ((any own in so_far.stops { own.patch == @patch and own.span.start <= @chosen_at })
      or every turn in so_far.turns { not is_open_to(self, turn, so_far) })

  // Otherwise it has the first turn that's open to it.
  claim if succeeds {
    any mine in result.stops { mine.patch == @patch }
  }

  claim if succeeds {
    every mine in result.stops {
      if mine.patch == @patch {
        is_open_to(self, mine.span, so_far) and every turn in so_far.turns {
          if turn.start < mine.span.start { not is_open_to(self, turn, so_far) }
        }
      }
    }
  }

  // The stop that had that turn takes the patch's own, if it had one, and the others stay.
  claim if succeeds {
    every other in so_far.stops {
      if other.patch != @patch {
        if result.stops.has(Stop { patch: @patch, span: other.span }) {
          every own in so_far.stops {
            if own.patch == @patch {
              result.stops.has(Stop { patch: other.patch, span: own.span })
            }
          }
        } else {
          result.stops.has(other)
        }
      }
    }
  }

  // There's no other new stop, so without a trade that one drops out.
  claim if succeeds {
    every stop in result.stops {
      stop.patch == @patch
        or so_far.stops.has(stop)
        or so_far.stops.has(Stop { patch: @patch, span: stop.span }) and any other in so_far.stops {
          other.patch == stop.patch and result.stops.has(Stop { patch: @patch, span: other.span })
        }
    }
  }

  // Nobody is sent to a turn that had begun, and none of those is taken away.
  claim if succeeds {
    (every stop in result.stops { so_far.stops.has(stop) or @chosen_at < stop.span.start })
      and every stop in so_far.stops { result.stops.has(stop) or @chosen_at < stop.span.start }
  }

  if @has_begun_in(so_far) { fail Refusal.turn_has_begun }
  own = so_far.turn_of(@patch)
  taken =
    so_far.turns.first_where(turn => @can_take(turn, own, so_far)) else fail Refusal.no_turn_left
  so_far.giving(taken, @patch)
}

fn Recheck.can_take(self, turn: Span, own: Span?, so_far: Order) -> Bool {
  if turn.start <= @chosen_at or not plan.is_observable(so_far.place, @patch, turn) { return false }
  if own == turn { return true }

  // The other patch in a trade is an ordinary stop, so the Moon still counts for it.
  (some(later), some(other)) = (own, so_far.patch_at(turn)) else return true
  plan.is_observable(so_far.place, other, later)
    and not priority.is_in_moon_glare(so_far.place, other, later.start)
}

// A morning's rechecks.
pub data Rechecks {
  // Those that were replaced or cleared too late to be undone, in the order that they were chosen.
  standing: List<Recheck> = [],
  chosen: Recheck? = none,
}

pub Rechecks is Json {
  is_saved = true
  version = 2
  fn upgrade(take old: Recheck) -> Rechecks { Rechecks { chosen: old } }
}

pub fn Rechecks.on(self, morning: Morning) -> Rechecks {
  Rechecks {
    standing: @standing.filter(it => it.is_for(morning)),
    chosen: if @chosen is some(it) and it.is_for(morning) { it } else { none },
  }
}

// When a stop was chosen, if it's one of these.
pub fn Rechecks.time_chosen(self, stop: Stop) -> Minute? {
  all = if @chosen is some(last) { @standing + [last] } else { @standing }
  all.last_where(it => it.is_met_by(stop.patch, stop.span))?.chosen_at
}

// The usual order, with each of them that still fits.
pub fn Rechecks.fit(self, usual: Order) -> Order {
  // It's still an order for that site, morning and pace, with all that this means.
  claim identical(result.place, usual.place)
    and result.turns == usual.turns
    and result.pace == usual.pace

  fit_next(@chosen, fit_each(@standing, usual))
}

// Each is fitted into the order that the ones before it made.
spec fn fitted(list: [Recheck], usual: Order) -> Order {
  last = list.last() else return usual
  fit_next(last, fitted(list[..list.size - 1], usual))
}

fn fit_each(list: [Recheck], usual: Order) -> Order {
  claim identical(result, fitted(list, usual))
  claim identical(result.place, usual.place)
    and result.turns == usual.turns
    and result.pace == usual.pace

  var so_far = copy usual
  for next in list { so_far = fit_next(next, so_far) }

  so_far
}

fn fit_next(next: Recheck?, so_far: Order) -> Order {
  (next else return so_far).fit(so_far) catch _ { so_far }
}

// A recheck that was accepted can lose its turn later, if the settings or the log change.
pub fn Rechecks.why_left_out(self, usual: Order) -> Refusal? {
  // The chosen one has a turn that hadn't begun when it was chosen, or else there's a reason.
  claim if @chosen is some(last) {
    (result is none) == any stop in @fit(usual).stops {
      stop.patch == last.patch and last.chosen_at < stop.span.start
    }
  }

  _ = (try @chosen).fit(fit_each(@standing, usual)) catch why { return why }
  none
}

// Here and below, `had` is the morning's turns that the observer has had: those that were shown in
// time, and have begun.
pub fn Rechecks.cleared(self, usual: Order, had: [RecordedTurn]) -> Rechecks {
  claim result.chosen is none

  // No turn that the observer has had is changed.
  claim every turn in had {
    if turn.is_in(@fit(usual)) { turn.is_in(result.fit(usual)) }
  }

  // Once the chosen one has had its turn, the order stays as it is.
  claim if @chosen is some(last)
      and had.any(turn => turn.patch == last.patch and last.chosen_at < turn.span.start) {
    identical(result.fit(usual), @fit(usual))
  }

  // If its turn is still to come, it's undone.
  claim if @chosen is some(last)
      and (every turn in had {
        turn.patch != last.patch and every stop in @fit(usual).stops {
          stop.patch != last.patch or turn.span.start < stop.span.start
        }
      }) {
    result.standing == @standing
  }

  last = @chosen else return self
  without = fit_each(@standing, usual)
  shown = fit_next(last, without)
  has_had_its_turn = had.any(turn => last.is_met_by(turn.patch, turn.span))

  // If a change moved its own turn into the past, the other half of its trade may still be had.
  undoing_loses_a_turn = had.any(turn => turn.is_in(shown) and not turn.is_in(without))

  stands = has_had_its_turn or undoing_loses_a_turn
  Rechecks { standing: if stands { @standing + [last] } else { @standing } }
}

pub fn Rechecks.choosing(self, choice: Recheck, usual: Order, had: [RecordedTurn]) -> Rechecks {
  // It's fitted into the order that clearing would leave, just as a first one is into the usual.
  spec left = @cleared(usual, had).fit(usual)
  claim succeeds == (choice.fit(left) succeeds and every turn in had { turn.patch != choice.patch })
  claim if succeeds {
    result.chosen == choice and identical(result.fit(usual), choice.fit(left))
  }

  // No turn that the observer has had is changed.
  claim if succeeds {
    every turn in had {
      if turn.span.start <= choice.chosen_at and turn.is_in(@fit(usual)) {
        turn.is_in(result.fit(usual))
      }
    }
  }

  // A change may since have taken that turn out of the order.
  if had.any(turn => turn.patch == choice.patch) { fail Refusal.turn_has_begun }

  remaining = @cleared(usual, had)
  so_far = remaining.fit(usual)
  if choice.has_begun_in(so_far) {
    if choice.has_begun_in(@fit(usual)) { fail Refusal.turn_has_begun }
    fail Refusal.usual_turn_has_begun
  }

  // This fails if no turn is left for it.
  _ = choice.fit(so_far)
  Rechecks { ..remaining, chosen: choice }
}
