// The order that the page shows, and how a patch that needs another look is fitted into it.
import json { Json }
import ./mornings { Morning }
import ./observatory { Observatory }
import ./patches { Patch }
import ./plan { History, Pace, Stop }
import ./priority
import ./spans { Minute, Span, minutes_per_day }

// A morning's stops, with a recheck or without.
pub type Order {
  pub readonly place: Observatory,
  pub readonly pace: Pace,
  // All of the morning's, including any that are empty.
  pub readonly turns: List<Span>,
  pub readonly stops: List<Stop>,
}
  // The telescope is never wanted in two places at once, and no patch comes up twice.
  claim every later in 0..@stops.size {
    every earlier in 0..later {
      @stops[earlier].span.end <= @stops[later].span.start
        and @stops[earlier].patch != @stops[later].patch
    }
  }
  // It has no more turns than were asked for, and each is one of the morning's.
  claim @stops.size <= @pace.patch_count and @turns.size <= @pace.patch_count
  claim every stop in @stops { @turns.has(stop.span) }
  claim every later in 0..@turns.size {
    every earlier in 0..later { @turns[earlier].end <= @turns[later].start }
  }
  // Each patch is up, and clear of every obstacle, in a dark sky for all of its turn.
  claim every stop in @stops { plan.is_observable(@place, stop.patch, stop.span) }

pub fn Order.new(place: Observatory, morning: Morning, pace: Pace, history: History) -> Order {
  Order {
    place,
    pace,
    turns: pace.turns_on(morning),
    stops: plan.suggest(place, morning, pace, history),
  }
}

// `midnight` names the morning that it's for.
pub data Recheck is Json { patch: Patch, chosen_at: Minute, midnight: Minute }

// The last is for a patch that would go back to a turn that has begun, once the recheck that it
// replaces was gone. That takes a recheck which a change has moved into the past.
pub type Refusal = no_turn_left | turn_has_begun | usual_turn_has_begun

// Midnight moves with the site, so it's for the morning whose midnight is nearest.
pub fn Recheck.is_for(self, morning: Morning) -> Bool {
  morning.midnight - minutes_per_day / 2 <= @midnight < morning.midnight + minutes_per_day / 2
}

// Whether the patch has a turn in this order that had begun when it was chosen.
pub fn Recheck.has_begun_in(self, order: Order) -> Bool {
  order.stops.any(stop => stop.patch == @patch and stop.span.start <= @chosen_at)
}

// Whether the patch could have a turn, along with any trade that this would take.
spec fn is_open_to(chosen: Recheck, turn: Span, usual: Order) -> Bool {
  chosen.chosen_at < turn.start
    and plan.is_observable(usual.place, chosen.patch, turn)
    and every own in usual.stops {
      every other in usual.stops {
        if own.patch == chosen.patch and other.span == turn and other != own {
          plan.is_observable(usual.place, other.patch, own.span)
            and not priority.is_in_moon_glare(usual.place, other.patch, own.span.start)
        }
      }
    }
}

// The order, with the patch in it. `usual` may already have the morning's earlier rechecks.
pub fn Recheck.fit(self, usual: Order) -> Order {
  // It's still an order for that site, morning and pace, with all that this means.
  claim if succeeds {
    identical(result.place, usual.place)
      and result.turns == usual.turns
      and result.pace == usual.pace
  }

  // It's refused just when its own turn had begun, or no turn is open to it.
  claim fails
    == ((any own in usual.stops { own.patch == @patch and own.span.start <= @chosen_at })
      or every turn in usual.turns { not is_open_to(self, turn, usual) })

  // Otherwise it has the first turn that's open to it.
  claim if succeeds {
    any mine in result.stops { mine.patch == @patch }
  }

  claim if succeeds {
    every mine in result.stops {
      if mine.patch == @patch {
        is_open_to(self, mine.span, usual) and every turn in usual.turns {
          if turn.start < mine.span.start { not is_open_to(self, turn, usual) }
        }
      }
    }
  }

  // The stop that had that turn takes the patch's own, if it had one, and the others stay.
  claim if succeeds {
    every other in usual.stops {
      if other.patch != @patch {
        if result.stops.has(Stop { patch: @patch, span: other.span }) {
          every own in usual.stops {
            if own.patch == @patch {
              result.stops.has(Stop { patch: other.patch, span: own.span })
            }
          }
        } else {
          result.stops.has(other)
        }
      }
    }
  }

  // There's no other new stop, so without a trade that one drops out.
  claim if succeeds {
    every stop in result.stops {
      stop.patch == @patch
        or usual.stops.has(stop)
        or usual.stops.has(Stop { patch: @patch, span: stop.span }) and any other in usual.stops {
          other.patch == stop.patch and result.stops.has(Stop { patch: @patch, span: other.span })
        }
    }
  }

  // Nobody is sent to a turn that had begun, and none of those is taken away.
  claim if succeeds {
    (every stop in result.stops { usual.stops.has(stop) or @chosen_at < stop.span.start })
      and every stop in usual.stops { result.stops.has(stop) or @chosen_at < stop.span.start }
  }

  if @has_begun_in(usual) { fail Refusal.turn_has_begun }
  own = usual.stops.first_where(stop => stop.patch == @patch)?.span
  taken =
    usual.turns.first_where(turn => @can_take(turn, own, usual)) else fail Refusal.no_turn_left

  stops = usual.turns.filter_map(turn => {
    if turn == taken { return Stop { patch: @patch, span: turn } }
    Stop { patch: try usual.patch_at(if own == turn { taken } else { turn }), span: turn }
  })

  // The turns are still in order, and each patch still has just one.
  prove every later in 0..stops.size {
    every earlier in 0..later { stops[earlier].span.end <= stops[later].span.start }
  }

  prove every a in usual.stops {
    every b in usual.stops {
      if a.patch == b.patch { a.span == b.span }
    }
  }

  prove every a in stops {
    every b in stops {
      if a.patch == b.patch { a.span == b.span }
    }
  }

  Order { ..copy usual, stops }
}

fn Recheck.can_take(self, turn: Span, own: Span?, usual: Order) -> Bool {
  if turn.start <= @chosen_at or not plan.is_observable(usual.place, @patch, turn) { return false }
  if own == turn { return true }

  // The other patch in a trade is an ordinary stop, so the Moon still counts for it.
  (some(later), some(other)) = (own, usual.patch_at(turn)) else return true
  plan.is_observable(usual.place, other, later)
    and not priority.is_in_moon_glare(usual.place, other, later.start)
}

pub fn Order.patch_at(self, turn: Span) -> Patch? {
  @stops.first_where(stop => stop.span == turn)?.patch
}
