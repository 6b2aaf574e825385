// A morning's turns, and the patch to sweep in each. A turn is just a `Span` of time.
import ./mornings { Morning }
import ./observatory { Observatory }
import ./patches { Patch }
import ./plan { History, Pace, Stop }
import ./spans { Span }

// A morning's stops, with a recheck or without.
pub type Order {
  pub readonly place: Observatory,
  pub readonly pace: Pace,
  // All of the morning's, including any that are empty.
  pub readonly turns: List<Span>,
  pub readonly stops: List<Stop>,
}
  // The telescope is never wanted in two places at once, and no patch comes up twice.
  claim every later in 0..@stops.size {
    every earlier in 0..later {
      @stops[earlier].span.end <= @stops[later].span.start
        and @stops[earlier].patch != @stops[later].patch
    }
  }
  // It has no more turns than were asked for, and each is one of the morning's.
  claim @stops.size <= @pace.patch_count and @turns.size <= @pace.patch_count
  claim every stop in @stops { @turns.has(stop.span) }
  claim every later in 0..@turns.size {
    every earlier in 0..later { @turns[earlier].end <= @turns[later].start }
  }
  // Each patch is up, and clear of every obstacle, in a dark sky for all of its turn.
  claim every stop in @stops { plan.is_observable(@place, stop.patch, stop.span) }

pub fn Order.new(place: Observatory, morning: Morning, pace: Pace, history: History) -> Order {
  Order {
    place,
    pace,
    turns: pace.turns_on(morning),
    stops: plan.suggest(place, morning, pace, history),
  }
}

pub fn Order.patch_at(self, turn: Span) -> Patch? {
  @stops.first_where(stop => stop.span == turn)?.patch
}

pub fn Order.turn_of(self, patch: Patch) -> Span? {
  @stops.first_where(stop => stop.patch == patch)?.span
}

// The order, with that turn given to the patch. The stop that had it takes the patch's own turn, or
// drops out if there was none.
pub fn Order.giving(self, taken: Span, patch: Patch) -> Order {
  proved require @turns.has(taken) and plan.is_observable(@place, patch, taken)
  proved require if @turn_of(patch) is some(own) and @patch_at(taken) is some(other) {
    plan.is_observable(@place, other, own)
  }

  // The stop that had that turn takes the patch's own, if it had one, and the others stay.
  claim every other in @stops {
    if other.patch != patch {
      if other.span != taken {
        result.stops.has(other)
      } else if @turn_of(patch) is some(own) {
        result.stops.has(Stop { patch: other.patch, span: own })
      }
    }
  }

  // The patch has that turn, and no other.
  claim every stop in result.stops { (stop.patch == patch) == (stop.span == taken) }

  own = @turn_of(patch)
  stops = @turns.filter_map(turn => {
    if turn == taken { return Stop { patch, span: turn } }
    Stop { patch: try @patch_at(if own == turn { taken } else { turn }), span: turn }
  })

  // The turns are still in order.
  prove every later in 0..stops.size {
    every earlier in 0..later { stops[earlier].span.end <= stops[later].span.start }
  }

  // Each patch had just one turn.
  prove every a in @stops {
    every b in @stops {
      if a.patch == b.patch { a.span == b.span }
    }
  }

  // So it still has. The prover can do without this step, but only after a long search.
  prove every a in stops {
    every b in stops {
      if a.patch == b.patch { a.span == b.span }
    }
  }

  Order { ..copy self, stops }
}
