// What the observer was told to sweep. It has to be written down, since an order that's worked out
// again comes out differently once the log or the settings have changed.
import json { Json }
import ./mornings { Morning }
import ./order { Order }
import ./patches { Patch }
import ./spans { Minute, Span, minutes_per_day }

const days_kept = 30

// An empty turn has no patch, but it still ends the one before it.
pub data Turn is Json {
  patch: Patch?,
  span: Span,
  // Whether it had already begun when the page came to show it.
  was_shown_late: Bool = false,
}

pub fn turns_of(shown: Order, now: Minute) -> List<Turn> {
  shown.turns.map(span => Turn {
    patch: shown.patch_at(span),
    span,
    was_shown_late: span.start <= now,
  })
}

pub fn Turn.is_in(self, shown: Order) -> Bool { shown.patch_at(@span) == @patch }

// The turns that the observer has had on this morning.
pub fn had_by(kept: [Turn], morning: Morning, now: Minute) -> List<Turn> {
  kept.filter(turn => morning.midnight <= turn.span.start <= now and not turn.was_shown_late)
}

// The turns to keep, now that the page is showing this order. One that has begun is kept whole,
// since the turn that cuts it short may itself be changed before it begins.
pub fn updated(kept: [Turn], shown: [Turn], now: Minute) -> List<Turn> {
  claim every turn in result {
    shown.has(turn) or (kept.has(turn) and turn.span.start <= now)
  }

  // Once a turn has begun, it's remembered for 30 days, and only a turn that's still to come can
  // take any of its minutes.
  claim every begun in kept {
    if now - 30 * 24 * 60 <= begun.span.start <= now {
      result.has(begun) and every turn in result {
        kept.has(turn) or now < turn.span.start or not turn.span.overlaps(begun.span)
      }
    }
  }

  // Each turn that's still to come is kept as it's shown, whatever came before it.
  claim every turn in shown {
    if now < turn.span.start { result.has(turn) }
  }

  // So is the rest of the order, where no turn had begun.
  claim every turn in shown {
    result.has(turn)
      or any begun in kept { begun.span.start <= now and begun.span.overlaps(turn.span) }
  }

  settled = kept.filter(turn => now - days_kept * minutes_per_day <= turn.span.start <= now)
  settled + shown.filter(
    turn => now < turn.span.start or settled.all(begun => not begun.span.overlaps(turn.span))
  )
}

// A patch can have two turns, if the order changed during the morning.
pub fn patches_during(kept: [Turn], span: Span) -> List<Patch> {
  claim every patch in patches.all {
    result.has(patch) == any turn in kept { turn.patch == patch and is_touched(turn, kept, span) }
  }

  touched = kept.filter(turn => is_touched(turn, kept, span))
  patches.all.filter(patch => touched.any(turn => turn.patch == patch))
}

// A turn is over as soon as a later one begins.
fn is_touched(turn: Turn, kept: [Turn], span: Span) -> Bool {
  turn.span.overlaps(span) and not kept.any(next => turn.span.start < next.span.start <= span.start)
}

// From the first turn that hadn't begun, a session marks just the new stops that it touches.
pub proof fn marks_follow_the_new_order(
  kept: [Turn],
  shown: Order,
  now: Minute,
  session: Span,
  record: [Turn],
) {
  require record == updated(kept, turns_of(shown, now), now)
  require any turn in shown.turns { now < turn.start <= session.start }
  claim every patch in patches.all {
    patches_during(record, session).has(patch)
      == any stop in shown.stops { stop.patch == patch and stop.span.overlaps(session) }
  }

  turns = turns_of(shown, now)

  prove every stop in shown.stops {
    turns.has(Turn { patch: stop.patch, span: stop.span, was_shown_late: stop.span.start <= now })
  }

  prove every turn in turns {
    if turn.span.overlaps(session) { record.has(turn) and is_touched(turn, record, session) }
  }

  prove every turn in turns {
    turn.patch is none
      or any stop in shown.stops { turn.patch == stop.patch and turn.span == stop.span }
  }

  prove every turn in record {
    if is_touched(turn, record, session) { turns.has(turn) }
  }
}

// Until then, a turn that had begun is marked as it was before.
pub proof fn begun_turns_keep_their_marks(kept: [Turn], shown: [Turn], now: Minute, session: Span) {
  require every turn in shown { not (now < turn.span.start <= session.start) }
  claim every begun in kept {
    if now - 30 * 24 * 60 <= begun.span.start <= now and is_touched(begun, kept, session) {
      every patch in patches.all {
        if begun.patch == patch {
          patches_during(updated(kept, shown, now), session).has(patch)
        }
      }
    }
  }
}
