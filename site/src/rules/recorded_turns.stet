// The record of what was suggested for each turn. It has to be written down, since an order that's
// worked out again comes out differently once the log or the settings have changed.
import json { Json }
import ./mornings { Morning }
import ./order { Order }
import ./patches { Patch }
import ./spans { Minute, Span, minutes_per_day }

const days_remembered = 30

// A turn, which is a `Span`, with what the page showed for it. An empty turn has no patch, but it
// still ends the one before it.
pub data RecordedTurn is Json {
  patch: Patch?,
  span: Span,
  // Whether it had already begun when the page came to show it.
  was_shown_late: Bool = false,
}

pub fn turns_of(shown: Order, now: Minute) -> List<RecordedTurn> {
  shown.turns.map(span => RecordedTurn {
    patch: shown.patch_at(span),
    span,
    was_shown_late: span.start <= now,
  })
}

pub fn RecordedTurn.is_in(self, shown: Order) -> Bool { shown.patch_at(@span) == @patch }

// The turns that the observer has had on this morning.
pub fn had_by(record: [RecordedTurn], morning: Morning, now: Minute) -> List<RecordedTurn> {
  record.filter(turn => morning.midnight <= turn.span.start <= now and not turn.was_shown_late)
}

// The record, now that the page is showing this order. A turn that has begun stays in it whole,
// since the turn that cuts it short may itself be changed before it begins.
pub fn updated(record: [RecordedTurn], shown: [RecordedTurn], now: Minute) -> List<RecordedTurn> {
  claim every turn in result {
    shown.has(turn) or (record.has(turn) and turn.span.start <= now)
  }

  // Once a turn has begun, it's remembered for 30 days, and only a turn that's still to come can
  // take any of its minutes.
  claim every begun in record {
    if now - 30 * 24 * 60 <= begun.span.start <= now {
      result.has(begun) and every turn in result {
        record.has(turn) or now < turn.span.start or not turn.span.overlaps(begun.span)
      }
    }
  }

  // Each turn that's still to come is recorded as it's shown, whatever came before it.
  claim every turn in shown {
    if now < turn.span.start { result.has(turn) }
  }

  // So is the rest of the order, where no turn had begun.
  claim every turn in shown {
    result.has(turn)
      or any begun in record { begun.span.start <= now and begun.span.overlaps(turn.span) }
  }

  settled = record.filter(turn => now - days_remembered * minutes_per_day <= turn.span.start <= now)
  settled + shown.filter(
    turn => now < turn.span.start or settled.all(begun => not begun.span.overlaps(turn.span))
  )
}

// A patch can have two turns, if the order changed during the morning.
pub fn patches_during(record: [RecordedTurn], span: Span) -> List<Patch> {
  claim every patch in patches.all {
    result.has(patch)
      == any turn in record { turn.patch == patch and is_touched(turn, record, span) }
  }

  touched = record.filter(turn => is_touched(turn, record, span))
  patches.all.filter(patch => touched.any(turn => turn.patch == patch))
}

// A turn is over as soon as a later one begins.
fn is_touched(turn: RecordedTurn, record: [RecordedTurn], span: Span) -> Bool {
  turn.span.overlaps(span)
    and not record.any(next => turn.span.start < next.span.start <= span.start)
}

// From the first turn that hadn't begun, a session marks just the new stops that it touches.
pub proof fn marks_follow_the_new_order(
  record: [RecordedTurn],
  shown: Order,
  now: Minute,
  session: Span,
  new_record: [RecordedTurn],
) {
  require new_record == updated(record, turns_of(shown, now), now)
  require any turn in shown.turns { now < turn.start <= session.start }
  claim every patch in patches.all {
    patches_during(new_record, session).has(patch)
      == any stop in shown.stops { stop.patch == patch and stop.span.overlaps(session) }
  }

  turns = turns_of(shown, now)

  prove every stop in shown.stops {
    turns.has(RecordedTurn {
      patch: stop.patch,
      span: stop.span,
      was_shown_late: stop.span.start <= now,
    })
  }

  prove every turn in turns {
    if turn.span.overlaps(session) {
      new_record.has(turn) and is_touched(turn, new_record, session)
    }
  }

  prove every turn in turns {
    turn.patch is none
      or any stop in shown.stops { turn.patch == stop.patch and turn.span == stop.span }
  }

  prove every turn in new_record {
    if is_touched(turn, new_record, session) { turns.has(turn) }
  }
}

// Until then, a turn that had begun is marked as it was before.
pub proof fn begun_turns_keep_their_marks(
  record: [RecordedTurn],
  shown: [RecordedTurn],
  now: Minute,
  session: Span,
) {
  require every turn in shown { not (now < turn.span.start <= session.start) }
  claim every begun in record {
    if now - 30 * 24 * 60 <= begun.span.start <= now and is_touched(begun, record, session) {
      every patch in patches.all {
        if begun.patch == patch {
          patches_during(updated(record, shown, now), session).has(patch)
        }
      }
    }
  }
}
