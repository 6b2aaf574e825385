// What the observer was told to sweep. It has to be written down, since an order that's worked out
// again comes out differently once the log or the settings have changed.
import ./patches { Patch }
import ./plan { Stop }
import ./spans { Minute, Span, minutes_per_day }

const days_kept = 30

// The stops to keep, now that the page is showing this order.
pub fn updated(kept: [Stop], shown: [Stop], now: Minute) -> List<Stop> {
  claim every stop in result {
    shown.has(stop) or (kept.has(stop) and stop.span.start <= now)
  }

  // Once a turn has begun, it's remembered for 30 days, and no other takes any of its minutes.
  claim every begun in kept {
    if now - 30 * 24 * 60 <= begun.span.start <= now {
      result.has(begun) and every stop in result {
        kept.has(stop) or stop.span.end <= begun.span.start or begun.span.end <= stop.span.start
      }
    }
  }

  // Each turn that's still to come is kept as it's shown, whatever came before it.
  claim every stop in shown {
    if now < stop.span.start { result.has(stop) }
  }

  // The rest of the order is kept as it's shown.
  claim every stop in shown {
    result.has(stop)
      or any begun in kept { begun.span.start <= now and begun.span.overlaps(stop.span) }
  }

  settled = kept.filter(stop => now - days_kept * minutes_per_day <= stop.span.start <= now)
  settled + shown.filter(stop => settled.all(begun => not begun.span.overlaps(stop.span)))
}

// A patch can have two turns, if the order changed during the morning.
pub fn patches_during(kept: [Stop], span: Span) -> List<Patch> {
  patches.all.filter(patch => kept.any(stop => stop.patch == patch and stop.span.overlaps(span)))
}
