// A session as it's being written down, and the mistakes that stop it from being saved.
import json { Json }
import time { Date, TimeOfDay }
import ./observatory { Observatory }
import ./patches { Patch }
import ./sessions { Magnitude, Session }
import ./spans { Minute, Span }

// Anything longer is far more likely to have its times the wrong way round.
const longest_session = 16 * 60

pub table Mistake | advice: Str {
  no_patches      | "Mark at least one patch on the chart."
  no_time         | "Fill in the date and both times."
  no_length       | "The session has to end later than it starts."
  too_long        | "That's over 16 hours. Are the times the wrong way round?"
  too_old         | "That's before 1900. Check the year."
  not_over        | "That session hasn't ended yet. Check the date."
  no_magnitude    | "Note the faintest stars that you could see, as a magnitude."
  not_loaded      | "Your log hasn't loaded, so this can't be saved yet."
  out_of_date     | "This session was changed in another tab, or by a restore. Discard this, and correct it again."
}

pub data Times is Json { date: Date?, from: TimeOfDay?, to: TimeOfDay? }

// A session that ends earlier on the clock than it began has run past midnight.
pub fn Times.end_date(self) -> Date? {
  if (try @to) < (try @from) { (try @date).plus_days(1) } else { @date }
}

pub data Draft is Json {
  id: Text,
  times: Times,
  faintest: Magnitude? = none,
  // It has no default, which could turn a damaged form's hazy sweep into a deep one.
  had_haze: Bool,
  notes: Text = "",
}

pub fn checked_span(start: Minute, end: Minute, now: Minute) -> Span {
  claim succeeds == (sessions.datable.start <= start < end <= now and end - start <= 16 * 60)
  claim if succeeds { result.start == start and result.end == end }

  if end <= start { fail Mistake.no_length }
  if end - start > longest_session { fail Mistake.too_long }
  if start < sessions.datable.start { fail Mistake.too_old }
  if end > now { fail Mistake.not_over }
  Span { start, end }
}

pub fn Draft.to_session(self, span: Span, swept: [Patch], deep_limit: Magnitude) -> Session {
  claim succeeds == (swept.size > 0 and @faintest is not none)

  // The session has the times and patches that it was given, and all that decides if it was hazy.
  claim if succeeds {
    result.id == @id
      and result.span == span
      and result.patches == swept
      and result.had_haze == @had_haze
      and @faintest == result.faintest
      and result.deep_limit == deep_limit
  }

  if swept.is_empty() { fail Mistake.no_patches }
  faintest = @faintest else fail Mistake.no_magnitude
  Session {
    id: @id,
    span,
    patches: swept,
    faintest,
    deep_limit,
    had_haze: @had_haze,
    notes: @notes.trim(),
  }
}

// How many of a session's patches lay out of sight, which hints at a wrong time or a slip of the
// hand. It's only a hint, since the session may have been at another site.
pub fn count_out_of_sight(session: Session, place: Observatory) -> Int {
  session.patches.count(
    patch => seems_down(patch, session.span, place) or stays_hidden(patch, session.span, place)
  )
}

// Whether its middle is below the horizon at the start, the end and seven moments between. This is
// more than a shortcut for `stays_hidden`: it also takes in a patch that's up only between two of
// them, and so lay below the horizon for nearly all of the session.
fn seems_down(patch: Patch, span: Span, place: Observatory) -> Bool {
  for eighths in 0..=8 {
    time = span.start + span.length() * eighths / 8
    if place.direction(patch.center(), time).altitude >= 0.0 { return false }
  }

  true
}

// Whether its middle is always below the horizon or behind an obstacle. Every minute is tried,
// since a patch soon crosses a gap between two obstacles.
fn stays_hidden(patch: Patch, span: Span, place: Observatory) -> Bool {
  for time in span.start..=span.end {
    middle = place.direction(patch.center(), time)
    if middle.altitude >= 0.0 and not place.obstacles.any(it => it.hides(middle)) { return false }
  }

  true
}
