// One entry in the notebook.
import json { Json }
import ./patches { Patch }
import ./spans { Span }

pub type Tenths = Decimal(1)

// A larger magnitude is a fainter star.
pub type Magnitude = Tenths where 0.0 <= it <= 25.0, "Enter a magnitude from 0 to 25."

pub table Depth | label: Str {
  hazy          | "Hazy"
  deep          | "Deep"
}

// From 1900 to 9000, well inside what a calendar can show.
pub const datable = Span { start: -36_816_480, end: 3_697_423_200 }

pub data Session is Json {
  key id: Text,
  span: Span,
  patches: List<Patch>,
  faintest: Magnitude,
  // What a deep sweep had to reach when this was logged. It's kept here so that lowering the
  // standard later can't turn old hazy sweeps into deep ones.
  deep_limit: Magnitude,
  had_haze: Bool,
  notes: Text,
} where datable.start <= span.start and span.end <= datable.end

pub fn Session.depth(self) -> Depth {
  if @faintest >= @deep_limit and not @had_haze { :deep } else { :hazy }
}

pub fn minutes_searched(sessions: [Session], period: Span) -> Int {
  claim result == spans.count_covered(sessions.map(it => it.span), period.start, period.end)

  spans.minutes_covered(sessions.map(session => session.span), period)
}

// How much of a session's time the log has already, apart from any earlier version of that session.
pub fn Session.minutes_shared(self, log: [Session]) -> Int {
  minutes_searched(log.filter(other => other.id != @id), @span)
}

// The patches that this covered and `other` didn't.
pub fn Session.patches_beyond(self, other: Session) -> List<Patch> {
  @patches.filter(patch => not other.patches.has(patch))
}
