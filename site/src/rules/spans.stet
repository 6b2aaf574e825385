// Stretches of time, and how many different minutes they cover.
import json { Json }

pub const minutes_per_day = 24 * 60

// Minutes since 1970 began, in UTC. The rules know nothing of time zones.
pub type Minute = Int

// The minutes from `start` up to `end`, which is left out.
pub data Span is Json { start: Minute, end: Minute } where start < end

pub const all_time = Span { start: Int.min_value(), end: Int.max_value() }

pub fn Span.length(self) -> Int { @end - @start }

pub fn Span.overlaps(self, other: Span) -> Bool { @start < other.end and other.start < @end }

spec fn is_covered(spans: [Span], minute: Int) -> Bool {
  any span in spans { span.start <= minute < span.end }
}

// This visits each minute once, so it can't count any of them twice.
pub spec fn count_covered(spans: [Span], from: Int, to: Int) -> Int {
  decreases max(to - from, 0)

  if to <= from { return 0 }
  count_covered(spans, from, to - 1) + Int(is_covered(spans, to - 1))
}

// How many of the period's minutes are in at least one of the spans.
pub fn minutes_covered(spans: [Span], period: Span) -> Int {
  claim result == count_covered(spans, period.start, period.end)

  // Nobody is credited with more time than went by.
  claim 0 <= result <= period.end - period.start

  in_order = spans.sorted_by(span => span.start)
  var total = 0, counted_to = period.start
  for done, span in in_order {
    invariant total == count_covered(spans, period.start, counted_to)
    invariant every earlier in in_order[..done] { min(earlier.end, period.end) <= counted_to }

    from = span.start.clamp(counted_to, period.end)
    to = span.end.clamp(counted_to, period.end)
    proof gap_adds_nothing(spans, period.start, counted_to, from)
    proof run_adds_its_length(spans, period.start, from, to)
    total += to - from
    counted_to = to
  }

  proof gap_adds_nothing(spans, period.start, counted_to, period.end)
  total
}

proof fn gap_adds_nothing(spans: [Span], first: Int, from: Int, to: Int) {
  require first <= from <= to
  require from == to or every span in spans { span.end <= from or to <= span.start }
  claim count_covered(spans, first, to) == count_covered(spans, first, from)
  decreases to - from

  if from < to { gap_adds_nothing(spans, first, from, to - 1) }
}

proof fn run_adds_its_length(spans: [Span], first: Int, from: Int, to: Int) {
  require first <= from <= to
  require from == to or any span in spans { span.start <= from and to <= span.end }
  claim count_covered(spans, first, to) == count_covered(spans, first, from) + to - from
  decreases to - from

  if from < to { run_adds_its_length(spans, first, from, to - 1) }
}
