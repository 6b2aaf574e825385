// When each patch was last swept, and how old that sweep has grown.
import ./patches { Patch }
import ./sessions { Depth, Session }
import ./spans { Minute, minutes_per_day }

pub type Coverage { as_of: Minute, deep: Map<Patch, Minute>, hazy: Map<Patch, Minute> }

pub table Age | label: Str {
  fresh       | "a week"
  recent      | "a month"
  aging       | "3 months"
  stale       | "longer"
  unswept     | "never"
}

pub fn age_of(days_unseen: Int?) -> Age {
  days = days_unseen else return :unswept
  if days <= 7 {
    :fresh
  } else if days <= 30 {
    :recent
  } else if days <= 90 {
    :aging
  } else {
    :stale
  }
}

// This is spelled out apart from `Session.depth`, so that a slip in one is caught by the other.
spec fn sweeps(session: Session, patch: Patch, depth: Depth, as_of: Minute) -> Bool {
  was_hazy = session.had_haze or session.faintest < session.deep_limit
  session.patches.has(patch) and session.span.end <= as_of and was_hazy == (depth == :hazy)
}

// Whether `end` is when the last such sweep ended, or is none because there wasn't one.
spec fn is_latest(end: Minute?, log: [Session], patch: Patch, depth: Depth, as_of: Minute) -> Bool {
  time = end else return every session in log { not sweeps(session, patch, depth, as_of) }
  (any session in log {
    sweeps(session, patch, depth, as_of) and session.span.end == time
  })
    and every session in log {
      if sweeps(session, patch, depth, as_of) { session.span.end <= time }
    }
}

spec fn days_since(session: Session, as_of: Minute) -> Int {
  (as_of - session.span.end + 12 * 60) / (24 * 60)
}

// Sessions that end after `as_of` are left out.
pub fn Coverage.new(log: [Session], as_of: Minute) -> Coverage {
  claim every patch: Patch { is_latest(result.deep.get(patch), log, patch, :deep, as_of) }
  claim every patch: Patch { is_latest(result.hazy.get(patch), log, patch, :hazy, as_of) }

  // However often a patch is swept through haze, it stays unseen.
  claim every patch: Patch {
    if log.all(session => session.had_haze or not session.patches.has(patch)) {
      result.days_unseen(patch) is none
    }
  }

  // A patch's age is that of a deep sweep, to the nearest day, and no deep sweep of it is younger.
  claim every patch: Patch {
    if result.days_unseen(patch) is some(days) {
      any session in log {
        sweeps(session, patch, :deep, as_of) and days == days_since(session, as_of)
      }
    }
  }

  claim every patch: Patch {
    every session in log {
      if sweeps(session, patch, :deep, as_of) {
        result.days_unseen(patch) is some(days) and days <= days_since(session, as_of)
      }
    }
  }

  // Only a deep sweep ticks a patch off in the order.
  claim every patch: Patch {
    every time: Minute {
      result.is_swept_after(patch, time) == any session in log {
        sweeps(session, patch, :deep, as_of) and session.span.end > time
      }
    }
  }

  Coverage { as_of, deep: last_sweeps(log, :deep, as_of), hazy: last_sweeps(log, :hazy, as_of) }
}

fn last_sweeps(log: [Session], depth: Depth, as_of: Minute) -> Map<Patch, Minute> {
  claim every patch: Patch { is_latest(result.get(patch), log, patch, depth, as_of) }

  var latest = Map<Patch, Minute>()
  for session in log {
    if session.depth() == depth and session.span.end <= as_of {
      note_sweep(edit latest, session.patches, session.span.end)
    }
  }

  latest
}

fn note_sweep(edit latest: Map<Patch, Minute>, swept: [Patch], end: Minute) {
  claim every patch: Patch {
    latest.get(patch) == after_sweep(old latest, swept, end, patch)
  }

  for patch in swept { latest[patch] = max(latest.get(patch) else end, end) }
}

spec fn after_sweep(
  latest: Map<Patch, Minute>,
  swept: [Patch],
  end: Minute,
  patch: Patch,
) -> Minute? {
  if swept.has(patch) { max(latest.get(patch) else end, end) } else { latest.get(patch) }
}

// Days since the last deep sweep. They're rounded to the nearest, so that yesterday's session is a
// day old whether it ran early or late.
pub fn Coverage.days_unseen(self, patch: Patch) -> Int? {
  (@as_of - (try @deep.get(patch)) + minutes_per_day / 2) / minutes_per_day
}

pub fn Coverage.is_swept_after(self, patch: Patch, time: Minute) -> Bool {
  @deep.get(patch) is some(end) and end > time
}

pub fn Coverage.age(self, patch: Patch) -> Age { age_of(@days_unseen(patch)) }

// When the patch was last swept, if that was through haze.
pub fn Coverage.hazy_look(self, patch: Patch) -> Minute? {
  hazy_end = try @hazy.get(patch)
  if @deep.get(patch) is some(deep_end) and deep_end >= hazy_end { none } else { hazy_end }
}

// The share of the whole sky that has had a deep sweep within a month, from 0 to 1.
pub fn Coverage.share_swept_lately(self) -> F64 {
  patches.all.filter(patch => @age(patch) is :fresh | :recent).sum(patch => patch.share_of_sky())
}

// Those of the patches that have had a deep sweep, starting with the one that has waited longest.
pub fn Coverage.longest_unseen(self, among: [Patch]) -> List<Patch> {
  among.filter(patch => @deep.has(patch)).sorted_by(patch => @deep[patch])
}
