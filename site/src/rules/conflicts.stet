// A session that the log and a backup both have, in versions that differ.
import ./backup { Backup }
import ./sessions { Session }

pub data Conflict { mine: Session, theirs: Session }

// The newest session comes first.
pub fn between(log: [Session], found: Backup) -> List<Conflict> {
  claim every conflict in result {
    log.has(conflict.mine)
      and found.sessions.has(conflict.theirs)
      and conflict.mine.id == conflict.theirs.id
      and conflict.mine != conflict.theirs
  }

  // No session that differs is passed over, given that `backup.read` allows one version of each.
  claim if found.has_one_version_each() {
    every mine in log {
      every theirs in found.sessions {
        mine.id != theirs.id or mine == theirs or result.has(Conflict { mine, theirs })
      }
    }
  }

  claim every i in 1..result.size { result[i - 1].mine.span.start >= result[i].mine.span.start }

  by_id = Map.of(found.sessions, session => (session.id, session))
  differing = log.filter_map(mine => {
    theirs = try by_id.get(mine.id)
    if mine == theirs { none } else { Conflict { mine, theirs } }
  })

  differing.sorted_by(conflict => -conflict.mine.span.start)
}

pub table Aspect | label: Str {
  times          | "date or times"
  patches        | "patches"
  marking_order  | "the order in which the patches were marked"
  faintest       | "faintest stars"
  deep_limit     | "deep magnitude"
  haze           | "haze"
  notes          | "notes"
}

pub fn Conflict.aspects(self) -> List<Aspect> {
  // Whatever differs, there's something to name, even in a field that's added later.
  claim if @mine.id == @theirs.id { result.is_empty() == (@mine == @theirs) }

  (mine, theirs) = (@mine, @theirs)
  var found = List<Aspect>()
  if mine.span != theirs.span { found.push(:times) }
  if mine.patches != theirs.patches {
    is_reordered = mine.patches_beyond(theirs).is_empty() and theirs.patches_beyond(mine).is_empty()
    found.push(if is_reordered { :marking_order } else { :patches })
  }

  if mine.faintest != theirs.faintest { found.push(:faintest) }
  if mine.deep_limit != theirs.deep_limit { found.push(:deep_limit) }
  if mine.had_haze != theirs.had_haze { found.push(:haze) }
  if mine.notes != theirs.notes { found.push(:notes) }
  found
}
