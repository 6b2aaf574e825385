// A session that the log and a backup both have, in versions that differ.
import ./backup { Backup }
import ./sessions { Session }

pub data Conflict { mine: Session, theirs: Session }

// The newest session comes first.
pub fn between(log: [Session], found: Backup) -> List<Conflict> {
  claim every conflict in result {
    log.has(conflict.mine)
      and found.sessions.has(conflict.theirs)
      and conflict.mine.id == conflict.theirs.id
      and conflict.mine != conflict.theirs
  }

  // No session that differs is passed over, given that `backup.read` allows one version of each.
  claim if found.has_one_version_each() {
    every mine in log {
      every theirs in found.sessions {
        mine.id != theirs.id or mine == theirs or result.has(Conflict { mine, theirs })
      }
    }
  }

  claim every i in 1..result.size { result[i - 1].mine.span.start >= result[i].mine.span.start }

  by_id = Map.of(found.sessions, session => (session.id, session))
  differing = log.filter_map(mine => {
    theirs = try by_id.get(mine.id)
    if mine == theirs { none } else { Conflict { mine, theirs } }
  })

  differing.sorted_by(conflict => -conflict.mine.span.start)
}
