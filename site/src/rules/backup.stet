// The whole notebook as a file, since a lifetime's log should outlast any one browser.
import json { Json }
import ./sessions { Session }
import ./settings { Settings }

pub data Backup { settings: Settings, sessions: List<Session> }
pub Backup is Json { is_saved = true }

pub spec fn Backup.has_one_version_each(self) -> Bool {
  every one in @sessions {
    every other in @sessions { one.id != other.id or one == other }
  }
}

// It's none for a file with two versions of one session, since either could be the corrected one.
pub fn read(text: Str) -> Backup? {
  claim if result is some(found) {
    identical(result, json.try_decode<Backup>(text)) and found.has_one_version_each()
  }

  found = try json.try_decode<Backup>(text)
  by_id = Map.of(found.sessions, session => (session.id, session))
  if found.sessions.all(session => by_id.get(session.id) == session) { found } else { none }
}

// The sessions to add to a log when this is restored.
pub fn Backup.missing_from(self, log: [Session]) -> List<Session> {
  // An old backup never overwrites a session, which may have been corrected since.
  claim every added in result {
    @sessions.has(added) and log.all(kept => kept.id != added.id)
  }

  claim every saved in @sessions { result.has(saved) or log.any(kept => kept.id == saved.id) }

  known = Set.of(log.map(session => session.id))
  @sessions.filter(session => not known.has(session.id))
}
