// The sessions that have been logged.
import storage
import ../rules/backup { Backup }
import ../rules/sample
import ../rules/sessions { Session }
import ./observer
import ./site_clock

live records = storage.records<Session>("sessions")
live has_begun = storage.slot("has-begun", false)

pub live own: List<Session> = @records.all.values()
pub live is_sample = not @records.is_loading and @own.is_empty() and not @has_begun.value
pub live is_loading = @records.is_loading
pub live is_loaded = not @records.is_loading and not @records.is_unavailable
pub live is_stored = @records.is_saved
pub live is_incomplete = @records.is_unavailable or not @records.unreadable.is_empty()

// The sample is never saved, so it can't get mixed up with real sessions.
pub live shown: List<Session> = if @is_sample {
  sample.year_before(observer.place, site_clock.next_morning)
} else {
  @own
}

pub fn put_sample_away() { @has_begun.set(true) }

pub fn save(session: Session) {
  @records.set(session.id, session)
  if not @has_begun.value { put_sample_away() }
}

// Returns false, and changes nothing, if the log has some version of the session already.
pub fn add(session: Session) -> Bool {
  if find(session.id) is not none { return false }
  save(session)
  true
}

// Returns how many sessions were added.
pub fn restore(found: Backup) -> Int {
  var added = 0
  for session in found.missing_from(@own) { added += Int(add(session)) }
  added
}

pub fn find(id: Str) -> Session? { @records.all.get(id) }
pub fn remove(id: Str) { @records.remove(id) }
