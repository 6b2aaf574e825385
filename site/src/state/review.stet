// The sessions that differed from the backup's at the last restore, while they're being reviewed.
import ../rules/backup { Backup }
import ../rules/conflicts { Conflict }
import ./notebook

pub table Outcome | message: Str              | is_refusal: Bool {
  kept            | "Yours was kept."         | false
  taken           | "The backup's was taken." | false
  changed         | "Not taken, since yours was changed after it was listed." | true
  deleted         | "Not taken, since yours was deleted after it was listed." | true
}

pub var listed = List<Conflict>()

// By the session's id. A session stays listed once it's settled, so that a refusal can be read.
pub var outcomes = Map<Text, Outcome>()

// Adds the sessions that the log lacks, and lists those that differ. Returns how many were added.
pub fn restore(found: Backup) -> Int {
  claim @listed == conflicts.between(notebook.own, found)

  added = notebook.restore(found)
  (@listed, @outcomes) = (conflicts.between(notebook.own, found), Map())
  added
}

pub fn close() { @listed = [] }

pub fn keep_mine(conflict: Conflict) { @outcomes[conflict.mine.id] = :kept }

pub fn take_theirs(conflict: Conflict) {
  claim before notebook.save(session) {
    session == conflict.theirs and notebook.find(session.id) == conflict.mine
  }

  // A second restore may have replaced the list since this row was drawn.
  if not @listed.has(conflict) { return }
  id = conflict.theirs.id
  @outcomes[id] = match notebook.find(id) {
    none => :deleted
    some(latest) if latest != conflict.mine => :changed
    some(_) => {
      notebook.save(conflict.theirs)
      :taken
    }
  }
}
