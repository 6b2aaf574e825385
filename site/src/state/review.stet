// The sessions that differed from the backup's at the last restore, while they're being reviewed.
import ../rules/backup { Backup }
import ../rules/conflicts { Conflict }
import ./notebook

pub var listed = List<Conflict>()

pub fn open(found: Backup) { @listed = conflicts.between(notebook.own, found) }
pub fn close() { @listed = [] }
