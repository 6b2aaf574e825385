import browser
import icons { Icon }
import json { Json }
import storage
import uploads { FileButton }
import widgets/toasts
import ../rules/backup { Backup }
import ../rules/sessions { datable }
import ../rules/spans { Minute }
import ../state/notebook
import ../state/observer
import ../state/review
import ../state/site_clock
import ./words

data LastBackup is Json { at: Minute } where datable.start <= at <= datable.end

live last_backup = storage.slot<LastBackup?>("last-backup", none)

fn download() {
  site_clock.catch_up()
  text = json.encode(Backup { settings: observer.chosen, sessions: notebook.own })
  Files.download(File([text], "comet-sweeps-{site_clock.date_of(site_clock.now)}.json"))
  @last_backup.set(LastBackup { at: site_clock.now })
}

action restore(file: File) {
  queue if running

  text = await Files.read_text(file)
  found = backup.read(text else "") else return toasts.show(
    "That isn't a backup of this notebook, so nothing was changed.",
    kind: :error,
  )
  if not notebook.is_loaded {
    return toasts.show("Your log hasn't loaded, so nothing was changed.", kind: :error)
  }

  added = review.restore(found)
  if not observer.has_chosen { _ = observer.choose(found.settings, observer.chosen) }
  toasts.show(report(added, review.listed.size))
}

fn report(added: Int, differing: Int) -> Text {
  start = "Added {added.with_noun("session", "sessions")} from the backup."
  if differing == 0 { return start }
  "{start} {differing.with_noun("differs", "differ")} from yours."
}

pub view BackupButtons() {
  <small id="last-backup" class="muted end">
    if not notebook.own.is_empty() {
      match @last_backup.value {
        some(last) => "Last backed up {words.date(last.at)}"
        none => "Not backed up yet"
      }
    }
  </small>
  <button class="ghost small" disabled={notebook.own.is_empty()} on.click={download()}>
    <Icon name={icons.download}/>"Back up"
  </button>
  <FileButton
    class="ghost small"
    accept=".json"
    multiple={false}
    on.files={for file in value { restore(file) }}
  >
    <Icon name={icons.upload}/>"Restore"
  </FileButton>
}
