// The observer's site and habits.
import storage
import ../rules/settings { Settings, usual }

live saved = storage.slot("settings", usual)

pub live chosen: Settings = @saved.value
pub live has_chosen = @saved.found is not none
pub live is_unreadable = @saved.is_unreadable
pub live place = @chosen.place

// Returns false, and saves nothing, if the settings are no longer those that were `seen`.
pub fn choose(changed: Settings, seen: Settings) -> Bool {
  @saved.read_again()
  if @chosen != seen { return false }

  // A slot won't save its default over text that it can't read, so that text is moved first, to
  // where the slot would have put it.
  if @is_unreadable and changed == usual {
    _ = Storage.set(:local, "settings.unread", Storage.get(:local, "settings"))
    _ = Storage.set(:local, "settings", none)
    @saved.read_again()
  }

  @saved.set(changed)
  true
}
