// The observer's site and habits.
import storage
import ../rules/settings { Settings, usual }

live saved = storage.slot("settings", usual)

pub live chosen: Settings = @saved.value
pub live has_chosen = @saved.found is not none
pub live place = @chosen.place

pub fn choose(changed: Settings) { @saved.set(changed) }
