// The one form that this browser keeps, in case its tab is dropped.
import json { Json }
import storage
import ../rules/forms { Form }

const form_key = "form"

// A tab that's awake hears of an ending at once, so this is how many one may sleep through.
const endings_remembered = 100

data Kept is Json { form: Form, changed_at: Moment }
data Ended is Json { ids: List<Text> = [] }

var page_opened_at = Clock.now()

// The form whose latest change couldn't be stored.
pub var unkept_id: Text? = none

// This area outlasts a browser that's killed, and puts back what was lost just after the page
// opens.
live saved = storage.slot<Kept?>(form_key, none, area: :unsent, shows_notice: false)

// The latest forms to be saved or discarded, since another tab may still have a copy of one.
live ended = storage.slot("ended-forms", Ended {}, area: :unsent, shows_notice: false)

pub live form: Form? = if @saved.value is some(kept) and not has_ended(kept.form.id) {
  kept.form
} else {
  none
}

// Otherwise it's being filled in by another tab, now.
pub live is_from_before = @saved.value is some(kept) and kept.changed_at < @page_opened_at

pub fn has_ended(id: Str) -> Bool { @ended.value.ids.has(id) }

// A tab that was frozen may not have heard what the others did.
pub fn read_again() {
  @saved.read_again()
  @ended.read_again()
}

pub fn keep(changed: Form) {
  @ended.read_again()
  if has_ended(changed.id) { return }
  @saved.set(Kept { form: changed, changed_at: Clock.now() })
  @unkept_id = if @saved.has_failed { changed.id } else { none }
  if @saved.has_failed { remove_old_copy(changed.id) }
}

pub fn end(id: Text) {
  @saved.change(kept => if kept?.form.id == id { kept = none })
  if @saved.has_failed { remove_old_copy(id) }
  @ended.change(it => {
    it.ids.push(id)
    if it.ids.size > endings_remembered { it.ids.remove(0) }
  })
}

// A write that fails leaves the copy before it, which might come back without its haze, or after it
// was discarded. Removing that needs no room.
fn remove_old_copy(id: Str) {
  stored = json.try_decode<Kept>(Storage.get(:unsent, form_key) else return)
  if stored?.form.id == id { _ = Storage.set(:unsent, form_key, none) }
}
