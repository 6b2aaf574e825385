// The one form that this browser keeps, in case its tab is dropped.
import json { Json }
import storage
import ../rules/forms { Form }

data Kept is Json { form: Form, changed_at: Moment }

var page_opened_at = Clock.now()

// This area outlasts a browser that's killed, and puts back what was lost just after the page
// opens.
live saved = storage.slot<Kept?>("form", none, area: :unsent, shows_notice: false)

pub live form: Form? = @saved.value?.form

// Otherwise it's being filled in by another tab, now.
pub live is_from_before = @saved.value is some(kept) and kept.changed_at < @page_opened_at

pub fn keep(changed: Form) { @saved.set(Kept { form: changed, changed_at: Clock.now() }) }

pub fn end(id: Text) {
  @saved.change(kept => if kept?.form.id == id { kept = none })
}
