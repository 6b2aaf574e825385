// The session that's being logged or corrected.
import page
import ../rules/draft { Draft, Mistake, Times }
import ../rules/forms { Correction, Form, Purpose }
import ../rules/patches { Patch }
import ../rules/sessions { Magnitude, Session }
import ../rules/spans { Span }
import ./brush
import ./kept_form
import ./notebook
import ./observer
import ./record
import ./site_clock

// It's none while the form is closed.
pub var form: Form? = none
pub var has_come_back = false

// This changes each time that a form is shown, which makes its fields start over.
pub var fields_key = 0

live correction: Correction? = if @form?.purpose is some(:correction(found)) { found } else { none }

pub live is_open = @form is not none
pub live is_unkept = @form is some(shown) and kept_form.unkept_id == shown.id
pub live original: Session? = @correction?.original
pub live deep_limit: Magnitude = @original?.deep_limit else observer.chosen.deep_limit

// A correction stays on the clock that its times were filled in from, even if the site is moved.
pub live zone: Text = @correction?.zone else site_clock.zone

// A form that's open in several tabs is one form, so none of them is left with an old copy.
pub live is_behind = @form is some(shown)
  and (kept_form.has_ended(shown.id) or kept_form.form?.id == shown.id and kept_form.form != shown)

task follow_other_tabs {
  run while @is_behind

  if kept_form.form?.id == @form?.id { bring_back() } else { close() }
}

// Returns false if another tab has changed, saved or discarded the form that this one shows.
pub fn is_up_to_date() -> Bool {
  kept_form.read_again()
  not @is_behind
}

task bring_back_at_once { bring_back() }

task bring_back_after_a_crash {
  run while kept_form.is_from_before

  if not @is_open { bring_back() }
}

fn bring_back() {
  claim never uses notebook.save

  kept = kept_form.form else return
  show(kept, has_come_back: true)
  brush.mark_only(kept.marks)
}

fn show(shown: Form, has_come_back: Bool) {
  (@form, @has_come_back) = (shown, has_come_back)
  @fields_key += 1
}

pub fn open_new() {
  if @is_open { return }
  site_clock.catch_up()
  typed = Draft { id: page.uuid(), times: times_of(likely_span()), had_haze: false }
  open(:new_session, typed, [])
}

pub fn open_existing(session: Session) {
  typed = Draft {
    id: session.id,
    times: times_of(session.span),
    faintest: session.faintest,
    had_haze: session.had_haze,
    notes: session.notes,
  }

  opened = Correction { original: session, zone: site_clock.zone, times: typed.times }
  open(:correction(opened), typed, session.patches)
  brush.mark_only(session.patches)
}

fn open(purpose: Purpose, typed: Draft, marks: List<Patch>) {
  opened = Form { id: page.uuid(), purpose, typed, marks }
  show(opened, has_come_back: false)

  // Until it's changed, it doesn't take the place of a form that has work in it.
  kept_form.read_again()
  if kept_form.form is none { kept_form.keep(opened) }
}

pub fn keep_changes(typed: Draft) {
  // A form that's only kept adds nothing to the hours or the swept sky.
  claim never uses notebook.save

  before = @form else return
  changed = Form { ..before, typed, marks: brush.marked }
  if changed == before { return }
  @form = changed
  kept_form.keep(changed)
}

fn close() {
  @form = none
  brush.mark_only([])
}

pub fn discard() {
  kept_form.end(@form?.id else return)
  close()
}

pub fn save(session: Session) {
  notebook.save(session)
  end_once_stored(@form?.id else return)
  close()
}

// Until the session is on disk, the kept form is all that would outlast the tab.
action end_once_stored(id: Text) {
  overlap if running

  await until notebook.is_stored
  kept_form.end(id)
}

pub fn read(typed: Draft) -> Session {
  // A form can come back before the log does, and then no session seems to have changed.
  if @has_come_back and not notebook.is_loaded { fail Mistake.not_loaded }

  // Saving an old form would undo the other tab's correction, which may have been to note haze.
  if notebook.find(typed.id) is some(latest) and @original != latest { fail Mistake.out_of_date }
  typed.to_session(span_of(typed.times), brush.marked, @deep_limit)
}

// By the time a session is logged, the page has moved on to the next morning's plan.
pub fn suggested_during(times: Times) -> List<Patch> { record.patches_during(span_of(times)) }

// The morning's turns so far, or the last morning's if they haven't begun.
fn likely_span() -> Span {
  pace = observer.chosen.pace
  start = pace.span_on(site_clock.next_morning).start
  if start < site_clock.now { return Span { start, end: site_clock.now } }
  pace.span_on(site_clock.next_morning.plus_days(observer.place, -1))
}

fn times_of(span: Span) -> Times {
  Times {
    date: site_clock.date_of(span.start),
    from: site_clock.time_of(span.start),
    to: site_clock.time_of(span.end),
  }
}

fn span_of(times: Times) -> Span {
  // An hour repeats when the clocks go back, so reading untouched times again could move them.
  if @correction is some(opened) and opened.times == times { return opened.original.span }
  start = site_clock.minute_at(times.date, times.from, @zone) else fail Mistake.no_time
  end = site_clock.minute_at(times.end_date(), times.to, @zone) else fail Mistake.no_time
  draft.checked_span(start, end, site_clock.now)
}
