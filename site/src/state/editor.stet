// The session that's being logged or corrected.
import page
import ../rules/draft { Draft, Mistake, Times }
import ../rules/patches { Patch }
import ../rules/sessions { Magnitude, Session }
import ../rules/spans { Span }
import ./brush
import ./notebook
import ./observer
import ./outlook
import ./site_clock

// What the form starts with. It's none while the form is closed.
pub var opened: Draft? = none
pub var original: Session? = none
var original_zone: Text? = none

pub live is_open = @opened is not none
pub live deep_limit: Magnitude = @original?.deep_limit else observer.chosen.deep_limit

// A correction stays on the clock that its times were filled in from, even if the site is moved.
pub live zone: Text = @original_zone else site_clock.zone

pub fn open_new() {
  if @is_open { return }
  site_clock.catch_up()
  @opened = Draft { id: page.uuid(), times: times_of(likely_span()) }
}

pub fn open_existing(session: Session) {
  (@original, @original_zone) = (session, site_clock.zone)
  @opened = Draft {
    id: session.id,
    times: times_of(session.span),
    faintest: session.faintest,
    had_haze: session.had_haze,
    notes: session.notes,
  }

  brush.mark_only(session.patches)
}

pub fn close() {
  (@opened, @original, @original_zone) = (none, none, none)
  brush.mark_only([])
}

pub fn save(session: Session) {
  notebook.save(session)
  close()
}

pub fn read(typed: Draft) -> Session {
  // Saving an old form would undo the other tab's correction, which may have been to note haze.
  if notebook.find(typed.id) is some(latest) and @original != latest { fail Mistake.out_of_date }
  typed.to_session(span_of(typed.times), brush.marked, @deep_limit)
}

// By the time a session is logged, the page has moved on to the next morning's plan.
pub fn suggested_during(times: Times) -> List<Patch> { outlook.suggested_during(span_of(times)) }

// The morning's turns so far, or the last morning's if they haven't begun.
fn likely_span() -> Span {
  pace = observer.chosen.pace
  start = pace.span_on(site_clock.next_morning).start
  if start < site_clock.now { return Span { start, end: site_clock.now } }
  pace.span_on(site_clock.next_morning.plus_days(observer.place, -1))
}

fn times_of(span: Span) -> Times {
  Times {
    date: site_clock.date_of(span.start),
    from: site_clock.time_of(span.start),
    to: site_clock.time_of(span.end),
  }
}

fn span_of(times: Times) -> Span {
  // An hour repeats when the clocks go back, so reading untouched times again could move them.
  if @original is some(session) and @opened?.times == times { return session.span }
  start = site_clock.minute_at(times.date, times.from, @zone) else fail Mistake.no_time
  end = site_clock.minute_at(times.end_date(), times.to, @zone) else fail Mistake.no_time
  draft.checked_span(start, end, site_clock.now)
}
