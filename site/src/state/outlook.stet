// The morning that's shown, and what follows from it.
import ../rules/coverage { Coverage }
import ../rules/patches
import ../rules/plan { History, Stop }
import ../rules/spans { Minute }
import ./notebook
import ./observer
import ./planner
import ./recheck
import ./site_clock

pub var days_ahead = 0
var picked: Stop? = none

pub live morning = site_clock.next_morning.plus_days(observer.place, @days_ahead)

// The Sun can be lowest a little before the clock's midnight, so the date is read later on.
pub live date = site_clock.date_of(@morning.midnight + 6 * 60)

pub live swept = Coverage(notebook.shown, @morning.end())

pub live emergences = if @days_ahead == 0 {
  planner.next_emergences
} else {
  planner.emergences_on(@morning)
}

pub live emerging = @emergences.filter(it => it.is_out()).map(it => it.patch)

live last_turn = @morning.last_turn(observer.chosen.pace.minutes_each)
pub live in_reach = patches.all.filter(it => plan.is_observable(observer.place, it, @last_turn))

pub live stops: List<Stop> = if @days_ahead == 0 {
  recheck.next_order.stops
} else {
  planner.plan_for(@morning, History.before(@morning, notebook.shown, @emergences)).stops
}

// Unless a stop is picked, the page follows the clock, and otherwise shows the sky nearest dawn.
pub live shown_stop: Stop? = @stops.first_where(stop => @picked == stop)
  else @stops.last_where(stop => stop.span.start <= site_clock.now)
  else @stops.last()

pub live shown_time: Minute = @shown_stop?.span.start else @morning.end()

// Only the next dawn has rechecks.
fn time_chosen(stop: Stop) -> Minute? {
  if @days_ahead == 0 { recheck.time_chosen(stop) } else { none }
}

pub fn is_recheck(stop: Stop) -> Bool { time_chosen(stop) is not none }

pub fn show(stop: Stop) { @picked = stop }

pub fn is_done(stop: Stop) -> Bool {
  // The sweep that found the smudge may be this morning's, and it isn't the second look.
  since = max(time_chosen(stop) else @morning.midnight, @morning.midnight)
  @swept.is_swept_after(stop.patch, since)
}

pub fn look_ahead(days: Int) { @days_ahead = max(days, 0) }
