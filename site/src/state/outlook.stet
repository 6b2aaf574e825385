// The morning that's being planned, and what follows from it.
import ../rules/coverage { Coverage }
import ../rules/mornings
import ./notebook
import ./observer
import ./site_clock

pub var days_ahead = 0

pub live morning = site_clock.next_morning.plus_days(observer.place, @days_ahead)

// The Sun can be lowest a little before the clock's midnight, so the date is read later on.
pub live date = site_clock.date_of(@morning.midnight + 6 * 60)

pub live swept = Coverage(notebook.shown, @morning.end())

pub live emergences =
  mornings.emergences(observer.place, @morning, observer.chosen.pace.minutes_each)

pub live emerging = @emergences.filter(it => it.is_out()).map(it => it.patch)

pub fn look_ahead(days: Int) { @days_ahead = max(days, 0) }
