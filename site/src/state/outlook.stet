// The morning that's being planned, and what follows from it.
import ../rules/mornings { Morning }
import ./observer
import ./site_clock

pub var days_ahead = 0

live next_morning = Morning.next(observer.place, site_clock.now)

pub live morning = @next_morning.plus_days(observer.place, @days_ahead)

// The Sun can be lowest a little before the clock's midnight, so the date is read later on.
pub live date = site_clock.date_of(@morning.midnight + 6 * 60)

pub fn look_ahead(days: Int) { @days_ahead = max(days, 0) }
