// The time, as the clock at the observing site shows it.
import locale
import time { Date, TimeOfDay }
import ../rules/mornings { Morning }
import ../rules/spans { Minute }
import ./observer

const ms_per_minute = 60_000

// The date and time, which go on while a sleeping device's timers stand still. It's a port so that
// a test can do the same.
pub port WallClock {
  now() -> Moment
}

pub data DeviceClock {}

pub DeviceClock is WallClock {
  fn now(self) -> Moment { Clock.now() }
}

pub var now = read()
pub live next_morning = Morning.next(observer.place, @now)

// Settings from another browser may name a zone that this one doesn't know.
pub live zone: Text = if is_known_zone(observer.chosen.zone) { observer.chosen.zone } else { "UTC" }

task keep_time {
  loop {
    await sleep(1m - Duration.from_ms(Clock.now().ms().floor_mod(ms_per_minute)))
    catch_up()
  }
}

// For up to a minute after the device wakes, `now` is when it fell asleep. So call this before the
// time decides anything that's saved.
pub fn catch_up() { @now = read() }

fn read() -> Minute { WallClock.now().ms().floor_div(ms_per_minute) }

pub fn is_known_zone(name: Str) -> Bool {
  not name.is_empty() and locale.utc_offset(Moment.epoch(), zone: name) is not none
}

fn on_the_wall(minute: Minute) -> Moment {
  moment = Moment.checked_from_ms(minute * ms_per_minute) else panic("the time is out of range")
  moment + (locale.utc_offset(moment, zone: @zone) else panic("the zone is unknown"))
}

pub fn date_of(minute: Minute) -> Date { time.date(on_the_wall(minute)) }
pub fn time_of(minute: Minute) -> TimeOfDay { time.time_of_day(on_the_wall(minute)) }

pub fn text(minute: Minute) -> Text {
  shown = time_of(minute)
  "{shown.hour.zero_pad(2)}:{shown.minute.zero_pad(2)}"
}

pub fn minute_at(date: Date?, of_day: TimeOfDay?, in_zone: Str) -> Minute? {
  (try locale.moment_at(try date, try of_day, zone: in_zone)).ms().floor_div(ms_per_minute)
}
