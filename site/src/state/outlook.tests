import json
import test_tabs { BrowserTab, css, open_tab, wait }
import ../rules/fixtures { house, japan, kochi, ridge, ring_of_trees, sweep, sweep_of_19h }
import ../rules/observatory { Observatory }
import ../rules/obstacles { Obstacle }
import ../rules/patches { Patch }
import ../rules/plan { Pace }
import ../rules/settings { Settings, usual }
import ../steps {
  are_drawn, are_suggested, choose, count_up_at_dawn, fill_session, open_behind, open_notebook,
  open_with, order, settings_with, stop_names, store_settings, wait_until, with_depth, with_pace,
  with_place,
}

with test_tabs

// One is stricter than the usual settings in both ways, and the other is looser.
const valley = Observatory { ..kochi, horizon: 40, sun_depth: 18 }
const seashore = Observatory { ..kochi, horizon: 0, sun_depth: 12 }

fn listed(tab: BrowserTab, selector: Str) -> List<Patch> {
  tab.texts(css(selector))
    .map(name => patches.all.first_where(it => it.name() == name) else panic("not a patch"))
}

// The dawns, 05:11 and 05:40, were worked out by a separate program.
test "the order on the page keeps to the observer's own horizon and Sun depth" {
  (place, first, last) = each((valley, "03:41", "05:01"), (seashore, "04:10", "05:30"))
  tab = open_with(with_place(place))
  times = tab.texts(css(".plan .when"))
  expect times.size == 9 and times[0] == first and times[8] == last

  var clearances = List<F64>()
  for index, patch in listed(tab, ".plan li strong") {
    for minute in 0..=10 {
      time = japan("2027-03-02 {first}") + 10 * index + minute
      clearances.push(place.lowest_altitude(patch, time) - F64(place.horizon))
    }
  }

  // The order reaches down to the sky that has just cleared the hills, and no further.
  expect clearances.min() is some(least) and 0.0 < least < 5.0
}

test "the lists of patches keep to them too" {
  (place, last_dark) = each((valley, "05:11"), (seashore, "05:40"))
  tab = open_with(with_place(place))
  expect tab.has_text(css(".conditions"), "Dark until {last_dark}.")

  dawn = japan("2027-03-02 {last_dark}")
  up = patches.all.count(patch => place.is_up(patch, dawn - 10) and place.is_up(patch, dawn))
  expect tab.is_visible(
    "Still waiting for a first deep sweep: {up} of the {up} patches up at dawn."
  )
  expect listed(tab, "#emerged strong").reversed() + listed(tab, "#coming strong")
    == mornings.emergences(place, Morning(place, dawn), 10).map(it => it.patch)
}

test "what's marked as suggested after dawn is the order that was shown before it" {
  set_time_limit(2m)

  tab = open_with(with_place(valley))
  planned = stop_names(tab)
  wait_until("06:00")
  expect are_suggested(tab, "03:51", "05:01", planned[1..8])
}

// Each of these gives another order for a morning that's worked out again.
type Change = log_earlier_session | delete_session | raise_horizon | add_obstacle | slow_down

fn make(tab: BrowserTab, change: Change, planned: [Text]) {
  match change {
    :log_earlier_session => {
      late = sweep("2027-03-01 04:00", patches.all.filter(it => planned.has(it.name())))
      tab.store_file("sessions/{late.id}", json.encode(late).bytes)
    }
    :delete_session => tab.click("Delete 2027-02-28 04:00–05:00")
    :raise_horizon => store_settings(tab, with_place(valley))
    :add_obstacle => store_settings(tab, settings_with([Obstacle { ..ridge, to: 200, height: 60 }]))
    :slow_down => store_settings(tab, with_pace(3, 25))
  }
}

test "whatever changes once the turns have begun, what's marked is the order that was followed" {
  set_time_limit(2m)

  evening = open_notebook([sweep_of_19h()])
  planned = stop_names(evening)
  evening.close()

  // It's in the last turn, or else after dawn.
  wait_until(each("05:20", "06:00"))
  tab = open_tab("/")
  make(
    tab,
    each(Change.log_earlier_session, :delete_session, :raise_horizon, :add_obstacle, :slow_down),
    planned,
  )
  expect planned.size == 9 and are_suggested(tab, "03:55", "05:20", planned)
}

test "after a change in mid-morning, a recheck's turn marks the recheck" {
  set_time_limit(2m)

  tab = open_notebook([])
  wait_until("04:27")
  store_settings(tab, with_depth(14))
  choose(tab, "16h +20°")
  expect order(tab).has("04:30 16h +20° Recheck")
  wait_until("05:40")
  expect are_suggested(tab, "04:30", "04:40", ["16h +20°"])
  expect are_suggested(tab, "04:15", "04:30", ["18h −10°", "18h 0°"])
}

test "a long turn that had begun gives way to the first turn of a quicker pace" {
  set_time_limit(2m)

  tab = open_with(with_pace(3, 30))
  expect order(tab).has("04:25 19h +10°")
  wait_until("04:27")
  store_settings(tab, with_pace(9, 10))
  expect order(tab).has("04:35 19h +20°")
  wait_until("05:40")
  expect are_suggested(tab, "04:35", "04:45", ["19h +20°"])
  expect are_suggested(tab, "04:25", "04:35", ["19h +10°"])
}

test "a session that's logged while looking ahead changes what's marked for the next dawn" {
  set_time_limit(2m)

  evening = open_notebook([])
  evening.click("Morning after")
  evening.press_in(css("#chart"), "left")
  for _ in 0..3 { evening.press("up") }
  evening.press("space")
  expect are_drawn(evening, "marked", ["19h +30°"])
  fill_session(evening, "2027-03-01", "04:00", "05:00", "12")
  evening.click("Save session")
  evening.close()

  wait_until(each("03:55", "04:10"))
  tab = open_tab("/")
  expect order(tab)[0] == "03:55 18h +20°"
  wait_until("05:40")
  expect are_suggested(tab, "03:55", "05:25", [
    "18h +20°", "18h +10°", "18h −10°", "18h 0°", "19h +20°", "19h +10°", "19h 0°", "19h −20°",
    "20h 0°",
  ])
}

test "whatever changes, and whenever, looking ahead makes no difference to what's recorded" {
  set_time_limit(3m)

  log = [sweep_of_19h()]
  (plain, ahead) = (open_notebook(log), open_notebook(log, browser: "phone"))
  for tab in [plain, ahead] { choose(tab, "16h +20°") }
  planned = stop_names(plain)
  ahead.click("Morning after")

  // From 04:00, the changes fall all through the morning, and the last is after dawn.
  if each(false, true) { wait_until("04:00") }
  for change in Change.all {
    before = plain.stored(:local, "suggested")
    for tab in [plain, ahead] { make(tab, change, planned) }
    wait(25m)
    expect plain.stored(:local, "suggested") != before
    expect ahead.stored(:local, "suggested") == plain.stored(:local, "suggested")
  }
}

test "an order that's first seen half way through is the log's own, and outlasts a look ahead" {
  set_time_limit(2m)

  open_notebook([sweep_of_19h()]).close()
  wait_until("04:30", date: "2027-03-03")
  night = open_tab("/")
  planned = stop_names(night)
  night.click("Morning after")
  night.close()
  wait_until("05:30", date: "2027-03-03")
  tab = open_tab("/")
  tab.click("Log a session")
  tab.click("mark what was suggested")
  expect planned.size == 9 and are_drawn(tab, "marked", planned)
}

// Adelaide's clocks are 10½ hours ahead in summer, and there the Sun is 17° down until 05:40.
test "the order's times are those of the site's clock, on each morning" {
  place = Observatory { latitude: -34.93, longitude: 138.6, horizon: 25, sun_depth: 17 }
  tab = open_with(Settings { ..usual, place, zone: "Australia/Adelaide" })
  expect tab.texts(css(".plan .when"))[8] == "05:30"
  tab.click("Morning after")
  expect tab.texts(css(".plan .when"))[8] == "05:31"
}

test "a ridge takes its patches out of the order, and out of those that are up at dawn" {
  expect count_up_at_dawn(open_behind([])) == 174
  tab = open_behind([ridge])
  expect count_up_at_dawn(tab) is some(162..=164)
  planned = stop_names(tab)
  expect planned.size == 9 and not planned.has("22h +40°") and not planned.has("21h +20°")
}

test "a mast one degree wide takes the last stop" {
  expect stop_names(open_behind([]))[8] == "20h 0°"
  tab = open_behind([Obstacle { name: "Mast", from: 100, to: 101, height: 60 }])
  expect stop_names(tab)[8] != "20h 0°" and count_up_at_dawn(tab) == 168
}

test "a house leaves seven patches, and closing the gap leaves none, but doesn't move the dawn" {
  tab = open_behind([house])
  expect count_up_at_dawn(tab) == 7

  store_settings(tab, settings_with([house, Obstacle { ..house, from: 70, to: 125 }]))
  expect tab.count(css(".plan li")) == 0
  expect tab.texts(css(".plan .empty")) == [
    "No patch is up in a dark sky for long enough this morning. "
      + "Those behind your obstacles don't count.",
  ]
  expect tab.has_text(css(".conditions"), "Dark until 05:25.")
}

test "a morning can be stepped to with 36 obstacles and 24 turns" {
  set_time_limit(2m)

  tab = open_with(Settings {
    ..settings_with(ring_of_trees(rise: 1)),
    pace: Pace { patch_count: 24, minutes_each: 10 },
  })

  tab.click("Morning after")
  expect tab.texts(css(".morning h2")) == ["Wednesday, Mar 3"] and tab.count(css(".plan li")) == 24
}
