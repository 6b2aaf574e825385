import json
import test_tabs { BrowserTab, css, open_tab, wait }
import ../rules/fixtures { ridge, sweep, sweep_of_19h, valley }
import ../rules/obstacles { Obstacle }
import ../rules/patches
import ../steps {
  are_drawn, are_suggested, choose, fill_session, open_notebook, open_with, order, settings_with,
  stop_names, store_settings, wait_until, with_depth, with_pace, with_place,
}

with test_tabs

test "what's marked as suggested after dawn is the order that was shown before it" {
  set_time_limit(2m)

  tab = open_with(with_place(valley))
  planned = stop_names(tab)
  wait_until("06:00")
  expect are_suggested(tab, "03:51", "05:01", planned[1..8])
}

// Each of these gives another order for a morning that's worked out again.
type Change = log_earlier_session | delete_session | raise_horizon | add_obstacle | slow_down

fn make(tab: BrowserTab, change: Change, planned: [Text]) {
  match change {
    :log_earlier_session => {
      late = sweep("2027-03-01 04:00", patches.all.filter(it => planned.has(it.name())))
      tab.store_file("sessions/{late.id}", json.encode(late).bytes)
    }
    :delete_session => tab.click("Delete 2027-02-28 04:00–05:00")
    :raise_horizon => store_settings(tab, with_place(valley))
    :add_obstacle => store_settings(tab, settings_with([Obstacle { ..ridge, to: 200, height: 60 }]))
    :slow_down => store_settings(tab, with_pace(3, 25))
  }
}

test "whatever changes once the turns have begun, what's marked is the order that was followed" {
  set_time_limit(2m)

  evening = open_notebook([sweep_of_19h()])
  planned = stop_names(evening)
  evening.close()

  // It's in the last turn, or else after dawn.
  wait_until(each("05:20", "06:00"))
  tab = open_tab("/")
  make(
    tab,
    each(Change.log_earlier_session, :delete_session, :raise_horizon, :add_obstacle, :slow_down),
    planned,
  )
  expect planned.size == 9 and are_suggested(tab, "03:55", "05:20", planned)
}

test "after a change in mid-morning, a recheck's turn marks the recheck" {
  set_time_limit(2m)

  tab = open_notebook([])
  wait_until("04:27")
  store_settings(tab, with_depth(14))
  choose(tab, "16h +20°")
  expect order(tab).has("04:30 16h +20° Recheck")
  wait_until("05:40")
  expect are_suggested(tab, "04:30", "04:40", ["16h +20°"])
  expect are_suggested(tab, "04:15", "04:30", ["18h −10°", "18h 0°"])
}

test "a long turn that had begun gives way to the first turn of a quicker pace" {
  set_time_limit(2m)

  tab = open_with(with_pace(3, 30))
  expect order(tab).has("04:25 19h +10°")
  wait_until("04:27")
  store_settings(tab, with_pace(9, 10))
  expect order(tab).has("04:35 19h +20°")
  wait_until("05:40")
  expect are_suggested(tab, "04:35", "04:45", ["19h +20°"])
  expect are_suggested(tab, "04:25", "04:35", ["19h +10°"])
}

test "a session that's logged while looking ahead changes what's marked for the next dawn" {
  set_time_limit(2m)

  evening = open_notebook([])
  evening.click("Morning after")
  evening.press_in(css("#chart"), "left")
  for _ in 0..3 { evening.press("up") }
  evening.press("space")
  expect are_drawn(evening, "marked", ["19h +30°"])
  fill_session(evening, "2027-03-01", "04:00", "05:00", "12")
  evening.click("Save session")
  evening.close()

  wait_until(each("03:55", "04:10"))
  tab = open_tab("/")
  expect order(tab)[0] == "03:55 18h +20°"
  wait_until("05:40")
  expect are_suggested(tab, "03:55", "05:25", [
    "18h +20°", "18h +10°", "18h −10°", "18h 0°", "19h +20°", "19h +10°", "19h 0°", "19h −20°",
    "20h 0°",
  ])
}

test "whatever changes, and whenever, looking ahead makes no difference to what's recorded" {
  set_time_limit(3m)

  log = [sweep_of_19h()]
  (plain, ahead) = (open_notebook(log), open_notebook(log, browser: "phone"))
  for tab in [plain, ahead] { choose(tab, "16h +20°") }
  planned = stop_names(plain)
  ahead.click("Morning after")

  // From 04:00, the changes fall all through the morning, and the last is after dawn.
  if each(false, true) { wait_until("04:00") }
  for change in Change.all {
    before = plain.stored(:local, "suggested")
    for tab in [plain, ahead] { make(tab, change, planned) }
    wait(25m)
    expect plain.stored(:local, "suggested") != before
    expect ahead.stored(:local, "suggested") == plain.stored(:local, "suggested")
  }
}

test "an order that's first seen half way through is the log's own, and outlasts a look ahead" {
  set_time_limit(2m)

  open_notebook([sweep_of_19h()]).close()
  wait_until("04:30", date: "2027-03-03")
  night = open_tab("/")
  planned = stop_names(night)
  night.click("Morning after")
  night.close()
  wait_until("05:30", date: "2027-03-03")
  tab = open_tab("/")
  tab.click("Log a session")
  tab.click("mark what was suggested")
  expect planned.size == 9 and are_drawn(tab, "marked", planned)
}
