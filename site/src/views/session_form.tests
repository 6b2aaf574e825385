import test_tabs { css, open_tab }
import ../rules/fixtures { ridge, sweep }
import ../rules/settings { Settings, usual }
import ../steps {
  are_drawn, count_up_at_dawn, drag, fill_session, form_times, mark_by_keys, open_notebook,
  open_with, settings_with, spot, store_settings, totals, wait_until, with_pace,
}

with test_tabs

test "a drag opens the form on the last dawn, and what's saved outlasts a reload" {
  tab = open_tab("/")
  drag(tab, spot(19, 0), spot(18, 0))
  expect form_times(tab) == ["2027-03-01", "03:56", "05:26"]
  tab.type("Faintest stars", "11")
  expect tab.texts(css(".verdict p")) == ["1 h 30 min. This counts as a deep sweep."]
  tab.click("Save session")
  expect are_drawn(tab, "marked", [])
  tab.reload()
  expect are_drawn(tab, "age-fresh", ["19h 0°", "18h 0°"])
  expect totals(tab) == ["1 h 30 min", "1", "0.7%"]
}

test "in mid-morning, the form offers the turns so far, and marks their patches" {
  set_time_limit(2m)

  tab = open_notebook([])
  wait_until("04:30")
  tab.click("Log a session")
  expect form_times(tab) == ["2027-03-02", "03:55", "04:30"]
  tab.click("mark what was suggested")
  expect are_drawn(tab, "marked", ["19h +30°", "18h +10°", "18h −10°", "18h 0°"])
}

test "before the first turn, the form offers the last morning" {
  set_time_limit(2m)

  tab = open_notebook([])
  wait_until("03:40")
  tab.click("Log a session")
  expect form_times(tab) == ["2027-03-01", "03:56", "05:26"]
}

test "haze, or stars that aren't faint enough, leave the patch unseen" {
  tab = open_notebook([])
  mark_by_keys(tab)
  had_haze = each(true, false)
  tab.type("Faintest stars", if had_haze { "13" } else { "10.9" })
  if had_haze { tab.click("Haze or cloud got in the way") }
  tab.click("Save session")
  expect are_drawn(tab, "hazy", ["19h 0°"]) and are_drawn(tab, "age-fresh", [])
  expect totals(tab) == ["1 h 30 min", "1", "0.0%"]
}

test "a new session is held to the observer's own standard, and keeps it" {
  tab = open_with(Settings { ..usual, deep_limit: 12.5 })
  mark_by_keys(tab)
  tab.type("Faintest stars", "12.4")
  tab.click("Save session")
  store_settings(tab, usual)
  expect are_drawn(tab, "hazy", ["19h 0°"]) and are_drawn(tab, "age-fresh", [])
}

test "times are read on the site's clock, even on the night that it goes forward" {
  // In Paris this runs from 03:00 to 04:00 summer time, and the hour before it was skipped.
  tab = open_notebook([sweep("2026-03-29 10:00", [])])
  store_settings(tab, Settings { ..usual, zone: "Europe/Paris" })
  mark_by_keys(tab)
  fill_session(tab, "2026-03-28", "23:30", "03:20", "12")
  expect tab.is_visible("2 h 50 min. This counts as a deep sweep.")
  expect tab.is_visible("It overlaps your log by 20 min, which will count once.")
  tab.click("Save session")
  expect totals(tab)[0] == "3 h 30 min"
}

test "a session may run past midnight, and is warned of an overlap and of sky that was down" {
  tab = open_notebook([sweep("2027-03-01 00:20", [])])
  mark_by_keys(tab)
  fill_session(tab, "2027-02-28", "23:30", "00:45", "12")
  expect tab.texts(css(".verdict p")) == [
    "1 h 15 min. This counts as a deep sweep.",
    "It overlaps your log by 25 min, which will count once.",
    "At that time, 1 patch lay mostly below the horizon here.",
  ]
  tab.click("Save session")
  expect totals(tab)[0] == "1 h 50 min"
}

test "each mistake is explained, and nothing is saved" {
  tab = open_notebook([])
  tab.click("Log a session")
  tab.click("Save session")
  expect tab.is_visible(Mistake.no_patches.advice)
  mark_by_keys(tab)
  for (date, from, to, faintest, mistake) in [
    ("", "04:00", "05:00", "12", Mistake.no_time),
    ("2027-03-01", "04:00", "04:00", "12", :no_length),
    ("2027-02-01", "05:00", "04:00", "12", :too_long),
    ("1027-03-01", "04:00", "05:00", "12", :too_old),
    ("2027-03-01", "17:00", "18:05", "12", :not_over),
    ("2027-03-01", "04:00", "05:00", "", :no_magnitude),
  ] {
    fill_session(tab, date, from, to, faintest)
    tab.click("Save session")
    expect tab.is_visible(mistake.advice)
  }

  // The field itself refuses a year that's only half typed.
  fill_session(tab, "0027-03-01", "04:00", "05:00", "12")
  tab.click("Save session")
  expect tab.count(css("input:invalid")) == 1
  tab.click("Discard")
  expect totals(tab)[1] == "0" and are_drawn(tab, "marked", [])
}

test "two tabs that log the same minutes keep both sessions, and count the time once" {
  tabs = [open_notebook([]), open_tab("/")]
  for tab in tabs {
    mark_by_keys(tab)
    tab.type("Faintest stars", "12")
  }

  for tab in tabs { tab.click("Save session") }
  for tab in tabs { expect totals(tab) == ["1 h 30 min", "2", "0.4%"] }
}

test "a finger marks only while logging, and an interrupted touch marks nothing" {
  tab = open_notebook([])
  (chart, from, to) = (css("#chart"), spot(19, 0), spot(18, 0))
  tab.tap(chart)
  expect are_drawn(tab, "marked", [])
  tab.click("Log a session")
  tab.finger_down(chart, from.0, from.1)
  tab.finger_move(chart, to.0, to.1)
  expect are_drawn(tab, "marked", ["19h 0°", "18h 0°"])
  tab.cancel_touch()
  expect are_drawn(tab, "marked", [])
}

test "a first session can't overlap the sample" {
  tab = open_tab("/")
  expect tab.has_text(css("tbody"), "Feb 28, 2027")
  mark_by_keys(tab)
  fill_session(tab, "2027-02-28", "04:30", "05:20", "12")
  expect tab.texts(css(".verdict p")) == ["50 min. This counts as a deep sweep."]
}

test "the browser asks before a session that isn't saved is lost, and not once it's settled" {
  tab = open_notebook([])
  mark_by_keys(tab)
  tab.type("Faintest stars", "12")
  tab.type("Notes", "A smudge near Altair")
  button = each(none, some("Save session"), some("Discard"))
  if button is some(label) { tab.click(label) }
  tab.reload()
  expect tab.browser_messages().has("Leave site?") == (button is none)
}

test "a pace that's too long for the night doesn't fill the form with hours of daylight" {
  tab = open_with(with_pace(24, 60))
  tab.click("Log a session")
  expect form_times(tab) == ["2027-03-01", "00:26", "05:26"]
}

test "at any pace, the form opens after dawn on the times that the order took" {
  set_time_limit(2m)

  (patch_count, minutes_each) = each((1, 2), (24, 13), (24, 14), (6, 60))
  evening = open_with(with_pace(patch_count, minutes_each))
  first_turn = evening.texts(css(".plan .when"))[0]
  evening.close()
  wait_until("06:00")
  tab = open_tab("/")
  tab.click("Log a session")
  expect form_times(tab) == ["2027-03-02", first_turn, "05:25"]
}

test "a patch that stayed behind the ridge is warned of, but is logged like any other" {
  set_time_limit(2m)

  tab = open_notebook([])
  for at in [spot(22, 40), spot(20, 30)] { drag(tab, at, at) }
  fill_session(tab, "2027-03-01", "04:00", "05:00", "11.5")
  expect tab.count(css(".verdict .warning")) == 0
  store_settings(tab, settings_with([ridge]))
  expect tab.texts(css(".verdict .warning"))
    == ["At that time, 1 patch lay mostly below the horizon or behind an obstacle here."]
  tab.click("Save session")
  logged = (tab.texts(css("tbody tr")), totals(tab))
  expect tab.texts(css("tbody .badge")) == ["Deep"] and totals(tab)[0] == "1 h 00 min"
  expect are_drawn(tab, "age-fresh", ["22h +40°", "20h +30°"])

  tab.click(css("#site"))
  tab.click("Remove obstacle 1")
  tab.click("Save settings")
  expect count_up_at_dawn(tab) == 174 and (tab.texts(css("tbody tr")), totals(tab)) == logged
  expect are_drawn(tab, "age-fresh", ["22h +40°", "20h +30°"])
}
