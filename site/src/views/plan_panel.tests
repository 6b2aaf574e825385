import test_tabs { css, open_tab }
import ../drawing/filling { Filling }
import ../drawing/shapes { Point }
import ../rules/fixtures { ridge, sweep }
import ../rules/obstacles { Obstacle }
import ../rules/patches
import ../rules/sessions { Session }
import ../steps {
  are_drawn, fill_session, mark_by_keys, mark_suggested, open_behind, open_notebook, settings_with,
  spot, stop_names, store_settings, wait_until,
}

with test_tabs

// 20h 0° rose last, 19h 0° is next to it, and 23h 0° is lost in the Sun.
fn all_but_three() -> Session {
  sweep(
    "2027-03-01 04:00",
    patches.all.filter(it => not (it.band == 9 and it.hour is 19 | 20 | 23)),
  )
}

test "the plan ends on the unswept patches that can be seen, in the list and on the chart" {
  tab = open_notebook([all_but_three()])
  rows = tab.texts(css(".plan li"))
  expect rows[0].starts_with("1 03:55") and rows[..7].all(row => row.ends_with("Unseen for 1 day"))
  expect rows[7..] == ["8 05:05 19h 0° No deep sweep yet", "9 05:15 20h 0° Out of the twilight"]
  expect tab.attribute(css("#chart .marker.shown"), "transform") == "translate(380 238)"
  tab.click(css(".plan li:nth-child(8) button"))
  expect tab.attribute(css("#chart .marker.shown"), "transform") == "translate(420 238)"
  expect tab.texts(css("#chart .marker.shown")) == ["8"]
  expect tab.is_visible("your horizon at 05:05")
}

test "during the session the plan follows the clock, and ticks off what's logged as deep" {
  set_time_limit(2m)

  tab = open_notebook([all_but_three()])
  planned = stop_names(tab)
  wait_until("05:13")
  expect tab.texts(css(".plan [aria-pressed=true] .when")) == ["05:05"]
  mark_by_keys(tab)
  (faintest, ticks) = each(("12", 1), ("9", 0))
  fill_session(tab, "2027-03-02", "05:05", "05:12", faintest)
  tab.click("Save session")
  expect stop_names(tab) == planned
  expect tab.count(css(".plan .order svg")) == ticks
}

test "the view from the site says where to point, and draws the patch there" {
  tab = open_notebook([all_but_three()])
  expect tab.texts(css(".plan figcaption"))
    == ["At 05:15, look 19° up in the east (97°), near Altair."]

  // 180 − 180 × tan(18.72° / 2) / tan(55° / 2) is 123.
  expect tab.attribute(css("#outdoors .marker.shown"), "transform") == "translate(180 123)"
}

test "after dawn, the part of the plan that was followed can be marked in one click" {
  set_time_limit(2m)

  tab = open_notebook([all_but_three()])
  wait_until("06:00")
  mark_suggested(tab, "01:00", "02:00")
  expect tab.is_visible("Nothing was suggested between those times.")
  fill_session(tab, "2027-03-02", "05:05", "05:25", "12")
  tab.click("mark what was suggested")
  expect are_drawn(tab, "marked", ["19h 0°", "20h 0°"])
}

test "a first order that was followed from the sample is the one that's marked" {
  set_time_limit(2m)

  evening = open_tab("/")
  planned = stop_names(evening)
  evening.close()
  wait_until("06:00")
  tab = open_tab("/")
  tab.click("Log a session")
  tab.click("mark what was suggested")
  expect planned.size == 9 and are_drawn(tab, "marked", planned)
}

test "the chart's horizon is that of the stop that's shown" {
  // At 05:15 it crosses 20h at −26.60°.
  path = open_notebook([]).attribute(css("#chart .horizon"), "d") else ""
  expect path.contains("L400.0 326.5L")
}

test "the chart shades what the ridge hides at the time of the stop that's shown" {
  tab = open_behind([ridge])
  spots = [spot(22, 40), spot(20, 0), spot(22, 30), spot(20, 30)].map(((x, y)) => Point { x, y })
  at_dawn = Filling(tab.attribute(css("#chart .behind"), "d") else "")
  expect spots.map(point => at_dawn.covers(point)) == [true, false, true, false]
  expect tab.is_visible("behind an obstacle")

  // At 03:55 the third is below the horizon, and the fourth is 18° up.
  tab.click(css(".plan li:first-child button"))
  earlier = Filling(tab.attribute(css("#chart .behind"), "d") else "")
  expect spots.map(point => earlier.covers(point)) == [true, false, false, true]
}

test "the view from the site draws an obstacle where it stands" {
  tab = open_notebook([all_but_three()])
  store_settings(tab, settings_with([Obstacle { name: "Barn", from: 120, to: 130, height: 20 }]))
  expect tab.has_text(css(".plan figcaption"), "in the east (97°)")

  // Its foot runs from 180 + 346 × tan(23° / 2), which is 250, to 282.
  barn = Filling(tab.attribute(css("#outdoors .obstacle"), "d") else "")
  expect [245.0, 255.0, 278.0, 287.0].map(x => barn.covers(Point { x, y: 175.0 }))
    == [false, true, true, false]
  expect barn.covers(Point { x: 263.0, y: 120.0 }) and not barn.covers(Point { x: 263.0, y: 110.0 })
}
