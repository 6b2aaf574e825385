import test_tabs { css, open_tab }
import ../rules/fixtures { sweep }
import ../steps { are_drawn, open_notebook, totals }

with test_tabs

test "each patch is colored by its last deep sweep, and fades as the mornings pass" {
  tab = open_notebook([
    sweep("2027-02-23 04:00", [patches.at(18, 9)]),
    sweep("2027-02-23 04:30", [patches.at(17, 9), patches.at(16, 9)], faintest: 9.0),
    sweep("2027-01-10 04:00", [patches.at(16, 9)]),
    sweep("2026-10-10 04:00", [patches.at(10, 10)]),
  ])
  expect are_drawn(tab, "age-fresh", ["18h 0°"])
  expect are_drawn(tab, "age-aging", ["16h 0°"])
  expect are_drawn(tab, "age-stale", ["10h +10°"])
  expect are_drawn(tab, "hazy", ["17h 0°", "16h 0°"])

  // One patch on the equator is sin(10°) / 48 of the sky.
  expect totals(tab) == ["3 h 30 min", "4", "0.4%"]
  tab.click("Morning after")
  expect are_drawn(tab, "age-recent", ["18h 0°"])
}

test "the sample stays away once it has been put away" {
  tab = open_tab("/")
  expect tab.count(css("rect.age-recent")) > 0
  tab.click("Start my own notebook")
  tab.reload()
  expect totals(tab) == ["0 min", "0", "0.0%"]
  expect tab.count(css("rect.age-unswept")) == 432
}
