import test_tabs { css }
import ../rules/fixtures { ridge, sweep, vega }
import ../rules/obstacles { Obstacle }
import ../steps { are_drawn, drag, open_behind, open_notebook, point, spot }

with test_tabs

test "a quick drag marks every patch on its way, and one from a mark rubs out" {
  tab = open_notebook([])
  drag(tab, spot(1, 20), spot(22, 20))
  point(tab, spot(10, 0))
  expect are_drawn(tab, "marked", ["1h +20°", "0h +20°", "23h +20°", "22h +20°"])
  drag(tab, spot(23, 20), spot(19, 20))
  expect are_drawn(tab, "marked", ["1h +20°", "0h +20°"])
}

test "Escape takes back only the drag that's under way" {
  tab = open_notebook([])
  drag(tab, spot(18, 30), spot(18, 30))
  point(tab, spot(15, 0))
  tab.pointer_down()
  tab.press("escape")
  point(tab, spot(12, 0))
  tab.pointer_up()
  expect are_drawn(tab, "marked", ["18h +30°"])
}

test "the keys mark patches too" {
  tab = open_notebook([])
  tab.focus(css("#chart"))
  for key in ["left", "space", "up", "right", "right", "enter"] { tab.press(key) }
  expect are_drawn(tab, "marked", ["19h 0°", "17h +10°"])
}

test "pointing at a patch tells its history, however the chart is turned" {
  tab = open_notebook([
    sweep("2027-02-10 04:00", [vega]),
    sweep("2027-02-25 04:00", [vega], faintest: 8.0),
  ])
  tab.click("Turn the chart east")
  point(tab, spot(15, 30))
  expect tab.texts(css(".readout h2, .readout p")) == [
    "18h +30°, near Vega",
    "Unseen for 20 days. You had a hazy look on Feb 25, 2027.",
    "At 05:15 it's clear.",
  ]
}

test "a drag ends when the chart loses the focus" {
  tab = open_notebook([])
  point(tab, spot(15, 0))
  tab.pointer_down()
  tab.focus("Morning after")
  point(tab, spot(12, 0))
  expect are_drawn(tab, "marked", ["15h 0°"])
}

test "pointing at a patch says if it's clear, below the horizon, or hidden, and by what" {
  tab = open_behind([ridge, Obstacle { name: "Mast", from: 50, to: 51, height: 15 }])
  for (at, sight) in [
    (spot(22, 40), "hidden by Ridge and Mast"),
    (spot(21, 20), "hidden by Ridge"),
    (spot(20, 0), "clear"),
    (spot(21, 0), "below the horizon"),
    // Some of this one is behind the ridge, and the rest hasn't risen.
    (spot(22, 20), "below the horizon"),
  ] {
    point(tab, at)
    expect tab.texts(css(".sight")) == ["At 05:15 it's {sight}."]
  }

  tab.click(css(".plan li:first-child button"))
  point(tab, spot(20, 30))
  expect tab.texts(css(".sight")) == ["At 03:55 it's hidden by Ridge."]
}

test "a phone names all 36 obstacles that hide a patch, and the grid doesn't move" {
  set_time_limit(2m)

  tab = open_behind(List.filled_by(36, i => Obstacle {
    name: "Tree {i}",
    from: 60,
    to: 120,
    height: 40,
  }))

  tab.resize(360, 740)
  tab.focus(css("#chart"))
  before = tab.bounding_box(css("#chart"))
  tab.press("up")
  expect tab.has_text(css(".sight"), "Tree 0, Tree 1") and tab.has_text(css(".sight"), "Tree 35.")
  expect tab.bounding_box(css("#chart")) == before and not tab.overflows_horizontally(css("html"))
}
