import test_tabs { css }
import ../rules/fixtures { sweep }
import ../steps { are_drawn, drag, open_notebook, point, spot }

with test_tabs

test "a quick drag marks every patch on its way, and one from a mark rubs out" {
  tab = open_notebook([])
  drag(tab, spot(1, 20), spot(22, 20))
  point(tab, spot(10, 0))
  expect are_drawn(tab, "marked", ["1h +20°", "0h +20°", "23h +20°", "22h +20°"])
  drag(tab, spot(23, 20), spot(19, 20))
  expect are_drawn(tab, "marked", ["1h +20°", "0h +20°"])
}

test "Escape takes back only the drag that's under way" {
  tab = open_notebook([])
  drag(tab, spot(18, 30), spot(18, 30))
  point(tab, spot(15, 0))
  tab.pointer_down()
  tab.press("escape")
  point(tab, spot(12, 0))
  tab.pointer_up()
  expect are_drawn(tab, "marked", ["18h +30°"])
}

test "the keys mark patches too" {
  tab = open_notebook([])
  tab.focus(css("#chart"))
  for key in ["left", "space", "up", "right", "right", "enter"] { tab.press(key) }
  expect are_drawn(tab, "marked", ["19h 0°", "17h +10°"])
}

test "pointing at a patch tells its history, however the chart is turned" {
  vega = patches.at(18, 12)
  tab = open_notebook([
    sweep("2027-02-10 04:00", [vega]),
    sweep("2027-02-25 04:00", [vega], faintest: 8.0),
  ])
  tab.click("Turn the chart east")
  point(tab, spot(15, 30))
  expect tab.texts(css(".readout > *"))
    == ["18h +30°, near Vega", "Unseen for 20 days. You had a hazy look on Feb 25, 2027."]
}

test "a drag ends when the chart loses the focus" {
  tab = open_notebook([])
  point(tab, spot(15, 0))
  tab.pointer_down()
  tab.focus("Morning after")
  point(tab, spot(12, 0))
  expect are_drawn(tab, "marked", ["15h 0°"])
}
