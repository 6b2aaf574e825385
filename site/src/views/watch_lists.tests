import test_tabs { css }
import ../rules/fixtures { sweep }
import ../steps { are_drawn, open_notebook }

with test_tabs

test "the longest unseen are those that are up, from the oldest deep sweep" {
  (vega, arcturus, orion) = (patches.at(18, 12), patches.at(14, 10), patches.at(5, 9))
  tab = open_notebook([
    sweep("2027-02-20 04:00", [arcturus]),
    sweep("2027-01-01 04:00", [vega, orion]),
    sweep("2027-02-28 04:00", [vega, patches.at(17, 12)], faintest: 9.0),
  ])
  expect tab.texts(css("#unseen li"))
    == ["18h +30° near Vega Unseen for 60 days", "14h +10° near Arcturus Unseen for 10 days"]
  expect tab.is_visible("Still waiting for a first deep sweep: 172 of the 174 patches up at dawn.")
}

// These dates were worked out by a separate program, with other formulas for the Sun.
test "the emerging patches are listed with their first mornings, and outlined on the chart" {
  tab = open_notebook([])
  emerged = ["21h +20°", "23h +50°", "20h 0°", "19h −20°", "22h +40°", "1h +60°"]
  expect tab.texts(css("#emerged strong")) == emerged.map(name => "{name}")
  expect are_drawn(tab, "emerging", emerged)
  expect tab.texts(css("#emerged small")) == [24, 23, 22, 22, 21, 21].map(day => "Since Feb {day}")
  expect tab.texts(css("#coming small"))
    == [4, 4, 5, 7, 7, 8, 15, 15, 16].map(day => "From Mar {day}")
}

test "a phone's chart turns to a patch that's picked from a list" {
  tab = open_notebook([])
  tab.resize(390, 800)
  expect not tab.texts(css(".hour")).has("1h")
  tab.click(css("#emerged li:last-child button"))
  expect tab.texts(css(".hour")).has("1h") and are_drawn(tab, "pointed", ["1h +60°"])
}
