import test_tabs { BrowserTab, css }
import ../rules/fixtures { ridge, sweep, vega }
import ../steps { are_drawn, open_behind, open_notebook }

with test_tabs

test "the longest unseen are those that are up, from the oldest deep sweep" {
  (arcturus, orion) = (patches.at(14, 10), patches.at(5, 9))
  tab = open_notebook([
    sweep("2027-02-20 04:00", [arcturus]),
    sweep("2027-01-01 04:00", [vega, orion]),
    sweep("2027-02-28 04:00", [vega, patches.at(17, 12)], faintest: 9.0),
  ])
  expect tab.texts(css("#unseen li"))
    == ["18h +30° near Vega Unseen for 60 days", "14h +10° near Arcturus Unseen for 10 days"]
  expect tab.is_visible("Still waiting for a first deep sweep: 172 of the 174 patches up at dawn.")
}

// These dates were worked out by a separate program, with other formulas for the Sun.
test "the emerging patches are listed with their first mornings, and outlined on the chart" {
  tab = open_notebook([])
  emerged: List<Text> = ["21h +20°", "23h +50°", "20h 0°", "19h −20°", "22h +40°", "1h +60°"]
  expect tab.texts(css("#emerged strong")) == emerged
  expect are_drawn(tab, "emerging", emerged)
  expect tab.texts(css("#emerged small")) == [24, 23, 22, 22, 21, 21].map(day => "Since Feb {day}")
  expect tab.texts(css("#coming small"))
    == [4, 4, 5, 7, 7, 8, 15, 15, 16].map(day => "From Mar {day}")
}

test "a phone's chart turns to a patch that's picked from a list" {
  tab = open_notebook([])
  tab.resize(390, 800)
  expect not tab.texts(css(".hour")).has("1h")
  tab.click(css("#emerged li:last-child button"))
  expect tab.texts(css(".hour")).has("1h") and are_drawn(tab, "pointed", ["1h +60°"])
}

fn date_of(tab: BrowserTab, name: Str) -> Text {
  row = tab.texts(css(".lists strong")).find_where(it => it == name) else panic("it isn't listed")
  tab.texts(css(".lists li small"))[row]
}

test "both lists, the outlines and the order's labels follow the dates that a ridge gives" {
  set_time_limit(2m)

  tab = open_behind([ridge])
  emerged = tab.texts(css("#emerged strong"))
  expect not emerged.has("21h +20°") and are_drawn(tab, "emerging", emerged)
  expect date_of(tab, "20h 0°") == "Since Feb 22"
  expect date_of(tab, "20h +30°") is "Since Feb 21" | "Since Feb 22" | "Since Feb 23"
  expect date_of(tab, "21h +40°") is "From Mar 5" | "From Mar 6" | "From Mar 7" | "From Mar 8"
  expect tab.texts(css(".plan li:has(.new) strong")).all(name => emerged.has(name))

  for _ in 0..26 { tab.click("Morning after") }
  expect tab.texts(css(".morning h2")) == ["Sunday, Mar 28"]
  expect date_of(tab, "21h +20°") is "Since Mar 25" | "Since Mar 26" | "Since Mar 27"
}
