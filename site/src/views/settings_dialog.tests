import test_tabs { BrowserTab, css, role }
import ../rules/fixtures { sweep }
import ../rules/patches
import ../steps { are_drawn, mark_by_keys, open_notebook }

with test_tabs

fn change(tab: BrowserTab, field: Str, text: Str) {
  tab.click(css("#site"))
  tab.type(field, text)
  tab.click("Save settings")
}

test "picking a town moves the dawn and the clock, and is remembered" {
  tab = open_notebook([])
  tab.click(css("#site"))
  tab.type("Site name", "tuc")
  tab.click(role(:option, "Tucson"))
  tab.click("Save settings")
  tab.reload()
  expect tab.texts(css(".morning h2")) == ["Monday, Mar 1"]
  expect tab.has_text(css(".conditions"), "Dark until 05:44.")
}

test "the device can say where it is, or refuse to" {
  tab = open_notebook([])
  tab.click(css("#site"))
  tab.set_allowed(:geolocation, false)
  tab.click("Find me")
  expect tab.is_visible("This device wouldn't say where it is. Type it in below.")
  tab.set_allowed(:geolocation, true)
  tab.set_position(-31.2749, 149.0685)
  tab.click("Find me")
  expect tab.value("Latitude, ° north") == "-31.27" and tab.value("Longitude, ° east") == "149.07"
}

test "the pace sets the plan's times" {
  tab = open_notebook([])
  change(tab, "Patches a morning", "3")
  change(tab, "Minutes a patch", "25")
  expect tab.texts(css(".plan .when")) == ["04:10", "04:35", "05:00"]
}

test "under the midnight sun, nothing is suggested" {
  tab = open_notebook([])
  change(tab, "Latitude, ° north", "-90")
  expect tab.count(css(".plan li")) == 0
  expect tab.has_text(css(".plan"), "The Sun never gets 15° below the horizon")
}

test "a setting that makes no sense isn't saved" {
  tab = open_notebook([])
  for (field, text) in [
    ("Latitude, ° north", "133"),
    ("Latitude, ° north", ""),
    ("Sun below horizon, °", "3"),
    ("Time zone", "Japan time"),
  ] {
    change(tab, field, text)
    tab.click("Cancel")
    expect tab.stored(:local, "settings") is none
  }
}

test "lowering the standard doesn't make an old hazy sweep deep, even if it's saved again" {
  tab = open_notebook([sweep("2027-02-28 04:00", [patches.at(17, 9)], faintest: 9.0)])
  change(tab, "Deep magnitude", "8")
  tab.click("Correct 2027-02-28 04:00–05:00")
  tab.click("Save session")
  mark_by_keys(tab)
  tab.type("Faintest stars", "9")
  tab.click("Save session")
  expect are_drawn(tab, "hazy", ["17h 0°"]) and are_drawn(tab, "age-fresh", ["19h 0°"])
}
