import test_tabs { BrowserTab, css, open_tab, role }
import ../rules/fixtures { ridge }
import ../rules/obstacles { Mistake, Obstacle }
import ../steps { count_up_at_dawn, fill_obstacle, open_behind, open_notebook, saved_settings }

with test_tabs

fn add(tab: BrowserTab, typed: [Str]) {
  tab.click("Add an obstacle")
  fill_obstacle(tab, tab.count(css("dialog .obstacle")), typed)
}

test "an obstacle counts once it's saved, and outlasts a reload and a move, but not Cancel" {
  set_time_limit(2m)

  tab = open_notebook([])
  tab.click(css("#site"))
  expect tab.has_text(css("dialog"), "from true north through east")
  add(tab, ["Ridge", "20", "80", "20"])
  tab.click("Cancel")
  expect count_up_at_dawn(tab) == 174 and saved_settings(tab) is none

  tab.click(css("#site"))
  expect tab.count(css("dialog .obstacle")) == 0
  add(tab, ["Ridge", "20", "80", "20"])
  tab.click("Save settings")
  tab.reload()
  expect count_up_at_dawn(tab) is some(162..=164)

  tab.click(css("#site"))
  tab.type("Site name", "tuc")
  tab.click(role(:option, "Tucson"))
  tab.click("Save settings")
  expect tab.is_visible("Tucson") and saved_settings(tab)?.place.obstacles == [ridge]
}

test "obstacles can be changed and removed, may run through north, and need no name" {
  set_time_limit(2m)

  tab = open_behind([Obstacle { ..ridge, name: "Shed", height: 8 }, ridge])
  tab.click(css("#site"))
  add(tab, ["", "350", "10", "1"])
  tab.click("Remove obstacle 1")
  add(tab, [" \u{3000}", "300", "360", "90"])
  fill_obstacle(tab, 1, [" 尾根 ", "21", "79", "19"])
  tab.click("Save settings")
  expect saved_settings(tab)?.place.obstacles == [
    Obstacle { name: "尾根", from: 21, to: 79, height: 19 },
    Obstacle { name: "Obstacle", from: 350, to: 10, height: 1 },
    Obstacle { name: "Obstacle", from: 300, to: 360, height: 90 },
  ]
}

test "an obstacle that makes no sense is refused with a reason, and nothing is saved" {
  set_time_limit(2m)

  tab = open_behind([ridge])
  for (from, to, height, mistake) in [
    ("80", "80", "20", Mistake.no_width),
    ("0", "360", "20", :no_width),
    ("360", "0", "20", :no_width),
    ("20", "361", "20", :no_bearing),
    ("20.5", "80", "20", :no_bearing),
    ("-1", "80", "20", :no_bearing),
    ("", "80", "20", :no_bearing),
    ("20", "80", "0", :no_height),
    ("20", "80", "91", :no_height),
    ("20", "80", "", :no_height),
  ] {
    tab.click(css("#site"))
    fill_obstacle(tab, 1, ["Changed", from, to, height])
    tab.click("Save settings")
    expect tab.is_visible(mistake.advice) and saved_settings(tab)?.place.obstacles == [ridge]
    tab.click("Cancel")
  }
}

test "a 36th obstacle can be added, but not a 37th" {
  set_time_limit(2m)

  tab = open_behind(List.filled(35, ridge))
  tab.click(css("#site"))
  add(tab, ["Last", "1", "2", "3"])
  expect tab.is_disabled("Add an obstacle") and tab.is_visible("You can have up to 36.")
  tab.click("Save settings")
  expect saved_settings(tab)?.place.obstacles.size == 36
}

test "a dialog that was left open can't take away the obstacle that another tab has added" {
  set_time_limit(2m)

  (tab, other) = (open_notebook([]), open_tab("/"))
  tab.click(css("#site"))
  other.click(css("#site"))
  add(other, ["Ridge", "20", "80", "20"])
  other.click("Save settings")
  tab.click("Save settings")
  expect saved_settings(tab)?.place.obstacles == [ridge]
  expect tab.is_visible("Your settings were changed in another tab. Cancel, and open this again.")
}

fn blocks(tab: BrowserTab) -> List<Text> {
  List.filled_by(tab.count(css("#skyline .block")), i => {
    block = css("#skyline rect:nth-of-type({i + 2})")
    ["x", "width", "height"].map(name => tab.attribute(block, name) else "").join(" ")
  })
}

test "the skyline is drawn as it's typed, with compass points and names" {
  set_time_limit(2m)

  tab = open_behind([ridge])
  tab.click(css("#site"))
  expect tab.texts(css("#skyline .compass")).join(" ") == "N NE E SE S SW W NW N"
  add(tab, ["Wood", "350", "15"])
  expect blocks(tab) == ["20 60 30"] and tab.texts(css("#skyline .name")) == ["Ridge"]
  fill_obstacle(tab, 2, ["Wood", "350", "15", "50"])
  expect blocks(tab) == ["20 60 30", "350 10 75", "0 15 75"]
  expect tab.texts(css("#skyline .name")) == ["Ridge", "Wood"]
  tab.type("Horizon height, °", "10")
  expect tab.attribute(css("#skyline .hills"), "height") == "15"
}

test "on a phone, the skyline stays in sight while the last of 36 obstacles is typed" {
  set_time_limit(2m)

  tab = open_behind(List.filled(35, ridge))
  tab.resize(360, 740)
  tab.click("Red light")
  tab.click(css("#site"))
  add(tab, ["彗星".repeat(40), "1", "2", "3"])
  expect not tab.overflows_horizontally(css("html, dialog, dialog div"))
  picture = tab.bounding_box(css("dialog #skyline"))
  row = tab.bounding_box(css("[aria-label='Obstacle 36']"))
  expect 0.0 <= picture.y and picture.y + picture.height <= row.y < 740.0
}
