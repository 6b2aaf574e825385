import json
import random
import test_tabs { BrowserTab, css, open_tab, role }
import unicode
import ../rules/fixtures { sweep }
import ../rules/observatory { Observatory }
import ../rules/patches
import ../rules/plan { Pace }
import ../rules/settings { usual }
import ../steps { are_drawn, mark_by_keys, open_notebook, saved_settings }

with test_tabs

fn change(tab: BrowserTab, field: Str, text: Str) {
  tab.click(css("#site"))
  tab.type(field, text)
  tab.click("Save settings")
}

test "each setting is saved as it was typed, and outlasts a change to another" {
  set_time_limit(2m)

  typed = [
    ("Latitude, ° north", "-31.27"),
    ("Longitude, ° east", "149.07"),
    ("Time zone", "Australia/Sydney"),
    ("Horizon height, °", "23"),
    ("Patches a morning", "7"),
    ("Minutes a patch", "14"),
    ("Sun below horizon, °", "17"),
    ("Deep magnitude", "12.4"),
  ]
  tab = open_notebook([])
  tab.click(css("#site"))
  for (field, text) in typed { tab.type(field, text) }
  tab.click("Save settings")
  tab.reload()
  change(tab, "Site name", "Siding Spring")

  expect saved_settings(tab) == Settings {
    site_name: "Siding Spring",
    zone: "Australia/Sydney",
    place: Observatory { latitude: -31.27, longitude: 149.07, horizon: 23, sun_depth: 17 },
    pace: Pace { patch_count: 7, minutes_each: 14 },
    deep_limit: 12.4,
  }

  tab.click(css("#site"))
  for (field, text) in typed { expect tab.value(field) == text }
}

test "the Sun's depth moves the dawn and the order, at each end of its range" {
  tab = open_notebook([])
  for (depth, dawn, last_turn) in [("12", "05:40", "05:30"), ("18", "05:11", "05:01")] {
    change(tab, "Sun below horizon, °", depth)
    expect tab.has_text(css(".conditions"), "Dark until {dawn}.")
    expect tab.texts(css(".plan .when"))[8] == last_turn
  }
}

test "picking a town moves the dawn and the clock, and is remembered" {
  tab = open_notebook([])
  tab.click(css("#site"))
  tab.type("Site name", "tuc")
  tab.click(role(:option, "Tucson"))
  tab.click("Save settings")
  tab.reload()
  expect tab.texts(css(".morning h2")) == ["Monday, Mar 1"]
  expect tab.has_text(css(".conditions"), "Dark until 05:44.")
}

test "the device can say where it is, or refuse to" {
  tab = open_notebook([])
  tab.click(css("#site"))
  tab.set_allowed(:geolocation, false)
  tab.click("Find me")
  expect tab.is_visible("This device wouldn't say where it is. Type it in below.")
  tab.set_allowed(:geolocation, true)
  tab.set_position(-31.2749, 149.0685)
  tab.click("Find me")
  expect tab.value("Latitude, ° north") == "-31.27" and tab.value("Longitude, ° east") == "149.07"
}

test "the pace sets the plan's times" {
  tab = open_notebook([])
  change(tab, "Patches a morning", "3")
  change(tab, "Minutes a patch", "25")
  expect tab.texts(css(".plan .when")) == ["04:10", "04:35", "05:00"]
}

test "under the midnight sun, nothing is suggested" {
  tab = open_notebook([])
  change(tab, "Latitude, ° north", "-90")
  expect tab.count(css(".plan li")) == 0
  expect tab.has_text(css(".plan"), "The Sun never gets 15° below the horizon")
}

test "a setting that makes no sense isn't saved" {
  set_time_limit(2m)

  tab = open_notebook([])
  for (field, text) in [
    ("Latitude, ° north", "133"),
    ("Latitude, ° north", ""),
    ("Sun below horizon, °", "3"),
    ("Sun below horizon, °", "11"),
    ("Sun below horizon, °", "19"),
    ("Sun below horizon, °", "17.5"),
    ("Horizon height, °", "-1"),
    ("Horizon height, °", "61"),
    ("Deep magnitude", "11.04"),
    ("Time zone", "Japan time"),
  ] {
    change(tab, field, text)
    tab.click("Cancel")
    expect tab.stored(:local, "settings") is none
  }
}

test "lowering the standard doesn't make an old hazy sweep deep, even if it's saved again" {
  tab = open_notebook([sweep("2027-02-28 04:00", [patches.at(17, 9)], faintest: 9.0)])
  change(tab, "Deep magnitude", "8")
  tab.click("Correct 2027-02-28 04:00–05:00")
  tab.click("Save session")
  mark_by_keys(tab)
  tab.type("Faintest stars", "9")
  tab.click("Save session")
  expect are_drawn(tab, "hazy", ["17h 0°"]) and are_drawn(tab, "age-fresh", ["19h 0°"])
}

test "a dialog that was left open can't lower the horizon that another tab has raised" {
  set_time_limit(2m)

  (tab, other) = (open_notebook([]), open_tab("/"))
  tab.click(css("#site"))
  change(other, "Horizon height, °", "30")
  tab.type("Patches a morning", "5")
  tab.click("Save settings")
  expect saved_settings(tab)?.place.horizon == 30
  expect tab.is_visible("Your settings were changed in another tab. Cancel, and open this again.")

  tab.click("Cancel")
  change(tab, "Patches a morning", "5")
  expect saved_settings(tab)?.place.horizon == 30 and saved_settings(tab)?.pace.patch_count == 5
}

test "no setting that's saved while the dialog is open is lost, even if this tab slept through it" {
  tab = open_notebook([])
  tab.click(css("#site"))
  newer = each(
    Settings { ..usual, site_name: "Geisei" },
    Settings { ..usual, zone: "Asia/Seoul" },
    Settings { ..usual, place: Observatory { ..usual.place, sun_depth: 18 } },
    Settings { ..usual, pace: Pace { ..usual.pace, minutes_each: 5 } },
    Settings { ..usual, deep_limit: 12.0 },
  )
  tab.store(:local, "settings", json.encode(newer), is_heard: each(true, false))
  tab.click("Save settings")
  expect saved_settings(tab) == newer
}

test "settings can be changed again and again on a device that's too full to keep them" {
  tab = open_notebook([])
  tab.set_storage_full(true)
  change(tab, "Patches a morning", "3")
  change(tab, "Minutes a patch", "25")
  expect tab.texts(css(".plan .when")) == ["04:10", "04:35", "05:00"]
}

const not_moved = "Your site hasn't moved. To move it, pick a town or type its position."

fn saved_site(tab: BrowserTab) -> Text {
  site = saved_settings(tab) else usual
  position = "{site.place.latitude.to_fixed(2)} {site.place.longitude.to_fixed(2)}"
  "{site.site_name} {position} {site.zone}"
}

test "typing a town's name moves the site there" {
  set_time_limit(2m)

  tab = open_notebook([])
  tab.click(css("#site"))
  tab.type("Site name", "Sapporo")
  if each(true, false) { tab.press("enter") } else { tab.click("Save settings") }
  expect saved_site(tab) == "Sapporo 43.06 141.35 Asia/Tokyo"
  expect tab.has_text(css(".conditions"), "Dark until 04:52.")

  change(tab, "Site name", "kochi")
  expect saved_site(tab) == "Kōchi 33.56 133.53 Asia/Tokyo"
  expect tab.has_text(css(".conditions"), "Dark until 05:25.")

  change(tab, "Site name", "adelaide")
  expect saved_site(tab) == "Adelaide -34.93 138.60 Australia/Adelaide"
}

test "a position that's typed with a town's name is kept, and outlasts another change" {
  set_time_limit(2m)

  tab = open_notebook([])
  tab.click(css("#site"))
  tab.type("Site name", "Sapporo")
  tab.type("Latitude, ° north", "43.2")
  tab.type("Longitude, ° east", "141")
  tab.click("Save settings")
  expect saved_site(tab) == "Sapporo 43.20 141.00 Asia/Tokyo"
  change(tab, "Patches a morning", "5")
  expect saved_site(tab) == "Sapporo 43.20 141.00 Asia/Tokyo"
}

test "any other name is saved where the site was, and the dialog says so first" {
  set_time_limit(2m)

  tab = open_notebook([])
  tab.click(css("#site"))
  expect not tab.is_visible(not_moved)
  tab.type("Site name", "Osaka")
  expect tab.is_visible(not_moved)
  tab.click("Save settings")
  expect saved_site(tab) == "Osaka 33.56 133.53 Asia/Tokyo"
}

test "a site whose name is emptied is called My site, and stays where it was" {
  set_time_limit(2m)

  tab = open_notebook([])
  change(tab, "Site name", "")
  expect tab.texts(css("#site span")) == ["My site", "33.6°N"]
  expect saved_site(tab) == "My site 33.56 133.53 Asia/Tokyo"
  expect tab.has_text(css(".conditions"), "Dark until 05:25.")
}

type SiteStep = type_town | type_other_name | pick_town | latitude | longitude | zone | find_me

fn site_of(town: Town) -> Text {
  "{town.latitude.to_fixed(2)} {town.longitude.to_fixed(2)} {town.zone}"
}

fn site_in_fields(tab: BrowserTab) -> Text {
  position = ["Latitude, ° north", "Longitude, ° east"].map(
    field => (tab.value(field).to_float() else panic("not a number")).to_fixed(2)
  )
  "{position.join(" ")} {tab.value("Time zone")}"
}

test "however the site's fields are filled in, it's where they say, or the dialog said it isn't" {
  set_time_limit(3m)

  var rng = random.new(each(1, 2))
  tab = open_notebook([])
  tab.set_allowed(:geolocation, true)
  tab.set_position(-31.27, 149.07)
  for _ in 0..15 {
    tab.click(css("#site"))
    (old_name, old_site) = (tab.value("Site name"), site_in_fields(tab))
    var named: Town? = none, name_of_fields = old_name, is_by_hand = false
    for _ in 0..=rng.below(3) {
      town = Town.all[rng.below(Town.all.size)]
      step = SiteStep.all[rng.weighted([6.0, 2.0, 2.0, 1.0, 1.0, 1.0, 1.0]) else panic("no step")]
      match step {
        :type_town =>
          tab.type("Site name", [town.label, town.name, unicode.upper(town.label)][rng.below(3)])
        :type_other_name => tab.type("Site name", "{town.label} Hill")
        :pick_town => {
          tab.type("Site name", town.name[..3])
          tab.click(role(:option, town.label))
          name_of_fields = town.label
        }
        :latitude => tab.type("Latitude, ° north", "{rng.between(-50, 50)}")
        :longitude => tab.type("Longitude, ° east", "{rng.between(-180, 180)}")
        :zone => tab.type("Time zone", "Asia/Seoul")
        :find_me => tab.click("Find me")
      }

      tab.focus("Patches a morning")
      if step is :type_town | :pick_town { named = town }
      if step is :type_other_name | :find_me { named = none }
      if step is not (:type_town | :type_other_name) { is_by_hand = step != :pick_town }
    }

    (name, site) = (tab.value("Site name"), site_in_fields(tab))
    moves = named is not none and not is_by_hand and name != name_of_fields
    expect tab.is_visible(not_moved)
      == (name != old_name and site == old_site and not moves and named.map(site_of) != site)
    expected = if named is some(town) and moves {
      "{town.label} {site_of(town)}"
    } else {
      "{name} {site}"
    }

    tab.click("Save settings")
    expect saved_site(tab) == expected
  }
}

test "a town's name doesn't move a site that was placed by hand, even where it was before" {
  set_time_limit(2m)

  tab = open_notebook([])
  tab.set_allowed(:geolocation, false)
  tab.click(css("#site"))
  tab.type("Site name", "Sapporo")
  expect not tab.is_visible(not_moved)
  if each(true, false) { tab.type("Latitude, ° north", "33.560") } else { tab.click("Find me") }
  expect tab.is_visible(not_moved)
  tab.click("Save settings")
  expect saved_site(tab) == "Sapporo 33.56 133.53 Asia/Tokyo"
}

test "typing the old town's name after picking another brings the site back" {
  set_time_limit(2m)

  tab = open_notebook([])
  tab.click(css("#site"))
  tab.type("Site name", "tuc")
  tab.click(role(:option, "Tucson"))
  tab.type("Site name", "Kōchi")
  tab.press("enter")
  expect saved_site(tab) == "Kōchi 33.56 133.53 Asia/Tokyo"
}
