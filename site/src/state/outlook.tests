import test_tabs { BrowserTab, css }
import ../rules/fixtures { house, japan, kochi, ridge, ring_of_trees, valley }
import ../rules/mornings { Morning }
import ../rules/observatory { Observatory }
import ../rules/obstacles { Obstacle }
import ../rules/patches { Patch }
import ../rules/plan { Pace }
import ../rules/settings { Settings, usual }
import ../steps {
  count_up_at_dawn, open_behind, open_with, settings_with, stop_names, store_settings, with_place,
}

with test_tabs

// It's looser than the usual settings in both ways that the valley is stricter.
const seashore = Observatory { ..kochi, horizon: 0, sun_depth: 12 }

fn listed(tab: BrowserTab, selector: Str) -> List<Patch> {
  tab.texts(css(selector))
    .map(name => patches.all.first_where(it => it.name() == name) else panic("not a patch"))
}

// The dawns, 05:11 and 05:40, were worked out by a separate program.
test "the order on the page keeps to the observer's own horizon and Sun depth" {
  (place, first, last) = each((valley, "03:41", "05:01"), (seashore, "04:10", "05:30"))
  tab = open_with(with_place(place))
  times = tab.texts(css(".plan .when"))
  expect times.size == 9 and times[0] == first and times[8] == last

  var clearances = List<F64>()
  for index, patch in listed(tab, ".plan li strong") {
    for minute in 0..=10 {
      time = japan("2027-03-02 {first}") + 10 * index + minute
      clearances.push(place.lowest_altitude(patch, time) - F64(place.horizon))
    }
  }

  // The order reaches down to the sky that has just cleared the hills, and no further.
  expect clearances.min() is some(least) and 0.0 < least < 5.0
}

test "the lists of patches keep to them too" {
  (place, last_dark) = each((valley, "05:11"), (seashore, "05:40"))
  tab = open_with(with_place(place))
  expect tab.has_text(css(".conditions"), "Dark until {last_dark}.")

  dawn = japan("2027-03-02 {last_dark}")
  up = patches.all.count(patch => place.is_up(patch, dawn - 10) and place.is_up(patch, dawn))
  expect tab.is_visible(
    "Still waiting for a first deep sweep: {up} of the {up} patches up at dawn."
  )
  expect listed(tab, "#emerged strong").reversed() + listed(tab, "#coming strong")
    == mornings.emergences(place, Morning(place, dawn), 10).map(it => it.patch)
}

// Adelaide's clocks are 10½ hours ahead in summer, and there the Sun is 17° down until 05:40.
test "the order's times are those of the site's clock, on each morning" {
  place = Observatory { latitude: -34.93, longitude: 138.6, horizon: 25, sun_depth: 17 }
  tab = open_with(Settings { ..usual, place, zone: "Australia/Adelaide" })
  expect tab.texts(css(".plan .when"))[8] == "05:30"
  tab.click("Morning after")
  expect tab.texts(css(".plan .when"))[8] == "05:31"
}

test "a ridge takes its patches out of the order, and out of those that are up at dawn" {
  expect count_up_at_dawn(open_behind([])) == 174
  tab = open_behind([ridge])
  expect count_up_at_dawn(tab) is some(162..=164)
  planned = stop_names(tab)
  expect planned.size == 9 and not planned.has("22h +40°") and not planned.has("21h +20°")
}

test "a mast one degree wide takes the last stop" {
  expect stop_names(open_behind([]))[8] == "20h 0°"
  tab = open_behind([Obstacle { name: "Mast", from: 100, to: 101, height: 60 }])
  expect stop_names(tab)[8] != "20h 0°" and count_up_at_dawn(tab) == 168
}

test "a house leaves seven patches, and closing the gap leaves none, but doesn't move the dawn" {
  tab = open_behind([house])
  expect count_up_at_dawn(tab) == 7

  store_settings(tab, settings_with([house, Obstacle { ..house, from: 70, to: 125 }]))
  expect tab.count(css(".plan li")) == 0
  expect tab.texts(css(".plan .empty")) == [
    "No patch is up in a dark sky for long enough this morning. "
      + "Those behind your obstacles don't count.",
  ]
  expect tab.has_text(css(".conditions"), "Dark until 05:25.")
}

test "a morning can be stepped to with 36 obstacles and 24 turns" {
  set_time_limit(2m)

  tab = open_with(Settings {
    ..settings_with(ring_of_trees(rise: 1)),
    pace: Pace { patch_count: 24, minutes_each: 10 },
  })

  tab.click("Morning after")
  expect tab.texts(css(".morning h2")) == ["Wednesday, Mar 3"] and tab.count(css(".plan li")) == 24
}
