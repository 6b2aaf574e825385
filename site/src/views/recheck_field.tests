import random
import test_tabs { BrowserTab, css, open_tab, role, wait }
import ../rules/fixtures { japan, ridge, ring_of_trees, sweep }
import ../rules/obstacles { Obstacle }
import ../rules/patches
import ../rules/settings { Settings }
import ../steps {
  are_drawn, are_suggested, choose, mark_suggested, open_notebook, open_with, order, settings_with,
  store_settings, totals, wait_until, with_depth, with_horizon, with_pace,
}

with test_tabs

const usual_order: List<Text> = [
  "03:55 19h +30°", "04:05 18h +10°", "04:15 18h −10°", "04:25 18h 0°", "04:35 19h +20°",
  "04:45 19h +10°", "04:55 19h 0°", "05:05 19h −20°", "05:15 20h 0°",
]

fn usual_but(changed: [Str]) -> List<Text> {
  usual_order.map(stop => "{changed.first_where(it => it[..5] == stop[..5]) else stop}")
}

test "with nothing chosen, the order is the usual one" {
  tab = open_notebook([])
  expect order(tab) == usual_order
  expect tab.texts(css("#emerged li")).has("20h 0° near Altair Since Feb 22")
}

test "a patch that was swept yesterday takes the first turn, and changes nothing in the log" {
  tab = open_notebook([sweep("2027-03-01 04:00", [patches.at(16, 11)])])
  before = (totals(tab), tab.texts(css("tbody tr")), tab.texts(css("#unseen li")))
  expect before.0[..2] == ["1 h 00 min", "1"]
  choose(tab, "16h +20°")
  expect order(tab) == usual_but(["03:55 16h +20° Recheck"])
  expect tab.texts(css(".plan ol li"))[0] == "1 03:55 16h +20° Recheck Unseen for 1 day"
  expect (totals(tab), tab.texts(css("tbody tr")), tab.texts(css("#unseen li"))) == before

  tab.click("Clear the recheck")
  expect order(tab) == usual_order
  expect (totals(tab), tab.texts(css("tbody tr")), tab.texts(css("#unseen li"))) == before
  tab.reload()
  expect order(tab) == usual_order
}

test "a patch that has a later turn trades places" {
  tab = open_notebook([])
  choose(tab, "19h +10°")
  expect order(tab) == usual_but(["03:55 19h +10° Recheck", "04:45 19h +30°"])
}

test "another patch replaces it, even one in the Moon's glare" {
  tab = open_notebook([])
  choose(tab, "16h +20°")
  choose(tab, "17h −20°")
  expect order(tab) == usual_but(["03:55 17h −20° Recheck"])
}

test "the choice outlasts a reload, and no later morning has it" {
  set_time_limit(2m)

  tab = open_notebook([])
  choose(tab, "16h +20°")
  tab.reload()
  expect order(tab) == usual_but(["03:55 16h +20° Recheck"])
  tab.click("Morning after")
  ahead = order(tab)
  expect ahead[0] == "03:54 19h +30°" and not tab.screen().contains("Recheck")
  expect not tab.is_visible("Patch to recheck")
  tab.click("Morning before")
  expect order(tab)[0] == "03:55 16h +20° Recheck" and tab.is_visible("Patch to recheck")

  tab.close()
  wait_until("06:00")
  later = open_tab("/")
  expect order(later) == ahead and not later.is_visible("Clear the recheck")
}

test "chosen during the morning, it takes the next turn, keeps it, and is marked as suggested" {
  set_time_limit(2m)

  tab = open_notebook([])
  wait_until("04:30")
  choose(tab, "16h +20°")
  expect order(tab) == usual_but(["04:35 16h +20° Recheck"])
  wait_until("04:50")
  tab.reload()
  expect order(tab) == usual_but(["04:35 16h +20° Recheck"])
  expect are_suggested(tab, "04:25", "04:45", ["18h 0°", "16h +20°"])
}

// A separate program puts its middle 61.9° up.
test "its stop is drawn on the chart and in the view from the site" {
  tab = open_notebook([])
  choose(tab, "16h +20°")
  tab.click(css(".plan li:first-child button"))
  expect tab.attribute(css("#chart .marker.shown"), "transform") == "translate(540 182)"
  expect tab.texts(css("#outdoors .marker.shown")) == ["1"]
  expect tab.texts(css(".plan figcaption"))[0].starts_with("At 03:55, look 62° up in the east")
}

type Hand = mouse | finger | keys

test "it can be chosen with a mouse, a finger or the keys, and starts no session" {
  set_time_limit(2m)

  tab = open_notebook([])
  (field, option) = (css("#recheck"), role(:option, "16h +20°"))
  match each(Hand.mouse, :finger, :keys) {
    :mouse => {
      tab.click(field)
      tab.click(option)
    }
    :finger => {
      tab.resize(360, 740)
      tab.tap(field)
      tab.tap(option)
      expect not tab.overflows_horizontally(css("html"))
    }
    :keys => {
      tab.type(field, "16 ")
      for _ in 0..11 { tab.press("down") }
      tab.press("enter")
    }
  }

  expect order(tab) == usual_but(["03:55 16h +20° Recheck"])
  expect are_drawn(tab, "marked", []) and tab.stored(:unsent, "form") is none
}

test "it leaves the sample in place" {
  tab = open_tab("/")
  before = totals(tab)
  choose(tab, "16h +20°")
  expect order(tab)[0] == "03:55 16h +20° Recheck" and totals(tab) == before
}

test "a backup is the same with a recheck as without" {
  tab = open_notebook([sweep("2027-03-01 04:00", [patches.at(16, 11)])])
  tab.click("Back up")
  choose(tab, "16h +20°")
  tab.click("Back up")
  expect tab.downloads()[1].body == tab.downloads()[0].body
}

test "only a sweep since it was chosen ticks it off" {
  set_time_limit(2m)

  open_notebook([sweep("2027-03-02 02:00", [patches.at(16, 11)])]).close()
  wait_until("03:30")
  tab = open_tab("/")
  choose(tab, "16h +20°")
  expect order(tab)[0] == "03:55 16h +20° Recheck" and tab.count(css(".plan .order svg")) == 0
  wait_until("04:06")
  mark_suggested(tab, "03:55", "04:05")
  tab.click("Save session")
  expect order(tab)[0] == "03:55 16h +20° Recheck" and tab.count(css(".plan .order svg")) == 1
}

fn refusal(tab: BrowserTab) -> List<Text> { tab.texts(css(".recheck [role=alert]")) }

fn no_turn_for(name: Str) -> List<Text> {
  ["No turn is left for {name}. It has to be in view for a whole turn before dawn."]
}

test "in the last turn none is left, and the page says so until dawn" {
  set_time_limit(2m)

  open_notebook([]).close()
  wait_until("05:20")
  tab = open_tab("/")
  choose(tab, "16h +20°")
  expect refusal(tab) == no_turn_for("16h +20°") and order(tab) == usual_order
  wait_until("05:25")
  expect refusal(tab).is_empty() and not tab.screen().contains("Recheck")
}

test "a patch whose turn has begun is refused, until another is chosen" {
  set_time_limit(2m)

  open_notebook([]).close()
  wait_until("04:30")
  tab = open_tab("/")
  choose(tab, "18h +10°")
  expect refusal(tab) == ["18h +10° can't be rechecked, since its turn has already begun."]
  expect order(tab) == usual_order
  choose(tab, "19h 0°")
  expect refusal(tab).is_empty()
  expect order(tab) == usual_but(["04:35 19h 0° Recheck", "04:55 19h +20°"])
}

test "a refusal leaves the recheck that was there, and none gets a second turn" {
  set_time_limit(2m)

  evening = open_notebook([])
  choose(evening, "16h +20°")
  evening.close()
  wait_until("04:30")
  tab = open_tab("/")
  for (name, reason) in [
    ("23h 0°", "No turn is left"),
    ("16h +20°", "its turn has already begun"),
    ("18h 0°", "its turn has already begun"),
  ] {
    choose(tab, name)
    expect refusal(tab)[0].contains(reason) and order(tab) == usual_but(["03:55 16h +20° Recheck"])
  }

  tab.click("Clear the recheck")
  expect refusal(tab).is_empty() and order(tab) == usual_but(["03:55 16h +20° Recheck"])
}

test "replacing one whose turn has begun doesn't alter what's marked for that turn" {
  set_time_limit(2m)

  evening = open_notebook([])
  choose(evening, "16h +20°")
  evening.close()
  wait_until("04:00")
  tab = open_tab("/")
  choose(tab, "17h −20°")
  expect order(tab) == usual_but(["03:55 16h +20° Recheck", "04:05 17h −20° Recheck"])
  wait_until("04:15")
  expect are_suggested(tab, "03:55", "04:15", ["16h +20°", "17h −20°"])
}

test "an obstacle that's added later takes the recheck out, and the page says so" {
  tab = open_notebook([])
  choose(tab, "14h −30°")
  store_settings(tab, settings_with([Obstacle { ..ridge, from: 150, to: 250, height: 60 }]))
  expect refusal(tab) == no_turn_for("14h −30°") and not order(tab).any(it => it.contains("14h"))
  store_settings(tab, settings_with([]))
  expect refusal(tab).is_empty() and order(tab) == usual_but(["03:55 14h −30° Recheck"])
}

test "the page says that the recheck has dropped out, whatever was refused before or since" {
  set_time_limit(2m)

  (name, changed) = each(
    ("17h −20°", with_horizon(35)),
    ("16h +20°", settings_with([Obstacle { ..ridge, from: 90, to: 200, height: 80 }])),
  )
  tab = open_notebook([])
  choose(tab, name)
  choose(tab, "12h −70°")
  store_settings(tab, changed)
  expect not order(tab).any(it => it.contains(name))
  expect refusal(tab) == no_turn_for(name) + no_turn_for("12h −70°")
  choose(tab, "23h 0°")
  expect refusal(tab) == no_turn_for(name) + no_turn_for("23h 0°")
  choose(tab, name)
  expect refusal(tab) == no_turn_for(name)
}

test "two tabs have one recheck between them" {
  tabs = [open_notebook([]), open_tab("/")]
  choose(tabs[0], "16h +20°")
  choose(tabs[1], "17h −20°")
  for tab in tabs { expect order(tab) == usual_but(["03:55 17h −20° Recheck"]) }
  tabs[0].click("Clear the recheck")
  for tab in tabs { expect order(tab) == usual_order }
}

test "a damaged recheck leaves the usual order, and another can be chosen" {
  tab = open_notebook([])
  tab.store(:local, "recheck", `{"patch":{"hour":24,"band":11}}`)
  tab.reload()
  expect order(tab) == usual_order
  choose(tab, "16h +20°")
  tab.reload()
  expect order(tab) == usual_but(["03:55 16h +20° Recheck"])
}

test "a later morning's stop isn't called a recheck, though it has the same patch" {
  tab = open_notebook([])
  choose(tab, "19h +30°")
  expect order(tab)[0] == "03:55 19h +30° Recheck"
  tab.click("Morning after")
  expect order(tab)[0] == "03:54 19h +30°"
}

// The recheck is chosen in the evening, and the page is opened again at 04:30.
fn half_way_after(name: Str) -> BrowserTab {
  evening = open_notebook([])
  choose(evening, name)
  evening.close()
  wait_until("04:30")
  open_tab("/")
}

test "a recheck that has begun stands with its trade, whatever is chosen or cleared next" {
  set_time_limit(2m)

  tab = half_way_after("19h +10°")
  (next, changed): (Str?, List<Str>) = each(
    (some("16h +20°"), ["04:35 16h +20° Recheck", "04:45 19h +30°"]),
    (none, ["04:45 19h +30°"]),
    (some("19h +30°"), ["04:35 19h +30° Recheck", "04:45 19h +20°"]),
  )
  if next is some(name) { choose(tab, name) } else { tab.click("Clear the recheck") }
  expected = usual_but(changed + ["03:55 19h +10° Recheck"])
  expect order(tab) == expected and refusal(tab).is_empty()
  expect tab.is_visible("Clear the recheck") == (next is not none)
  tab.reload()
  expect order(tab) == expected
}

test "two rechecks that have begun outlast a reload, and clearing a third undoes only that one" {
  set_time_limit(2m)

  tab = half_way_after("19h +10°")
  choose(tab, "16h +20°")
  wait_until("04:40")
  choose(tab, "17h −20°")
  tab.reload()
  standing: List<Str> = ["03:55 19h +10° Recheck", "04:35 16h +20° Recheck"]
  expect order(tab) == usual_but(standing + ["04:45 17h −20° Recheck"])
  tab.click("Clear the recheck")
  expect order(tab) == usual_but(standing + ["04:45 19h +30°"])
}

test "a patch that lost its turn to a recheck can be the next one" {
  set_time_limit(2m)

  tab = half_way_after("16h +20°")
  choose(tab, "19h +30°")
  expect order(tab) == usual_but(["03:55 16h +20° Recheck", "04:35 19h +30° Recheck"])
}

test "a recheck that a change moved into the past doesn't stand" {
  set_time_limit(2m)

  tab = open_notebook([])
  choose(tab, "16h +20°")
  wait_until("03:50")
  store_settings(tab, with_pace(12, 10))
  expect order(tab)[0] == "03:25 16h +20° Recheck"
  tab.reload()
  if each(true, false) { tab.click("Clear the recheck") }
  choose(tab, "16h +20°")
  expect order(tab)[0] == "03:25 19h +40°" and order(tab)[3] == "03:55 16h +20° Recheck"
}

test "after a change, the morning's rechecks are fitted in again, and are gone at dawn" {
  set_time_limit(2m)

  tab = half_way_after("19h +10°")
  choose(tab, "16h +20°")
  store_settings(tab, with_depth(14))
  expect order(tab).filter(it => it.ends_with("Recheck"))
    == ["04:00 19h +10° Recheck", "04:40 16h +20° Recheck"]

  // The second hasn't begun, and the first still stands.
  tab.click("Clear the recheck")
  expect order(tab).filter(it => it.ends_with("Recheck")) == ["04:00 19h +10° Recheck"]
  wait_until("05:30")
  expect not tab.screen().contains("Recheck")
}

test "one that was moved into the past stands once the other half of its trade has begun" {
  set_time_limit(2m)

  tab = open_notebook([])
  choose(tab, "19h +10°")
  wait_until("03:50")
  store_settings(tab, with_pace(12, 10))
  traded = order(tab)
  expect traded[1] == "03:35 19h +10° Recheck"

  // Until then it would be replaced, which puts the other patch back in the past.
  choose(tab, patch_of(traded[8]))
  expect refusal(tab)[0].ends_with("its turn in the usual order has already begun.")
  wait_until("04:45")
  tab.click("Clear the recheck")
  expect order(tab) == traded
}

test "a recheck that has had its turn stands, wherever a change then puts it" {
  set_time_limit(2m)

  tab = half_way_after("16h +20°")
  (count, expected) = each((12, "03:25 16h +20° Recheck"), (3, "04:55 16h +20° Recheck"))
  store_settings(tab, with_pace(count, 10))
  tab.click("Clear the recheck")
  expect order(tab)[0] == expected
}

test "a patch that has had its turn is refused, though a change has taken it out of the order" {
  set_time_limit(2m)

  tab = half_way_after("16h +20°")
  store_settings(tab, with_pace(3, 10))
  before = order(tab)
  expect not before.any(it => it.contains("18h +10°"))
  choose(tab, "18h +10°")
  expect refusal(tab) == ["18h +10° can't be rechecked, since its turn has already begun."]
  expect order(tab) == before
}

test "a recheck that an earlier version saved stands, even for a tab that slept through it" {
  set_time_limit(2m)

  tab = open_notebook([])
  wait_until("04:30")
  (patch, start) = (`{"hour":19,"band":10}`, japan("2027-03-02 03:55"))
  saved = [
    ("recheck", "\{\"patch\":{patch},\"chosen_at\":{start - 595},\"midnight\":{start - 217}}"),
    ("suggested", "[\{\"patch\":{patch},\"span\":\{\"start\":{start},\"end\":{start + 10}}}]"),
  ]
  for (key, text) in saved { tab.store(:local, key, text, is_heard: false) }
  if each(true, false) { tab.reload() }
  choose(tab, "16h +20°")
  expect order(tab)
    == usual_but(["03:55 19h +10° Recheck", "04:35 16h +20° Recheck", "04:45 19h +30°"])
}

test "a recheck stands on a device that's too full to keep it" {
  set_time_limit(2m)

  open_notebook([]).close()
  wait_until("03:50")
  tab = open_tab("/")
  tab.set_storage_full(true)
  choose(tab, "19h +10°")
  wait_until("04:00")
  tab.click("Clear the recheck")
  expect order(tab) == usual_but(["03:55 19h +10° Recheck", "04:45 19h +30°"])
}

test "each of 24 turns can be a recheck, among 36 obstacles" {
  set_time_limit(3m)

  evening =
    open_with(Settings { ..settings_with(ring_of_trees(rise: 0)), pace: with_pace(24, 2).pace })

  evening.close()
  wait_until("04:36")
  tab = open_tab("/")
  names = List.filled_by(24, i => patches.at(13 + i % 4, 9 + i / 4).name())
  for name in names {
    choose(tab, name)
    wait(if name == names[23] { 1m } else { 2m })
  }

  tab.reload()
  expect order(tab)
    == List.filled_by(24, i => "{clock_text(4 * 60 + 37 + 2 * i)} {names[i]} Recheck")
}

type Step = choose_listed | choose_other | clear | change | reload

// A stop from `order`, without its "Recheck".
fn bare(stop: Str) -> Text { stop.replace(" Recheck", "") }

fn patch_of(stop: Str) -> Text { "{bare(stop)[6..].utf8_lossy()}" }

fn clock_text(minutes: Int) -> Text { "{(minutes / 60).zero_pad(2)}:{(minutes % 60).zero_pad(2)}" }

test "through a morning of drawn steps, no turn is undone or repeated, and no recheck is lost" {
  set_time_limit(3m)

  var rng = random.new(each(1, 2, 3, 4))
  open_notebook([]).close()
  wait_until("03:45")
  tab = open_tab("/")
  others = ["16h +20°", "17h −20°", "14h −30°", "12h −70°", "19h +30°"]
  changes = [
    with_pace(9, 10), with_pace(12, 10), with_pace(6, 10), with_depth(14), with_horizon(35),
  ]

  // The stops that the page was showing when their turns began.
  var had = List<Text>(), now = 3 * 60 + 45
  while now < 5 * 60 + 15 {
    before = order(tab)
    step = Step.all[rng.weighted([3.0, 3.0, 2.0, 1.0, 1.0]) else panic("no step")]
    name = if step == :choose_listed {
      patch_of(before[rng.below(before.size)])
    } else {
      "{others[rng.below(others.size)]}"
    }

    match step {
      :choose_listed | :choose_other => choose(tab, name)
      :clear => if tab.is_visible("Clear the recheck") { tab.click("Clear the recheck") }
      :change => store_settings(tab, changes[rng.below(changes.size)])
      :reload => tab.reload()
    }

    after = order(tab)
    expect Set.of(after.map(stop => patch_of(stop))).size == after.size
    if step != :change {
      expect before.all(stop => after.has(stop) or not had.has(bare(stop)))
    }

    is_again = step is :choose_listed | :choose_other and had.any(stop => patch_of(stop) == name)
    if is_again or step == :reload { expect after == before }

    // The recheck that's shown as chosen is in the order, or the page says why not.
    for chosen in tab.texts(css(".recheck .chosen strong")) {
      expect after.any(stop => stop.ends_with(" {chosen} Recheck"))
        or refusal(tab).any(warning => warning.contains(chosen))
    }

    minutes = rng.below(9)
    wait(1m * minutes)
    for minute in now + 1..=now + minutes {
      had.extend(after.filter(it => it.starts_with(clock_text(minute))).map(it => bare(it)))
    }

    now += minutes
  }
}
