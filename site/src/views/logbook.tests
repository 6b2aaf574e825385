import test_tabs { css, open_tab }
import ../rules/draft { Mistake }
import ../rules/fixtures { sweep }
import ../rules/patches
import ../rules/settings { Settings }
import ../rules/spans { Span }
import ../steps { are_drawn, mark_by_keys, open_notebook, store_settings, stored_session, totals }

with test_tabs

fn three_sessions() -> List<Session> {
  [
    sweep("2027-01-31 23:30", [patches.at(10, 10)]),
    Session { ..sweep("2027-02-27 04:30", [patches.at(17, 9)], faintest: 9.5), notes: "Mist" },
    sweep("2027-02-27 04:00", [patches.at(18, 9), patches.at(18, 10)]),
  ]
}

test "the log lists the newest first, and each month gets its own minutes once" {
  tab = open_notebook(three_sessions())
  expect tab.texts(css("tbody tr")) == [
    "Feb 27, 2027 04:30–05:30 1 h 00 min 1 9.5 Hazy Mist",
    "Feb 27, 2027 04:00–05:00 1 h 00 min 2 11.5 Deep",
    "Jan 31, 2027 23:30–00:30 1 h 00 min 1 11.5 Deep",
  ]
  expect tab.texts(css(".months li"))[8..] == ["Dec", "0.5 Jan", "2.0 Feb", "Mar"]
  expect tab.count(css(".months li:nth-child(10) [style*='16px']")) == 1
}

test "a search narrows the list, and leaves the totals as they are" {
  tab = open_notebook([
    Session { ..sweep("2027-02-27 04:00", [patches.at(17, 9)], faintest: 9.5), notes: "Mist" },
    sweep("2027-02-28 04:00", [patches.at(18, 9)]),
  ])
  expect tab.count(css("tbody tr")) == 2
  tab.type("Search", "mist")
  expect tab.texts(css("tbody tr")) == ["Feb 27, 2027 04:00–05:00 1 h 00 min 1 9.5 Hazy Mist"]
  expect totals(tab)[..2] == ["2 h 00 min", "2"]
}

test "a correction replaces its session, and doesn't overlap itself" {
  tab = open_notebook(three_sessions())
  tab.click("Correct 2027-02-27 04:00–05:00")
  expect are_drawn(tab, "marked", ["18h 0°", "18h +10°"])
  expect tab.is_visible("It overlaps your log by 30 min, which will count once.")
  expect tab.is_disabled("Correct 2027-01-31 23:30–00:30")
  mark_by_keys(tab)
  tab.type("From", "03:40")
  tab.click("Save session")
  expect totals(tab)[..2] == ["2 h 50 min", "3"]
  expect are_drawn(tab, "age-fresh", ["18h 0°", "18h +10°", "19h 0°"])
}

test "a discarded correction changes nothing, and doesn't leak into the next session" {
  tab = open_notebook(three_sessions())
  tab.click("Correct 2027-02-27 04:30–05:30")
  tab.type("Faintest stars", "13")
  tab.click("Discard")
  tab.click("Log a session")
  expect tab.value("Faintest stars") == "" and are_drawn(tab, "marked", [])
  expect are_drawn(tab, "hazy", ["17h 0°"])
}

test "a deletion can be undone" {
  tab = open_notebook(three_sessions())
  tab.click("Delete 2027-02-27 04:00–05:00")
  expect totals(tab)[..2] == ["2 h 00 min", "2"] and are_drawn(tab, "age-fresh", [])
  tab.click("Undo")
  expect totals(tab)[..2] == ["2 h 30 min", "3"]
}

test "correcting a session in the hour that the clocks repeat leaves its length alone" {
  // In Paris this runs from 02:30 summer time to 02:30 winter time.
  tab = open_notebook([sweep("2026-10-25 09:30", [patches.at(5, 9)])])
  store_settings(tab, Settings { ..settings.usual, zone: "Europe/Paris" })
  tab.click("Correct 2026-10-25 02:30–02:30")
  tab.type("Notes", "Frost")
  tab.click("Save session")
  expect tab.is_visible(css("td", text: "Frost")) and totals(tab)[0] == "1 h 00 min"
}

test "correcting a session keeps its haze and its notes" {
  tab = open_notebook([Session { ..three_sessions()[2], had_haze: true, notes: "Cirrus" }])
  tab.click("Correct 2027-02-27 04:00–05:00")
  tab.click("Save session")
  expect tab.texts(css("tbody tr")) == ["Feb 27, 2027 04:00–05:00 1 h 00 min 2 11.5 Hazy Cirrus"]
}

test "a form that was left open can't rub out the haze that another tab has noted" {
  (tab, other) = (open_notebook([three_sessions()[2]]), open_tab("/"))
  tab.click("Correct 2027-02-27 04:00–05:00")
  tab.type("Notes", "Owl")
  other.click("Correct 2027-02-27 04:00–05:00")
  other.click("Haze or cloud got in the way")
  other.click("Save session")
  tab.click("Save session")
  expect tab.is_visible(Mistake.out_of_date.advice)
  expect tab.texts(css("tbody tr")) == ["Feb 27, 2027 04:00–05:00 1 h 00 min 2 11.5 Hazy"]

  tab.click("Discard")
  tab.click("Correct 2027-02-27 04:00–05:00")
  tab.type("Notes", "Owl")
  tab.click("Save session")
  expect other.texts(css("tbody tr")) == ["Feb 27, 2027 04:00–05:00 1 h 00 min 2 11.5 Hazy Owl"]
}

test "saving a correction puts back a session that another tab has deleted" {
  session = sweep("2027-02-28 04:00", [patches.at(17, 9)])
  (tab, other) = (open_notebook([session]), open_tab("/"))
  tab.click("Correct 2027-02-28 04:00–05:00")
  tab.type("Notes", "Owl")
  other.click("Delete 2027-02-28 04:00–05:00")
  expect totals(tab)[1] == "0"
  tab.click("Save session")
  for either in [tab, other] {
    expect either.texts(css("tbody tr")) == ["Feb 28, 2027 04:00–05:00 1 h 00 min 1 11.5 Deep Owl"]
  }
}

test "Undo can't rub out the haze that another tab has noted since" {
  (tab, other) = (open_notebook([three_sessions()[2]]), open_tab("/"))
  other.click("Correct 2027-02-27 04:00–05:00")
  other.click("Haze or cloud got in the way")
  tab.click("Delete 2027-02-27 04:00–05:00")
  other.click("Save session")
  tab.click("Undo")
  expect tab.texts(css("tbody tr")) == ["Feb 27, 2027 04:00–05:00 1 h 00 min 2 11.5 Hazy"]
  expect tab.is_visible("That session is back already, so nothing was changed.")
}

test "moving the site during a correction doesn't move the session" {
  session = three_sessions()[2]
  tab = open_notebook([session])
  tab.click("Correct 2027-02-27 04:00–05:00")
  tab.click(css("#site"))
  tab.type("Time zone", "America/Phoenix")
  tab.click("Save settings")
  tab.type("To", "05:05")
  tab.click("Save session")
  expect stored_session(tab, session.id)?.span.start == session.span.start
}

test "a correction moves just the times that were changed, on the clock that the form names" {
  session = three_sessions()[2]
  tab = open_notebook([session])
  tab.click("Correct 2027-02-27 04:00–05:00")
  store_settings(tab, Settings {
    ..settings.usual,
    zone: each("Europe/Paris", "Australia/Adelaide"),
  })

  (field, text, start_moves, end_moves) = each(
    ("From", "03:40", -20, 0),
    ("To", "05:05", 0, 5),
    ("Date it began", "2027-02-26", -1440, -1440),
  )
  tab.type(field, text)
  clock_named = tab.texts(css("form .pair small"))
  tab.click("Save session")
  expect stored_session(tab, session.id)?.span
    == Span { start: session.span.start + start_moves, end: session.span.end + end_moves }
  expect clock_named == ["Asia/Tokyo time"]
}
