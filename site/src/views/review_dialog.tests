import test_tabs { css, open_tab }
import ../rules/draft { Mistake }
import ../rules/fixtures { sweep }
import ../rules/patches
import ../rules/spans { Span }
import ../state/review { Outcome }
import ../steps { are_drawn, open_notebook, restore_sessions, stored_session, totals }

with test_tabs

fn deep() -> Session { sweep("2027-02-28 04:00", [patches.at(17, 9)]) }
fn hazy() -> Session { Session { ..deep(), had_haze: true } }

test "both versions are shown, the newest session first, and what differs is named" {
  older = sweep("2027-02-20 03:00", [patches.at(16, 9)], faintest: 10.0)
  tab = open_notebook([older, deep()])
  restore_sessions(tab, [
    Session {
      ..older,
      span: Span { start: older.span.start + 1440, end: older.span.end + 1450 },
      patches: [patches.at(16, 9), patches.at(16, 10)],
      had_haze: true,
      notes: "Mist",
    },
    Session { ..deep(), patches: [patches.at(18, 9)] },
  ])
  expect tab.is_visible("Added 0 sessions from the backup. 2 differ from yours.")
  expect tab.texts(css(".version")) == [
    "Feb 28, 2027 04:00–05:00 Deep 1 patch, with 17h 0° Faintest stars 11.5, deep at 11.0, no haze",
    "Feb 28, 2027 04:00–05:00 Deep 1 patch, with 18h 0° Faintest stars 11.5, deep at 11.0, no haze",
    "Feb 20, 2027 03:00–04:00 Hazy 1 patch Faintest stars 10.0, deep at 11.0, no haze",
    "Feb 21, 2027 03:00–04:10 Hazy 2 patches, with 16h +10° Faintest stars 10.0, deep at 11.0, "
      + "haze Mist",
  ]
  expect tab.texts(css(".aspects"))
    == ["Differs in: patches", "Differs in: date or times, patches, haze, notes"]
}

test "what's missing is added at once, and my version stands if I keep it or close the list" {
  shared = sweep("2027-02-26 04:00", [])
  tab = open_notebook([hazy(), shared])
  restore_sessions(tab, [deep(), shared, sweep("2027-02-27 04:00", [])])
  expect tab.is_visible("Added 1 session from the backup. 1 differs from yours.")
  expect tab.texts(css(".aspects")) == ["Differs in: haze"] and totals(tab)[1] == "3"
  if each(false, true) {
    tab.click("Keep mine")
    expect tab.texts(css(".outcome")) == ["Yours was kept."]
  }

  tab.click("Close")
  expect tab.count(css("dialog")) == 0
  expect stored_session(tab, hazy().id) == hazy() and totals(tab)[..2] == ["3 h 00 min", "3"]
}

test "taking the backup's correction makes the sweep hazy, for good" {
  tab = open_notebook([deep()])
  restore_sessions(tab, [hazy()])
  expect tab.texts(css("main tbody .badge")) == ["Deep"]
  tab.click("Take the backup's")
  expect tab.texts(css(".outcome")) == ["The backup's was taken."]
  if each(false, true) { tab.reload() } else { tab.click("Close") }
  expect tab.texts(css("main tbody .badge")) == ["Hazy"]
  expect are_drawn(tab, "hazy", ["17h 0°"]) and are_drawn(tab, "age-fresh", [])
  expect totals(tab) == ["1 h 00 min", "1", "0.0%"]
  restore_sessions(tab, [hazy()])
  expect tab.is_visible("Added 0 sessions from the backup.") and tab.count(css("dialog")) == 0
}

test "the backup's session is taken with the deep magnitude that it was logged under" {
  tab = open_notebook([deep()])
  strict = Session { ..deep(), deep_limit: 12.0 }
  restore_sessions(tab, [strict])
  expect tab.texts(css(".version .badge")) == ["Deep", "Hazy"]
  tab.click("Take the backup's")
  expect stored_session(tab, strict.id) == strict
    and tab.texts(css("main tbody .badge")) == ["Hazy"]
}

test "the backup's isn't taken over a change that another tab has made since it was listed" {
  (tab, other) = (open_notebook([deep()]), open_tab("/"))
  restore_sessions(tab, [hazy()])
  other.click("Correct 2027-02-28 04:00–05:00")
  other.type("Notes", "Checked")
  other.click("Save session")
  tab.click("Take the backup's")
  expect tab.texts(css(".outcome.danger")) == [Outcome.changed.message]
  expect stored_session(tab, deep().id) == Session { ..deep(), notes: "Checked" }

  tab.click("Close")
  restore_sessions(tab, [hazy()])
  tab.click("Take the backup's")
  expect stored_session(tab, deep().id) == hazy()
}

test "a session that was deleted since it was listed stays deleted" {
  (tab, other) = (open_notebook([deep()]), open_tab("/"))
  restore_sessions(tab, [hazy()])
  other.click("Delete 2027-02-28 04:00–05:00")
  tab.click("Take the backup's")
  expect tab.texts(css(".outcome.danger")) == [Outcome.deleted.message]
  expect stored_session(tab, deep().id) is none
}

test "a correction that was open can't undo the taking of the backup's" {
  tab = open_notebook([deep()])
  tab.click("Correct 2027-02-28 04:00–05:00")
  restore_sessions(tab, [hazy()])
  tab.click("Take the backup's")
  tab.click("Close")
  tab.click("Save session")
  expect tab.is_visible(Mistake.out_of_date.advice) and stored_session(tab, deep().id) == hazy()
}

test "a choice is for one session, even by a double click or on a later page" {
  set_time_limit(2m)

  log = List.filled_by(12, day => sweep("2027-02-{28 - day} 04:00", []))
  tab = open_notebook(log)
  restore_sessions(tab, log.map(session => Session { ..session, had_haze: true }))
  first_button = css("dialog tbody tr:first-child button", text: "Take the backup's")
  tab.double_click(first_button)
  tab.click(css("dialog [aria-label='Next page']"))
  tab.click(first_button)
  expect log.filter(session => stored_session(tab, session.id) != session) == [log[0], log[10]]
}

test "the list fits a phone" {
  tab = open_notebook([deep()])
  tab.resize(360, 740)
  tab.click("Red light")
  restore_sessions(tab, [Session { ..hazy(), notes: "彗星".repeat(40) + "x".repeat(80) }])
  expect not tab.overflows_horizontally(css("html, dialog, dialog div"))
  expect tab.count(css("dialog .version")) == 2
}

test "on any phone, the two versions share the width, and the buttons are underneath" {
  set_time_limit(2m)

  tab = open_notebook([deep()])
  restore_sessions(tab, [hazy()])
  for width in [360, 390, 430, 667] {
    tab.resize(width, 740)
    (row, button) = (tab.bounding_box(css("dialog tbody tr")), tab.bounding_box("Keep mine"))
    versions = tab.bounding_boxes(css(".version"))
    expect versions.size == 2
    expect versions.all(it => it.width > 0.45 * row.width and it.y + it.height <= button.y)
  }
}
