import test_tabs { css }
import ../rules/fixtures { sweep }
import ../rules/patches
import ../rules/spans { Span }
import ../steps { open_notebook, restore_sessions, stored_session, totals }

with test_tabs

fn deep() -> Session { sweep("2027-02-28 04:00", [patches.at(17, 9)]) }
fn hazy() -> Session { Session { ..deep(), had_haze: true } }

test "both versions are shown, the newest session first, and what differs is named" {
  older = sweep("2027-02-20 03:00", [patches.at(16, 9)], faintest: 10.0)
  tab = open_notebook([older, deep()])
  restore_sessions(tab, [
    Session {
      ..older,
      span: Span { start: older.span.start + 1440, end: older.span.end + 1450 },
      patches: [patches.at(16, 9), patches.at(16, 10)],
      had_haze: true,
      notes: "Mist",
    },
    Session { ..deep(), patches: [patches.at(18, 9)] },
  ])
  expect tab.is_visible("Added 0 sessions from the backup. 2 differ from yours.")
  expect tab.texts(css(".version")) == [
    "Feb 28, 2027 04:00–05:00 Deep 1 patch, with 17h 0° Faintest stars 11.5, deep at 11.0, no haze",
    "Feb 28, 2027 04:00–05:00 Deep 1 patch, with 18h 0° Faintest stars 11.5, deep at 11.0, no haze",
    "Feb 20, 2027 03:00–04:00 Hazy 1 patch Faintest stars 10.0, deep at 11.0, no haze",
    "Feb 21, 2027 03:00–04:10 Hazy 2 patches, with 16h +10° Faintest stars 10.0, deep at 11.0, "
      + "haze Mist",
  ]
  expect tab.texts(css(".aspects"))
    == ["Differs in: patches", "Differs in: date or times, patches, haze, notes"]
}

test "what's missing is added at once, and my version stands if I close the list" {
  shared = sweep("2027-02-26 04:00", [])
  tab = open_notebook([hazy(), shared])
  restore_sessions(tab, [deep(), shared, sweep("2027-02-27 04:00", [])])
  expect tab.is_visible("Added 1 session from the backup. 1 differs from yours.")
  expect tab.texts(css(".aspects")) == ["Differs in: haze"] and totals(tab)[1] == "3"
  tab.click("Close")
  expect tab.count(css("dialog")) == 0
  expect stored_session(tab, hazy().id) == hazy() and totals(tab)[..2] == ["3 h 00 min", "3"]
}

test "the list fits a phone, and the red light tints it" {
  tab = open_notebook([deep()])
  tab.resize(360, 740)
  tab.click("Red light")
  restore_sessions(tab, [Session { ..hazy(), notes: "彗星".repeat(40) + "x".repeat(80) }])
  expect not tab.overflows_horizontally(css("html, dialog, dialog div"))
  expect tab.count(css("body:has(#red-light[aria-pressed='true']) dialog .version")) == 2
}
