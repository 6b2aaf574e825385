import test_tabs { BrowserTab, css, open_tab }
import ../rules/fixtures { sweep }
import ../rules/settings
import ../steps { mark_by_keys, open_notebook, totals }
import ../rules/sessions { Session }
import ../rules/spans { Span }
import ../rules/patches

with test_tabs

fn choose_file(tab: BrowserTab, bytes: [u8]) {
  tab.add_file("backup.json", "application/json", bytes)
  tab.type(css("input[type=file]"), "backup.json")
}

test "a backup carries the sessions and the site to another browser" {
  home = open_notebook([sweep("2027-02-27 04:00", []), sweep("2027-02-28 04:00", [])])
  home.click(css("#site"))
  home.type("Site name", "Geisei")
  home.click("Save settings")
  home.click("Back up")

  phone = open_tab("/", browser: "phone")
  expect phone.is_disabled("Back up")
  choose_file(phone, home.downloads()[0].body)
  expect totals(phone)[..2] == ["2 h 00 min", "2"] and phone.is_visible("Geisei")
}

test "restoring adds what's missing, and leaves the rest as it is" {
  kept = sweep("2027-02-27 04:00", [])
  tab = open_notebook([Session { ..kept, notes: "Corrected" }])
  tab.click(css("#site"))
  tab.type("Site name", "Geisei")
  tab.click("Save settings")
  older = Backup { settings: settings.usual, sessions: [kept, sweep("2027-02-28 04:00", [])] }
  choose_file(tab, json.encode(older))
  expect tab.is_visible("Added 1 session from the backup.") and tab.is_visible("Corrected")
  expect tab.is_visible("Geisei")
}

test "a damaged file changes nothing" {
  tab = open_notebook([])
  good = json.encode(Backup { settings: settings.usual, sessions: [sweep("2027-02-28 04:00", [])] })
  choose_file(
    tab,
    each(
      good.first_bytes(200),
      good.replace(`"end":`, `"end":-`),
      good.replace(`"end":`, `"end":9999`),
    ),
  )
  expect tab.is_visible("That isn't a backup of this notebook, so nothing was changed.")
  expect totals(tab)[1] == "0"
}

test "thirty years of sessions can be restored, and added to" {
  set_time_limit(3m)

  last = sweep("2027-02-28 04:00", patches.all[200..212])
  lifetime = List.filled_by(3650, i => {
    start = last.span.start - i * 3 * 1440
    Session { ..last, id: "{i}", span: Span { start, end: start + 60 } }
  })

  tab = open_tab("/")
  choose_file(tab, json.encode(Backup { settings: settings.usual, sessions: lifetime }))
  expect totals(tab)[..2] == ["3,650 h 00 min", "3,650"]
  tab.reload()
  tab.click("Morning after")
  mark_by_keys(tab)
  tab.type("Faintest stars", "12")
  tab.click("Save session")
  expect totals(tab)[..2] == ["3,651 h 30 min", "3,651"]
}
