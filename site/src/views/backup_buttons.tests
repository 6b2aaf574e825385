import test_tabs { BrowserTab, css, open_tab }
import ../rules/fixtures { sweep }
import ../rules/settings
import ../steps { open_notebook, totals }
import ../rules/sessions

with test_tabs

fn choose_file(tab: BrowserTab, bytes: [u8]) {
  tab.add_file("backup.json", "application/json", bytes)
  tab.type(css("input[type=file]"), "backup.json")
}

test "a backup carries the sessions and the site to another browser" {
  home = open_notebook([sweep("2027-02-27 04:00", []), sweep("2027-02-28 04:00", [])])
  home.click(css("#site"))
  home.type("Site name", "Geisei")
  home.click("Save settings")
  home.click("Back up")

  phone = open_tab("/", browser: "phone")
  expect phone.is_disabled("Back up")
  choose_file(phone, home.downloads()[0].body)
  expect totals(phone)[..2] == ["2 h 00 min", "2"] and phone.is_visible("Geisei")
}

test "restoring adds what's missing, and leaves the rest as it is" {
  kept = sweep("2027-02-27 04:00", [])
  tab = open_notebook([sessions.Session { ..kept, notes: "Corrected" }])
  older = Backup { settings: settings.usual, sessions: [kept, sweep("2027-02-28 04:00", [])] }
  choose_file(tab, json.encode(older))
  expect tab.is_visible("Added 1 session from the backup.") and tab.is_visible("Corrected")
}

test "a damaged file changes nothing" {
  tab = open_notebook([])
  good = json.encode(Backup { settings: settings.usual, sessions: [sweep("2027-02-28 04:00", [])] })
  choose_file(
    tab,
    each(
      good.first_bytes(200),
      good.replace(`"end":`, `"end":-`),
      good.replace(`"end":`, `"end":9999`),
    ),
  )
  expect tab.is_visible("That isn't a backup of this notebook, so nothing was changed.")
  expect totals(tab)[1] == "0"
}
