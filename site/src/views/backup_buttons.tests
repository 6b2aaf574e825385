import test_tabs { css, open_tab }
import ../rules/fixtures { ridge, sweep }
import ../rules/obstacles { Obstacle }
import ../rules/observatory { Observatory }
import ../rules/plan { Pace }
import ../rules/settings { Settings }
import ../steps {
  are_drawn, choose_file, mark_by_keys, open_notebook, restore_sessions, settings_with,
  store_settings, stored_session, totals, wait_until,
}
import ../rules/sessions { Session }
import ../rules/spans { Span }
import ../rules/patches

with test_tabs

test "a backup carries the sessions and the site to another browser" {
  set_time_limit(2m)

  home = open_notebook([sweep("2027-02-27 04:00", []), sweep("2027-02-28 04:00", [])])
  home.click(css("#site"))
  home.type("Site name", "Geisei")
  home.click("Save settings")
  home.click("Back up")

  phone = open_tab("/", browser: "phone")
  expect phone.is_disabled("Back up")
  choose_file(phone, home.downloads()[0].body)
  expect totals(phone)[..2] == ["2 h 00 min", "2"] and phone.is_visible("Geisei")
}

test "a backup is named for its day, and brings back a session that was deleted since" {
  tab = open_notebook([sweep("2027-02-28 04:00", [patches.at(17, 9)])])
  tab.click("Back up")
  expect tab.downloads().map(file => file.name) == ["comet-sweeps-2027-03-01.json"]
  tab.click("Delete 2027-02-28 04:00–05:00")
  expect totals(tab)[0] == "0 min"
  choose_file(tab, tab.downloads()[0].body)
  expect tab.is_visible("Added 1 session from the backup.") and totals(tab)[0] == "1 h 00 min"
}

test "the page says when I last backed up in this browser, and a restore doesn't change that" {
  set_time_limit(2m)

  status = css("#last-backup")
  home = open_notebook([sweep("2027-02-28 04:00", [])])
  expect home.texts(status) == ["Not backed up yet"]
  home.click("Back up")
  expect home.texts(status) == ["Last backed up Mar 1, 2027"]
  file = home.downloads()[0].body
  home.close()

  // It's then 2 March in Japan, and still 1 March in UTC, which is the browser's zone.
  wait_until("06:00")
  tab = open_tab("/")
  choose_file(tab, file)
  expect tab.texts(status) == ["Last backed up Mar 1, 2027"]
  tab.click("Back up")
  expect tab.texts(status) == ["Last backed up Mar 2, 2027"]

  phone = open_tab("/", browser: "phone")
  expect phone.is_visible("Start my own notebook") and not phone.screen().contains("acked up")
  choose_file(phone, file)
  expect phone.texts(status) == ["Not backed up yet"]
}

test "a date of backing up that no calendar has is taken for none" {
  tab = open_notebook([sweep("2027-02-28 04:00", [])])
  tab.store(:local, "last-backup", `{"at":9000000000000}`)
  expect tab.texts(css("#last-backup")) == ["Not backed up yet"]
}

test "a backup and a restore change nothing, so hazy sweeps stay hazy under a lower standard" {
  log = [
    Session { ..sweep("2027-02-26 04:00", [patches.at(16, 9)], faintest: 13.0), had_haze: true },
    Session { ..sweep("2027-02-27 04:00", [patches.at(17, 9)], faintest: 12.4), deep_limit: 12.5 },
    Session { ..sweep("2027-02-28 04:00", [patches.at(19, 9), patches.at(18, 9)]), notes: "彗星?" },
  ]
  chosen = Settings {
    site_name: "Siding Spring",
    zone: "Australia/Sydney",
    place: Observatory { latitude: -31.27, longitude: 149.07, horizon: 23, sun_depth: 17 },
    pace: Pace { patch_count: 7, minutes_each: 14 },
    deep_limit: 8.0,
  }

  home = open_notebook(log)
  store_settings(home, chosen)
  home.click("Back up")

  phone = open_tab("/", browser: "phone")
  choose_file(phone, home.downloads()[0].body)
  phone.reload()
  for session in log { expect stored_session(phone, session.id) == session }
  expect phone.stored(:local, "settings") == json.encode(chosen)
  expect phone.texts(css("tbody .badge")) == ["Deep", "Hazy", "Hazy"]
  expect are_drawn(phone, "hazy", ["16h 0°", "17h 0°"])
  expect are_drawn(phone, "age-fresh", ["18h 0°", "19h 0°"])
}

test "restoring adds what's missing, and leaves the rest as it is" {
  set_time_limit(2m)

  kept = sweep("2027-02-27 04:00", [])
  tab = open_notebook([Session { ..kept, notes: "Corrected" }])
  tab.click(css("#site"))
  tab.type("Site name", "Geisei")
  tab.click("Save settings")
  restore_sessions(tab, [kept, sweep("2027-02-28 04:00", [])])
  expect tab.is_visible("Added 1 session from the backup. 1 differs from yours.")
  expect tab.is_visible("Corrected") and tab.is_visible("Geisei")
}

test "a restore says so when the backup has a correction that the log lacks" {
  deep = sweep("2027-02-28 04:00", [patches.at(17, 9)])
  tab = open_notebook([deep])
  hazy = Session { ..deep, had_haze: true }
  restore_sessions(tab, [hazy])
  expect tab.has_text(css(".toast"), "Added 0 sessions from the backup. 1 differs from yours.")
  expect stored_session(tab, deep.id) == deep
}

test "each of a backup's sessions ends up in the log, or is reported, whatever differs" {
  set_time_limit(2m)

  mine = sweep("2027-02-28 04:00", [patches.at(17, 9), patches.at(18, 9)])
  theirs = each(
    mine,
    Session { ..mine, id: "another" },
    Session { ..mine, span: Span { ..mine.span, start: mine.span.start - 1 } },
    Session { ..mine, span: Span { ..mine.span, end: mine.span.end + 1 } },
    Session { ..mine, patches: [patches.at(17, 9), patches.at(19, 9)] },
    Session { ..mine, patches: mine.patches.reversed() },
    Session { ..mine, faintest: 11.6 },
    Session { ..mine, deep_limit: 10.9 },
    Session { ..mine, had_haze: true },
    Session { ..mine, notes: "Owl" },
  )

  tab = open_notebook([mine])
  restore_sessions(tab, [theirs])
  is_in_log = stored_session(tab, theirs.id) == theirs
  expect tab.has_text(css(".toast"), "1 differs from yours.") == not is_in_log
  expect tab.count(css("dialog tbody tr")) == Int(not is_in_log)
  expect stored_session(tab, mine.id) == mine
}

test "a restore mends a session that can't be read" {
  tab = open_notebook([])
  session = sweep("2027-02-28 04:00", [])
  tab.store_file("sessions/{session.id}", `{"id":`.bytes)
  tab.reload()
  restore_sessions(tab, [session])
  expect stored_session(tab, session.id) == session
}

test "a damaged file changes nothing" {
  tab = open_notebook([])
  good = json.encode(Backup { settings: settings.usual, sessions: [sweep("2027-02-28 04:00", [])] })
  choose_file(
    tab,
    each(
      good.first_bytes(200),
      good.replace(`"end":`, `"end":-`),
      good.replace(`"end":`, `"end":9999`),
      // Guessing at any of these could make a hazy sweep deep.
      good.replace(`"had_haze":false,`, ""),
      good.replace(`"deep_limit":11.0,`, ""),
      good.replace(`"faintest":11.5`, `"faintest":10.96`),
    ),
  )
  expect tab.is_visible("That isn't a backup of this notebook, so nothing was changed.")
  expect totals(tab)[1] == "0"
}

test "a file that has a session twice is restored only if the two agree" {
  tab = open_notebook([])
  deep = sweep("2027-02-28 04:00", [patches.at(17, 9)])
  hazy = Session { ..deep, had_haze: true }
  restore_sessions(tab, [hazy, deep])
  expect tab.is_visible("That isn't a backup of this notebook, so nothing was changed.")
  expect stored_session(tab, deep.id) is none

  tab.reload()
  restore_sessions(tab, [hazy, hazy])
  expect tab.is_visible("Added 1 session from the backup.")
  expect stored_session(tab, deep.id) == hazy
}

test "a backup carries the skyline, but only to a browser that has no settings" {
  home = open_notebook([sweep("2027-02-28 04:00", [])])
  store_settings(home, settings_with([ridge]))
  home.click("Back up")

  phone = open_tab("/", browser: "phone")
  wall = Obstacle { ..ridge, name: "Wall", to: 200 }
  own = each(none, some(settings_with([])), some(settings_with([wall])))
  if own is some(chosen) { store_settings(phone, chosen) }
  choose_file(phone, home.downloads()[0].body)
  expect totals(phone)[1] == "1"
  expect phone.stored(:local, "settings") == json.encode(own else settings_with([ridge]))
}

test "a backup from before there were obstacles restores, with none" {
  tab = open_notebook([])
  choose_file(
    tab,
    `{"settings":{"site_name":"Geisei","zone":"Asia/Tokyo","place":{"latitude":33.56,`
      + `"longitude":133.53,"horizon":5,"sun_depth":15},"pace":{"patch_count":9,`
      + `"minutes_each":10},"deep_limit":11.0},"sessions":[]}`,
  )
  expect tab.stored(:local, "settings")
    == json.encode(Settings { ..settings_with([]), site_name: "Geisei" })
}

test "a backup with a damaged obstacle changes nothing" {
  tab = open_notebook([])
  good = Backup { settings: settings_with([ridge]), sessions: [sweep("2027-02-28 04:00", [])] }
  choose_file(tab, json.encode(good).replace(`"height":20`, `"height":200`))
  expect tab.is_visible("That isn't a backup of this notebook, so nothing was changed.")
  expect totals(tab)[1] == "0" and tab.stored(:local, "settings") is none
}

fn thirty_years() -> List<Session> {
  last = sweep("2027-02-28 04:00", patches.all[200..212])
  List.filled_by(3650, i => {
    start = last.span.start - i * 3 * 1440
    Session { ..last, id: "{i}", span: Span { start, end: start + 60 } }
  })
}

test "thirty years of sessions can be restored, and added to" {
  set_time_limit(3m)

  tab = open_tab("/")
  restore_sessions(tab, thirty_years())
  expect totals(tab)[..2] == ["3,650 h 00 min", "3,650"]
  tab.reload()
  tab.click("Morning after")
  mark_by_keys(tab)
  tab.type("Faintest stars", "12")
  tab.click("Save session")
  expect totals(tab)[..2] == ["3,651 h 30 min", "3,651"]
}

test "thirty years of sessions can all differ, and one of them be taken" {
  set_time_limit(3m)

  tab = open_tab("/")
  restore_sessions(tab, thirty_years())
  restore_sessions(tab, thirty_years().map(session => Session { ..session, had_haze: true }))
  expect tab.is_visible("Added 0 sessions from the backup. 3,650 differ from yours.")
  tab.click(css("dialog tbody tr:first-child button", text: "Take the backup's"))
  expect tab.texts(css("main tbody .badge"))[..2] == ["Hazy", "Deep"]
}
