// A test's clock starts at 18:00 in Japan, on Monday 1 March 2027.
import json
import test_tabs { css, open_tab }
import ./rules/fixtures { ridge }
import ./rules/settings { Settings, usual }
import ./steps {
  drag, fill_session, open_notebook, open_with, settings_with, spot, totals, wait_until,
}

with test_tabs

test "the page opens on the next dawn, and can look ahead" {
  tab = open_tab("/")
  expect tab.texts(css(".morning h2")) == ["Tuesday, Mar 2"]
  expect tab.texts(css(".conditions"))
    == ["Dark until 05:25. The Moon is 35% lit, and is up at dawn."]
  expect tab.is_disabled("Morning before")
  tab.click("Morning after")
  expect tab.texts(css(".morning h2")) == ["Wednesday, Mar 3"]
  tab.click("your next dawn")
  expect tab.texts(css(".morning h2")) == ["Tuesday, Mar 2"]
}

test "the README's example runs as it says, on any day" {
  set_time_limit(2m)

  (time, date, column) =
    each(("18:00", "2027-03-01", 2), ("04:30", "2027-07-20", 10), ("12:00", "2028-11-05", 18))
  wait_until(time, date: date)
  tab = open_tab("/")
  tab.click("Start my own notebook")
  tab.click(css(".plan li:first-child button"))
  expect tab.has_text(css(".plan figcaption"), "At {tab.texts(css(".plan .when"))[0]}, look ")
  tab.click("Log a session")
  top_row = spot(column, 80)
  drag(tab, top_row, top_row)
  fill_session(tab, "2027-01-01", "04:00", "05:00", "12")
  expect tab.texts(css(".verdict p")) == ["1 h 00 min. This counts as a deep sweep."]
  tab.click("Save session")
  expect totals(tab)[0] == "1 h 00 min"
  expect tab.texts(css("tbody tr")) == ["Jan 1, 2027 04:00–05:00 1 h 00 min 1 12.0 Deep"]
}

test "a page that's left open moves on at dawn, and not at midnight" {
  tab = open_tab("/")
  wait_until("05:00")
  expect tab.texts(css(".morning h2")) == ["Tuesday, Mar 2"]
  wait_until("05:30")
  expect tab.texts(css(".morning h2")) == ["Wednesday, Mar 3"]
}

test "the Sun is drawn at 22h 50m and −7.5°" {
  tab = open_tab("/")
  expect tab.attribute(css(".hour", text: "22h"), "x") == "320"
  expect tab.attribute(css("#chart .sun"), "transform") == "translate(287 273)"
}

test "the red light is still on after a reload" {
  tab = open_tab("/")
  tab.click("Red light")
  tab.reload()
  expect tab.attribute("Red light", "aria-pressed") == "true"
}

test "the page fits a phone, with and without the form" {
  tab = open_tab("/")
  tab.resize(360, 740)
  expect not tab.overflows_horizontally(css("html"))
  tab.click("Log a session")
  expect not tab.overflows_horizontally(css("html"))
}

test "a damaged session isn't dropped in silence" {
  tab = open_tab("/")
  expect tab.count(css(".notice[role=alert]")) == 0
  tab.store_file("sessions/damaged", `{"id":`.bytes)
  tab.reload()
  expect tab.count(css(".notice[role=alert]")) == 1
}

test "damaged settings aren't swapped for Kōchi's in silence" {
  tab = open_notebook([])
  tab.store(:local, "settings", json.encode(usual).replace(`"sun_depth":15`, `"sun_depth":3`))
  tab.reload()
  expect tab.texts(css(".notice[role=alert]"))
    == ["Your settings couldn't be read, so this is the sky at Kōchi. Set your site again."]
  tab.click(css("#site"))
  tab.click("Save settings")
  expect tab.stored(:local, "settings") == json.encode(usual)
  expect tab.count(css(".notice[role=alert]")) == 0
}

test "a damaged obstacle isn't just dropped from the settings" {
  tab = open_notebook([])
  good = json.encode(settings_with([ridge]))
  tab.store(:local, "settings", good.replace(`"height":20`, `"height":200`))
  expect tab.texts(css(".notice[role=alert]"))
    == ["Your settings couldn't be read, so this is the sky at Kōchi. Set your site again."]
}

test "a copy of damaged settings is kept, whatever is saved in their place" {
  damaged =
    json.encode(Settings { ..usual, site_name: "Geisei" }).replace(`"horizon":5`, `"horizon":65`)
  tab = open_notebook([])
  tab.store(:local, "settings", damaged)
  tab.reload()
  tab.click(css("#site"))
  tab.type("Horizon height, °", each("20", "5"))
  tab.click("Save settings")
  expect tab.stored(:local, "settings.unread") == damaged
}

test "the page says so if it has to give the order's times in UTC" {
  tab = open_with(Settings { ..usual, zone: "Asia/Edo" })
  expect tab.texts(css(".plan .when"))[8] == "20:15"
  expect tab.texts(css(".notice[role=alert]"))
    == ["This browser doesn't know your site's time zone, so all times are in UTC."]
}

test "random use never breaks the page" {
  set_time_limit(3m)

  open_tab("/").run_random_steps(120)
}
