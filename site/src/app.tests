// A test's clock starts at 18:00 in Japan, on Monday 1 March 2027.
import test_tabs { css, open_tab, wait }

with test_tabs

test "the page opens on the next dawn, and can look ahead" {
  tab = open_tab("/")
  expect tab.texts(css(".morning h2")) == ["Tuesday, Mar 2"]
  expect tab.texts(css(".conditions"))
    == ["Dark until 05:25. The Moon is 35% lit, and is up at dawn."]
  expect tab.is_disabled("Morning before")
  tab.click("Morning after")
  expect tab.texts(css(".morning h2")) == ["Wednesday, Mar 3"]
  tab.click("your next dawn")
  expect tab.texts(css(".morning h2")) == ["Tuesday, Mar 2"]
}

test "a page that's left open moves on at dawn, and not at midnight" {
  tab = open_tab("/")
  wait(11h)
  expect tab.texts(css(".morning h2")) == ["Tuesday, Mar 2"]
  wait(30m)
  expect tab.texts(css(".morning h2")) == ["Wednesday, Mar 3"]
}

test "the Sun is drawn at 22h 50m and −7.5°" {
  tab = open_tab("/")
  expect tab.attribute(css(".hour", text: "22h"), "x") == "320"
  expect tab.attribute(css("#chart .sun"), "transform") == "translate(287 273)"
}

test "the red light is still on after a reload" {
  tab = open_tab("/")
  tab.click("Red light")
  tab.reload()
  expect tab.attribute("Red light", "aria-pressed") == "true"
}

test "the page fits a phone, with and without the form" {
  tab = open_tab("/")
  tab.resize(360, 740)
  expect not tab.overflows_horizontally(css("html"))
  tab.click("Log a session")
  expect not tab.overflows_horizontally(css("html"))
}

test "a damaged session isn't dropped in silence" {
  tab = open_tab("/")
  expect tab.count(css(".notice[role=alert]")) == 0
  tab.store_file("sessions/damaged", `{"id":`.bytes)
  tab.reload()
  expect tab.count(css(".notice[role=alert]")) == 1
}

test "random use never breaks the page" {
  set_time_limit(3m)

  open_tab("/").run_random_steps(120)
}
