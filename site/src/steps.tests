// Steps that the page tests share. Their clock starts at 18:00 in Japan, on Monday 1 March 2027.
import json
import test_tabs { BrowserTab, css, open_tab, role, wait }
import ./rules/backup { Backup }
import ./rules/fixtures { japan, kochi_with }
import ./rules/observatory { Horizon, Observatory, SunDepth }
import ./rules/obstacles { Obstacles }
import ./rules/plan { Pace, PatchCount, PatchMinutes }
import ./rules/sessions { Session }
import ./rules/settings { Settings }

pub fn open_notebook(log: [Session], browser: Str = "tab") -> BrowserTab {
  tab = open_tab("/", browser: browser)
  tab.resize(1440, 1000)
  tab.store(:local, "has-begun", "true")
  for session in log {
    tab.store_file("sessions/{session.id}", json.encode(session).bytes)
  }

  tab.reload()
  tab
}

// Lets time pass until the clocks in Japan show this time.
pub fn wait_until(time: Str, date: Str = "2027-03-02") {
  minutes = japan("{date} {time}") - Clock.now().ms() / 60_000
  if minutes < 0 { panic("that time has passed") }
  wait(1m * minutes)
}

// The page hears this as a change that was made in another tab.
pub fn store_settings(tab: BrowserTab, chosen: Settings) {
  tab.store(:local, "settings", json.encode(chosen))
}

pub fn saved_settings(tab: BrowserTab) -> Settings? {
  json.try_decode<Settings>(try tab.stored(:local, "settings"))
}

pub fn with_place(place: Observatory) -> Settings { Settings { ..settings.usual, place } }

pub fn settings_with(obstacles: Obstacles) -> Settings { with_place(kochi_with(obstacles)) }

pub fn with_depth(sun_depth: SunDepth) -> Settings {
  with_place(Observatory { ..settings.usual.place, sun_depth })
}

pub fn with_horizon(horizon: Horizon) -> Settings {
  with_place(Observatory { ..settings.usual.place, horizon })
}

pub fn with_pace(patch_count: PatchCount, minutes_each: PatchMinutes) -> Settings {
  Settings { ..settings.usual, pace: Pace { patch_count, minutes_each } }
}

// An empty notebook.
pub fn open_with(chosen: Settings) -> BrowserTab {
  tab = open_notebook([])
  store_settings(tab, chosen)
  tab
}

pub fn open_behind(obstacles: Obstacles) -> BrowserTab { open_with(settings_with(obstacles)) }

pub fn stored_session(tab: BrowserTab, id: Str) -> Session? {
  json.try_decode<Session>((try tab.stored_file("sessions/{id}")).text())
}

pub fn choose_file(tab: BrowserTab, bytes: [u8]) {
  tab.add_file("backup.json", "application/json", bytes)
  tab.type(css("input[type=file]"), "backup.json")
}

pub fn restore_sessions(tab: BrowserTab, sessions: [Session]) {
  choose_file(tab, json.encode(Backup { settings: settings.usual, sessions }))
}

pub fn totals(tab: BrowserTab) -> List<Text> { tab.texts(css(".totals dd")) }

// It reads the count of an empty notebook.
pub fn count_up_at_dawn(tab: BrowserTab) -> Int? {
  rest = try tab.texts(css("#unseen hgroup p"))[0].cut_text(" of the ").1
  rest.cut(' ').0.to_int()
}

// Whether just these patches are drawn with the class.
pub fn are_drawn(tab: BrowserTab, class: Str, names: [Text]) -> Bool {
  tab.count(css("#chart rect.{class}")) == names.size
    and names.all(name => tab.count(css("#chart rect.{class}[data-patch='{name}']")) == 1)
}

// The middle of a patch on the chart for 2 March, whose left edge is at 6h.
pub fn spot(hour: Int, south_edge: Int) -> (F64, F64) {
  (F64((5 - hour).floor_mod(24)) * 40.0 + 20.0, F64(85 - south_edge) * 2.8)
}

pub fn point(tab: BrowserTab, at: (F64, F64)) { tab.point_at(css("#chart"), at.0, at.1) }

pub fn drag(tab: BrowserTab, from: (F64, F64), to: (F64, F64)) {
  point(tab, from)
  tab.pointer_down()
  point(tab, to)
  tab.pointer_up()
}

pub fn fill_session(tab: BrowserTab, date: Str, from: Str, to: Str, faintest: Str) {
  tab.type("Date it began", date)
  tab.type("From", from)
  tab.type("To", to)
  tab.type("Faintest stars", faintest)
}

pub fn form_times(tab: BrowserTab) -> List<Text> {
  ["Date it began", "From", "To"].map(field => tab.value(field))
}

// Marks 19h 0°, in a way that needs no layout.
pub fn mark_by_keys(tab: BrowserTab) {
  tab.press_in(css("#chart"), "left")
  tab.press("space")
}

// Types a name, two bearings and a height, in the settings.
pub fn fill_obstacle(tab: BrowserTab, number: Int, typed: [Str]) {
  for i, text in typed {
    tab.type(css("[aria-label='Obstacle {number}'] label:nth-child({i + 1}) input"), text)
  }
}

pub fn choose(tab: BrowserTab, name: Str) {
  tab.type("Patch to recheck", name)
  tab.click(role(:option, name))
}

pub fn stop_names(tab: BrowserTab) -> List<Text> { tab.texts(css(".plan li strong")) }

// Each stop's time and patch, and then "Recheck" if it says so.
pub fn order(tab: BrowserTab) -> List<Text> {
  (times, names) = (tab.texts(css(".plan .when")), stop_names(tab))
  notes = tab.texts(css(".plan li small"))
  List.filled_by(times.size, i => {
    "{times[i]} {names[i]}{if notes[i].starts_with("Recheck") { " Recheck" } else { "" }}"
  })
}

// Opens the form on those times of 2 March, and presses "mark what was suggested".
pub fn mark_suggested(tab: BrowserTab, from: Str, to: Str) {
  tab.click("Log a session")
  fill_session(tab, "2027-03-02", from, to, "12")
  tab.click("mark what was suggested")
}

// Whether that marks just these patches. It leaves the form closed.
pub fn are_suggested(tab: BrowserTab, from: Str, to: Str, names: [Text]) -> Bool {
  mark_suggested(tab, from, to)
  are_marked = are_drawn(tab, "marked", names)
  tab.click("Discard")
  are_marked
}
