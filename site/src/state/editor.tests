import test_tabs { BrowserTab, css, open_tab, wait }
import ../rules/fixtures { sweep }
import ../rules/patches
import ../rules/settings { Settings, usual }
import ../steps {
  are_drawn, fill_session, mark_by_keys, open_notebook, restore_sessions, store_settings,
  stored_session, totals,
}

with test_tabs

fn fill_hazy_session(tab: BrowserTab) {
  mark_by_keys(tab)
  fill_session(tab, "2027-03-01", "04:00", "05:00", "11.5")
  tab.click("Haze or cloud got in the way")
  tab.type("Notes", "Fuzzy object")
}

fn has_form(tab: BrowserTab) -> Bool { tab.count(css("form[aria-label=Session]")) == 1 }

fn fields(tab: BrowserTab) -> List<Text> {
  ["Date it began", "From", "To", "Faintest stars", "Notes"].map(field => tab.value(field))
}

test "a form comes back after its tab is closed, until it's saved or discarded" {
  dropped = open_notebook([])
  fill_hazy_session(dropped)
  dropped.close()

  tab = open_tab("/")
  expect has_form(tab) and are_drawn(tab, "marked", ["19h 0°"])
  expect fields(tab) == ["2027-03-01", "04:00", "05:00", "11.5", "Fuzzy object"]
  expect tab.is_checked("Haze or cloud got in the way")
  expect tab.is_visible("This form was kept from before, and isn't saved yet.")
  expect totals(tab) == ["0 min", "0", "0.0%"] and are_drawn(tab, "hazy", [])

  is_saved = each(true, false)
  tab.click(if is_saved { "Save session" } else { "Discard" })
  tab.close()
  next = open_tab("/")
  expect not has_form(next)
  expect next.texts(css("tbody tr"))
    == if is_saved {
      ["Mar 1, 2027 04:00–05:00 1 h 00 min 1 11.5 Hazy Fuzzy object"]
    } else {
      []
    }
}

type Step = mark | date | from | to | faintest(Bool) | haze | notes | move_site | lower_standard

fn take_step(tab: BrowserTab, step: Step) {
  match step {
    :mark => {
      // The cursor is put back, to where it starts after a reload.
      mark_by_keys(tab)
      tab.press("right")
    }
    :date => tab.type("Date it began", "2026-10-20")
    :from => tab.type("From", "01:10")
    :to => tab.type("To", "")
    :faintest(is_deep) => tab.type("Faintest stars", if is_deep { "12.5" } else { "10.5" })
    :haze => tab.click("Haze or cloud got in the way")
    :notes => tab.type("Notes", " 彗星?\n\"Maybe\" ")
    :move_site => store_settings(tab, Settings { ..usual, zone: "America/Phoenix" })
    :lower_standard => store_settings(tab, Settings { ..usual, deep_limit: 9.0 })
  }
}

test "a form that's dropped at every step ends as one that stayed open" {
  set_time_limit(2m)

  is_correction = each(false, true)
  steps: List<Step> = each(
    [:notes, :move_site, :lower_standard, :faintest(false)],
    [:haze, :move_site, :date, :from],
    [:mark, :to],
  )

  // In Paris this runs from 02:30 summer time to 02:30 winter time.
  logged = Session { ..sweep("2026-10-25 09:30", [patches.at(5, 9)]), deep_limit: 12.0 }
  (steady, dropped) = (open_notebook([logged]), open_notebook([logged], browser: "phone"))
  for tab in [steady, dropped] {
    store_settings(tab, Settings { ..usual, zone: "Europe/Paris" })
    tab.click(if is_correction { "Correct 2026-10-25 02:30–02:30" } else { "Log a session" })
  }

  for step in [Step.mark, :faintest(true)] + steps {
    dropped.reload()
    expect has_form(dropped) and fields(dropped) == fields(steady)
    for tab in [steady, dropped] { take_step(tab, step) }
  }

  dropped.reload()
  expect totals(dropped) == totals(steady)
  for tab in [steady, dropped] { tab.click("Save session") }
  for part in ["tbody tr", "form [role=alert]", "form small", ".marks", ".totals dd"] {
    expect dropped.texts(css(part)) == steady.texts(css(part))
  }

  expect stored_session(dropped, logged.id) == stored_session(steady, logged.id)
}

test "a correction that comes back is refused if its session has changed since it was opened" {
  deep = sweep("2027-02-28 04:00", [patches.at(17, 9)])
  hazy = Session { ..deep, had_haze: true }
  (dropped, other) = (open_notebook([deep]), open_tab("/"))
  dropped.click("Correct 2027-02-28 04:00–05:00")
  dropped.type("Notes", "Owl")
  dropped.close()
  restore_sessions(other, [hazy])
  other.click("Take the backup's")
  expect not has_form(other)

  tab = open_tab("/")
  expect tab.value("Notes") == "Owl"
  tab.click("Save session")
  expect tab.is_visible(Mistake.out_of_date.advice) and stored_session(tab, deep.id) == hazy
}

test "a field that held something invalid comes back empty, and not as it was before" {
  tab = open_notebook([])
  fill_hazy_session(tab)
  tab.type("Faintest stars", "115")
  tab.type("Date it began", "0027-03-01")
  tab.reload()
  expect fields(tab) == ["", "04:00", "05:00", "", "Fuzzy object"]
}

test "a kept form is in no backup" {
  tab = open_notebook([sweep("2027-02-28 04:00", [])])
  tab.click("Back up")
  fill_hazy_session(tab)
  tab.reload()
  tab.click("Back up")
  expect has_form(tab) and tab.downloads()[1].body == tab.downloads()[0].body
}

test "only the form that was changed last is kept, whatever is done with the others" {
  set_time_limit(2m)

  (first, last, idle) = (open_notebook([]), open_tab("/"), open_tab("/"))
  fill_hazy_session(last)
  fill_hazy_session(first)
  last.type("Notes", "Last")
  idle.click("Log a session")
  expect first.value("Notes") == "Fuzzy object"
  first.click(each("Save session", "Discard"))
  expect open_tab("/").value("Notes") == "Last"
}

test "a form that a crash had taken comes back when the browser recovers it" {
  killed = open_notebook([])
  fill_hazy_session(killed)
  recovered = killed.stored(:unsent, "form")
  killed.store(:unsent, "form", none)
  killed.close()
  wait(1m)

  tab = open_tab("/")
  expect not has_form(tab)
  tab.store(:unsent, "form", recovered)
  expect tab.value("Notes") == "Fuzzy object"
}

fn open_in_two_tabs() -> (BrowserTab, BrowserTab) {
  dropped = open_notebook([])
  fill_hazy_session(dropped)
  dropped.close()
  (open_tab("/"), open_tab("/"))
}

test "a form that came back in two tabs ends in both" {
  set_time_limit(2m)

  (first, second) = open_in_two_tabs()
  expect has_form(first) and has_form(second)
  is_saved = each(true, false)
  first.click(if is_saved { "Save session" } else { "Discard" })
  expect not has_form(second) and are_drawn(second, "marked", []) and not has_form(open_tab("/"))
  expect second.texts(css("tbody .badge")) == if is_saved { ["Hazy"] } else { [] }
}

test "two tabs that take turns at one form save all that was typed in either" {
  (first, second) = open_in_two_tabs()
  first.type("Notes", "Ow")
  first.type("Notes", "Owl")
  second.type("Faintest stars", "10.5")
  first.press_in(css("#chart"), "up")
  first.press("space")
  second.type("From", "04:10")
  expect fields(first) == ["2027-03-01", "04:10", "05:00", "10.5", "Owl"]
  second.click("Save session")
  expect first.texts(css("tbody tr")) == ["Mar 1, 2027 04:10–05:00 50 min 2 10.5 Hazy Owl"]
}

// Does the steps in another browser, and then stores what they kept without the tab's hearing of
// it.
fn while_frozen(tab: BrowserTab, steps: fn(BrowserTab)) {
  other = open_notebook([], browser: "other")
  other.store(:unsent, "form", tab.stored(:unsent, "form"))
  other.reload()
  steps(other)
  for key in ["form", "ended-forms"] {
    tab.store(:unsent, key, other.stored(:unsent, key), is_heard: false)
  }
}

test "a tab that slept through a form's end can't save it, or have it kept again" {
  set_time_limit(2m)

  tab = open_notebook([])
  fill_hazy_session(tab)
  while_frozen(tab, other => other.click("Discard"))
  expect has_form(tab)
  tab.click(each("Save session", "Haze or cloud got in the way"))
  expect not has_form(tab) and totals(tab)[1] == "0" and not has_form(open_tab("/"))
}

test "a tab that slept while haze was noted doesn't save the sweep as deep" {
  tab = open_notebook([])
  mark_by_keys(tab)
  tab.type("Faintest stars", "12")
  while_frozen(tab, other => {
    other.click("Haze or cloud got in the way")
    other.press_in(css("#chart"), "up")
    other.press("space")
  })

  tab.click("Save session")
  expect tab.is_visible("This form was changed or closed in another tab, so nothing was saved.")
  expect totals(tab)[1] == "0"
  tab.click("Save session")
  expect tab.texts(css("tbody tr")) == ["Mar 1, 2027 03:56–05:26 1 h 30 min 2 12.0 Hazy"]
}

test "a form that's saved already can't be saved over its session, even if its end was lost" {
  tab = open_notebook([])
  fill_hazy_session(tab)
  kept = tab.stored(:unsent, "form")
  tab.click("Save session")
  tab.store(:unsent, "ended-forms", none)
  tab.store(:unsent, "form", kept)
  tab.reload()
  tab.click("Haze or cloud got in the way")
  tab.click("Save session")
  expect tab.is_visible(Mistake.out_of_date.advice) and tab.texts(css("tbody .badge")) == ["Hazy"]
}

test "a kept form that can't be read is left out, and the page still works" {
  set_time_limit(2m)

  tab = open_notebook([sweep("2027-02-28 04:00", [])])
  fill_hazy_session(tab)
  kept = tab.stored(:unsent, "form") else panic("the form wasn't kept")
  damaged = each(
    kept.first_bytes(60),
    kept.replace(`"had_haze":true,`, ""),
    kept.replace(`"hour":19`, `"hour":24`),
  )
  expect damaged != kept
  tab.store(:unsent, "form", damaged)
  tab.store(:unsent, "ended-forms", "[")
  tab.reload()
  expect not has_form(tab) and totals(tab)[1] == "1"

  fill_hazy_session(tab)
  tab.reload()
  tab.click("Save session")
  expect totals(tab)[1] == "2" and not has_form(open_tab("/"))
}

test "if the haze can't be kept, the form says so, and doesn't come back as deep" {
  tab = open_notebook([])
  mark_by_keys(tab)
  tab.type("Faintest stars", "12")
  expect not tab.has_text(css("form"), "couldn't keep")
  tab.set_storage_full(true)
  tab.click("Haze or cloud got in the way")
  expect tab.has_text(css("form"), "couldn't keep")
  expect tab.is_checked("Haze or cloud got in the way") and not has_form(open_tab("/"))

  tab.set_storage_full(false)
  if each(false, true) {
    tab.type("Notes", "Room again")
    expect not tab.has_text(css("form"), "couldn't keep")
    tab.reload()
  }

  tab.click("Save session")
  expect tab.texts(css("tbody .badge")) == ["Hazy"] and not has_form(open_tab("/"))
}

test "on a full device, Discard ends a form, and a save that fails doesn't" {
  tab = open_notebook([])
  fill_hazy_session(tab)
  tab.set_storage_full(true)
  is_discarded = each(true, false)
  tab.click(if is_discarded { "Discard" } else { "Save session" })
  tab.close()
  next = open_tab("/")
  expect totals(next)[1] == "0" and has_form(next) == not is_discarded
}
