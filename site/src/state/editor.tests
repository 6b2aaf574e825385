import test_tabs { BrowserTab, css, open_tab }
import ../rules/fixtures { sweep }
import ../rules/patches
import ../rules/settings { Settings, usual }
import ../steps {
  are_drawn, fill_session, mark_by_keys, open_notebook, store_settings, stored_session, totals,
}

with test_tabs

fn fill_hazy_session(tab: BrowserTab) {
  mark_by_keys(tab)
  fill_session(tab, "2027-03-01", "04:00", "05:00", "11.5")
  tab.click("Haze or cloud got in the way")
  tab.type("Notes", "Fuzzy object")
}

fn has_form(tab: BrowserTab) -> Bool { tab.count(css("form[aria-label=Session]")) == 1 }

fn fields(tab: BrowserTab) -> List<Text> {
  ["Date it began", "From", "To", "Faintest stars", "Notes"].map(field => tab.value(field))
}

test "a form comes back after its tab is closed, until it's saved or discarded" {
  dropped = open_notebook([])
  fill_hazy_session(dropped)
  dropped.close()

  tab = open_tab("/")
  expect has_form(tab) and are_drawn(tab, "marked", ["19h 0°"])
  expect fields(tab) == ["2027-03-01", "04:00", "05:00", "11.5", "Fuzzy object"]
  expect tab.is_checked("Haze or cloud got in the way")
  expect tab.is_visible("This form was kept from before, and isn't saved yet.")
  expect totals(tab) == ["0 min", "0", "0.0%"] and are_drawn(tab, "hazy", [])

  is_saved = each(true, false)
  tab.click(if is_saved { "Save session" } else { "Discard" })
  tab.close()
  next = open_tab("/")
  expect not has_form(next)
  expect next.texts(css("tbody tr"))
    == if is_saved {
      ["Mar 1, 2027 04:00–05:00 1 h 00 min 1 11.5 Hazy Fuzzy object"]
    } else {
      []
    }
}

type Step = mark | date | from | to | faintest(Bool) | haze | notes | move_site | lower_standard
type Steps = List<Step> where it.size <= 6

fn take_step(tab: BrowserTab, step: Step) {
  match step {
    :mark => {
      // The cursor is put back, to where it starts after a reload.
      mark_by_keys(tab)
      tab.press("right")
    }
    :date => tab.type("Date it began", "2026-10-20")
    :from => tab.type("From", "01:10")
    :to => tab.type("To", "")
    :faintest(is_deep) => tab.type("Faintest stars", if is_deep { "12.5" } else { "10.5" })
    :haze => tab.click("Haze or cloud got in the way")
    :notes => tab.type("Notes", " 彗星?\n\"Maybe\" ")
    :move_site => store_settings(tab, Settings { ..usual, zone: "America/Phoenix" })
    :lower_standard => store_settings(tab, Settings { ..usual, deep_limit: 9.0 })
  }
}

test "a form that's dropped at every step ends as one that stayed open" (
  is_correction: Bool,
  steps: Steps,
) {
  set_time_limit(5m)

  // In Paris this runs from 02:30 summer time to 02:30 winter time.
  logged = Session { ..sweep("2026-10-25 09:30", [patches.at(5, 9)]), deep_limit: 12.0 }
  (steady, dropped) = (open_notebook([logged]), open_notebook([logged], browser: "phone"))
  for tab in [steady, dropped] {
    store_settings(tab, Settings { ..usual, zone: "Europe/Paris" })
    tab.click(if is_correction { "Correct 2026-10-25 02:30–02:30" } else { "Log a session" })
  }

  for step in [Step.mark, :faintest(true)] + steps {
    dropped.reload()
    expect has_form(dropped) and fields(dropped) == fields(steady)
    for tab in [steady, dropped] { take_step(tab, step) }
  }

  dropped.reload()
  expect totals(dropped) == totals(steady)
  for tab in [steady, dropped] { tab.click("Save session") }
  for part in ["tbody tr", "form [role=alert]", "form small", ".marks", ".totals dd"] {
    expect dropped.texts(css(part)) == steady.texts(css(part))
  }

  expect stored_session(dropped, logged.id) == stored_session(steady, logged.id)
}
