import test_tabs { BrowserTab, css, open_tab }
import ../steps { are_drawn, fill_session, mark_by_keys, open_notebook, totals }

with test_tabs

fn fill_hazy_session(tab: BrowserTab) {
  mark_by_keys(tab)
  fill_session(tab, "2027-03-01", "04:00", "05:00", "11.5")
  tab.click("Haze or cloud got in the way")
  tab.type("Notes", "Fuzzy object")
}

fn has_form(tab: BrowserTab) -> Bool { tab.count(css("form[aria-label=Session]")) == 1 }

fn fields(tab: BrowserTab) -> List<Text> {
  ["Date it began", "From", "To", "Faintest stars", "Notes"].map(field => tab.value(field))
}

test "a form comes back after its tab is closed, until it's saved or discarded" {
  dropped = open_notebook([])
  fill_hazy_session(dropped)
  dropped.close()

  tab = open_tab("/")
  expect has_form(tab) and are_drawn(tab, "marked", ["19h 0°"])
  expect fields(tab) == ["2027-03-01", "04:00", "05:00", "11.5", "Fuzzy object"]
  expect tab.is_checked("Haze or cloud got in the way")
  expect tab.is_visible("This form was kept from before, and isn't saved yet.")
  expect totals(tab) == ["0 min", "0", "0.0%"] and are_drawn(tab, "hazy", [])

  is_saved = each(true, false)
  tab.click(if is_saved { "Save session" } else { "Discard" })
  tab.close()
  next = open_tab("/")
  expect not has_form(next)
  expect next.texts(css("tbody tr"))
    == if is_saved {
      ["Mar 1, 2027 04:00–05:00 1 h 00 min 1 11.5 Hazy Fuzzy object"]
    } else {
      []
    }
}
