// Steps that the page tests share. Their clock starts at 18:00 in Japan, on Monday 1 March 2027.
import json
import test_tabs { BrowserTab, css, open_tab }
import ./rules/sessions { Session }

pub fn open_notebook(log: [Session]) -> BrowserTab {
  tab = open_tab("/")
  tab.resize(1440, 1000)
  tab.store(:local, "has-begun", "true")
  for session in log {
    tab.store_file("sessions/{session.id}", json.encode(session).bytes)
  }

  tab.reload()
  tab
}

pub fn totals(tab: BrowserTab) -> List<Text> { tab.texts(css(".totals dd")) }

// Whether just these patches are drawn with the class.
pub fn are_drawn(tab: BrowserTab, class: Str, names: [Str]) -> Bool {
  tab.count(css("#chart rect.{class}")) == names.size
    and names.all(name => tab.count(css("#chart rect.{class}[data-patch='{name}']")) == 1)
}
