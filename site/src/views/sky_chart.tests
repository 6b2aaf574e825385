import test_tabs { BrowserTab, css }
import ../steps { open_notebook }

with test_tabs

fn leftmost_hour(tab: BrowserTab) -> List<Text> { tab.texts(css(".hour[x='40']")) }

test "the chart turns three hours at a time, to the east or the west" {
  tab = open_notebook([])
  expect leftmost_hour(tab) == ["5h"]
  tab.click("Turn the chart east")
  expect leftmost_hour(tab) == ["8h"]
  for _ in 0..2 { tab.click("Turn the chart west") }
  expect leftmost_hour(tab) == ["2h"]
}
