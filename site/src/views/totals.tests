import test_tabs
import ../rules/fixtures { sweep }
import ../rules/sessions { Session }
import ../steps { open_notebook, totals }

with test_tabs

test "a lifetime counts each minute once, however long ago, and whether or not it was hazy" {
  tab = open_notebook([
    sweep("1965-09-19 04:00", []),
    Session { ..sweep("1965-09-19 04:00", []), id: "logged twice" },
    sweep("1969-12-31 04:00", [], faintest: 9.0),
    Session { ..sweep("2027-02-27 04:07", []), had_haze: true },
    sweep("2027-02-27 04:00", []),
  ])
  expect totals(tab)[..2] == ["3 h 07 min", "5"]
}
