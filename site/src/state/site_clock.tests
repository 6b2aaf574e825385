import test_tabs
import ../rules/fixtures { japan }
import ../steps { open_notebook }

type StoppedClock { minute: Minute }

StoppedClock is WallClock {
  fn now(self) -> Moment { Moment.epoch() + 1m * @minute }
}

test "a device that has just woken logs this morning's session, and not yesterday's"
    with test_tabs, WallClock = StoppedClock { minute: japan("2027-03-01 18:00") } {
  tab = open_notebook([])
  WallClock.minute = japan("2027-03-02 05:30")
  tab.click("Log a session")
  expect ["Date it began", "From", "To"].map(field => tab.value(field))
    == ["2027-03-02", "03:55", "05:25"]
}
