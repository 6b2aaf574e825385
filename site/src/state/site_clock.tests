import test_tabs { css }
import ../rules/fixtures { japan, sweep, sweep_of_19h }
import ../steps { are_drawn, fill_session, form_times, mark_by_keys, open_notebook, stop_names }

type StoppedClock { minute: Minute }

StoppedClock is WallClock {
  fn now(self) -> Moment { Moment.epoch() + 1m * @minute }
}

test "a device that has just woken logs this morning's session, and not yesterday's"
    with test_tabs, WallClock = StoppedClock { minute: japan("2027-03-01 18:00") } {
  tab = open_notebook([])
  WallClock.minute = japan("2027-03-02 05:30")
  tab.click("Log a session")
  expect form_times(tab) == ["2027-03-02", "03:55", "05:25"]
}

type FirstStep = open_form | mark_a_patch | save_open_form | delete_a_session

test "whatever is done first on waking, the morning is logged as it was swept"
    with test_tabs, WallClock = StoppedClock { minute: japan("2027-03-01 18:00") } {
  tab = open_notebook([sweep_of_19h()])
  planned = stop_names(tab)
  first = each(FirstStep.open_form, :mark_a_patch, :save_open_form, :delete_a_session)
  if first == :save_open_form { mark_by_keys(tab) }

  WallClock.minute = japan("2027-03-02 05:30")
  match first {
    :open_form => tab.click("Log a session")
    :mark_a_patch => mark_by_keys(tab)
    :save_open_form => fill_session(tab, "2027-03-02", "03:55", "05:25", "12")
    :delete_a_session => {
      tab.click("Delete 2027-02-28 04:00–05:00")
      tab.click("Log a session")
    }
  }

  if first is :open_form | :delete_a_session {
    tab.click("mark what was suggested")
    expect are_drawn(tab, "marked", planned)
  }

  tab.type("Faintest stars", "12")
  tab.click("Save session")
  expect tab.texts(css("tbody tr"))[0].starts_with("Mar 2, 2027 03:55–05:25")
}

test "a backup that's made on waking has today's date"
    with test_tabs, WallClock = StoppedClock { minute: japan("2027-03-01 18:00") } {
  tab = open_notebook([sweep("2027-02-28 04:00", [])])
  WallClock.minute = japan("2027-03-02 05:30")
  tab.click("Back up")
  expect tab.is_visible("Last backed up Mar 2, 2027")
}

test "a recheck that's chosen on waking takes a turn that is still to come"
    with test_tabs, WallClock = StoppedClock { minute: japan("2027-03-01 18:00") } {
  (woke_at, expected) = each(("04:30", "04:35"), ("05:30", "03:54"))
  tab = open_notebook([])
  tab.type("Patch to recheck", "16 20")
  WallClock.minute = japan("2027-03-02 {woke_at}")
  tab.press("enter")
  expect tab.texts(css(".plan li:has(.badge) .when")) == [expected]
}
