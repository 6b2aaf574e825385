import ./fixtures { sweep }

test "a sweep is deep if it reaches the limit, and no haze was noted" {
  expect sweep("2027-03-01 04:00", [], faintest: 11.0).depth() == :deep
  expect sweep("2027-03-01 04:00", [], faintest: 10.9).depth() == :hazy
  expect Session { ..sweep("2027-03-01 04:00", [], faintest: 14.0), had_haze: true }.depth()
    == :hazy
}

test "a hazy session is time spent searching, but its overlap isn't counted again" {
  log = [sweep("2027-03-01 04:00", []), sweep("2027-03-01 04:45", [], faintest: 9.0)]
  expect minutes_searched(log, spans.all_time) == 105
}
