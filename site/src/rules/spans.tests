fn between(start: Minute, end: Minute) -> Span { Span { start, end } }

test "minutes that several spans share are counted once" {
  expect minutes_covered([], all_time) == 0
  expect minutes_covered([between(0, 60), between(0, 60)], all_time) == 60
  expect minutes_covered([between(30, 90), between(0, 60)], all_time) == 90
  expect minutes_covered([between(0, 100), between(10, 20), between(50, 110)], all_time) == 110
}

test "spans that touch or lie apart are counted in full" {
  expect minutes_covered([between(0, 60), between(60, 90)], all_time) == 90
  expect minutes_covered([between(500, 510), between(-30, -10)], all_time) == 30
}

test "a span is cut at the ends of the period" {
  expect minutes_covered([between(0, 60), between(90, 200)], between(50, 100)) == 20
}

test "it agrees with ticking off every minute" (pairs: List<(i8, u8)>) {
  spans = pairs.map(((start, extra)) => between(start, Int(start) + extra + 1))
  var ticked = Set<Int>()
  for span in spans {
    for minute in span.start..span.end { _ = ticked.add(minute) }
  }

  expect minutes_covered(spans, all_time) == ticked.size
}
