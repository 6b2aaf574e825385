const vega = patches.at(18, 12)
const altair = patches.at(19, 9)
const deneb = patches.at(20, 13)

fn turn(patch: Patch, start: Minute) -> Stop {
  Stop { patch, span: Span { start, end: start + 10 } }
}

test "a new order takes over from the next turn, and a patch that comes again is marked once" {
  before = [turn(vega, 0), turn(altair, 10), turn(deneb, 20)]
  kept = updated(before, [turn(deneb, 0), turn(deneb, 10), turn(vega, 20)], 15)
  expect kept == [turn(vega, 0), turn(altair, 10), turn(vega, 20)]
  expect patches_during(kept, Span { start: 0, end: 30 }) == [vega, altair]
  expect patches_during(kept, Span { start: 10, end: 20 }) == [altair]
}

test "a turn is forgotten after 30 days" {
  expect updated([turn(vega, 0), turn(altair, 10)], [], 30 * 1440 + 5) == [turn(altair, 10)]
}
