import ./fixtures { altair, deneb, vega }

fn turn(patch: Patch, start: Minute) -> RecordedTurn {
  RecordedTurn { patch, span: Span { start, end: start + 10 } }
}

test "a new order takes over from the next turn, and a patch that comes again is marked once" {
  before = [turn(vega, 0), turn(altair, 10), turn(deneb, 20)]
  record = updated(before, [turn(deneb, 0), turn(deneb, 10), turn(vega, 20)], 15)
  expect record == [turn(vega, 0), turn(altair, 10), turn(vega, 20)]
  expect patches_during(record, Span { start: 0, end: 30 }) == [vega, altair]
  expect patches_during(record, Span { start: 10, end: 20 }) == [altair]
}

test "a turn that a change cut short gets its minutes back if that change is undone in time" {
  usual = [turn(vega, 0), turn(altair, 10)]
  changed = updated(usual, [turn(deneb, 5)], 2)
  expect patches_during(changed, Span { start: 5, end: 10 }) == [deneb]
  expect patches_during(updated(changed, usual, 4), Span { start: 5, end: 10 }) == [vega]
}

test "an empty turn cuts one short too" {
  record = updated([turn(vega, 0)], [RecordedTurn { ..turn(vega, 5), patch: none }], 2)
  expect patches_during(record, Span { start: 4, end: 10 }) == [vega]
  expect patches_during(record, Span { start: 5, end: 10 }).is_empty()
}

test "a record that an earlier version wrote is read" {
  saved = `[{"patch":{"hour":18,"band":12},"span":{"start":0,"end":10}}]`
  expect json.decode<List<RecordedTurn>>(saved) == [turn(vega, 0)]
}

test "a record is saved with its empty turns, and those that were shown late" {
  saved = `[{"span":{"start":0,"end":10},"was_shown_late":true}]`
  record = [RecordedTurn { ..turn(vega, 0), patch: none, was_shown_late: true }]
  expect json.decode<List<RecordedTurn>>(saved) == record and json.encode(record) == saved
}

test "a turn is forgotten after 30 days" {
  expect updated([turn(vega, 0), turn(altair, 10)], [], 30 * 1440 + 5) == [turn(altair, 10)]
}

type Few = Int where 0 <= it <= 12

// After `wait` minutes, the page shows an order whose turns begin from `first`.
data Change { wait: Few, first: Few, minutes_each: Few, stops: List<Patch?> }

// The observer starts on each turn as it begins, and leaves it when it ends or the next begins.
test "however the order changes, each minute marks the patch that was being swept" (
  changes: List<Change>,
) {
  var record = List<RecordedTurn>(), shown = List<RecordedTurn>(), missed = List<RecordedTurn>()
  var now = -1, current: RecordedTurn? = none, swept = List<Patch?>()
  for change in changes {
    length = change.minutes_each + 2
    shown = List.filled_by(min(change.stops.size, 6), i => {
      start = change.first + i * length
      RecordedTurn { patch: change.stops[i], span: Span { start, end: start + length } }
    })

    record = updated(record, shown, now)
    missed.extend(shown.filter(it => it.span.start <= now))
    for _ in 0..change.wait {
      now += 1
      current = shown.first_where(it => it.span.start == now) else current
      swept.push(if current is some(it) and now < it.span.end { it.patch } else { none })
    }
  }

  for minute, patch in swept {
    span = Span { start: minute, end: minute + 1 }
    marked = patches_during(record, span)
    if patch is some(expected) {
      expect marked == [expected]
    } else {
      expect marked.all(found => missed.any(it => it.patch == found and it.span.overlaps(span)))
    }
  }
}
