import ./fixtures { sweep }
import ./patches
import ./settings
import ./spans { Span }

test "only the sessions that differ are listed, once each, and the newest first" {
  log = ["02-26", "02-28", "02-25", "02-27", "02-24"].map(day => sweep("2027-{day} 04:00", []))
  hazy = log.map(session => Session { ..session, had_haze: true })
  sessions = [hazy[0], hazy[3], hazy[1], hazy[0], log[2], sweep("2027-02-23 04:00", [])]
  expect between(log, Backup { settings: settings.usual, sessions })
    == [1, 3, 0].map(i => Conflict { mine: log[i], theirs: hazy[i] })
}

test "what differs is named, and nothing else" {
  mine = sweep("2027-02-28 04:00", [patches.at(17, 9), patches.at(18, 9)])
  for (theirs, aspect) in [
    (Session { ..mine, span: Span { ..mine.span, end: mine.span.end + 1 } }, Aspect.times),
    (Session { ..mine, patches: mine.patches[..1] }, Aspect.patches),
    (Session { ..mine, patches: mine.patches + [patches.at(19, 9)] }, Aspect.patches),
    (Session { ..mine, patches: mine.patches.reversed() }, Aspect.marking_order),
    (Session { ..mine, faintest: 11.6 }, Aspect.faintest),
    (Session { ..mine, deep_limit: 10.9 }, Aspect.deep_limit),
    (Session { ..mine, had_haze: true }, Aspect.haze),
    (Session { ..mine, notes: "Owl" }, Aspect.notes),
  ] {
    expect Conflict { mine, theirs }.aspects() == [aspect]
  }
}
