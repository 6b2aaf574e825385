import ./fixtures { sweep }
import ./settings

test "only the sessions that differ are listed, once each, and the newest first" {
  log = ["02-26", "02-28", "02-25", "02-27", "02-24"].map(day => sweep("2027-{day} 04:00", []))
  hazy = log.map(session => Session { ..session, had_haze: true })
  sessions = [hazy[0], hazy[3], hazy[1], hazy[0], log[2], sweep("2027-02-23 04:00", [])]
  expect between(log, Backup { settings: settings.usual, sessions })
    == [1, 3, 0].map(i => Conflict { mine: log[i], theirs: hazy[i] })
}
