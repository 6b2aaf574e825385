import ./fixtures { altair, deneb, japan, sweep, vega }

fn on_march_2(log: [Session]) -> Coverage { Coverage(log, japan("2027-03-02 05:00")) }

test "a patch's age comes from its latest deep sweep, whatever the order of the log" {
  found = on_march_2([sweep("2027-02-20 04:30", [vega]), sweep("2027-01-01 03:00", [vega, altair])])
  expect found.days_unseen(vega) == 10
  expect found.days_unseen(altair) == 60
  expect found.days_unseen(deneb) is none
  expect found.longest_unseen([vega, deneb, altair]) == [altair, vega]
}

test "a hazy look is remembered until a deep sweep follows it, and refreshes nothing" {
  found = on_march_2([
    sweep("2027-01-01 04:00", [vega]),
    sweep("2027-02-20 04:00", [vega, altair, deneb], faintest: 9.0),
    sweep("2027-03-01 04:00", [altair]),
  ])
  expect found.days_unseen(vega) == 60 and found.hazy_look(vega) == japan("2027-02-20 05:00")
  expect found.hazy_look(altair) is none
  expect found.age(deneb) == :unswept
}

test "a session from the future doesn't count yet" {
  expect on_march_2([sweep("2031-01-01 04:00", [vega])]).days_unseen(vega) is none
}

test "ages change after 7, 30 and 90 days" {
  ages = [7, 8, 30, 31, 90, 91].map(days => age_of(days))
  expect ages == [:fresh, :recent, :recent, :aging, :aging, :stale]
}

test "the sky north of +30° is a quarter of the whole, and old sweeps add nothing" {
  north = patches.all.filter(patch => patch.south_edge() >= 30)
  found = on_march_2([sweep("2027-02-10 04:00", north), sweep("2027-01-10 04:00", [altair])])
  expect found.share_swept_lately().is_near(0.25, 1e-9)
}

test "hazy sweeps change neither the list of the longest unseen nor the share that's swept" (
  entries: List<(u8, Bool, Bool, u8)>,
) {
  stars = [vega, altair, deneb]
  var log = List<Session>(), deep_only = List<Session>()
  for (days_ago, had_haze, is_faint_enough, star) in entries {
    end = japan("2027-03-02 05:00") - Int(days_ago) * 1440
    session = Session {
      ..sweep("2027-03-02 04:00", [stars[star % 3]]),
      span: spans.Span { start: end - 60, end },
      faintest: if is_faint_enough { 11.0 } else { 10.9 },
      had_haze,
    }

    log.push(session)
    if is_faint_enough and not had_haze { deep_only.push(session) }
  }

  expect on_march_2(log).longest_unseen(stars) == on_march_2(deep_only).longest_unseen(stars)
  expect on_march_2(log).share_swept_lately() == on_march_2(deep_only).share_swept_lately()
}
