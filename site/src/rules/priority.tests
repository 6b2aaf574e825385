import ./fixtures { japan, kochi }

// Glare is the plan's one excuse for leaving a turn empty, so it mustn't reach too far.
test "a full Moon's glare reaches 45°, and a Moon that's new or has set has none" {
  (when, reach) =
    each(("2022-11-08 19:59", 45.0), ("2022-11-08 12:00", 0.0), ("2009-07-22 11:35", 0.0))
  time = japan(when)
  expect patches.all.filter(patch => is_in_moon_glare(kochi, patch, time))
    == patches.all.filter(patch => sky.separation(patch.center(), sky.moon(time)) < reach)
}
