test "the patches cover the sky once" {
  expect Set.of(all).size == 432
  expect all.sum(patch => patch.share_of_sky()).is_near(1.0, 1e-9)
}

test "a patch is named for its corner" {
  expect at(17, 11).name() == "17h +20°"
  expect at(17, 11).center() == Position { ra: 262.5, dec: 25.0 }
  expect at(24, 9).name() == "0h 0°"
  expect at(-1, 0).name() == "23h −90°"
}
