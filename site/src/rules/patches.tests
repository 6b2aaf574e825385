test "the patches cover the sky once" {
  expect Set.of(all).size == 432
  expect all.sum(patch => patch.share_of_sky()).is_near(1.0, 1e-9)
}

test "a patch is named for its corner" {
  expect at(17, 11).name() == "17h +20°"
  expect at(17, 11).center() == Position { ra: 262.5, dec: 25.0 }
  expect at(24, 9).name() == "0h 0°"
  expect at(-1, 0).name() == "23h −90°"
}

test "each patch is found by its name, and by its plain numbers" {
  for patch in all {
    expect matching(patch.name()) == [patch]
    expect matching("{patch.hour} {patch.south_edge()}") == [patch]
  }
}

test "part of a name finds the patches that it could be" {
  expect matching(" ") == all
  expect matching("1") == all.filter(it => it.hour == 1)
  expect matching("17h -").size == 9
  for typed in ["17H-2", "17h - 20"] { expect matching(typed) == [at(17, 7)] }
  for typed in ["24", "Vega", "16 25", "16 90"] { expect matching(typed).is_empty() }
}
