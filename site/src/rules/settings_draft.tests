import ./settings { usual }

fn renamed(name: Str, original: Settings = usual) -> SettingsDraft {
  var draft = SettingsDraft(original)
  draft.typed.site_name = name
  draft
}

// The name and the latitude that would be saved.
fn site_of(draft: SettingsDraft) -> Text {
  saved = draft.to_settings([])
  "{saved.site_name} {saved.place.latitude.to_fixed(2)}"
}

test "a town's name moves the site, and any other only renames it" {
  (name, site, is_warned) = each(
    (" SAPPORO ", "Sapporo 43.06", false),
    ("kochi", "Kōchi 33.56", false),
    ("Osaka", "Osaka 33.56", true),
    (" ", "My site 33.56", true),
  )
  expect site_of(renamed(name)) == site and renamed(name).is_only_renamed() == is_warned
}

test "once the site is placed by hand, a name moves it only after a town has been picked" {
  var draft = renamed("Sapporo")
  draft.note_placed_by_hand()
  expect site_of(draft) == "Sapporo 33.56" and draft.is_only_renamed()
  draft.pick(:naha)
  expect site_of(draft) == "Naha 26.21"
  draft.typed.site_name = "Sapporo"
  expect site_of(draft) == "Sapporo 43.06"
}

test "a site that already has a town's name stays where it is" {
  misplaced = Settings { ..usual, site_name: "Sapporo" }
  expect site_of(renamed("Sapporo", original: misplaced)) == "Sapporo 33.56"
}
