// The settings as they're being typed, and the rule for when a town's name moves the site.
import ./observatory { Latitude, Longitude, Observatory }
import ./obstacles { Obstacles }
import ./settings { Settings }
import ./towns { Town }

const unnamed_site = "My site"

// Where the position and the zone in the fields came from.
type Placement =
  // They came with this name, from the saved settings or from a town that was picked.
  | with_name(Text)
  // The observer typed one of them, or pressed "Find me".
  | by_hand

pub type SettingsDraft {
  // The settings when the dialog was opened.
  pub readonly original: Settings,
  pub typed: Settings,
  placement: Placement,
}

pub fn SettingsDraft.new(original: Settings) -> SettingsDraft {
  SettingsDraft { original, typed: original, placement: :with_name(original.site_name) }
}

pub fn SettingsDraft.pick(edit self, town: Town) {
  @typed = moved_to(@typed, town)
  @placement = :with_name(town.label)
}

pub fn SettingsDraft.note_placed_by_hand(edit self) { @placement = :by_hand }

pub fn SettingsDraft.take_device_position(
  edit self,
  latitude: Latitude,
  longitude: Longitude,
  zone: Text,
) {
  (@typed.site_name, @typed.zone) = (unnamed_site, zone)
  (@typed.place.latitude, @typed.place.longitude) = (latitude, longitude)
}

// Changing the name to a town's counts as picking that town, unless the site was placed by hand.
pub fn SettingsDraft.meant(self) -> Settings {
  :with_name(name) = @placement else return @typed
  if @typed.site_name.trim() == name.trim() { return @typed }
  town = towns.named(@typed.site_name) else return @typed
  moved_to(@typed, town)
}

// Whether the site would have a new name and nothing else, and isn't at a town of that name.
pub fn SettingsDraft.is_only_renamed(self) -> Bool {
  meant = @meant()
  if towns.named(meant.site_name) is some(town) and have_one_site(meant, moved_to(meant, town)) {
    return false
  }

  meant.site_name != @original.site_name and have_one_site(meant, @original)
}

// The obstacles are typed apart from the rest, since one may be only half filled in.
pub fn SettingsDraft.to_settings(self, obstacles: Obstacles) -> Settings {
  var finished = @meant()
  finished.place.obstacles = obstacles
  if finished.site_name.is_blank() { finished.site_name = unnamed_site }
  finished
}

fn moved_to(take before: Settings, town: Town) -> Settings {
  place = Observatory { ..before.place, latitude: town.latitude, longitude: town.longitude }
  Settings { ..before, site_name: town.label, zone: town.zone, place }
}

fn have_one_site(one: Settings, other: Settings) -> Bool {
  one.place.latitude == other.place.latitude
    and one.place.longitude == other.place.longitude
    and one.zone == other.zone
}
