import json { Json }
import ./observatory { Observatory }
import ./plan { Pace }
import ./sessions { Magnitude }
import ./towns { Town }

pub data Settings is Json {
  site_name: Text,
  zone: Text,
  place: Observatory,
  pace: Pace,
  deep_limit: Magnitude,
}

pub fn Settings.moved_to(self, town: Town) -> Settings {
  place = Observatory { ..@place, latitude: town.latitude, longitude: town.longitude }
  Settings { ..self, site_name: town.label, zone: town.zone, place }
}

// Whether the site has a new name and nothing else, and isn't at a town of that name.
pub fn Settings.is_only_renamed(self, before: Settings) -> Bool {
  if towns.named(@site_name) is some(town) and @has_site_of(@moved_to(town)) { return false }
  @site_name != before.site_name and @has_site_of(before)
}

fn Settings.has_site_of(self, other: Settings) -> Bool {
  @place.latitude == other.place.latitude
    and @place.longitude == other.place.longitude
    and @zone == other.zone
}

// Kōchi is where Tsutomu Seki found his comets.
pub const usual = Settings {
  site_name: "Kōchi",
  zone: "Asia/Tokyo",
  place: Observatory { latitude: 33.56, longitude: 133.53, horizon: 5, sun_depth: 15 },
  pace: Pace { patch_count: 9, minutes_each: 10 },
  deep_limit: 11.0,
}
