import json { Json }
import ./observatory { Observatory }
import ./plan { Pace }
import ./sessions { Magnitude }

pub data Settings is Json {
  site_name: Text,
  zone: Text,
  place: Observatory,
  pace: Pace,
  deep_limit: Magnitude,
}

// Kōchi is where Tsutomu Seki found his comets.
pub const usual = Settings {
  site_name: "Kōchi",
  zone: "Asia/Tokyo",
  place: Observatory { latitude: 33.56, longitude: 133.53, horizon: 5, sun_depth: 15 },
  pace: Pace { patch_count: 9, minutes_each: 10 },
  deep_limit: 11.0,
}
