import time
import ./observatory { Observatory }
import ./spans { Minute }

pub const kochi = Observatory { latitude: 33.56, longitude: 133.53, horizon: 5, sun_depth: 15 }

// Reads a time such as "2027-03-02 05:10".
pub fn utc(text: Str) -> Minute {
  moment = time.parse("{text.replace(" ", "T")}:00Z") else panic("not a time")
  moment.ms() / 60_000
}

pub fn japan(text: Str) -> Minute { utc(text) - 9 * 60 }
