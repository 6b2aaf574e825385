import time
import ./observatory { Observatory }
import ./obstacles { Obstacle, Obstacles }
import ./patches { Patch }
import ./sessions { Magnitude, Session }
import ./spans { Minute, Span }

pub const kochi = Observatory { latitude: 33.56, longitude: 133.53, horizon: 5, sun_depth: 15 }

pub const ridge = Obstacle { name: "Ridge", from: 20, to: 80, height: 20 }

pub fn kochi_with(obstacles: Obstacles) -> Observatory { Observatory { ..kochi, obstacles } }

// Reads a time such as "2027-03-02 05:10".
pub fn utc(text: Str) -> Minute {
  moment = time.parse("{text.replace(" ", "T")}:00Z") else panic("not a time")
  moment.ms() / 60_000
}

pub fn japan(text: Str) -> Minute { utc(text) - 9 * 60 }

// An hour's session from a time in Japan, for which magnitude 11.0 is deep.
pub fn sweep(from: Str, swept: [Patch], faintest: Magnitude = 11.5) -> Session {
  Session {
    id: from,
    span: Span { start: japan(from), end: japan(from) + 60 },
    patches: swept,
    faintest,
    deep_limit: 11.0,
    had_haze: false,
    notes: "",
  }
}
