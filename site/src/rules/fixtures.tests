import time
import ./observatory { Observatory }
import ./obstacles { Obstacle, Obstacles }
import ./patches { Patch }
import ./plan { Pace }
import ./sessions { Magnitude, Session }
import ./spans { Minute, Span }

pub const kochi = Observatory { latitude: 33.56, longitude: 133.53, horizon: 5, sun_depth: 15 }

// It's stricter than the usual settings, in both its horizon and its Sun depth.
pub const valley = Observatory { ..kochi, horizon: 40, sun_depth: 18 }

pub const usual_pace = Pace { patch_count: 9, minutes_each: 10 }

// The patches that these stars are in.
pub const vega = patches.at(18, 12)
pub const altair = patches.at(19, 9)
pub const deneb = patches.at(20, 13)

pub const ridge = Obstacle { name: "Ridge", from: 20, to: 80, height: 20 }

// It runs through north, and leaves only a gap in the east.
pub const house = Obstacle { name: "House", from: 125, to: 70, height: 90 }

// As many obstacles as a site can have, all round it. Each is `rise` degrees taller than the last.
pub fn ring_of_trees(rise: Int) -> Obstacles {
  List.filled_by(36, i => Obstacle {
    name: "Tree",
    from: 10 * i,
    to: 10 * i + 6,
    height: 8 + rise * i,
  })
}

pub fn kochi_with(obstacles: Obstacles) -> Observatory { Observatory { ..kochi, obstacles } }

// Reads a time such as "2027-03-02 05:10".
pub fn utc(text: Str) -> Minute {
  moment = time.parse("{text.replace(" ", "T")}:00Z") else panic("not a time")
  moment.ms() / 60_000
}

pub fn japan(text: Str) -> Minute { utc(text) - 9 * 60 }

// An hour's session from a time in Japan, for which magnitude 11.0 is deep.
pub fn sweep(from: Str, swept: [Patch], faintest: Magnitude = 11.5) -> Session {
  Session {
    id: from,
    span: Span { start: japan(from), end: japan(from) + 60 },
    patches: swept,
    faintest,
    deep_limit: 11.0,
    had_haze: false,
    notes: "",
  }
}

// It covers five of the nine patches that an empty log gets on 2 March, so it changes that order.
pub fn sweep_of_19h() -> Session {
  sweep("2027-02-28 04:00", patches.all.filter(it => it.hour == 19))
}
