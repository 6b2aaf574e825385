// A made-up year of sweeping, so that a first visitor can see what the notebook is for.
import random
import ./mornings { Morning }
import ./observatory { Observatory }
import ./patches { Patch }
import ./sessions { Magnitude, Session }
import ./sky
import ./spans { Span }

table Weather | faintest: Magnitude | notes: Str {
  crisp       | 12.2                | "Superb transparency."
  still       | 11.8                | ""
  windy       | 11.6                | "Wind shook the tube."
  false_alarm | 11.9                | "A faint smudge! It hadn't moved by dawn."
  damp        | 11.3                | ""
  misty       | 9.8                 | "Mist came up from the river."
}

const bands_per_session = 4
const chance_of_going_out = 0.55

pub fn year_before(place: Observatory, next: Morning) -> List<Session> {
  var rng = random.new(1965), log = List<Session>()
  for days_ago in 1..365 {
    morning = next.plus_days(place, -days_ago)
    dawn = morning.dawn else continue
    if sky.moon_phase(dawn) > 0.7 or rng.float() > chance_of_going_out { continue }
    span = Span { start: dawn - 50 - 5 * rng.below(12), end: dawn }
    weather = Weather.all[rng.below(Weather.all.size)]
    is_news = log[max(log.size - 4, 0)..].all(other => other.notes != weather.notes)
    log.push(Session {
      id: "sample-{days_ago}",
      span,
      patches: low_in_the_east(place, span, 5 + log.size % 3 * bands_per_session),
      faintest: weather.faintest,
      deep_limit: 11.0,
      had_haze: weather == :misty,
      notes: if is_news { weather.notes } else { "" },
    })
  }

  log.filter(session => not session.patches.is_empty())
}

// The two patches that rose last, in each of a few bands.
fn low_in_the_east(place: Observatory, span: Span, first_band: Int) -> List<Patch> {
  List.filled_by(bands_per_session, i => first_band + i).flat_map(band => {
    risen = List
      .filled_by(patches.hour_count, hour => patches.at(hour, band))
      .filter(patch => place.is_rising(patch, span.end) and place.is_up(patch, span.end))
    var lowest = risen.sorted_by(patch => place.lowest_altitude(patch, span.end))
    lowest.truncate(2)
    lowest
  })
}
