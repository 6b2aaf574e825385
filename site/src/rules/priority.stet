// How much a patch is worth sweeping. These are judgments and not rules: they only choose among
// the patches that the plan allows.
import ./observatory { Observatory }
import ./patches { Patch }
import ./sky
import ./spans { Minute }

// A comet can brighten into view in about a month, so by then a patch is worth half of a new one.
const days_to_half_worth = 30.0

// Nobody has seen an emerging patch for months.
const emerging_bonus = 1.5

// Comets are brightest near the Sun, so the sky within this many degrees of it comes first.
const comet_country = 60.0

const full_moon_glare = 45.0
const cost_per_degree_slewed = 0.003

pub fn need(days_unseen: Int?, is_emerging: Bool) -> F64 {
  staleness = days_unseen.map(days => F64(days) / (F64(days) + days_to_half_worth)) else 1.0
  if is_emerging { staleness * emerging_bonus } else { staleness }
}

// The chance of finding something is best near the Sun, above the murk along the horizon, and away
// from the poles, where a patch holds little sky.
pub fn promise(place: Observatory, patch: Patch, time: Minute) -> F64 {
  elongation = sky.separation(patch.center(), sky.sun(time))
  nearness = comet_country / max(elongation, comet_country)
  clarity = (0.7 + place.direction(patch.center(), time).altitude / 100.0).clamp(0.0, 1.0)
  breadth = sky.cos(patch.center().dec).sqrt()
  nearness * clarity * breadth
}

pub fn slew_cost(from: Patch, to: Patch) -> F64 {
  sky.separation(from.center(), to.center()) * cost_per_degree_slewed
}

pub fn is_in_moon_glare(place: Observatory, patch: Patch, time: Minute) -> Bool {
  moon = sky.moon(time)
  place.direction(moon, time).altitude > 0.0
    and sky.separation(moon, patch.center()) < full_moon_glare * sky.moon_phase(time)
}
