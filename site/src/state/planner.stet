// What the settings and the log make of a morning, before any recheck.
import ../rules/mornings { Emergence, Morning }
import ../rules/order { Order }
import ../rules/plan { History }
import ./notebook
import ./observer
import ./site_clock

// The rechecks and the record need these for the next dawn, whichever morning is shown.
pub live next_emergences = emergences_on(site_clock.next_morning)

pub live usual_order = plan_for(
  site_clock.next_morning,
  History.before(site_clock.next_morning, notebook.shown, @next_emergences),
)

pub fn emergences_on(chosen: Morning) -> List<Emergence> {
  mornings.emergences(observer.place, chosen, observer.chosen.pace.minutes_each)
}

pub fn plan_for(chosen: Morning, history: History) -> Order {
  // The skyline and the Sun's depth that each stop keeps to are the ones in the settings.
  spec own = observer.chosen.place
  claim every stop in result.stops {
    every time in stop.span.start..=stop.span.end {
      own.lowest_altitude(stop.patch, time) > F64(own.horizon)
        and own.sun_altitude(time) <= -F64(own.sun_depth)
        and every obstacle in own.obstacles { not own.is_behind(obstacle, stop.patch, time) }
    }
  }

  // All else that's proved of `suggest` holds for the settings too, so no turn is wasted.
  claim result.stops == plan.suggest(own, chosen, observer.chosen.pace, history)

  // A recheck is fitted in by the same settings.
  claim identical(result.place, own)
    and result.turns == observer.chosen.pace.turns_on(chosen)
    and result.pace == observer.chosen.pace

  Order(observer.place, chosen, observer.chosen.pace, history)
}
