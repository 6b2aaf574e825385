import icons { Icon }
import ../rules/plan { Stop }
import ../state/observer
import ../state/outlook
import ../state/site_clock
import ./outdoors { Outdoors }
import ./recheck_field { RecheckField }
import ./words

pub view PlanPanel() {
  <section class="panel plan" aria-label="Suggested order">
    <h2>"Suggested order"</h2>
    if outlook.shown_stop is some(stop) {
      <Outdoors stop={stop}/>
    } else if outlook.morning.dawn is none {
      <p class="empty">
        "The Sun never gets {observer.place.sun_depth}° below the horizon this night, so there's nothing to suggest."
      </p>
    } else {
      <p class="empty">
        "No patch is up in a dark sky for long enough this morning."
        if not observer.place.obstacles.is_empty() { " Those behind your obstacles don't count." }
      </p>
    }
    <ol>
      for index, stop in outlook.stops key index {
        <li><StopButton number={index + 1} stop={stop}/></li>
      }
    </ol>
    if outlook.days_ahead == 0 { <RecheckField/> }
  </section>
}

view StopButton(number: Int, stop: Stop) {
  <button class="plain" aria-pressed={outlook.shown_stop == stop} on.click={outlook.show(stop)}>
    <span class="order">
      if outlook.is_done(stop) { <Icon name={icons.check}/> } else { "{number}" }
    </span>
    <span class="when">{site_clock.text(stop.span.start)}</span>
    <strong>{stop.patch.name()}</strong>
    <small>
      if outlook.is_recheck(stop) { <b class="badge primary">"Recheck"</b> " " }
      if outlook.emerging.has(stop.patch) and not outlook.is_done(stop) {
        <span class="new">"Out of the twilight"</span>
      } else {
        {words.unseen(outlook.swept.days_unseen(stop.patch))}
      }
    </small>
  </button>
}
