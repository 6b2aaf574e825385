import icons { Icon }
import locale
import ../rules/sky
import ../state/observer
import ../state/outlook
import ../state/site_clock
import ./words

pub view MorningBar() {
  <div class="morning">
    <p class="eyebrow">
      if outlook.days_ahead == 0 {
        "Your next dawn"
      } else {
        "{words.days(outlook.days_ahead)} after "
        <button class="link" on.click={outlook.look_ahead(0)}>"your next dawn"</button>
      }
    </p>
    <div class="row">
      <button
        class="icon small"
        aria-label="Morning before"
        disabled={outlook.days_ahead == 0}
        on.click={outlook.look_ahead(outlook.days_ahead - 1)}
      >
        <Icon name={icons.chevron_left}/>
      </button>
      <button
        class="icon small"
        aria-label="Morning after"
        on.click={outlook.look_ahead(outlook.days_ahead + 1)}
      >
        <Icon name={icons.chevron_right}/>
      </button>
      <h2>"{locale.date(outlook.date, :weekday)}, {locale.date(outlook.date, :month_and_day)}"</h2>
    </div>
    <p class="conditions muted">"{darkness()} {moonlight()}"</p>
  </div>
}

fn darkness() -> Text {
  dawn = outlook.morning.dawn else return "It never gets dark enough."
  "Dark until {site_clock.text(dawn)}."
}

fn moonlight() -> Text {
  time = outlook.morning.end()
  is_up = observer.place.direction(sky.moon(time), time).altitude > 0.0
  phase = "The Moon is {locale.percent(sky.moon_phase(time))} lit"
  if outlook.morning.dawn is none { return "{phase}." }
  "{phase}, and is {if is_up { "up" } else { "down" }} at dawn."
}
