import icons { Icon }
import locale
import ../drawing/chart { Frame }
import ../rules/patches { Patch }
import ../rules/sky
import ../state/brush
import ../state/editor
import ../state/observer
import ../state/outlook
import ../state/site_clock
import ./chart_grid { ChartGrid }
import ./coverage_layers { Legend }
import ./words

// The chart is centered on the morning sky, which is this far west of the Sun.
const hours_from_sun = 4
const hours_per_turn = 3

// A finger needs larger patches than a phone has room for, unless it shows only some of the sky.
const least_column_pixels = 30
const margin_pixels = 90

fn columns_that_fit() -> Int {
  pairs = (Window.size().0 - margin_pixels) / least_column_pixels / 2
  (2 * pairs).clamp(8, patches.hour_count)
}

pub view SkyChart() {
  var columns = columns_that_fit()
  var hours_turned = 0
  live sun_hour = patches.hour_of(sky.sun(outlook.morning.end()).ra)

  // On a narrow chart, the middle moves east to keep the Sun in view.
  live usual_middle = @sun_hour - min(hours_from_sun, @columns / 2 - 2)
  live frame = Frame { middle_hour: @usual_middle + @hours_turned, columns: @columns }

  task fit_window {
    loop {
      await Window.wait_for(["resize"])
      @columns = columns_that_fit()
    }
  }

  task keep_pointed_patch_in_view {
    restart on brush.pointed

    patch = brush.pointed else return
    if not @frame.shows(patch) { @hours_turned += patch.hour - @frame.middle_hour }
  }

  <section id="sky" class="panel" aria-label="Sky chart">
    <div class="row">
      <Readout/>
      <button
        class="icon small"
        aria-label="Turn the chart east"
        on.click={@hours_turned += hours_per_turn}
      >
        <Icon name={icons.arrow_left}/>
      </button>
      <button
        class="icon small"
        aria-label="Turn the chart west"
        on.click={@hours_turned -= hours_per_turn}
      >
        <Icon name={icons.arrow_right}/>
      </button>
    </div>
    <ChartGrid frame={@frame}/>
    <Legend/>
  </section>
}

view Readout() {
  <div class="readout" aria-live="polite">
    if brush.pointed is some(patch) {
      <h2>"{patch.name()}, {words.landmark(patch)}"</h2>
      <div class="lines">
        <p class="muted">{history(patch)}</p>
        <p class="sight">"At {site_clock.text(outlook.shown_time)} it's {sight(patch)}."</p>
      </div>
    } else {
      <h2>"Your swept sky"</h2>
      <p class="lines muted">
        <span class="for-mouse">"Drag over the patches that you covered to log a session."</span>
        <span class="for-touch">
          if editor.is_open {
            "Drag over what you covered, and then fill in the form."
          } else {
            "Tap a patch to see when you swept it."
          }
        </span>
      </p>
    }
  </div>
}

fn history(patch: Patch) -> Text {
  unseen = words.unseen(outlook.swept.days_unseen(patch))
  hazy_look = outlook.swept.hazy_look(patch) else return "{unseen}."
  "{unseen}. You had a hazy look on {words.date(hazy_look)}."
}

fn sight(patch: Patch) -> Text {
  (place, time) = (observer.place, outlook.shown_time)
  if not place.is_up(patch, time) { return "below the horizon" }
  names = place.obstacles.filter(it => place.is_behind(it, patch, time)).map(it => it.name)
  if names.is_empty() { "clear" } else { "hidden by {locale.list(names)}" }
}
