import locale
import time { TimeOfDay, YearMonth }
import ../rules/sessions
import ../rules/spans { Span }
import ../state/notebook
import ../state/site_clock

const months_shown = 12

data Bar { month: YearMonth, minutes: Int }

fn bar_for(month: YearMonth) -> Bar? {
  midnight = TimeOfDay.of(0, 0, 0)
  start = try site_clock.minute_at(month.first_day(), midnight, site_clock.zone)
  end = try site_clock.minute_at(month.last_day().plus_days(1), midnight, site_clock.zone)
  Bar { month, minutes: sessions.minutes_searched(notebook.shown, Span { start, end }) }
}

pub view MonthlyHours() {
  live this_month = site_clock.date_of(site_clock.now).year_month()
  live months = List.filled_by(months_shown, i => @this_month.plus_months(i + 1 - months_shown))
  live bars = @months.filter_map(month => bar_for(try month))
  live tallest = max(@bars.map(bar => bar.minutes).max() else 0, 1)

  <p id="months-title" class="muted">"Hours searched in each month"</p>
  <ol class="months" aria-labelledby="months-title">
    for i, bar in @bars key i {
      <li>
        if bar.minutes > 0 { <span>{(F64(bar.minutes) / 60.0).to_fixed(1)}</span> }
        <div style.height="{bar.minutes * 64 / @tallest}px"></div>
        <span class="muted">{locale.month_name(bar.month.month, short: true)}</span>
      </li>
    }
  </ol>
}
