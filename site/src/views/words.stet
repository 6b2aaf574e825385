// Phrases that several views share.
import locale
import ../rules/patches { Patch }
import ../rules/spans { Minute, Span }
import ../rules/stars
import ../state/site_clock

pub fn duration(minutes: Int) -> Text {
  if minutes < 60 { return "{minutes} min" }
  "{(minutes / 60).with_commas()} h {(minutes % 60).zero_pad(2)} min"
}

expect duration(59) == "59 min" and duration(60_005) == "1,000 h 05 min"

pub fn days(count: Int) -> Text { count.with_noun("day", "days") }

pub fn date(time: Minute) -> Text { locale.date(site_clock.date_of(time)) }

pub fn times(span: Span) -> Text { "{site_clock.text(span.start)}–{site_clock.text(span.end)}" }

pub fn landmark(patch: Patch) -> Text { "near {stars.landmark(patch.center())}" }

pub fn unseen(days_unseen: Int?) -> Text {
  count = days_unseen else return "No deep sweep yet"
  if count == 0 { "Freshly swept" } else { "Unseen for {days(count)}" }
}

pub fn patch_count(count: Int) -> Text { count.with_noun("patch", "patches") }
