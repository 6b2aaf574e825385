// Phrases that several views share.

pub fn duration(minutes: Int) -> Text {
  if minutes < 60 { return "{minutes} min" }
  "{(minutes / 60).with_commas()} h {(minutes % 60).zero_pad(2)} min"
}

expect duration(59) == "59 min" and duration(60_005) == "1,000 h 05 min"

pub fn days(count: Int) -> Text { count.with_noun("day", "days") }
