// Instants as people write and read them.
import time
import ./spans { Instant, Span, open_end, open_start }

// Reads a date, which means its first second in UTC, or an RFC 3339 timestamp. A fraction of a
// second is refused, since rounding it would move the start or end of someone's access.
pub fn parse(text: Str) -> Instant? {
  // No time that's written down is taken for an open end.
  claim if result is some(instant) { open_start < instant < open_end }

  // A timestamp in whole seconds is always accepted, and means what RFC 3339 says.
  claim if time.is_valid_timestamp(text) and not text.has('.') {
    time.parsed_timestamp(text) is some((meant, _, _))
      and result is some(instant)
      and instant == meant
  }

  if time.Date.parse(text) is some(date) { return date.start_of_day().seconds() }

  timestamp = time.Timestamp.parse(text) catch _ { return none }
  (seconds, _) = timestamp.to_parts()
  if has_fraction(text) { none } else { seconds }
}

// This reads the text, because a parsed Timestamp has lost any digits after the ninth.
fn has_fraction(timestamp: Str) -> Bool {
  (_, some(rest)) = timestamp.cut('.') else return false
  rest.get(rest.bytes.skip(0, "0")) is some(next) and next.is_digit()
}

pub fn describe(span: Span) -> Text {
  match (span.start == open_start, span.end == open_end) {
    (true, true) => "at all times"
    (true, false) => "until {format(span.end)}"
    (false, true) => "from {format(span.start)} onward"
    (false, false) => "from {format(span.start)} until {format(span.end)}"
  }
}

fn format(instant: Instant) -> Text {
  moment = Moment.from_seconds(instant)
  date = time.date(moment)
  if moment == date.start_of_day() { return "{date}" }
  time.Timestamp.of(moment).format_fixed(0)
}
