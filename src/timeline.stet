// Stretches of time, and times as the keeper's files write them.
import time { Date }
import zone { Zone }

pub data Span { start: Moment, end: Moment }

// Both ends count, so a note about one instant touches the readings on either side of it.
pub fn Span.touches(self, other: Span) -> Bool {
  claim every t: Moment {
    if @start <= t <= @end and other.start <= t <= other.end { result }
  }

  @start <= other.end and other.start <= @end
}

pub fn Span.widened(self, margin: Duration) -> Span {
  Span { start: @start - margin, end: @end + margin }
}

pub fn Span.length(self) -> Duration { @end - @start }

// Reads a time such as "2026-05-14 09:30", to the minute. Without an offset, it's local time.
// When the clocks go back an hour comes twice, and this picks the first that isn't before `after`.
pub fn parse(text: Str, local: Zone, after: Moment? = none) -> Moment? {
  // A date alone would be read as midnight, which its writer can't have meant.
  if text.size <= "2026-05-14".size { return none }

  parsed = try zone.parse_iso8601(text)
  moment = match parsed.moment_in(local) {
    :unique(only) | :skipped(_, only) => only
    :ambiguous(first, second) => if after is some(t) and first < t { second } else { first }
  }

  moment.round_down(1m)
}

pub fn date_of(moment: Moment, local: Zone) -> Date { local.to_local(moment).date }

// The day of a change that ends at that moment. A reading at midnight closes the day before it.
pub fn date_closed_by(moment: Moment, local: Zone) -> Date { date_of(moment - 1s, local) }

pub fn hour_of(moment: Moment, local: Zone) -> time.Hour { local.to_local(moment).time.hour }

// The moment at which the clock first shows that hour.
pub fn at_hour(date: Date, hour: time.Hour, local: Zone) -> Moment {
  wall = zone.LocalTime { date, time: time.TimeOfDay { hour, minute: 0, second: 0, ms: 0 } }
  match local.to_moment(wall) {
    :unique(moment) | :ambiguous(moment, _) | :skipped(_, moment) => moment
  }
}

// From midnight to midnight, which is 23 or 25 hours when the clocks change.
pub fn day_span(date: Date, local: Zone) -> Span {
  start = local.start_of_day(date)
  end = if date.plus_days(1) is some(next) { local.start_of_day(next) } else { start + 24h }
  Span { start, end }
}
