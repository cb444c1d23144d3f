import ./helpers { at, fair_day, move, noisy, span, thursday, utc, weighed }
import ./logs { RawReading }
import ./wobble

fn rhythm_of(log: [RawReading]) -> Rhythm {
  readings = wobble.steadied(log)
  of_day(readings, List.filled(ledger.change_count(readings), Cause.resting), thursday, utc())
}

fn is_near(found: Span?, start: Str, end: Str, margin: Duration) -> Bool {
  flight = found else return false
  at(start) - margin <= flight.start <= at(start) + margin
    and at(end) - margin <= flight.end <= at(end) + margin
}

test "the turning points of a fair day are found" {
  found = rhythm_of(weighed(fair_day))
  expect is_near(found.departure, "07:00", "09:00", 5m)
  expect is_near(found.arrival, "09:00", "19:00", 5m)
  expect ["03:00", "08:00", "15:00", "21:00"].map(clock => found.cause_at(at(clock)))
    == [:drying, :departure, :arrival, :drying]
}

test "noise hardly moves them" {
  found = rhythm_of(noisy(weighed(fair_day), :up_to(15), each(0..20)))
  expect is_near(found.departure, "07:00", "09:00", 20m)
  expect is_near(found.arrival, "09:00", "19:00", 20m)
}

test "in the morning there's a departure, and no return yet" {
  found = rhythm_of(weighed(fair_day, span("00:00", "08:30")))
  expect is_near(found.departure, "07:00", "08:30", 5m) and found.arrival is none
}

test "nobody flies on a winter's day" {
  found = rhythm_of(noisy(weighed([move("00:00", "23:59", -80)]), :up_to(15), each(0..20)))
  expect found.departure is none and found.arrival is none
  expect found.cause_at(at("12:00")) == :resting
}

test "a day that has hardly begun is all night" {
  expect rhythm_of(weighed(fair_day, span("00:00", each("00:00", "04:00", "04:01"))))
      .cause_at(at("04:01"))
    == :drying
}
