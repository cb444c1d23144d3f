import random
import ./helpers { Slope, at, curve, span }

fn steps_in(readings: [Reading]) -> List<(Span, Int)> {
  Scale("Aster", readings).steps.map(step => (step.span, step.grams))
}

test "a box and a swarm are steps, with their own times and weights" {
  expect steps_in(curve([("09:00", "09:01", 8000), ("12:00", "12:10", -2000)]))
    == [(span("09:00", "09:01"), 8000), (span("12:00", "12:10"), -2000)]
}

test "a step is at least 200 g within five minutes" {
  expect steps_in(curve([("09:00", "09:05", 200)])).size == 1
  expect steps_in(curve([("09:00", "09:06", 200), ("10:00", "10:01", 199)])).is_empty()
}

test "a swarm that pauses is still one step" {
  expect steps_in(curve([("12:00", "12:04", -500), ("12:06", "12:10", -500)]))
    == [(span("12:00", "12:10"), -1000)]
}

test "a strong flow on a noisy scale has no steps" {
  var readings = curve([("07:00", "08:30", -1200), ("10:00", "19:00", 7000)]), rng = random.new(1)
  for edit reading in readings { reading.grams += rng.between(-40, 40) }
  expect steps_in(readings).is_empty()
}

test "a drop is a step across a few missed readings, but not across a long silence" {
  readings = curve([("12:00", "12:10", -2000)])
  expect steps_in(readings.filter(reading => not (at("12:00") < reading.at < at("12:30"))))
    == [(span("12:00", "12:30"), -2000)]
  expect steps_in(readings.filter(reading => not (at("12:00") < reading.at < at("12:31"))))
    .is_empty()
}
