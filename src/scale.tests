import ./helpers { at, move, noisy, span, weighed }

fn steps_in(readings: [RawReading]) -> List<(Span, Int)> {
  Scale("Aster", readings).steps.map(step => (step.span, step.grams))
}

test "a box and a swarm are steps, with their own times and weights" {
  expect steps_in(weighed([move("09:00", "09:01", 8000), move("12:00", "12:10", -2000)]))
    == [(span("09:00", "09:01"), 8000), (span("12:00", "12:10"), -2000)]
}

test "a step is at least 200 g within five minutes" {
  expect steps_in(weighed([move("09:00", "09:05", 200)])).size == 1
  expect steps_in(weighed([move("09:00", "09:06", 200), move("10:00", "10:01", 199)])).is_empty()
}

test "a swarm that pauses is still one step" {
  expect steps_in(weighed([move("12:00", "12:04", -500), move("12:06", "12:10", -500)]))
    == [(span("12:00", "12:10"), -1000)]
}

test "a strong flow on a noisy scale has no steps" {
  readings =
    noisy(weighed([move("07:00", "08:30", -1200), move("10:00", "19:00", 7000)]), :up_to(40), 1)
  expect steps_in(readings).is_empty()
}

test "a drop is a step across a few missed readings, but not across a long silence" {
  readings = weighed([move("12:00", "12:10", -2000)])
  expect steps_in(readings.filter(reading => not (at("12:00") < reading.at < at("12:30"))))
    == [(span("12:00", "12:30"), -2000)]
  expect steps_in(readings.filter(reading => not (at("12:00") < reading.at < at("12:31"))))
    .is_empty()
}

test "a slow fall is a step if it reaches 700 g, at over 25 g a minute" {
  expect steps_in(weighed([move("12:00", "12:20", -700)])) == [(span("12:00", "12:20"), -700)]
  expect steps_in(weighed([move("12:00", "13:00", -1560)])) == [(span("12:00", "13:00"), -1560)]
  change =
    each(move("12:00", "12:20", -699), move("12:00", "13:00", -1500), move("12:00", "12:20", 700))
  expect steps_in(weighed([change])).is_empty()
}

test "small drops up to 15 minutes apart are one step, if they add up to 700 g" {
  first = move("12:00", "12:01", -600)
  expect steps_in(weighed([first, move("12:16", "12:17", -600)]))
    == [(span("12:00", "12:17"), -1200)]
  expect steps_in(weighed([first, move("12:17", "12:18", -600)])).size == 2
  expect steps_in(weighed([move("12:00", "12:01", -300), move("12:06", "12:07", -399)])).size == 2
  expect steps_in(weighed([move("12:00", "12:01", -200), move("12:16", "12:17", -500)])).size == 1
}

test "a step's pace is measured whichever way it goes, and by the clock" {
  (readings, expected) = each(
    (weighed([move("12:00", "12:05", 399)]), true),
    (weighed([move("12:00", "12:05", 400)]), false),
    (weighed([move("12:00", "12:03", -420), move("12:03", "12:05", 200)]), false),
    (weighed([move("12:00", "12:20", -1400)]).chunks(2).map(pair => pair[0]), true),
    (weighed([move("12:00", "12:20", -1500)]).chunks(2).map(pair => pair[0]), false),
  )
  expect Scale("Aster", readings).steps.map(step => step.has_flying_pace) == [expected]
}

test "a slide takes in no box, and no silence" {
  slide = move("12:00", "12:30", -1000)
  box = each(-9000, -700, 9000)
  expect steps_in(weighed([slide, move("12:35", "12:36", box)]))
    == [(span("12:00", "12:30"), -1000), (span("12:35", "12:36"), box)]

  readings = weighed([slide, move("12:35", "12:36", -2000)])
  expect steps_in(readings.filter(reading => not (at("12:30") < reading.at < at("13:01"))))
    == [(span("12:00", "12:30"), -1000)]
}

test "the quickest foragers aren't a slide, even on a noisy scale" (seed: u32) {
  readings = noisy(weighed([move("08:00", "10:00", -2400)]), :up_to(40), seed)
  expect steps_in(readings).is_empty()
}
