// One scale's readings, and the sudden steps in them.
import ./ledger { Reading, Stretch, change_count, is_in_order }
import ./logs { RawReading }
import ./pace {
  is_quick, is_silence, steady_jump, lightest_swarm, longest_silence, step_grams, step_window,
}
import ./timeline { Span }
import ./wobble

// Even in a hurry, they move less than these between two readings, and within `step_window`.
const flying_grams_per_change = 150
const flying_grams_per_window = 400

// A swarm may also leave slowly, or in bursts. A *slide* is a run of small drops, and of falls that
// are too quick for foragers. It's one step if it adds up to a small cast.
const slide_grams_per_minute = 25
const longest_lull = 15m

// A step's edges are where the weight moves by less than this from one reading to the next.
const calm_grams = 25
const longest_pause = 2m

// A step's grams are its change in the steady weight.
// It's gradual if none of its changes would be a step by itself, so that no box is in it.
// It has a flying pace if foragers could have made it.
pub data Step { stretch: Stretch, span: Span, grams: Int, is_gradual: Bool, has_flying_pace: Bool }

pub type Scale {
  pub readonly name: Text,
  pub readonly readings: List<Reading>,
  pub readonly steps: List<Step>,
}
  claim is_in_order(@readings)
  claim wobble.hides_no_jump(@readings)
  // A step's times and weight are those of its readings.
  claim every step in @steps { agrees_with_readings(step, @readings) }
  claim are_apart(@steps) and are_in_time_order(@steps)

// The steps are in order, and no two share a change.
pub spec fn are_apart(steps: [Step]) -> Bool {
  every i in 0..steps.size {
    every j in 0..i { steps[j].stretch.last <= steps[i].stretch.first }
  }
}

pub spec fn are_in_time_order(steps: [Step]) -> Bool {
  every i, step in steps {
    step.span.start <= step.span.end and every j in 0..i { steps[j].span.end <= step.span.start }
  }
}

spec fn agrees_with_readings(step: Step, readings: [Reading]) -> Bool {
  readings.get(step.stretch.first) is some(before)
    and readings.get(step.stretch.last) is some(after)
    and step.span.start == before.at
    and step.span.end == after.at
    and step.grams == after.steady - before.steady
    and step.is_gradual == every i in step.stretch.first..step.stretch.last {
      (readings[i + 1].steady - readings[i].steady).abs() < 200
    }
    and step.has_flying_pace == keeps_flying_pace(step.stretch, readings)
}

// Under 150 g from each reading to the next, and under 400 g within any five minutes.
pub spec fn keeps_flying_pace(stretch: Stretch, readings: [Reading]) -> Bool {
  stretch.last < readings.size and every i in stretch.first..stretch.last {
    (readings[i + 1].steady - readings[i].steady).abs() < 150
      and every j in i + 1..stretch.last + 1 {
        if readings[j].at - readings[i].at <= 5m {
          (readings[j].steady - readings[i].steady).abs() < 400
        }
      }
  }
}

pub fn Scale.new(name: Str, logged: [RawReading]) -> Scale {
  require logged.is_sorted_by(reading => reading.at)

  claim result.name == name and result.readings.size == logged.size
  claim every i, reading in logged {
    result.readings[i].at == reading.at and result.readings[i].measured == reading.grams
  }

  // No jump of 200 g is missed, unless it's a wobble or the scale was silent for over half an hour.
  claim every i in 0..result.readings.size - 1 {
    if is_jump(result.readings[i], result.readings[i + 1]) {
      any step in result.steps { step.stretch.has(i) }
    }
  }

  readings = wobble.steadied(logged)
  stretches = sudden_stretches(readings)
  steps = stretches.map(stretch => step_over(stretch, readings))
  Scale { name, readings, steps }
}

// Whether its log starts with all of the other's. Later readings can show that an earlier one was a
// wobble, so this goes by what was measured.
pub fn Scale.continues(self, earlier: Scale) -> Bool {
  if @readings.size < earlier.readings.size { return false }
  for i, before in earlier.readings {
    if @readings[i].at != before.at or @readings[i].measured != before.measured { return false }
  }

  true
}

spec fn is_jump(before: Reading, after: Reading) -> Bool {
  (after.steady - before.steady).abs() >= 200 and after.at - before.at <= 30m
}

pub fn Scale.steps_touching(self, span: Span) -> [Step] {
  claim every step in result { @steps.has(step) and step.span.touches(span) }
  claim every step in @steps {
    if step.span.touches(span) { result.has(step) }
  }

  touching(@steps, span)
}

// The steps have to be in order of time.
pub fn touching(steps: [Step], span: Span) -> [Step] {
  later = steps[steps.partition_point(step => step.span.end < span.start)..]
  later[..later.partition_point(step => step.span.start <= span.end)]
}

pub fn Scale.was_reporting(self, span: Span) -> Bool {
  claim result == any reading in @readings { span.start <= reading.at <= span.end }

  next = @readings.get(@readings.partition_point(reading => reading.at < span.start))
  next is some(reading) and reading.at <= span.end
}

pub fn Scale.is_silent(self, now: Moment) -> Bool {
  not @was_reporting(Span { start: now - longest_silence, end: now })
}

fn sudden_stretches(readings: [Reading]) -> List<Stretch> {
  claim every i in 0..result.size {
    every j in 0..i { result[j].last <= result[i].first }
  }

  claim every i in 0..readings.size - 1 {
    if is_jump(readings[i], readings[i + 1]) {
      any stretch in result { stretch.has(i) }
    }
  }

  var is_sudden = sudden_changes(readings), first = 0

  // A slide takes in small drops, but stops at any other step, which may be a box.
  for step in joined(is_sudden, readings) {
    invariant has_every_jump(is_sudden, readings, readings.size)

    if -lightest_swarm < step.steady_change(readings) < 0 { continue }
    mark_slides(edit is_sudden[first..step.first], readings[first..=step.first])
    first = step.last
  }

  mark_slides(edit is_sudden[first..], readings[first..])
  joined(is_sudden, readings)
}

fn joined(marks: [Bool], readings: [Reading]) -> List<Stretch> {
  claim every i in 0..result.size {
    every j in 0..i { result[j].last <= result[i].first }
  }

  claim every i, is_sudden in marks {
    if is_sudden {
      any stretch in result { stretch.has(i) }
    }
  }

  var found = List<Stretch>()
  for i, is_sudden in marks {
    invariant every stretch in found { stretch.last <= i }

    if not is_sudden { continue }
    if edit found.last() is some(open)
        and readings[i].at - readings[open.last].at <= longest_pause {
      open.last = i + 1
    } else {
      found.push(Stretch.of_change(i))
    }
  }

  found
}

spec fn has_every_jump(marks: [Bool], readings: [Reading], end: Int) -> Bool {
  every i in 0..min(end, readings.size - 1) {
    if is_jump(readings[i], readings[i + 1]) { marks.get(i) == true }
  }
}

fn sudden_changes(readings: [Reading]) -> List<Bool> {
  claim has_every_jump(result, readings, readings.size)

  var is_sudden = List.filled(change_count(readings), false)
  for first in 0..is_sudden.size {
    for last in first + 1..readings.size {
      window = Stretch { first, last }
      if not is_quick(window, readings) { break }
      if window.steady_change(readings).abs() < step_grams { continue }

      core = without_calm_edges(window, readings)
      for i in core.first..core.last { is_sudden[i] = true }
    }
  }

  is_sudden
}

fn without_calm_edges(window: Stretch, readings: [Reading]) -> Stretch {
  var first = window.first, last = window.last
  while first < last and steady_jump(first, readings) < calm_grams { first += 1 }
  while first < last and steady_jump(last - 1, readings) < calm_grams { last -= 1 }
  Stretch { first, last }
}

fn mark_slides(edit is_sudden: [Bool], readings: [Reading]) {
  claim every i in 0..is_sudden.size { is_sudden[i] or not (old is_sudden)[i] }

  var first = 0
  while first < is_sudden.size {
    slide = slide_from(first, readings, is_sudden)
    if slide.steady_change(readings) <= -lightest_swarm {
      for i in slide.first..slide.last { is_sudden[i] = true }
    }

    first = max(slide.last, first + 1)
  }
}

// The stretch is empty if the weight isn't falling quickly there.
fn slide_from(first: Size, readings: [Reading], is_drop: [Bool]) -> Stretch {
  var last = first
  for i in first..is_drop.size {
    is_after_drop = last > first and is_drop[last - 1]
    goes_on = is_drop[i] or is_after_drop or outpaces_foragers(readings[first], readings[i + 1])
    if not goes_on
        or readings[i].at - readings[last].at > longest_lull
        or is_silence(Stretch.of_change(i).span(readings)) {
      break
    }

    if is_drop[i] or outpaces_foragers(readings[last], readings[i + 1]) { last = i + 1 }
  }

  Stretch { first, last }
}

fn outpaces_foragers(before: Reading, after: Reading) -> Bool {
  (before.steady - after.steady) * 60 > slide_grams_per_minute * (after.at - before.at).seconds()
}

fn step_over(stretch: Stretch, readings: [Reading]) -> Step {
  proved require is_in_order(readings)

  claim result.stretch == stretch and agrees_with_readings(result, readings)

  var is_gradual = true
  for i in stretch.first..stretch.last {
    if steady_jump(i, readings) >= step_grams { is_gradual = false }
  }

  Step {
    stretch,
    span: stretch.span(readings),
    grams: stretch.steady_change(readings),
    is_gradual,
    has_flying_pace: could_be_flown(stretch, readings),
  }
}

fn could_be_flown(stretch: Stretch, readings: [Reading]) -> Bool {
  proved require is_in_order(readings)
  require stretch.last < readings.size

  claim result == keeps_flying_pace(stretch, readings)

  for first in stretch.first..stretch.last {
    if steady_jump(first, readings) >= flying_grams_per_change { return false }
    for last in first + 1..stretch.last + 1 {
      window = Stretch { first, last }
      if window.span(readings).length() > step_window { break }
      if window.steady_change(readings).abs() >= flying_grams_per_window { return false }
    }
  }

  true
}
