// Takes the wobbles out of a scale's readings. A *wobble* is a swing, as in wind, that leaves the
// hive's usual weight about as it was. Leaving it out of the stores as a step wouldn't do, since a
// step is only its widest part, and the way there and back would be charged to the bees.
import ./ledger { Reading, Stretch, change_count }
import ./logs { Grams, RawReading }
import ./pace { lightest_swarm, step_grams }
import ./timeline { Span }

// With a reading each minute, the usual weight comes from seven of them.
const usual_radius = 3m

// A swing lasted if it moved the usual weight by this much, even allowing for the hive's pace over
// `pace_length` on either side.
const most_shift = 150
const pace_length = 7m

// Without a move this quick the other way, a swing can only be real.
const least_swing_back_per_minute = 50

// A wobble starts and ends with changes that are too small to be part of its swing.
const wobble_margin = 2m

// Foragers take longer than this to make a swing.
const most_abrupt_changes = 2

// In a wobble, a reading's steady weight is the hive's usual one. Elsewhere it's what was measured.
pub fn steadied(logged: [RawReading]) -> List<Reading> {
  claim result.size == logged.size and every i, reading in result {
    reading.at == logged[i].at and reading.measured == logged[i].grams
  }

  claim hides_no_jump(result)

  var readings = logged.map(raw => Reading { at: raw.at, measured: raw.grams, steady: raw.grams })
  var abrupt = List<Stretch>()
  for swing in swings(readings) {
    if is_wobble(swing, readings) {
      (first, end) = indexes_in(swing.span(readings).widened(wobble_margin), readings)
      for i in first..end {
        usual = usual_weight(readings[i].at, readings) else panic("it has this reading")
        readings[i].steady = usual
      }
    } else if swing.last - swing.first <= most_abrupt_changes {
      abrupt.push(swing)
    }
  }

  // The usual weight follows a slope, but would blur a small box into one.
  for swing in abrupt {
    for i in swing.first..=swing.last { readings[i].steady = readings[i].measured }
  }

  // **Rule 2.** No part of a jump is left to count as nectar.
  for i in 0..change_count(readings) {
    is_jump = Stretch.of_change(i).measured_change(readings).abs() >= step_grams
    if is_jump and pace.steady_jump(i, readings) < step_grams {
      readings[i + 1].steady = readings[i].steady
    }
  }

  readings
}

// Each jump that the scale measured is still a jump, or else counts for nothing.
pub spec fn hides_no_jump(readings: [Reading]) -> Bool {
  every i in 0..readings.size - 1 {
    if (readings[i + 1].measured - readings[i].measured).abs() >= 200 {
      readings[i + 1].steady == readings[i].steady
        or (readings[i + 1].steady - readings[i].steady).abs() >= 200
    }
  }
}

// The stretches that move by a step's weight in a step's time, and have no shorter one inside them.
fn swings(readings: [Reading]) -> List<Stretch> {
  var found = List<Stretch>(), earliest = 0
  for last in 1..readings.size {
    for first in reverse earliest..last {
      swing = Stretch { first, last }
      if not pace.is_quick(swing, readings) { break }
      if swing.measured_change(readings).abs() < step_grams { continue }

      found.push(swing)
      earliest = first + 1
      break
    }
  }

  found
}

// A swing as heavy as a swarm may be a box, so it's never a wobble.
fn is_wobble(swing: Stretch, readings: [Reading]) -> Bool {
  if swing.measured_change(readings).abs() >= lightest_swarm or not swings_back(swing, readings) {
    return false
  }

  span = swing.span(readings)
  before = usual_weight(span.start - usual_radius, readings) else panic("it has the first reading")
  after = usual_weight(span.end + usual_radius, readings) else panic("it has the last reading")
  if (after - before).abs() < most_shift { return true }

  // Foragers or a slow swarm may be moving the usual weight anyway.
  earlier = usual_weight(span.start - usual_radius - pace_length, readings) else return false
  later = usual_weight(span.end + usual_radius + pace_length, readings) else return false
  between = span.widened(usual_radius).length()
  drift = (before - earlier + later - after) * between.seconds() / (2 * pace_length.seconds())
  (after - before - drift).abs() < most_shift
}

fn swings_back(swing: Stretch, readings: [Reading]) -> Bool {
  (first, end) = indexes_in(swing.span(readings).widened(2 * usual_radius), readings)
  for i in first..end - 1 {
    change = Stretch.of_change(i)
    back = -change.measured_change(readings) * swing.measured_change(readings).sign()
    if back * 60 >= least_swing_back_per_minute * change.span(readings).length().seconds() {
      return true
    }
  }

  false
}

// The average of the middle third, by weight, of the readings around that time.
fn usual_weight(at: Moment, readings: [Reading]) -> Grams? {
  (first, end) = indexes_in(Span { start: at, end: at }.widened(usual_radius), readings)
  if first == end { return none }

  weights = readings[first..end].map(reading => Int(reading.measured)).sorted()
  middle = weights[weights.size / 3..weights.size - weights.size / 3]
  middle.sum() / middle.size
}

// The first reading in the span, and the one after the last.
fn indexes_in(span: Span, readings: [Reading]) -> (Size, Size) {
  (
    readings.partition_point(reading => reading.at < span.start),
    readings.partition_point(reading => reading.at <= span.end),
  )
}
