// The bookkeeping. A *change* is the difference between one reading and the next, and change `i`
// runs from reading `i` to reading `i + 1`. Each has exactly one cause, and nothing is rounded, so
// the causes add up to the change in the steady weight. That differs from the measured change if a
// stretch starts or ends in a wobble, and `Totals.new` puts the remainder in "Unexplained".
import ./logs { Grams }
import ./timeline { Span }

// `measured` is what the scale read. `steady` is the same with the wobbles taken out, and is what
// steps, causes and stores are worked out from.
pub data Reading { at: Moment, measured: Grams, steady: Grams }

pub spec fn is_in_order(readings: [Reading]) -> Bool {
  every i in 0..readings.size {
    every j in 0..i { readings[j].at <= readings[i].at }
  }
}

// What the bees carry in, less what they dry off and eat, is what they've stored.
pub table Cause | title: Str         | is_nectar: Bool {
  departure     | "Foragers leaving" | true
  arrival       | "Loaded return"    | true
  drying        | "Overnight drying" | true
  resting       | "Quiet hours"      | true
  handling      | "Your handling"    | false
  rain          | "Rain"             | false
  runoff        | "Rain drying off"  | false
  shared        | "Whole yard"       | false
  swarm         | "Possible swarm"   | false
  unexplained   | "Unexplained"      | false
  gap           | "Scale silent"     | false
}

// The changes from `first` up to `last`, which are also the readings at its two ends.
pub data Stretch { first: Size, last: Size } where first <= last

pub spec fn Stretch.has(self, change: Int) -> Bool { @first <= change < @last }

pub fn Stretch.of_change(index: Size) -> Stretch { Stretch { first: index, last: index + 1 } }

// The changes that end after the span starts, and no later than it ends. So spans that meet, such
// as two days, share no change and leave none out. Returns none if there aren't any.
pub fn Stretch.ending_in(readings: [Reading], span: Span) -> Stretch? {
  claim if result is some(stretch) { stretch.first < stretch.last < readings.size }
  claim if is_in_order(readings) {
    every i in 0..readings.size - 1 {
      (result is some(stretch) and stretch.has(i)) == (span.start < readings[i + 1].at <= span.end)
    }
  }

  first = max(readings.partition_point(reading => reading.at <= span.start) - 1, 0)
  last = readings.partition_point(reading => reading.at <= span.end) - 1
  if first < last { Stretch { first, last } } else { none }
}

// The changes that overlap the span, even if only at an instant.
pub fn Stretch.touching(readings: [Reading], span: Span) -> Stretch {
  first = max(readings.partition_point(reading => reading.at < span.start) - 1, 0)
  last = min(readings.partition_point(reading => reading.at <= span.end), change_count(readings))
  Stretch { first, last: max(first, last) }
}

pub fn Stretch.span(self, readings: [Reading]) -> Span {
  Span { start: readings[@first].at, end: readings[@last].at }
}

pub fn Stretch.steady_change(self, readings: [Reading]) -> Int {
  readings[@last].steady - readings[@first].steady
}

pub fn Stretch.measured_change(self, readings: [Reading]) -> Int {
  readings[@last].measured - readings[@first].measured
}

pub fn change_count(readings: [Reading]) -> Size { max(readings.size - 1, 0) }

pub type Totals { pub readonly by_cause: List<Int>, pub readonly measured_change: Int }
  claim @by_cause.size == Cause.all.size
  // **Rule 1.** The labeled changes add up to the measured change, to the gram.
  claim @by_cause.sum() == @measured_change

pub fn Totals.new(readings: [Reading], causes: [Cause], stretch: Stretch) -> Totals {
  require stretch.last < readings.size and stretch.last <= causes.size

  spec measured = readings[stretch.last].measured - readings[stretch.first].measured
  spec wobbled = measured - (readings[stretch.last].steady - readings[stretch.first].steady)
  claim result.measured_change == measured
  claim every cause: Cause {
    result.of(cause)
      == grams_labeled(cause, readings, causes, stretch.first, stretch.last)
        + if cause is :unexplained { wobbled } else { 0 }
  }

  var by_cause = List.filled(Cause.all.size, 0)
  for i in stretch.first..stretch.last {
    // Each reading ends one change and starts the next, so all but the two at the ends cancel.
    invariant by_cause.sum() == readings[i].steady - readings[stretch.first].steady

    by_cause[Int(causes[i])] += readings[i + 1].steady - readings[i].steady
  }

  measured_change = stretch.measured_change(readings)
  by_cause[Int(Cause.unexplained)] += measured_change - stretch.steady_change(readings)
  Totals { by_cause, measured_change }
}

pub spec fn grams_labeled(
  cause: Cause,
  readings: [Reading],
  causes: [Cause],
  first: Int,
  last: Int,
) -> Int {
  if not (0 <= first < last < readings.size and last <= causes.size) { return 0 }
  own = if causes[last - 1] == cause {
    readings[last].steady - readings[last - 1].steady
  } else {
    0
  }

  grams_labeled(cause, readings, causes, first, last - 1) + own
}

pub fn Totals.of(self, cause: Cause) -> Int { @by_cause[Int(cause)] }

pub fn Totals.nectar(self) -> Int {
  claim result == Cause.all.sum(cause => if cause.is_nectar { @of(cause) } else { 0 })

  @of(:departure) + @of(:arrival) + @of(:drying) + @of(:resting)
}
