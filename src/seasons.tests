// Yards that run for several days, in UTC. Days are numbered as in May 2026, and go on past its
// end.
import random
import ./account { Season }
import ./findings { Records }
import ./helpers { counted, move, noted, weighed, whole_days, yard_of }
import ./logs { Reading }

// From 11 to 13 May, Ash gains each day, and is counted, fed and harvested. Bay is level.
pub fn fed_and_harvested() -> Records {
  flow = [11, 12, 13].map(day => move("12:00", "17:00", 1000, day))
  ash = weighed(
    flow + [move("18:01", "18:02", 3000, day: 12), move("10:05", "10:06", -12_000, day: 13)],
    whole_days(11, 13),
  )
  yard_of(
    [ash, weighed([], whole_days(11, 13))],
    [
      counted("10 kg", "09:00", day: 11),
      noted(:feeding, "18:00", "18:05", day: 12),
      noted(:harvest, "10:00", "10:10", day: 13, text: "box 4 kg"),
    ],
  )
}

// In the order of the yard view's columns.
pub fn figures(season: Season) -> List<Int> {
  [season.stores, season.feed, season.honey, season.other, season.measured]
}

// Adds to the readings from the start on, one offset to each.
pub fn shake(edit readings: [Reading], start: Moment, offsets: [Int]) {
  first = readings.partition_point(reading => reading.at < start)
  for i, offset in offsets { readings[first + i].grams += offset }
}

// Each reading gets its own normal noise, with that standard deviation.
pub fn noisy(readings: [Reading], deviation: F64, seed: i128) -> List<Reading> {
  var rng = random.new(seed)
  readings.map(reading => {
    noise = (rng.normal() * deviation).round().to_int() else panic("it's small")
    Reading { ..reading, grams: reading.grams + noise }
  })
}
