// Yards that run for several days, in UTC. Days are numbered as in May 2026, and go on past its
// end.
import random
import ./account { Season }
import ./findings { Records }
import ./helpers { at, counted, noted, yard_of }
import ./logs { Reading }

// From the start, the weight changes evenly by `grams`.
pub data Move { start: Moment, grams: Int, length: Duration = 1m }

pub fn move(day: Int, clock: Str, grams: Int, length: Duration = 1m) -> Move {
  Move { start: at(clock, day: day), grams, length }
}

// The same loss from 01:00 to 03:00 on each of those days.
pub fn nightly(grams: Int, first: Int, last: Int) -> List<Move> {
  List.filled_by(last - first + 1, i => move(first + i, "01:00", -grams, 2h))
}

// A reading each minute from 60 kg, from the midnight that starts the first day to the one that
// ends the last.
pub fn weighed(moves: [Move], last: Int, first: Int = 11) -> List<Reading> {
  start = at("00:00", day: first)
  List.filled_by((last - first + 1) * 1440 + 1, minute => {
    now = start + 1m * minute
    moved = moves.sum(each => {
      length = each.length.seconds()
      each.grams * (now - each.start).seconds().clamp(0, length) / length
    })

    Reading { at: now, grams: 60_000 + moved }
  })
}

// From 11 to 13 May, Ash gains each day, and is counted, fed and harvested. Bay is level.
pub fn fed_and_harvested() -> Records {
  flow = [11, 12, 13].map(day => move(day, "12:00", 1000, 5h))
  ash = weighed(flow + [move(12, "18:01", 3000), move(13, "10:05", -12_000)], 13)
  yard_of(
    [ash, weighed([], 13)],
    [
      counted("10 kg", "09:00", day: 11),
      noted(:feeding, "18:00", "18:05", day: 12),
      noted(:harvest, "10:00", "10:10", day: 13, text: "box 4 kg"),
    ],
  )
}

// In the order of the yard view's columns.
pub fn figures(season: Season) -> List<Int> {
  [season.stores, season.feed, season.honey, season.other, season.measured]
}

// Adds to the readings from the start on, one offset to each.
pub fn shake(edit readings: [Reading], start: Moment, offsets: [Int]) {
  first = readings.partition_point(reading => reading.at < start)
  for i, offset in offsets { readings[first + i].grams += offset }
}

// Each reading gets its own normal noise, with that standard deviation.
pub fn noisy(readings: [Reading], deviation: F64, seed: i128) -> List<Reading> {
  var rng = random.new(seed)
  readings.map(reading => {
    noise = (rng.normal() * deviation).round().to_int() else panic("it's small")
    Reading { ..reading, grams: reading.grams + noise }
  })
}
