// What the tests share. To make a yard, describe what happens to a hive with `move`, turn that into
// a log with `weighed`, and give the logs to `yard_of`, with any notes and showers.
//
// Unless a test says otherwise, it's Thursday 14 May 2026, in UTC. Other days are numbered as in
// that month, and go on past its end.
import random
import time { Date }
import zone { Zone }
import ./account { Account, Season }
import ./findings { Records }
import ./hive { Day, Hive }
import ./logs { RawReading }
import ./notes { Kind, Note }
import ./rain { Shower }
import ./scale { Scale }
import ./timeline { Span }

pub const thursday = Date { year: 2026, month: 5, day: 14 }

pub const december_30 = 244

pub fn may(day: Int) -> Date { thursday.plus_days(day - 14) else panic("it's a date") }

pub fn utc() -> Zone { Zone.new_utc() }

// Its clocks go forward on 29 March 2026, and back on 25 October.
pub fn berlin() -> Zone {
  zone.parse_posix("CET-1CEST,M3.5.0,M10.5.0/3") else panic("it's a zone")
}

pub fn at(clock: Str, day: Int = 14) -> Moment {
  time.parse("{may(day)}T{clock}:00Z") else panic("it's a time")
}

pub fn span(start: Str, end: Str, day: Int = 14) -> Span {
  Span { start: at(start, day), end: at(end, day) }
}

// From the midnight that starts the first day to the one that ends the last.
pub fn whole_days(first: Int, last: Int) -> Span {
  Span { start: at("00:00", first), end: at("00:00", last + 1) }
}

// During the span, the weight changes evenly by `grams`.
pub data Move { span: Span, grams: Int }

pub fn move(start: Str, end: Str, grams: Int, day: Int = 14) -> Move {
  Move { span: span(start, end, day), grams }
}

// The same loss from 01:00 to 03:00 on each of those days.
pub fn nightly(grams: Int, first: Int, last: Int) -> List<Move> {
  List.filled_by(last - first + 1, i => move("01:00", "03:00", -grams, day: first + i))
}

// A log that starts from 60 kg, with a reading for each minute of the span, including both ends.
pub fn weighed(moves: [Move], during: Span = span("00:00", "23:59")) -> List<RawReading> {
  List.filled_by(during.length().seconds() / 60 + 1, minute => {
    now = during.start + 1m * minute
    moved = moves.sum(each => {
      length = each.span.length().seconds()
      each.grams * (now - each.span.start).seconds().clamp(0, length) / length
    })

    RawReading { at: now, grams: 60_000 + moved }
  })
}

// For a move that's known by its pace. From the log's minute `start`, the weight changes by `pace`
// grams a minute until that comes to `grams`.
pub fn shift(edit readings: [RawReading], start: Int, pace: Int, grams: Int) {
  for minute, edit reading in readings {
    reading.grams += grams.sign() * ((minute - start) * pace).clamp(0, grams.abs())
  }
}

// Adds to the readings from the start on, one offset to each.
pub fn shake(edit readings: [RawReading], start: Moment, offsets: [Int]) {
  first = readings.partition_point(reading => reading.at < start)
  for i, offset in offsets { readings[first + i].grams += offset }
}

pub type Noise = up_to(grams: Int) | normal(deviation: F64)

// Each reading gets its own noise.
pub fn noisy(readings: [RawReading], noise: Noise, seed: i128) -> List<RawReading> {
  var rng = random.new(seed)
  readings.map(reading => {
    offset = match noise {
      :up_to(grams) => rng.between(-grams, grams)
      :normal(deviation) => (rng.normal() * deviation).round().to_int() else panic("it's small")
    }

    RawReading { ..reading, grams: reading.grams + offset }
  })
}

pub fn noted(
  kind: Kind,
  start: Str,
  end: Str,
  day: Int = 14,
  hive: Str = "Ash",
  text: Str = "",
) -> Note {
  Note { span: span(start, end, day), hive, kind, text }
}

pub fn counted(text: Str, clock: Str, day: Int = 14, hive: Str = "Ash") -> Note {
  noted(:food_count, clock, clock, day, hive, text)
}

pub fn shower(start: Str, end: Str, mm: F64, day: Int = 14) -> Shower {
  Shower { span: span(start, end, day), mm }
}

const usual_names: List<Text> = ["Ash", "Bay", "Cedar"]

// A yard with a hive for each log, and the names in the same order.
pub fn yard_of(
  logs: [List<RawReading>],
  written: [Note] = [],
  showers: [Shower] = [],
  names: [Text] = usual_names,
) -> Records {
  scales = List.filled_by(logs.size, i => Frozen.of(Scale(names[i], logs[i])))
  Records { scales, showers, notes: written, local: utc() }
}

pub fn hive_of(records: Records, index: Size = 0) -> Hive { Hive(records.scales[index], records) }

pub fn account_of(records: Records, index: Size = 0) -> Account {
  Account(hive_of(records, index), records)
}

pub fn day_of(records: Records, index: Size = 0) -> Day {
  hive_of(records, index).day(thursday, utc()) else panic("there are readings on that day")
}

// In the order of the yard view's columns.
pub fn figures(season: Season) -> List<Int> {
  [season.stores, season.feed, season.honey, season.other, season.measured_change]
}

// The hive gains 1,200 g over the whole day.
pub const fair_day: List<Move> = [
  move("00:00", "07:00", -280),
  move("07:00", "09:00", -600),
  move("09:00", "19:00", 2300),
  move("19:00", "23:59", -220),
]

// From 11 to 13 May, Ash gains each day, and is counted, fed and harvested. Bay is level.
pub fn fed_and_harvested() -> Records {
  flow = [11, 12, 13].map(day => move("12:00", "17:00", 1000, day))
  ash = weighed(
    flow + [move("18:01", "18:02", 3000, day: 12), move("10:05", "10:06", -12_000, day: 13)],
    whole_days(11, 13),
  )
  yard_of(
    [ash, weighed([], whole_days(11, 13))],
    [
      counted("10 kg", "09:00", day: 11),
      noted(:feeding, "18:00", "18:05", day: 12),
      noted(:harvest, "10:00", "10:10", day: 13, text: "box 4 kg"),
    ],
  )
}
