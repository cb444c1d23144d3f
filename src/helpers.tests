// What the tests share. Unless a test says otherwise, it's Thursday 14 May 2026, in UTC. Other days
// are numbered as in that month, and go on past its end.
import time { Date }
import zone { Zone }
import ./findings { Records }
import ./logs { Reading }
import ./notes { Kind, Note }
import ./rain { Shower }
import ./scale { Scale }
import ./timeline { Span }

pub const thursday = Date { year: 2026, month: 5, day: 14 }

pub const december_30 = 244

pub fn may(day: Int) -> Date { thursday.plus_days(day - 14) else panic("it's a date") }

pub fn utc() -> Zone { Zone.new_utc() }

// Its clocks go forward on 29 March 2026, and back on 25 October.
pub fn berlin() -> Zone {
  zone.parse_posix("CET-1CEST,M3.5.0,M10.5.0/3") else panic("it's a zone")
}

pub fn at(clock: Str, day: Int = 14) -> Moment {
  time.parse("{may(day)}T{clock}:00Z") else panic("it's a time")
}

pub fn span(start: Str, end: Str, day: Int = 14) -> Span {
  Span { start: at(start, day), end: at(end, day) }
}

// From the first time to the second, the weight changes evenly by that many grams.
pub type Slope = (Str, Str, Int)

// A reading for each minute from midnight to `until`, starting from 40 kg.
pub fn curve(slopes: [Slope], until: Str = "23:59") -> List<Reading> {
  spans = slopes.map(((start, end, grams)) => (span(start, end), grams))
  List.filled_by((at(until) - at("00:00")).seconds() / 60 + 1, minute => {
    now = at("00:00") + 1m * minute
    moved = spans.sum(((during, grams)) => {
      length = during.length().seconds()
      grams * (now - during.start).seconds().clamp(0, length) / length
    })

    Reading { at: now, grams: 40_000 + moved }
  })
}

// From the start, the weight changes by `pace` grams a minute until that comes to `grams`.
pub fn shift(edit readings: [Reading], start: Int, pace: Int, grams: Int) {
  for minute, edit reading in readings {
    reading.grams += grams.sign() * ((minute - start) * pace).clamp(0, grams.abs())
  }
}

const usual_names: List<Text> = ["Ash", "Bay", "Cedar"]

// A yard with a hive for each log, and the names in the same order.
pub fn yard_of(
  logs: [List<Reading>],
  written: [Note] = [],
  showers: [Shower] = [],
  names: [Text] = usual_names,
) -> Records {
  scales = List.filled_by(logs.size, i => Frozen.of(Scale(names[i], logs[i])))
  Records { scales, showers, notes: written, local: utc() }
}

pub fn noted(
  kind: Kind,
  start: Str,
  end: Str,
  day: Int = 14,
  hive: Str = "Ash",
  text: Str = "",
) -> Note {
  Note { span: span(start, end, day), hive, kind, text }
}

pub fn counted(text: Str, clock: Str, day: Int = 14, hive: Str = "Ash") -> Note {
  noted(:food_count, clock, clock, day, hive, text)
}

pub fn shower(start: Str, end: Str, mm: F64, day: Int = 14) -> Shower {
  Shower { span: span(start, end, day), mm }
}

// The hive gains 1,200 g over the whole day.
pub const fair_day: List<Slope> = [
  ("00:00", "07:00", -280),
  ("07:00", "09:00", -600),
  ("09:00", "19:00", 2300),
  ("19:00", "23:59", -220),
]
