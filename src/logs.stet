// Reads the files that the scales and the rain gauge write, which have a time and a number on each
// line. A device may lose power or its clock, so a bad line is counted, and the rest are still
// read.
import zone { Zone }
import ./timeline

// A scale that's been zeroed can read below zero. The range only keeps sums from overflowing.
pub type Grams = Int where -1_000_000_000 <= it <= 1_000_000_000

// One line of a scale's log.
pub data RawReading { at: Moment, grams: Grams }

pub data Damage { first_line: Int, lines: Int }

// The entries are in order of time.
pub data DeviceLog<T> { entries: List<T>, damage: Damage? }

// Keeps the first reading of each minute.
pub fn parse_scale(contents: [u8], local: Zone) -> DeviceLog<RawReading> {
  var log = parse_log(contents, "time,grams", local, parse_grams)
  log.entries.dedup_by(entry => entry.0)
  DeviceLog {
    entries: log.entries.map(((at, grams)) => RawReading { at, grams }),
    damage: log.damage,
  }
}

fn parse_grams(text: Str) -> Grams? { Grams.of(try text.to_int()) }

pub fn parse_log<T: Plain>(
  contents: [u8],
  header: Str,
  local: Zone,
  parse_value: fn(Str) -> T?,
) -> DeviceLog<(Moment, T)> {
  var entries = List<(Moment, T)>(), damage: Damage? = none, line_number = 0
  for raw_line in finished_lines(contents).split('\n') {
    line_number += 1
    line = raw_line.trim()
    if line.is_empty() or line.equals_no_case_ascii(header) { continue }

    if line.utf8() is some(text)
        and text.cut(',') is (time_text, some(value_text))
        and timeline.parse(time_text.trim(), local, entries.last()?.0) is some(at)
        and parse_value(value_text.trim()) is some(value) {
      entries.push((at, value))
    } else if edit damage is some(known) {
      known.lines += 1
    } else {
      damage = Damage { first_line: line_number, lines: 1 }
    }
  }

  entries.sort_by(entry => entry.0)
  DeviceLog { entries, damage }
}

// The last line may be half written, and 41250 g that's cut to 41 g would look like a real drop.
fn finished_lines(contents: [u8]) -> [u8] {
  body = contents.strip_prefix("\u{feff}") else contents
  body[..body.find_last('\n') else 0]
}
