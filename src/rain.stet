// What the rain gauge recorded.
import zone { Zone }
import ./logs { DeviceLog }
import ./timeline { Span }

// A gauge may write nothing while it's dry, so a line only speaks for this long.
const longest_shower = 1h

pub data Shower { span: Span, mm: F64 }

// Each line has the rain that fell since the line before it.
pub fn parse(contents: [u8], local: Zone) -> DeviceLog<Shower> {
  log = logs.parse_log(contents, "time,mm", local, parse_mm)
  var showers = List<Shower>(), previous: Moment? = none
  for same_minute in log.entries.chunks_by(entry => entry.0) {
    (end, mm) = (same_minute[0].0, same_minute.sum(entry => entry.1))
    earliest = end - longest_shower
    start = max(previous else earliest, earliest)
    if mm > 0.0 { showers.push(Shower { span: Span { start, end }, mm }) }
    previous = end
  }

  DeviceLog { entries: showers, damage: log.damage }
}

fn parse_mm(text: Str) -> F64? {
  mm = try text.to_float()
  if 0.0 <= mm < F64.infinity() { mm } else { none }
}

// The whole of each shower that overlaps the span, since the gauge doesn't say when in it rain
// fell.
pub fn mm_around(showers: [Shower], span: Span) -> F64 {
  later = showers[showers.partition_point(shower => shower.span.end <= span.start)..]
  later[..later.partition_point(shower => shower.span.start < span.end)].sum(shower => shower.mm)
}

// Joins showers that follow each other with no break.
pub fn wet_spells(showers: [Shower]) -> List<Span> {
  var spells = List<Span>()
  for shower in showers {
    if edit spells.last() is some(spell) and spell.end == shower.span.start {
      spell.end = shower.span.end
    } else {
      spells.push(shower.span)
    }
  }

  spells
}
