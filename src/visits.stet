// Groups a hive's handling notes into visits, and weighs the honey or the feed of each.
import time { Date }
import ./findings { Records }
import ./hive { Hive }
import ./ledger { Stretch }
import ./notes { Kind, Note }
import ./scale { Scale }
import ./timeline { Span }

const longest_break = 20m

// A change that two visits could claim goes to the lower rank. So what may be a box's weight is
// never feed.
pub table Purpose | rank: Int {
  boxes           | 0
  mixed           | 0
  harvest         | 1
  feeding         | 2
  inspection      | 3
}

pub data Visit {
  span: Span,
  purpose: Purpose,
  // The start of its first harvest or feeding, if it has one, and the day of that.
  at: Moment,
  date: Date,
  empty_grams: Int,
  // Its "Your handling" changes, and their sum.
  changes: List<Size> = [],
  grams: Int = 0,
}

pub fn Visit.feed(self) -> Int {
  if @purpose is :feeding { @grams } else { 0 }
}

pub fn Visit.honey(self) -> Int {
  if @purpose is :harvest { max(-@grams - @empty_grams, 0) } else { 0 }
}

// The visits are in order of rank, and then of time.
pub fn to_hive(own: Hive, records: Records) -> List<Visit> {
  handling = records.notes.filter(note => note.kind.is_handling and note.is_about(own.scale.name))
  planned = grouped(handling).map(((span, written)) => describe(span, written, records))
  var visits = planned.sorted_by(visit => visit.purpose.rank), taken = Set<Int>()
  for edit visit in visits {
    reach = within_reach(own.scale.value, visit.span)
    for i in reach.first..reach.last {
      if own.causes[i] is not :handling or taken.has(i) { continue }
      taken.add(i)
      visit.changes.push(i)
      visit.grams += Stretch.of_change(i).grams(own.scale.readings)
    }
  }

  visits
}

// Returns each visit's span, and its notes in order of time.
fn grouped(handling: [Note]) -> List<(Span, List<Note>)> {
  var groups = List<(Span, List<Note>)>()
  for note in handling.sorted_by(each => each.span.start) {
    if edit groups.last() is some(open) and note.span.start <= open.0.end + longest_break {
      open.0.end = max(open.0.end, note.span.end)
      open.1.push(note)
    } else {
      groups.push((note.span, [note]))
    }
  }

  groups
}

fn describe(span: Span, written: [Note], records: Records) -> Visit {
  at = written.first_where(note => note.kind is :harvest | :feeding)?.span.start else span.start
  harvests = written.filter(note => note.kind is :harvest)
  Visit {
    span,
    purpose: purpose_of(
      written.any(note => note.kind is :box_added | :box_removed),
      not harvests.is_empty(),
      written.any(note => note.kind is :feeding),
    ),
    at,
    date: timeline.date_of(at, records.local),
    empty_grams: harvests.sum(note => Int(note.empty_grams() else panic("a bad note is refused"))),
  }
}

table purpose_of(has_box: Bool, has_harvest: Bool, has_feeding: Bool) -> Purpose {
  false | false | false => :inspection
  true  | false | false => :boxes
  false | true  | false => :harvest
  false | false | true  => :feeding
  _     | _     | _     => :mixed
}

// The changes during the span, and on to the ends of the steps that its notes explain.
fn within_reach(own: Scale, span: Span) -> Stretch {
  var reach = Stretch.touching(own.readings, span)
  for step in own.steps_touching(span.widened(findings.note_margin)) {
    reach = Stretch {
      first: min(reach.first, step.stretch.first),
      last: max(reach.last, step.stretch.last),
    }
  }

  reach
}
