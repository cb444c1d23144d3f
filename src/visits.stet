// Groups a hive's handling notes into visits, and weighs the honey or the feed of each.
import time { Date }
import ./findings { Records }
import ./hive { Hive }
import ./labels
import ./ledger { Stretch }
import ./notes { Kind, Note }
import ./scale { Scale }
import ./timeline { Span }

const longest_break = 20m

// A change that two visits could claim goes to the lower rank. So what may be a box's weight is
// never feed.
pub table Purpose | rank: Int {
  boxes           | 0
  mixed           | 0
  harvest         | 1
  feeding         | 2
  inspection      | 3
}

pub data Visit {
  span: Span,
  purpose: Purpose,
  // The start of its first harvest or feeding, if it has one, and the day of that.
  at: Moment,
  date: Date,
  empty_grams: Int,
  // Its "Your handling" changes, and their sum.
  changes: List<Size> = [],
  grams: Int = 0,
}

pub fn Visit.feed(self) -> Int {
  if @purpose is :feeding { @grams } else { 0 }
}

pub fn Visit.honey(self) -> Int {
  if @purpose is :harvest { max(-@grams - @empty_grams, 0) } else { 0 }
}

// The visits are in order of rank, and then of time.
pub fn to_hive(own: Hive, records: Records) -> List<Visit> {
  // **Rule 7.** A visit weighs just its own "Your handling" changes, and no change counts twice.
  claim every visit in result { is_weighed(visit, own) }
  claim are_apart(result)

  // **Rule 6.** Feed takes a noted feeding, and has no change that a noted box could have made.
  claim every visit in result {
    if visit.purpose is :feeding { starts_with_feeding(visit, own.scale.name, records.notes) }
  }

  claim every visit in result {
    every change in visit.changes {
      if visit.purpose is :feeding { not may_be_noted_box(own.scale.value, change, records.notes) }
    }
  }

  ranked = unweighed(own.scale.name, records).sorted_by(visit => visit.purpose.rank)
  var visits = List<Visit>(), taken = Set<Size>()
  for done, visit in ranked {
    invariant visits.size == done and every k, each in visits {
      each.purpose == ranked[k].purpose and each.at == ranked[k].at
    }

    invariant every each in visits { is_weighed(each, own) }
    invariant every each in visits {
      every i in each.changes { taken.has(i) }
    }

    invariant are_apart(visits)
    invariant every k in 0..done {
      every i, cause in own.causes {
        if cause is :handling and is_near(own.scale.value, i, ranked[k].span) { taken.has(i) }
      }
    }

    invariant every each in visits {
      every i in each.changes {
        if each.purpose is :feeding { not may_be_noted_box(own.scale.value, i, records.notes) }
      }
    }

    prove if visit.purpose is :feeding {
      every k in done..ranked.size { ranked[k].purpose.rank >= Purpose.feeding.rank }
    }

    changes = free_changes(own, visit.span, taken)
    taken.extend(changes)
    visits.push(Visit { ..visit, grams: weight_of(changes, own), changes })
  }

  visits
}

fn unweighed(hive: Str, records: Records) -> List<Visit> {
  claim every note in records.notes {
    if moves_box(note) and note.is_about(hive) {
      any visit in result {
        covers(visit.span, note) and visit.purpose.rank < Purpose.feeding.rank
      }
    }
  }

  claim every visit in result {
    if visit.purpose is :feeding { starts_with_feeding(visit, hive, records.notes) }
  }

  handling = records.notes.filter(note => note.kind.is_handling and note.is_about(hive))
  grouped(handling).map(((span, written)) => describe(span, written, records))
}

// The "Your handling" changes that the span's notes explain, apart from those that are taken.
fn free_changes(own: Hive, span: Span, taken: Set<Size>) -> List<Size> {
  claim is_rising(result)
  claim every i in result { own.causes.get(i) is some(:handling) and not taken.has(i) }
  claim every i, cause in own.causes {
    if cause is :handling and is_near(own.scale.value, i, span) { taken.has(i) or result.has(i) }
  }

  reach = within_reach(own.scale.value, span)
  var changes = List<Size>()
  for i in reach.first..reach.last {
    if own.causes[i] is :handling and not taken.has(i) { changes.push(i) }
  }

  changes
}

fn weight_of(changes: [Size], own: Hive) -> Int {
  claim result == changes.sum(i => own.steady_change(i))

  var grams = 0
  for i in changes {
    grams += Stretch.of_change(i).steady_change(own.scale.readings)
  }

  grams
}

spec fn starts_with_feeding(visit: Visit, hive: Str, written: [Note]) -> Bool {
  any note in written {
    note.kind is :feeding and note.is_about(hive) and note.span.start == visit.at
  }
}

spec fn covers(span: Span, note: Note) -> Bool {
  span.start <= note.span.start and note.span.end <= span.end
}

spec fn is_rising(changes: [Size]) -> Bool {
  every a in 0..changes.size {
    every b in 0..a { changes[b] < changes[a] }
  }
}

spec fn is_weighed(visit: Visit, own: Hive) -> Bool {
  visit.grams == visit.changes.sum(i => own.steady_change(i))
    and (every i in visit.changes { own.causes.get(i) is some(:handling) })
    and is_rising(visit.changes)
}

spec fn are_apart(visits: [Visit]) -> Bool {
  every a, one in visits {
    every b in 0..a {
      every i in one.changes { not visits[b].changes.has(i) }
    }
  }
}

spec fn may_be_noted_box(own: Scale, change: Int, written: [Note]) -> Bool {
  any note in written {
    moves_box(note) and note.is_about(own.name) and is_near(own, change, note.span)
  }
}

spec fn moves_box(note: Note) -> Bool { note.kind is :box_added | :box_removed | :harvest }

// Whether the change overlaps the span, or is in a step that's within ten minutes of it.
spec fn is_near(own: Scale, change: Int, span: Span) -> Bool {
  labels.is_during(span, change, own.readings) or any step in own.steps {
    step.stretch.has(change)
      and span.start - 10m <= step.span.end
      and step.span.start <= span.end + 10m
  }
}

// Returns each visit's span, and its notes in order of time.
fn grouped(handling: [Note]) -> List<(Span, List<Note>)> {
  claim every group in result {
    every note in group.1 { handling.has(note) }
  }

  claim every note in handling {
    any group in result { group.1.has(note) and covers(group.0, note) }
  }

  var groups = List<(Span, List<Note>)>()
  sorted = handling.sorted_by(each => each.span.start)
  for done, note in sorted {
    invariant every k in 0..done {
      any group in groups { group.1.has(sorted[k]) and covers(group.0, sorted[k]) }
    }

    invariant every group in groups {
      every k in done..sorted.size { group.0.start <= sorted[k].span.start }
    }

    if edit groups.last() is some(open) and note.span.start <= open.0.end + longest_break {
      open.0.end = max(open.0.end, note.span.end)
      open.1.push(note)
    } else {
      groups.push((note.span, [note]))
    }
  }

  groups
}

fn describe(span: Span, written: [Note], records: Records) -> Visit {
  claim result.span == span and result.changes.is_empty() and result.grams == 0
  claim if any note in written { moves_box(note) } { result.purpose.rank < Purpose.feeding.rank }
  claim if result.purpose is :feeding {
    any note in written { note.kind is :feeding and note.span.start == result.at }
  }

  at = written.first_where(note => note.kind is :harvest | :feeding)?.span.start else span.start
  harvests = written.filter(note => note.kind is :harvest)
  Visit {
    span,
    purpose: purpose_of(
      written.any(note => note.kind is :box_added | :box_removed),
      not harvests.is_empty(),
      written.any(note => note.kind is :feeding),
    ),
    at,
    date: timeline.date_of(at, records.local),
    empty_grams: harvests.sum(note => Int(note.empty_grams() else panic("a bad note is refused"))),
  }
}

table purpose_of(has_box: Bool, has_harvest: Bool, has_feeding: Bool) -> Purpose {
  false | false | false => :inspection
  true  | false | false => :boxes
  false | true  | false => :harvest
  false | false | true  => :feeding
  _     | _     | _     => :mixed
}

// The changes during the span, and on to the ends of the steps that its notes explain.
fn within_reach(own: Scale, span: Span) -> Stretch {
  claim every change: Int {
    if is_near(own, change, span) { result.has(change) }
  }

  var reach = Stretch.touching(own.readings, span)
  for step in own.steps_touching(span.widened(findings.note_margin)) {
    reach = Stretch {
      first: min(reach.first, step.stretch.first),
      last: max(reach.last, step.stretch.last),
    }
  }

  reach
}
