// Compares each of a hive's steps with the keeper's notes, the rainfall, the neighboring hives and
// what the weight did next.
import zone { Zone }
import ./ledger { Stretch }
import ./notes { Kind, Note }
import ./pace
import ./rain { Shower }
import ./recovery
import ./rhythm { flying_hours }
import ./scale { Scale, Step }
import ./timeline { Span }
import ./verdict { Aftermath, Evidence, Neighbors, Verdict }

// Times are noted from memory, with sticky hands.
pub const note_margin = 10m

// The scales' clocks may not agree.
const neighbor_margin = 5m

const first_swarm_hour = 8
const last_swarm_hour = 18
const first_brisk_swarm_hour = 10
const time_to_last = 30m

// Steps cancel if they're this close, as when a cat sleeps on the roof and then leaves.
const time_to_cancel = 3h
const most_left_after_canceling = 500

// All that has been recorded in the yard.
pub data Records {
  scales: List<Frozen<Scale>>,
  showers: List<Shower> = [],
  notes: List<Note> = [],
  local: Zone,
}

pub data Finding { step: Step, evidence: Evidence, verdict: Verdict }

// Returns a finding for each of the scale's steps, in order.
pub fn for_scale(own: Scale, records: Records) -> List<Finding> {
  claim every finding in result {
    if finding.verdict is :swarm { not is_handled(own.name, finding.step.span, records.notes) }
  }

  claim every finding in result {
    if finding.verdict is :rain | :bees { finding.step.is_gradual }
  }

  claim every finding in result { allows_for_foragers(own, finding, records.local) }

  claim result.size == own.steps.size
  claim every i, step in own.steps {
    result[i].step == step
      and identical(result[i].evidence, gather(own, step, records))
      and any after: Aftermath {
        result[i].verdict == verdict.judge(step, result[i].evidence, after)
      }
  }

  claim every i in 0..own.steps.size {
    if is_plainly_a_swarm(own, i, records) { result[i].verdict is :swarm }
  }

  evidence = own.steps.map(step => gather(own, step, records))
  var is_accounted_for = List.filled_by(own.steps.size, i => {
    verdict.explanation(own.steps[i], evidence[i]) is not none
  })

  mark_canceling(own.steps, edit is_accounted_for)

  List.filled_by(own.steps.size, i => {
    // For a step that has an explanation, the aftermath doesn't matter.
    after: Aftermath = if is_accounted_for[i] {
      :came_back
    } else {
      aftermath(own, i, is_accounted_for, records)
    }

    step = own.steps[i]
    Finding { step, evidence: evidence[i], verdict: verdict.judge(step, evidence[i], after) }
  })
}

// Rule 4's condition, in terms of the readings and the notes. A swarm's weight leaves by day and
// stays away, and there's nothing else that might explain it.
pub spec fn is_plainly_a_swarm(own: Scale, index: Int, records: Records) -> Bool {
  step = own.steps.get(index) else return false
  -6000 <= step.grams <= -700
    and starts_by_day(step, records.local)
    and not (is_brisk(own, step, records.local) and starts_early(step, records.local))
    and stays_away(own, index)
    and not has_rise_near(own.steps, step)
    and not is_handled(own.name, step.span, records.notes)
    and 2 * records.scales.count(other => also_dropped(own, step, other.value, records.local))
      <= records.scales.count(other => was_working(own.name, step, other.value))
}

spec fn starts_by_day(step: Step, local: Zone) -> Bool {
  8 <= local.to_local(step.span.start).time.hour < 19
}

pub spec fn is_brisk(own: Scale, step: Step, local: Zone) -> Bool {
  4 <= local.to_local(step.span.start).time.hour < 22
    and scale.keeps_flying_pace(step.stretch, own.readings)
}

spec fn starts_early(step: Step, local: Zone) -> Bool {
  local.to_local(step.span.start).time.hour < 10
}

// Only a brisk step is the bees' own, and it has few other answers.
pub spec fn allows_for_foragers(own: Scale, finding: Finding, local: Zone) -> Bool {
  if not is_brisk(own, finding.step, local) { return not finding.verdict.cause.is_nectar }
  finding.verdict.cause.is_nectar
    or finding.verdict is :noted | :rain | :passing
    or (finding.verdict is :swarm | :watching and not starts_early(finding.step, local))
}

// There's no other step for half an hour, and the next reading is still down by half of the drop.
spec fn stays_away(own: Scale, index: Int) -> Bool {
  step = own.steps.get(index) else return false
  before = own.readings.get(step.stretch.first) else return false
  (every i in index + 1..own.steps.size { own.steps[i].span.start >= step.span.end + 30m })
    and any i in 1..own.readings.size {
      own.readings[i - 1].at < step.span.end + 30m <= own.readings[i].at
        and 2 * (own.readings[i].steady - before.steady) <= step.grams
    }
}

spec fn has_rise_near(steps: [Step], step: Step) -> Bool {
  any other in steps { other.grams > 0 and are_within(3h, other.span, step.span) }
}

pub spec fn is_handled(hive: Str, span: Span, written: [Note]) -> Bool {
  any note in written {
    note.kind is :inspection | :box_added | :box_removed | :feeding | :harvest
      and note.is_about(hive)
      and are_within(10m, note.span, span)
  }
}

spec fn was_working(hive: Str, step: Step, other: Scale) -> Bool {
  other.name != hive
    and any reading in other.readings { step.span.start - 5m <= reading.at <= step.span.end + 5m }
}

// A neighbor's brisk drop only counts beside another brisk drop.
spec fn also_dropped(own: Scale, step: Step, other: Scale, local: Zone) -> Bool {
  was_working(own.name, step, other) and any theirs in other.steps {
    theirs.grams < 0
      and are_within(5m, theirs.span, step.span)
      and (is_brisk(own, step, local) or not is_brisk(other, theirs, local))
  }
}

spec fn are_within(margin: Duration, a: Span, b: Span) -> Bool {
  a.start <= b.end + margin and b.start - margin <= a.end
}

fn gather(own: Scale, step: Step, records: Records) -> Evidence {
  proved require own.steps.has(step)

  claim (result.noted is not none) == is_handled(own.name, step.span, records.notes)
  claim result.is_daytime == starts_by_day(step, records.local)
  claim result.is_early == starts_early(step, records.local)

  hour = timeline.hour_of(step.span.start, records.local)
  Evidence {
    noted: noted_handling(own.name, step.span, records.notes),
    rain_mm: rain.mm_around(records.showers, step.span),
    neighbors: compare_neighbors(own, step, records),
    is_daytime: first_swarm_hour <= hour <= last_swarm_hour,
    is_brisk: could_be_foragers(step, records.local),
    is_early: hour < first_brisk_swarm_hour,
  }
}

fn could_be_foragers(step: Step, local: Zone) -> Bool {
  step.has_flying_pace
    and flying_hours.0 <= timeline.hour_of(step.span.start, local) < flying_hours.1
}

fn noted_handling(hive: Str, span: Span, written: [Note]) -> Kind? {
  near = span.widened(note_margin)
  written.first_where(
    note => note.span.touches(near) and note.kind.is_handling and note.is_about(hive)
  )?.kind
}

// A neighbor that the keeper was working on says nothing about the weather. Nor do its foragers
// say anything about a drop that isn't brisk.
fn compare_neighbors(own: Scale, step: Step, records: Records) -> Neighbors {
  proved require own.steps.has(step)

  claim result.reporting == records.scales.count(other => was_working(own.name, step, other.value))
  claim if step.grams < 0 {
    result.alike
      <= records.scales.count(other => also_dropped(own, step, other.value, records.local))
  }

  near = step.span.widened(neighbor_margin)
  ignores_foragers = step.grams < 0 and not could_be_foragers(step, records.local)
  var neighbors = Neighbors {}
  for other in records.scales {
    if other.name == own.name or not other.was_reporting(near) { continue }

    neighbors.reporting += 1
    if other.steps_touching(near).any(theirs => {
      are_alike(step.grams, theirs.grams)
        and not (ignores_foragers and could_be_foragers(theirs, records.local))
        and noted_handling(other.name, theirs.span, records.notes) is none
    }) {
      neighbors.alike += 1
    }
  }

  neighbors
}

fn are_alike(a: Int, b: Int) -> Bool {
  a.sign() == b.sign() and a.abs() <= 2 * b.abs() and b.abs() <= 2 * a.abs()
}

// Marks each run of unmarked steps that leaves the weight about where it was.
fn mark_canceling(steps: [Step], edit is_marked: [Bool]) {
  proved require scale.are_in_time_order(steps)

  claim every i, step in steps {
    if step.grams < -500 and not has_rise_near(steps, step) {
      is_marked.get(i) == (old is_marked).get(i)
    }
  }

  for first, opening in steps {
    if is_marked[first] { continue }

    tolerance = (opening.grams.abs() / 4).clamp(pace.step_grams / 2, most_left_after_canceling)
    var net = 0
    for last in first..steps.size {
      invariant if every i in first..last { steps[i].grams <= 0 } {
        net <= 0 and every i in first..last { is_marked.get(i) == true or net <= steps[i].grams }
      }

      if steps[last].span.start - opening.span.end > time_to_cancel { break }
      if not is_marked[last] { net += steps[last].grams }
      if net.abs() > tolerance { continue }

      for i in first..=last { is_marked[i] = true }
      break
    }
  }
}

// A step has lasted if half of it is still there half an hour later. Steps that are accounted for
// are left out, and so are those that overshoot it, so that adding a box just after a swarm doesn't
// hide it. Nor does a slow gain that has an explanation.
fn aftermath(own: Scale, index: Size, is_accounted_for: [Bool], records: Records) -> Aftermath {
  claim if stays_away(own, index) and own.steps[index].grams < 0 { result is :lasted }

  step = own.steps[index]
  last = own.readings.partition_point(reading => reading.at < step.span.end + time_to_last)
  if last == own.readings.size { return :too_soon }

  var remaining = Stretch { first: step.stretch.first, last }.steady_change(own.readings)
  for i in index + 1..own.steps.size {
    later = own.steps[i].stretch
    if later.first >= last { break }
    if is_accounted_for[i] or overshoots(own.steps[i], step) {
      remaining -= Stretch { ..later, last: min(later.last, last) }.steady_change(own.readings)
    }
  }

  if step.grams < 0 {
    remaining -= recovery.explained(own, own.steps, step, time_to_last, records)
  }

  if remaining * step.grams.sign() * 2 >= step.grams.abs() { :lasted } else { :came_back }
}

// Whether a later step goes back so much further that it can't be the same weight returning.
fn overshoots(later: Step, step: Step) -> Bool {
  -later.grams * step.grams.sign() > step.grams.abs() + most_left_after_canceling
}
