// Gives each change its cause. Every change starts as the bees' own. Each pass then takes some
// away from them, and none gives any back.
import time { Date }
import zone { Zone }
import ./findings { Finding, Records }
import ./ledger { Cause, Reading, Stretch, change_count }
import ./notes { Note }
import ./pace
import ./rain { Shower }
import ./recovery
import ./rhythm
import ./scale { Scale, Step }
import ./timeline { Span }
import ./verdict

const time_to_dry_off = 24h
const time_to_drift_home = 1h

pub fn assign(own: Scale, found: [Finding], records: Records) -> List<Cause> {
  proved require found.size == own.steps.size
  proved require every i, finding in found { finding.step == own.steps[i] }
  proved require every finding in found {
    if finding.verdict is :swarm {
      not findings.is_handled(own.name, finding.step.span, records.notes)
    }
  }

  proved require every finding in found {
    if finding.verdict is :rain | :bees { finding.step.is_gradual }
  }

  claim result.size == change_count(own.readings)
  claim every i in 0..result.size {
    if moves_stores(result[i]) {
      (own.readings[i + 1].steady - own.readings[i].steady).abs() < pace.step_grams
    }
  }

  claim leaves_out_handling(result, own, records.notes)
  claim labels_swarms(result, found)

  var causes = List.filled_by(change_count(own.readings), i => by_itself(own.readings, i))
  label_steps(edit causes, found)
  for note in records.notes {
    if note.kind.is_handling and note.is_about(own.name) {
      label_handling(edit causes, own.readings, note.span)
    }
  }

  sudden = found.filter(finding => finding.verdict is not :bees).map(finding => finding.step)
  for finding in found { label_homing(edit causes, own, sudden, finding, records) }
  for spell in rain.wet_spells(records.showers) {
    label_soaking(edit causes, own.readings, spell, records.showers)
  }

  // Water would pass for a day's turning points, so they're found once it has come and gone.
  label_runoff(edit causes, own, records.local)
  label_rhythm(edit causes, own.readings, records.local)
  causes
}

// Rain isn't in the stores, but each gram of it excuses a gram that's lost later.
spec fn moves_stores(cause: Cause) -> Bool { cause.is_nectar or cause is :rain | :runoff }

spec fn keeps_boxes_out(before: [Cause], after: [Cause]) -> Bool {
  before.size == after.size
    and every i in 0..after.size { moves_stores(before[i]) or not moves_stores(after[i]) }
}

pub spec fn is_in_swarm(change: Int, found: [Finding]) -> Bool {
  any finding in found {
    finding.verdict is :swarm and finding.step.stretch.has(change)
  }
}

spec fn labels_swarms(causes: [Cause], found: [Finding]) -> Bool {
  every i, cause in causes { (cause is :swarm) == is_in_swarm(i, found) }
}

spec fn keeps_swarms(before: [Cause], after: [Cause]) -> Bool {
  before.size == after.size
    and every i in 0..after.size { (before[i] is :swarm) == (after[i] is :swarm) }
}

pub spec fn is_during(span: Span, change: Int, readings: [Reading]) -> Bool {
  0 <= change < readings.size - 1
    and readings[change].at <= span.end
    and span.start <= readings[change + 1].at
}

spec fn leaves_out_handling(causes: [Cause], own: Scale, written: [Note]) -> Bool {
  every note in written {
    if note.kind.is_handling and note.is_about(own.name) {
      is_kept_out(note.span, causes, own.readings)
    }
  }
}

spec fn is_kept_out(span: Span, causes: [Cause], readings: [Reading]) -> Bool {
  every i in 0..min(causes.size, readings.size - 1) {
    if readings[i].at <= span.end and span.start <= readings[i + 1].at {
      not moves_stores(causes[i])
    }
  }
}

// A jump is kept from the bees here, so that rule 2 doesn't depend on how steps are found.
fn by_itself(readings: [Reading], index: Size) -> Cause {
  if pace.is_silence(Stretch.of_change(index).span(readings)) { return :gap }
  if pace.steady_jump(index, readings) >= pace.step_grams { :unexplained } else { :resting }
}

fn label_steps(edit causes: [Cause], found: [Finding]) {
  proved require not causes.has(:swarm)
  proved require every i in 0..found.size {
    every j in 0..i { found[j].step.stretch.last <= found[i].step.stretch.first }
  }

  claim causes.size == (old causes).size
  claim every i, cause in causes {
    if moves_stores(cause) and not moves_stores((old causes)[i]) {
      any finding in found {
        finding.verdict is :rain | :bees and finding.step.stretch.has(i)
      }
    }
  }

  claim labels_swarms(causes, found)

  for finding in found {
    for i in finding.step.stretch.first..finding.step.stretch.last {
      causes[i] = finding.verdict.cause
    }
  }
}

// While the hive is open even a slow change, such as syrup being poured, is the keeper's.
fn label_handling(edit causes: [Cause], readings: [Reading], span: Span) {
  claim if ledger.is_in_order(readings) { is_kept_out(span, causes, readings) }
  claim keeps_boxes_out(old causes, causes)
  claim if ledger.is_in_order(readings) and causes.size == change_count(readings) {
    every i, cause in causes {
      cause == (old causes)[i] or (cause is :handling and is_during(span, i, readings))
    }
  }

  during = Stretch.touching(readings, span)
  for i in during.first..min(during.last, causes.size) {
    if causes[i] is not :gap { causes[i] = :handling }
  }
}

// Bees that rush out make a step, which isn't charged to the stores. So as they drift home, their
// weight gets the step's label too.
fn label_homing(
  edit causes: [Cause],
  own: Scale,
  sudden: [Step],
  finding: Finding,
  records: Records,
) {
  claim keeps_boxes_out(old causes, causes) and keeps_swarms(old causes, causes)

  step = finding.step
  could_be_bees = step.is_gradual and finding.verdict is :passing | :small_drop | :shared
  if step.grams >= 0 or not could_be_bees { return }

  afterward = Span { start: step.span.end, end: step.span.end + time_to_drift_home }
  stretch = Stretch.ending_in(own.readings, afterward) else return
  var still_out = recovery.returned(own, sudden, step, time_to_drift_home, records)
  for i in stretch.first..stretch.last {
    if still_out <= 0 { break }
    if causes[i].is_nectar {
      causes[i] = finding.verdict.cause
      still_out -= Stretch.of_change(i).steady_change(own.readings)
    }
  }
}

// Divides what's still the bees' own among their four labels.
fn label_rhythm(edit causes: [Cause], readings: [Reading], local: Zone) {
  claim keeps_boxes_out(old causes, causes) and keeps_swarms(old causes, causes)

  for (date, stretch) in changes_by_date(readings, local) {
    day = rhythm.of_day(readings, causes, date, local)
    for i in stretch.first..stretch.last {
      if causes[i].is_nectar { causes[i] = day.cause_at(readings[i + 1].at) }
    }
  }
}

// Groups the changes by the date that the clock shows as they end.
fn changes_by_date(readings: [Reading], local: Zone) -> List<(Date, Stretch)> {
  var groups = List<(Date, Stretch)>(), first = 0
  while first < change_count(readings) {
    date = timeline.date_of(readings[first + 1].at, local)
    midnight = timeline.day_span(date, local).end
    last = first + 1 + readings[first + 2..].partition_point(reading => reading.at < midnight)
    groups.push((date, Stretch { first, last }))
    first = last
  }

  groups
}

// What a hive gains slowly in the rain is water, up to what that much rain could weigh.
fn label_soaking(edit causes: [Cause], readings: [Reading], spell: Span, showers: [Shower]) {
  claim keeps_boxes_out(old causes, causes) and keeps_swarms(old causes, causes)

  stretch = Stretch.ending_in(readings, spell) else return
  limit = verdict.most_rain_grams(rain.mm_around(showers, spell))
  var gained = 0, most_gained = 0, wettest = stretch.first
  for i in stretch.first..stretch.last {
    if causes[i].is_nectar or causes[i] is :rain {
      gained += Stretch.of_change(i).steady_change(readings)
    }

    if gained > limit { break }
    if gained > most_gained { (most_gained, wettest) = (gained, i + 1) }
  }

  for i in stretch.first..wettest {
    if causes[i].is_nectar { causes[i] = :rain }
  }
}

// The water leaves again, which mustn't count as lost stores. So the next losses are the rain's,
// until they make up what it added. Some may run off as a step, which keeps its own label. A
// day's largest gain isn't water leaving, so it stays the bees' own.
fn label_runoff(edit causes: [Cause], own: Scale, local: Zone) {
  claim keeps_boxes_out(old causes, causes) and keeps_swarms(old causes, causes)

  readings = own.readings
  abrupt = changes_in_abrupt_steps(own)
  is_gaining = in_largest_gains(causes, readings, local)

  // `stepped` is a net amount, so that a gust that comes and goes doesn't dry the hive.
  var water = 0, stepped = 0, dry_by = Moment.epoch()
  for i in 0..causes.size {
    grams = Stretch.of_change(i).steady_change(readings)
    if readings[i].at >= dry_by { water = 0 }
    if causes[i] is :rain {
      dry_by = readings[i + 1].at + time_to_dry_off

      // Earlier steps can only have shed water that was there.
      stepped = stepped.clamp(-max(water, 0), 0)
    }

    is_wet = water + min(stepped, 0) > 0
    if is_wet and causes[i].is_nectar and not is_gaining[i] { causes[i] = :runoff }
    if causes[i] is :rain | :runoff { water += grams }
    if causes[i] is :shared | :unexplained and not abrupt.has(i) { stepped += grams }
  }
}

// Says of each change whether it's part of its day's largest gain.
fn in_largest_gains(causes: [Cause], readings: [Reading], local: Zone) -> List<Bool> {
  var is_in_gain = List.filled(causes.size, false)
  for (date, stretch) in changes_by_date(readings, local) {
    gain = rhythm.largest_gain(readings, causes, date, local) else continue
    for i in stretch.first..stretch.last {
      is_in_gain[i] = gain.start < readings[i + 1].at <= gain.end
    }
  }

  is_in_gain
}

// Any of these may be part of a box.
fn changes_in_abrupt_steps(own: Scale) -> Set<Int> {
  var found = Set<Int>()
  for step in own.steps {
    if step.is_gradual { continue }
    for i in step.stretch.first..step.stretch.last { found.add(i) }
  }

  found
}
