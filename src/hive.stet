// One hive's whole history with every change labeled. The screen gets all of its numbers here.
part proofs/hive

import time { Date }
import zone { Zone }
import ./findings { Finding, Records }
import ./labels
import ./ledger { Cause, Stretch, Totals }
import ./notes { Note }
import ./rhythm
import ./scale { Scale, Step }
import ./timeline

pub type Hive {
  pub readonly scale: Frozen<Scale>,
  pub readonly findings: List<Finding>,
  pub readonly causes: List<Cause>,
  // What the findings and the causes were worked out from.
  pub readonly records: ProofOnly<Records>,
}
  claim @causes.size == max(@scale.readings.size - 1, 0)
  claim @findings.size == @scale.steps.size
    and every i, finding in @findings { finding.step == @scale.steps[i] }
  // **Rule 2.** A box is never nectar. Nor is it water, whose drying off is spared the stores.
  claim every i, cause in @causes {
    if cause.is_nectar or cause is :rain | :runoff {
      not could_be_box(@scale.value, i, @records.notes)
    }
  }
  // Nor does a gram of a jump that the scale measured count as either, even in a wobble.
  claim every i, cause in @causes {
    if cause.is_nectar or cause is :rain | :runoff {
      (@scale.readings[i + 1].measured - @scale.readings[i].measured).abs() < 200
        or @scale.readings[i + 1].steady == @scale.readings[i].steady
    }
  }
  // **Rule 3.** A swarm is wholly before or wholly after each of the hive's noted inspections.
  claim every finding in @findings {
    if finding.verdict is :swarm {
      avoids_inspections(@scale.name, finding.step, @records.notes)
    }
  }
  // **Rule 4.** A drop that's plainly a swarm is judged to be one.
  claim every i, finding in @findings {
    if findings.is_plainly_a_swarm(@scale.value, i, @records) { finding.verdict is :swarm }
  }
  // Foragers in a hurry are the bees' own, and are never a swarm before 10:00.
  claim every finding in @findings {
    findings.allows_for_foragers(@scale.value, finding, @records.local)
  }
  // All of a swarm's grams get the swarm's label, and no others do.
  claim every i, cause in @causes { (cause is :swarm) == labels.is_in_swarm(i, @findings) }

pub spec fn avoids_inspections(hive: Str, step: Step, written: [Note]) -> Bool {
  every note in written {
    if note.kind is :inspection and note.is_about(hive) {
      step.span.end < note.span.start or note.span.end < step.span.start
    }
  }
}

// Whether a note says that a box was being moved, or the weight jumped by even a part of one.
spec fn could_be_box(own: Scale, change: Int, written: [Note]) -> Bool {
  before = own.readings.get(change) else return false
  after = own.readings.get(change + 1) else return false
  not (-200 < after.steady - before.steady < 200) or any note in written {
    note.kind is :box_added | :box_removed | :harvest
      and note.is_about(own.name)
      and before.at <= note.span.end
      and note.span.start <= after.at
  }
}

pub fn Hive.new(own: Frozen<Scale>, records: Records) -> Hive {
  claim identical(result.scale, own) and identical(result.records, records)
  claim identical(result.findings, findings.for_scale(own.value, records))

  found = findings.for_scale(own.value, records)
  causes = labels.assign(own.value, found, records)
  Hive { scale: own, findings: found, causes, records: proof_only(records) }
}

// The steps to announce, which are the possible swarms that the keeper hasn't marked as seen.
pub fn Hive.unseen_swarms(self, written: [Note]) -> List<Step> {
  claim every step in result {
    any finding in @findings { finding.step == step and finding.verdict is :swarm }
  }

  claim every step in result { not is_marked_seen(@scale.name, step, written) }

  claim every finding in @findings {
    if finding.verdict is :swarm and not is_marked_seen(@scale.name, finding.step, written) {
      result.has(finding.step)
    }
  }

  unseen =
    @findings.filter(finding => finding.verdict is :swarm and not @was_seen(finding.step, written))
  unseen.map(finding => finding.step)
}

pub spec fn is_marked_seen(hive: Str, step: Step, written: [Note]) -> Bool {
  any note in written {
    note.kind is :notice_seen
      and note.is_about(hive)
      and note.span.start <= step.span.end
      and step.span.start <= note.span.end
  }
}

fn Hive.was_seen(self, step: Step, written: [Note]) -> Bool {
  written.any(
    note => note.kind is :notice_seen
      and note.span.touches(step.span)
      and note.is_about(@scale.name)
  )
}

// `foragers_out` is the weight of the bees that were still away when the day's readings stopped.
pub data Day { stretch: Stretch, totals: Totals, foragers_out: Int }

// Bees that are out flying aren't lost stores.
pub fn Day.stores(self) -> Int { @totals.nectar() + @foragers_out }

// Returns none if the scale measured no change on that date.
pub fn Hive.day(self, date: Date, local: Zone) -> Day? {
  spec readings = @scale.readings

  // **Rule 1.** A day has just the changes that end in it, and they add up to the difference
  // between what the scale measured at their two ends.
  claim if date.plus_days(1) is some(next) {
    every i in 0..readings.size - 1 {
      has_change(result, i)
        == (local.start_of_day(date) < readings[i + 1].at <= local.start_of_day(next))
    }
  }

  claim if result is some(day) {
    day.stretch.first < day.stretch.last < readings.size
      and day.totals.measured_change
        == readings[day.stretch.last].measured - readings[day.stretch.first].measured
  }

  claim if result is some(day) { day.totals == Totals(@scale.readings, @causes, day.stretch) }

  // Bees only count as out until 22:00, and only the weight that left and hasn't come home.
  claim if result is some(day) {
    flown = day.totals.of(:departure) + day.totals.of(:arrival)
    is_early = readings[day.stretch.last].at < timeline.at_hour(date, 22, local)
    day.foragers_out == if is_early and flown < 0 { -flown } else { 0 }
  }

  // **Rule 2.** The stores are the sum of the bees' own changes, less their flights while they're
  // out. So they're within what the hive gained and lost with no box in question.
  claim if result is some(day) {
    day.stores() == @grams_stored(day.stretch.first, day.stretch.last, day.foragers_out > 0)
      and @losses_without_boxes(day.stretch.first, day.stretch.last)
        <= day.stores()
        <= @gains_without_boxes(day.stretch.first, day.stretch.last)
  }

  stretch = try Stretch.ending_in(@scale.readings, timeline.day_span(date, local))
  totals = Totals(@scale.readings, @causes, stretch)
  is_cut_short = @scale.readings[stretch.last].at < rhythm.flying_time(date, local).end
  not_home = max(-(totals.of(:departure) + totals.of(:arrival)), 0)
  proof stores_by_label(self, stretch.first, stretch.last, is_cut_short and not_home > 0)
  proof stores_have_no_box(self, stretch.first, stretch.last, is_cut_short and not_home > 0)
  Day { stretch, totals, foragers_out: if is_cut_short { not_home } else { 0 } }
}

spec fn Hive.grams_stored(self, first: Int, last: Int, are_bees_out: Bool) -> Int {
  range_list(first, last).sum(i => match @causes.get(i) {
    some(:drying | :resting) => @steady_change(i)
    some(:departure | :arrival) if not are_bees_out => @steady_change(i)
    else => 0
  })
}

spec fn Hive.gains_without_boxes(self, first: Int, last: Int) -> Int {
  range_list(first, last).sum(i => max(@change_unless_box(i), 0))
}

spec fn Hive.losses_without_boxes(self, first: Int, last: Int) -> Int {
  range_list(first, last).sum(i => min(@change_unless_box(i), 0))
}

spec fn Hive.change_unless_box(self, i: Int) -> Int {
  if could_be_box(@scale.value, i, @records.notes) { 0 } else { @steady_change(i) }
}

pub spec fn Hive.steady_change(self, i: Int) -> Int {
  readings = @scale.readings
  if 0 <= i < readings.size - 1 { readings[i + 1].steady - readings[i].steady } else { 0 }
}

spec fn has_change(day: Day?, change: Int) -> Bool {
  day is some(known) and known.stretch.has(change)
}

// **Rule 1.** A day starts from the reading that ended the day before. Of the changes that end in
// the two days, none is left out and none is counted twice.
pub proof fn days_meet(hive: Hive, date: Date, next: Date, after: Date, local: Zone) {
  require 0 < date.year and after.year < 9999
  require date.plus_days(1) == next and next.plus_days(1) == after

  spec readings = hive.scale.readings
  claim if hive.day(date, local) returns one and hive.day(next, local) returns other {
    (if one is some(first) and other is some(second) { first.stretch.last == second.stretch.first })
      and every i in 0..readings.size - 1 {
        if local.start_of_day(date) < readings[i + 1].at <= local.start_of_day(after) {
          has_change(one, i) != has_change(other, i)
        }
      }
  }
}

// The stores gained on each day from Monday to Sunday, or none for a day with no readings.
pub data Week { days: List<(Date, Int?)> }

pub fn Week.stores(self) -> Int {
  claim result == @days.sum(day => day.1 else 0)

  @days.filter_map(day => day.1).sum()
}

pub fn Hive.week(self, date: Date, local: Zone) -> Week {
  // **Rule 2.** A week has its own seven days, once each, and nothing but their stores.
  claim if date.year < 9999 {
    result.days.size == 7
      and every i, day in result.days { day.0.day_number() == date.monday().day_number() + i }
  }

  claim every listed in result.days {
    if @day(listed.0, local) returns found {
      if found is some(day) {
        listed.1 is some(grams) and grams == day.stores()
      } else {
        listed.1 is none
      }
    }
  }

  dates = [0, 1, 2, 3, 4, 5, 6].filter_map(days => date.monday().plus_days(days))
  Week { days: dates.map(each => (each, @day(each, local).map(day => day.stores()))) }
}
