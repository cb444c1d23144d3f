// One hive's whole history with every change labeled. The screen gets all of its numbers here.
import time { Date }
import zone { Zone }
import ./findings { Finding, Records }
import ./labels
import ./ledger { Cause, Stretch, Totals }
import ./notes { Note }
import ./rhythm
import ./scale { Scale, Step }
import ./timeline

pub type Hive {
  pub readonly scale: Frozen<Scale>,
  pub readonly findings: List<Finding>,
  pub readonly causes: List<Cause>,
}
  claim @causes.size == max(@scale.readings.size - 1, 0)

pub fn Hive.new(own: Frozen<Scale>, records: Records) -> Hive {
  spec readings = own.readings
  claim identical(result.scale, own)
  claim result.findings.size == own.steps.size
  claim every i in 0..own.steps.size { result.findings[i].step == own.steps[i] }

  // **Rule 2.** A box is never nectar: not while a note says that one is being moved, and not when
  // the weight jumps by even a part of one.
  claim every note in records.notes {
    if note.kind is :box_added | :box_removed and note.is_about(own.name) {
      every i in 0..result.causes.size {
        if readings[i].at <= note.span.end and note.span.start <= readings[i + 1].at {
          not result.causes[i].is_nectar
        }
      }
    }
  }

  claim every i in 0..result.causes.size {
    if result.causes[i].is_nectar { -200 < readings[i + 1].grams - readings[i].grams < 200 }
  }

  // **Rule 3.** A swarm is wholly before or wholly after each of the hive's noted inspections.
  claim every finding in result.findings {
    every note in records.notes {
      if finding.verdict is :swarm and note.kind is :inspection and note.is_about(own.name) {
        finding.step.span.end < note.span.start or note.span.end < finding.step.span.start
      }
    }
  }

  found = findings.for_scale(own.value, records)
  Hive { scale: own, causes: labels.assign(own.value, found, records), findings: found }
}

// The steps to announce, which are the possible swarms that the keeper hasn't marked as seen.
pub fn Hive.unseen_swarms(self, written: [Note]) -> List<Step> {
  claim every step in result {
    any finding in @findings { finding.step == step and finding.verdict is :swarm }
  }

  claim every finding in @findings {
    if finding.verdict is :swarm and not @was_seen(finding.step, written) {
      result.has(finding.step)
    }
  }

  unseen =
    @findings.filter(finding => finding.verdict is :swarm and not @was_seen(finding.step, written))
  unseen.map(finding => finding.step)
}

fn Hive.was_seen(self, step: Step, written: [Note]) -> Bool {
  written.any(
    note => note.kind is :notice_seen
      and note.span.touches(step.span)
      and note.is_about(@scale.name)
  )
}

// `foragers_out` is the weight of the bees that were still away when the day's readings stopped.
pub data Day { stretch: Stretch, totals: Totals, foragers_out: Int }

// Bees that are out flying aren't lost stores.
pub fn Day.stores(self) -> Int { @totals.nectar() + @foragers_out }

// Returns none if the scale measured no change on that date.
pub fn Hive.day(self, date: Date, local: Zone) -> Day? {
  spec readings = @scale.readings

  // **Rule 1.** A day has just the changes that end in it, and they add up to the difference
  // between the readings at their two ends.
  claim if date.plus_days(1) is some(next) {
    every i in 0..readings.size - 1 {
      has_change(result, i)
        == (local.start_of_day(date) < readings[i + 1].at <= local.start_of_day(next))
    }
  }

  claim if result is some(day) {
    day.stretch.first < day.stretch.last < readings.size
      and day.totals.measured
        == readings[day.stretch.last].grams - readings[day.stretch.first].grams
  }

  claim if result is some(day) { day.totals == Totals(@scale.readings, @causes, day.stretch) }

  stretch = try Stretch.ending_in(@scale.readings, timeline.day_span(date, local))
  totals = Totals(@scale.readings, @causes, stretch)
  is_cut_short = @scale.readings[stretch.last].at < rhythm.flying_time(date, local).end
  not_home = max(-(totals.of(:departure) + totals.of(:arrival)), 0)
  Day { stretch, totals, foragers_out: if is_cut_short { not_home } else { 0 } }
}

spec fn has_change(day: Day?, change: Int) -> Bool {
  day is some(known) and known.stretch.has(change)
}

// **Rule 1.** A day starts from the reading that ended the day before. Of the changes that end in
// the two days, none is left out and none is counted twice.
pub proof fn days_meet(hive: Hive, date: Date, next: Date, after: Date, local: Zone) {
  require 0 < date.year and after.year < 9999
  require date.plus_days(1) == next and next.plus_days(1) == after

  spec readings = hive.scale.readings
  claim if hive.day(date, local) returns one and hive.day(next, local) returns other {
    (if one is some(first) and other is some(second) { first.stretch.last == second.stretch.first })
      and every i in 0..readings.size - 1 {
        if local.start_of_day(date) < readings[i + 1].at <= local.start_of_day(after) {
          has_change(one, i) != has_change(other, i)
        }
      }
  }
}

// The stores gained on each day from Monday to Sunday, or none for a day with no readings.
pub data Week { days: List<(Date, Int?)> }

pub fn Week.stores(self) -> Int { @days.filter_map(day => day.1).sum() }

pub fn Hive.week(self, date: Date, local: Zone) -> Week {
  dates = [0, 1, 2, 3, 4, 5, 6].filter_map(days => date.monday().plus_days(days))
  Week { days: dates.map(each => (each, @day(each, local).map(day => day.stores()))) }
}
