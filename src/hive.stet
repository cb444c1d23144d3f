// One hive's whole history with every change labeled. The screen gets all of its numbers here.
import time { Date }
import zone { Zone }
import ./findings { Finding, Records }
import ./labels
import ./ledger { Cause, Stretch, Totals }
import ./notes { Note }
import ./rhythm
import ./scale { Scale, Step }
import ./timeline

pub type Hive {
  pub readonly scale: Frozen<Scale>,
  pub readonly findings: List<Finding>,
  pub readonly causes: List<Cause>,
}

pub fn Hive.new(own: Frozen<Scale>, records: Records) -> Hive {
  found = findings.for_scale(own.value, records)
  Hive { scale: own, causes: labels.assign(own.value, found, records), findings: found }
}

// The steps to announce, which are the possible swarms that the keeper hasn't marked as seen.
pub fn Hive.unseen_swarms(self, written: [Note]) -> List<Step> {
  unseen =
    @findings.filter(finding => finding.verdict is :swarm and not @was_seen(finding.step, written))
  unseen.map(finding => finding.step)
}

fn Hive.was_seen(self, step: Step, written: [Note]) -> Bool {
  written.any(
    note => note.kind is :notice_seen
      and note.span.touches(step.span)
      and note.is_about(@scale.name)
  )
}

// `foragers_out` is the weight of the bees that were still away when the day's readings stopped.
pub data Day { stretch: Stretch, totals: Totals, foragers_out: Int }

// Bees that are out flying aren't lost stores.
pub fn Day.stores(self) -> Int { @totals.nectar() + @foragers_out }

// Returns none if the scale measured no change on that date.
pub fn Hive.day(self, date: Date, local: Zone) -> Day? {
  stretch = try Stretch.ending_in(@scale.readings, timeline.day_span(date, local))
  totals = Totals(@scale.readings, @causes, stretch)
  is_cut_short = @scale.readings[stretch.last].at < rhythm.flying_time(date, local).end
  not_home = max(-(totals.of(:departure) + totals.of(:arrival)), 0)
  Day { stretch, totals, foragers_out: if is_cut_short { not_home } else { 0 } }
}

// The stores gained on each day from Monday to Sunday, or none for a day with no readings.
pub data Week { days: List<(Date, Int?)> }

pub fn Week.stores(self) -> Int { @days.filter_map(day => day.1).sum() }

pub fn Hive.week(self, date: Date, local: Zone) -> Week {
  dates = [0, 1, 2, 3, 4, 5, 6].filter_map(days => date.monday().plus_days(days))
  Week { days: dates.map(each => (each, @day(each, local).map(day => day.stores()))) }
}
