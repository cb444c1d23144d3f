// One hive's running account of its stores, feed, honey and counts. It's worked out once for each
// reading of the folder, since the screen asks about whole seasons at every key.
import time { Date }
import zone { Zone }
import ./findings { Records }
import ./hive { Hive }
import ./ledger { Stretch }
import ./notes { Note, Weight }
import ./timeline { Span }
import ./visits { Visit }

// A day that has readings. `unaccounted` is the sum of its changes outside the stores, the rain and
// its drying off, and the visits for honey or feed.
pub data Entry { date: Date, stores: Int, measured_change: Int, unaccounted: Int }

// The keeper's estimate of the food. Its `unaccounted` is for the rest of its day.
pub data Count { at: Moment, date: Date, grams: Weight, unaccounted: Int }

pub type Account {
  // The day of the log's first reading, and the day that its last one closes.
  pub readonly began: Date?,
  pub readonly ended: Date?,
  pub readonly days: List<Entry>,
  pub readonly visits: List<Visit>,
  pub readonly counts: List<Count>,
}

pub fn Account.new(own: Hive, records: Records) -> Account {
  claim identical(result.visits, visits.to_hive(own, records))
  claim every entry in result.days { is_entry_of(own, entry, records.local) }

  made = visits.to_hive(own, records)
  for_food = made.filter(visit => visit.purpose is :harvest | :feeding)
  weighed = Set.of(for_food.flat_map(visit => visit.changes))
  written = records.notes.filter(note => note.kind is :food_count and note.hive == own.scale.name)
  Account {
    began: own.scale.readings.first().map(reading => timeline.date_of(reading.at, records.local)),
    ended: own.scale.readings.last()
      .map(reading => timeline.date_closed_by(reading.at, records.local)),
    days: entries(own, weighed, records.local),
    visits: made,
    counts: written.map(note => count_of(note, own, weighed, records.local)),
  }
}

spec fn is_entry_of(own: Hive, entry: Entry, local: Zone) -> Bool {
  if own.day(entry.date, local) returns found {
    found is some(day)
      and entry.stores == day.stores()
      and entry.measured_change == day.totals.measured_change
  }
}

// This goes from reading to reading, since a wild clock can leave centuries between two of them.
fn entries(own: Hive, weighed: Set<Size>, local: Zone) -> List<Entry> {
  claim every entry in result { is_entry_of(own, entry, local) }

  var days = List<Entry>(), next = 0
  while next < own.causes.size {
    date = timeline.date_closed_by(own.scale.readings[next + 1].at, local)
    if own.day(date, local) is some(day) and day.stretch.last > next {
      days.push(Entry {
        date,
        stores: day.stores(),
        measured_change: day.totals.measured_change,
        unaccounted: unaccounted(own, day.stretch, weighed),
      })

      next = day.stretch.last
    } else {
      next += 1
    }
  }

  days
}

fn count_of(note: Note, own: Hive, weighed: Set<Size>, local: Zone) -> Count {
  at = note.span.start
  date = timeline.date_of(at, local)
  later =
    Stretch.ending_in(own.scale.readings, Span { ..timeline.day_span(date, local), start: at })
  Count {
    at,
    date,
    grams: note.counted_grams() else panic("a bad note is refused"),
    unaccounted: later.map(stretch => unaccounted(own, stretch, weighed)) else 0,
  }
}

// `weighed` has the changes that are in visits for honey or feed.
fn unaccounted(own: Hive, stretch: Stretch, weighed: Set<Size>) -> Int {
  var grams = 0
  for i in stretch.first..stretch.last {
    cause = own.causes[i]
    if cause.is_nectar or cause is :rain | :runoff or weighed.has(i) { continue }
    grams += Stretch.of_change(i).steady_change(own.scale.readings)
  }

  grams
}

pub type Season {
  pub readonly stores: Int,
  pub readonly feed: Int,
  pub readonly honey: Int,
  pub readonly other: Int,
  pub readonly measured_change: Int,
}
  // **Rule 7.** A hive's row adds up, and so does the yard's.
  claim @stores + @feed - @honey + @other == @measured_change

// From 1 January through that date.
pub fn Account.season(self, date: Date) -> Season {
  claim result.stores
    == @days.sum(day => if is_since_new_year(day.date, date) { day.stores } else { 0 })
  claim result.measured_change
    == @days.sum(day => if is_since_new_year(day.date, date) { day.measured_change } else { 0 })
  claim result.feed
    == @visits.sum(visit => if is_since_new_year(visit.date, date) { visit.feed() } else { 0 })
  claim result.honey
    == @visits.sum(visit => if is_since_new_year(visit.date, date) { visit.honey() } else { 0 })

  days = @days.filter(day => is_in_season(day.date, date))
  made = @visits.filter(visit => is_in_season(visit.date, date))
  (stores, measured_change) = (days.sum(day => day.stores), days.sum(day => day.measured_change))
  (feed, honey) = (made.sum(visit => visit.feed()), made.sum(visit => visit.honey()))
  Season { stores, feed, honey, other: measured_change - stores - feed + honey, measured_change }
}

spec fn is_since_new_year(date: Date, last: Date) -> Bool {
  Date { year: last.year, month: 1, day: 1 } <= date <= last
}

fn is_in_season(date: Date, last: Date) -> Bool { date.year == last.year and date <= last }

pub fn Season.total(seasons: [Season]) -> Season {
  claim result.stores == seasons.sum(each => each.stores)
  claim result.feed == seasons.sum(each => each.feed)
  claim result.honey == seasons.sum(each => each.honey)
  claim result.measured_change == seasons.sum(each => each.measured_change)

  var total = Season { stores: 0, feed: 0, honey: 0, other: 0, measured_change: 0 }
  for each in seasons {
    total = Season {
      stores: total.stores + each.stores,
      feed: total.feed + each.feed,
      honey: total.honey + each.honey,
      other: total.other + each.other,
      measured_change: total.measured_change + each.measured_change,
    }
  }

  total
}
