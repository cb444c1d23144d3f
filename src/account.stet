// One hive's running account of its stores, feed and honey. It's worked out once for each reading
// of the folder, since the screen asks about whole seasons at every key.
import time { Date }
import zone { Zone }
import ./findings { Records }
import ./hive { Hive }
import ./timeline
import ./visits { Visit }

// A day that has readings.
pub data Entry { date: Date, stores: Int, measured: Int }

pub type Account { pub readonly days: List<Entry>, pub readonly visits: List<Visit> }

pub fn Account.new(own: Hive, records: Records) -> Account {
  Account { days: entries(own, records.local), visits: visits.to_hive(own, records) }
}

// This goes from reading to reading, since a wild clock can leave centuries between two of them.
fn entries(own: Hive, local: Zone) -> List<Entry> {
  var days = List<Entry>(), next = 0
  while next < own.causes.size {
    // A reading at midnight closes the day before it.
    date = timeline.date_of(own.scale.readings[next + 1].at - 1s, local)
    if own.day(date, local) is some(day) and day.stretch.last > next {
      days.push(Entry { date, stores: day.stores(), measured: day.totals.measured })
      next = day.stretch.last
    } else {
      next += 1
    }
  }

  days
}

pub type Season {
  pub readonly stores: Int,
  pub readonly feed: Int,
  pub readonly honey: Int,
  pub readonly other: Int,
  pub readonly measured: Int,
}
  // **Rule 7.** A hive's row adds up, and so does the yard's.
  claim @stores + @feed - @honey + @other == @measured

// From 1 January through that date.
pub fn Account.season(self, date: Date) -> Season {
  days = @days.filter(day => is_in_season(day.date, date))
  made = @visits.filter(visit => is_in_season(visit.date, date))
  (stores, measured) = (days.sum(day => day.stores), days.sum(day => day.measured))
  (feed, honey) = (made.sum(visit => visit.feed()), made.sum(visit => visit.honey()))
  Season { stores, feed, honey, other: measured - stores - feed + honey, measured }
}

fn is_in_season(date: Date, last: Date) -> Bool { date.year == last.year and date <= last }

pub fn Season.total(seasons: [Season]) -> Season {
  var total = Season { stores: 0, feed: 0, honey: 0, other: 0, measured: 0 }
  for each in seasons {
    total = Season {
      stores: total.stores + each.stores,
      feed: total.feed + each.feed,
      honey: total.honey + each.honey,
      other: total.other + each.other,
      measured: total.measured + each.measured,
    }
  }

  total
}

// The figures in the order of the yard view's columns.
pub fn Season.figures(self) -> List<Int> { [@stores, @feed, @honey, @other, @measured] }
