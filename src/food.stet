// How much food a hive has, going by the keeper's last count and by its account since then.
part proofs/food

import time { Date }
import ./account { Account, Count, Entry }
import ./calendar { is_latest_day, latest_day }
import ./visits { Visit }

const least_loss_to_recount = 1000
const days_averaged = 7
const least_grams = 5000
const least_days = 14

pub data Food { grams: Size, needs_recount: Bool, days_left: Int? }

// Returns none if there's no count by that day's end.
pub fn on_day(own: Account, date: Date) -> Food? {
  claim (result is not none) == any count in own.counts { count.date <= date }
  claim if result is some(left) {
    any count in own.counts {
      stands(count, own.counts, date)
        and left.grams == max(
          count.grams
            + stores_since(own.days, count, date)
            + handled_since(own.visits, count, date),
          0,
        )
    }
  }

  count = try standing_count(own.counts, date)
  grams = max(balance(own, count, date), 0)
  Food {
    grams,
    needs_recount: is_in_doubt(own, count, date),
    days_left: weekly_loss(own, date).map(loss => grams * days_averaged / loss),
  }
}

// **Rule 6.** With no new count, the food rises by no more than the stores and the feedings add.
pub proof fn only_food_raises_it(own: Account, earlier: Date, later: Date) {
  require earlier <= later
  require every count in own.counts { not (earlier < count.date <= later) }

  claim if on_day(own, earlier) returns some(before) and on_day(own, later) returns some(after) {
    after.grams - before.grams
      <= stores_gained(own.days, earlier, later) + feed_gained(own.visits, earlier, later)
  }

  filter_same(own.counts, count => count.date <= earlier, count => count.date <= later)
  prove every count in own.counts {
    stores_since(own.days, count, later) - stores_since(own.days, count, earlier)
      <= stores_gained(own.days, earlier, later)
  } by {
    stores_bounded(own.days, count, earlier, later)
  }

  prove every count in own.counts {
    handled_since(own.visits, count, later) - handled_since(own.visits, count, earlier)
      <= feed_gained(own.visits, earlier, later)
  } by {
    feed_bounded(own.visits, count, earlier, later)
  }
}

spec fn stores_gained(days: [Entry], earlier: Date, later: Date) -> Int {
  days.sum(day => if earlier < day.date <= later { max(day.stores, 0) } else { 0 })
}

spec fn feed_gained(made: [Visit], earlier: Date, later: Date) -> Int {
  made.sum(visit => {
    if visit.purpose is :feeding and earlier < visit.date <= later {
      max(visit.grams, 0)
    } else {
      0
    }
  })
}

spec fn stores_since(days: [Entry], count: Count, date: Date) -> Int {
  days.sum(day => if count.date < day.date <= date { day.stores } else { 0 })
}

spec fn handled_since(made: [Visit], count: Count, date: Date) -> Int {
  made.sum(visit => match visit.purpose {
    _ if visit.at <= count.at or date < visit.date => 0
    :feeding => visit.grams
    :harvest => min(visit.grams + visit.empty_grams, 0)
    else => 0
  })
}

// `until` is today. The hive's latest day may be earlier, so that it doesn't stop being hungry when
// its scale stops.
pub fn is_hungry(own: Account, until: Date) -> Bool {
  // **Rule 8.**
  claim every date: Date {
    if is_latest_day(own, date, until) and on_day(own, date) returns found {
      result
        == (found is some(left)
          and (left.grams < 5000 or (left.days_left is some(days) and days < 14)))
    }
  }

  latest = latest_day(own, until) else return false
  left = on_day(own, latest) else return false
  left.grams < least_grams or (left.days_left is some(days) and days < least_days)
}

// The latest, and of those in the same minute the lowest.
fn standing_count(counts: [Count], date: Date) -> Count? {
  claim (result is not none) == any count in counts { count.date <= date }
  claim if result is some(chosen) { counts.has(chosen) and stands(chosen, counts, date) }

  counts.filter(count => count.date <= date).max_by(count => (count.at, -count.grams))
}

spec fn stands(chosen: Count, counts: [Count], date: Date) -> Bool {
  chosen.date <= date and every count in counts {
    if count.date <= date {
      count.at < chosen.at or (count.at == chosen.at and chosen.grams <= count.grams)
    }
  }
}

fn balance(own: Account, count: Count, date: Date) -> Int {
  claim result
    == count.grams + stores_since(own.days, count, date) + handled_since(own.visits, count, date)

  stores = own.days.sum(day => if count.date < day.date <= date { day.stores } else { 0 })
  handled = own.visits.sum(visit => {
    if count.at < visit.at and visit.date <= date { visit.feed() - visit.honey() } else { 0 }
  })

  count.grams + stores + handled
}

fn is_in_doubt(own: Account, count: Count, date: Date) -> Bool {
  began = own.began else return true
  count.date < began
    or own.visits.any(
      visit => visit.purpose is :mixed and count.at < visit.at and visit.date <= date
    )
    or count.unaccounted <= -least_loss_to_recount
    or own.days.any(
      day => count.date < day.date <= date and day.unaccounted <= -least_loss_to_recount
    )
}

// Returns none unless the seven days before all have readings, and together they lost stores.
fn weekly_loss(own: Account, date: Date) -> Int? {
  week = own.days.filter(day => 1 <= date.day_number() - day.date.day_number() <= days_averaged)
  loss = -week.sum(day => day.stores)
  if week.size == days_averaged and loss > 0 { loss } else { none }
}
