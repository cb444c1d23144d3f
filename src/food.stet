// How much food a hive has, going by the keeper's last count and by its account since then.
import time { Date }
import ./account { Account, Count }

const least_loss_to_recount = 1000
const days_averaged = 7
const least_grams = 5000
const least_days = 14

pub data Food { grams: Size, needs_recount: Bool, days_left: Int? }

// Returns none if there's no count by that day's end.
pub fn on_day(own: Account, date: Date) -> Food? {
  count = try standing_count(own.counts, date)
  grams = max(balance(own, count, date), 0)
  Food {
    grams,
    needs_recount: is_in_doubt(own, count, date),
    days_left: weekly_loss(own, date).map(loss => grams * days_averaged / loss),
  }
}

// `until` is the yard's latest day. The hive's own may be earlier, so that it doesn't stop being
// hungry when its scale stops.
pub fn is_hungry(own: Account, until: Date) -> Bool {
  dates = own.days.map(day => day.date) + own.counts.map(count => count.date)
  latest = dates.filter(date => date <= until).max() else return false
  left = on_day(own, latest) else return false
  left.grams < least_grams or (left.days_left is some(days) and days < least_days)
}

// The latest, and of those in the same minute the lowest.
fn standing_count(counts: [Count], date: Date) -> Count? {
  counts.filter(count => count.date <= date).max_by(count => (count.at, -count.grams))
}

fn balance(own: Account, count: Count, date: Date) -> Int {
  stores = own.days.sum(day => if count.date < day.date <= date { day.stores } else { 0 })
  handled = own.visits.sum(visit => {
    if count.at < visit.at and visit.date <= date { visit.feed() - visit.honey() } else { 0 }
  })

  count.grams + stores + handled
}

fn is_in_doubt(own: Account, count: Count, date: Date) -> Bool {
  began = own.began else return true
  count.date < began
    or own.visits.any(
      visit => visit.purpose is :mixed and count.at < visit.at and visit.date <= date
    )
    or count.unaccounted <= -least_loss_to_recount
    or own.days.any(
      day => count.date < day.date <= date and day.unaccounted <= -least_loss_to_recount
    )
}

// Returns none unless the seven days before all have readings, and together they lost stores.
fn weekly_loss(own: Account, date: Date) -> Int? {
  week = own.days.filter(day => 1 <= date.day_number() - day.date.day_number() <= days_averaged)
  loss = -week.sum(day => day.stores)
  if week.size == days_averaged and loss > 0 { loss } else { none }
}
