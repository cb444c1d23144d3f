// The days that the records cover: each hive's latest, the one that the screen opens on, and how
// far the screen can go. They all come from the hives' accounts.
import time { Date }
import ./account { Account }

// A hive's last day with readings or a count, up to that one.
pub fn latest_day(own: Account, until: Date) -> Date? {
  claim if result is some(date) { is_latest_day(own, date, until) }
  claim every date: Date {
    if is_latest_day(own, date, until) { result == date }
  }

  dates = own.days.map(day => day.date) + own.counts.map(count => count.date)
  dates.filter(date => date <= until).max()
}

pub spec fn is_latest_day(own: Account, date: Date, until: Date) -> Bool {
  date <= until
    and ((any day in own.days { day.date == date })
      or any count in own.counts { count.date == date })
    and (every day in own.days { not (date < day.date <= until) })
    and every count in own.counts { not (date < count.date <= until) }
}

// The yard's last day with a reading or a count. That's up to today, so that a scale whose clock
// jumped ahead doesn't take the screen with it. If there's no such day, it's the first logged.
pub fn opening_date(accounts: [Frozen<Account>], today: Date) -> Date {
  accounts.filter_map(own => last_recorded(own.value, today)).max()
    else first_logged(accounts, today)
}

// A log's very first reading ends no change, so its day may be in none of the account's days.
fn last_recorded(own: Account, today: Date) -> Date? {
  latest = latest_day(own, today)
  began = own.began else return latest
  if began <= today { max(began, latest else began) } else { latest }
}

// It's today if every log is empty.
fn first_logged(accounts: [Frozen<Account>], today: Date) -> Date {
  accounts.filter_map(own => own.began).min() else today
}

// The screen goes back as far as the first logged day or the opening one. It goes on to today, or
// further if a scale's clock has run ahead.
pub fn nearest_reachable(date: Date, accounts: [Frozen<Account>], today: Date) -> Date {
  first = first_logged(accounts, today)
  last = max(accounts.filter_map(own => own.ended).max() else first, first)
  earliest = min(first, opening_date(accounts, today))
  min(max(date, earliest), max(last, today))
}
