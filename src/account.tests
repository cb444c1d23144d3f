import ./helpers {
  Move, account_of, december_30, fed_and_harvested, figures, hive_of, may, move, nightly, noted,
  span, weighed, whole_days, yard_of,
}
import ./notes { Note }

// The stores, feed, honey taken, other and measured change of one hive on its last day.
fn row(moves: [Move], written: [Note], last: Int = 11) -> List<Int> {
  figures(account_of(yard_of([weighed(moves, whole_days(11, last))], written)).season(may(last)))
}

test "a season adds up the stores, the feed and the honey through the day" {
  records = fed_and_harvested()
  (ash, bay) = (account_of(records), account_of(records, 1))
  expect figures(ash.season(may(13))) == [3000, 3000, 8000, -4000, -6000]
  expect figures(ash.season(may(12))) == [2000, 3000, 0, 0, 5000]
  expect figures(bay.season(may(13))) == [0, 0, 0, 0, 0]
  expect Season.total([ash.season(may(13)), bay.season(may(13))]) == ash.season(may(13))
  expect figures(Season.total([ash.season(may(13)), ash.season(may(12))]))
    == [5000, 6000, 8000, -4000, -1000]
}

test "a mixed visit's weight is other" {
  (start, feed, other) = each(("12:25", 0, 10_000), ("12:26", 2000, 8000))
  written = [noted(:feeding, "12:00", "12:05", day: 11), noted(:box_added, start, "12:30", day: 11)]
  moves = [move("12:02", "12:03", 2000, day: 11), move("12:27", "12:28", 8000, day: 11)]
  expect row(moves, written) == [0, feed, 0, other, 10_000]
}

test "a loss is other until it's noted as a harvest, and then its box still is" {
  moves = [move("12:00", "12:01", -15_000, day: 12)]
  expect row(moves, [], 12) == [0, 0, 0, -15_000, -15_000]
  expect row(moves, [noted(:harvest, "12:00", "12:01", day: 12, text: "box 6 kg")], 12)
    == [0, 0, 9000, -6000, -15_000]
}

test "a harvest that loses less than its box gives no honey, and is never a swarm" {
  (text, honey, other) = each(("2 supers", 3000, 0), ("box 4 kg", 0, -3000))
  moves = [move("12:05", "12:06", -3000, day: 11)]
  written = [noted(:harvest, "12:00", "12:10", day: 11, text: text)]
  expect row(moves, written) == [0, 0, honey, other, -3000]

  records = yard_of([weighed(moves, whole_days(11, 11))], written)
  expect hive_of(records).unseen_swarms(written).is_empty()
}

test "a season starts on 1 January" {
  (first, last) = (december_30, december_30 + 3)
  moves = nightly(200, first, last) + [move("18:00", "18:01", 900, day: first + 1)]
  written = [noted(:feeding, "18:00", "18:05", day: first + 1)]
  account = account_of(yard_of([weighed(moves, whole_days(first, last))], written))
  expect may(last) == Date { year: 2027, month: 1, day: 2 }
  expect figures(account.season(may(last))) == [-400, 0, 0, 0, -400]
  expect figures(account.season(may(first + 1))) == [-400, 900, 0, 0, 500]
}

test "feed that goes on after midnight dates from its note" {
  written = [noted(:feeding, "23:55", "23:59", day: 11)]
  log = weighed([move("00:05", "00:06", 2000, day: 12)], whole_days(11, 12))
  account = account_of(yard_of([log], written))
  expect figures(account.season(may(11))) == [0, 2000, 0, -2000, 0]
  expect figures(account.season(may(12))) == [0, 2000, 0, 0, 2000]
}

test "bees that are out are other, and not lost stores" {
  readings = weighed([move("07:00", "09:00", -1200, day: 11)], span("00:00", "10:00", day: 11))
  [stores, _, _, other, measured] =
    figures(account_of(yard_of([readings])).season(may(11))) else panic("there are five figures")
  expect stores.abs() <= 50 and other == -1200 - stores and measured == -1200
}
