import ./helpers {
  Move, account_of, at, counted, december_30, fed_and_harvested, may, move, nightly, noted, shower,
  weighed, whole_days, yard_of,
}
import ./notes { Kind, Note }

fn last_food(moves: [Move], written: [Note], last: Int = 11) -> Food? {
  on_day(account_of(yard_of([weighed(moves, whole_days(11, last))], written)), may(last))
}

fn sure(grams: Size, days_left: Int? = none) -> Food {
  Food { grams, needs_recount: false, days_left }
}

fn doubtful(grams: Size) -> Food { Food { grams, needs_recount: true, days_left: none } }

test "the food is the count, with the later days' stores, the feed and the honey" {
  records = fed_and_harvested()
  expect [10, 11, 12, 13].map(day => on_day(account_of(records), may(day)))
    == [none, sure(10_000), sure(14_000), sure(7000)]
  expect on_day(account_of(records, 1), may(13)) is none
}

test "the food lasts as long as the last seven days' losses allow" {
  (loss, count, grams, days) = each(
    (200, "6.4 kg", 5000, 25),
    (200, "6.3 kg", 4900, 24),
    (500, "10.5 kg", 7000, 14),
    (500, "10.4 kg", 6900, 13),
    (500, "1 kg", 0, 0),
  )
  log = weighed(nightly(loss, 11, 18), whole_days(11, 18))
  own = account_of(yard_of([log], [counted(count, "12:00", day: 11)]))
  expect on_day(own, may(18)) == sure(grams, days)
  expect on_day(own, may(17)) is some(Food { days_left: none, .. })
}

test "a hive is hungry under 5,000 g, or under 14 days" {
  (loss, count, expected) = each(
    (200, "6.4 kg", false),
    (200, "6.3 kg", true),
    (500, "10.5 kg", false),
    (500, "10.4 kg", true),
  )
  log = weighed(nightly(loss, 11, 18), whole_days(11, 18))
  own = account_of(yard_of([log], [counted(count, "12:00", day: 11)]))
  expect is_hungry(own, may(18)) == expected and not is_hungry(own, may(17))

  // Nothing changes if its scale stops, while the yard's others go on.
  expect is_hungry(own, may(30)) == expected
}

test "a count after the scale has stopped decides, once its day has come" {
  (first, second, was_hungry) = each(("3 kg", "20 kg", true), ("20 kg", "3 kg", false))
  written = [counted(first, "09:00", day: 11), counted(second, "09:00", day: 15)]
  own = account_of(yard_of([each(weighed([], whole_days(11, 11)), [])], written))
  expect is_hungry(own, may(14)) == was_hungry and is_hungry(own, may(15)) != was_hungry
  expect not is_hungry(own, may(10))
}

test "how long it lasts is blank if the week didn't lose, or has a day with no readings" {
  written = [counted("10 kg", "12:00", day: 19)]
  moves = nightly(200, 11, 19)
  expect last_food(moves + [move("10:00", "18:00", each(1400, 1401), day: 14)], written, 19)
    == sure(10_000)
  expect last_food(moves + [move("10:00", "18:00", 1399, day: 14)], written, 19)
    == sure(10_000, 70_000)

  readings = weighed(moves, whole_days(11, 19))
    .filter(each => not (at("00:00", day: 14) < each.at <= at("00:00", day: 15)))
  expect on_day(account_of(yard_of([readings], written)), may(19)) == sure(10_000)
}

test "feed adds to a count that's before its feeding starts" {
  moves = [
    move("11:02", "11:03", -3000, day: 11),
    move("11:22", "11:23", 2500, day: 11),
    move("11:28", "11:29", 3000, day: 11),
  ]
  visit: List<Note> = [
    noted(:inspection, "11:00", "11:30", day: 11),
    noted(:feeding, "11:20", "11:25", day: 11),
  ]
  written = visit + [counted("4 kg", "11:10", day: 11)]
  expect last_food(moves, written) == sure(6500)
  expect last_food(moves, visit + [counted("4 kg", each("11:20", "11:26"), day: 11)]) == sure(4000)

  readings = weighed(moves + [move("09:02", "09:03", -500, day: 12)], whole_days(11, 12))
  own = account_of(yard_of([readings], written + [noted(:feeding, "09:00", "09:05", day: 12)]))
  expect [11, 12].map(day => own.season(may(day)).feed) == [2500, 2000]
  expect on_day(own, may(12)) == sure(6000)
}

test "a mixed visit after the count calls for another" {
  (start, clock, expected) = each(
    ("12:25", "09:00", doubtful(10_000)),
    ("12:26", "09:00", sure(12_000)),
    ("12:25", "12:00", sure(10_000)),
  )
  written = [
    counted("10 kg", clock, day: 11),
    noted(:feeding, "12:00", "12:05", day: 11),
    noted(:box_added, start, "12:30", day: 11),
  ]
  moves = [move("12:02", "12:03", 2000, day: 11), move("12:27", "12:28", 8000, day: 11)]
  expect last_food(moves, written) == expected
}

test "a loss calls for a recount, until it's noted as a harvest or there's a new count" {
  moves = [move("12:00", "12:01", -15_000, day: 12)]
  first = counted("10 kg", "09:00", day: 11)
  expect last_food(moves, [first], 12) == doubtful(10_000)
  expect last_food(moves, [first, noted(:harvest, "12:00", "12:01", day: 12, text: "box 6 kg")], 12)
    == sure(1000)
  expect last_food(moves, [counted("8 kg", "13:00", day: 12), first], 12) == sure(8000)

  kind = each(Kind.box_removed, Kind.inspection)
  expect last_food(moves, [first, noted(kind, "12:00", "12:01", day: 12)], 12) == doubtful(10_000)
}

test "it takes a loss of 1,000 g on one day, after the count" {
  written = [counted("10 kg", "09:00", day: 11)]
  day = each(11, 12)
  expect last_food([move("23:00", "23:01", -999, day)], written, 12) == sure(10_000)
  expect last_food([move("23:00", "23:01", -1000, day)], written, 12) == doubtful(10_000)
  expect last_food(
    [move("23:00", "23:01", -999, day: 11), move("23:00", "23:01", -999, day: 12)],
    written,
    12,
  ) == sure(10_000)
  expect last_food(
    [move("20:00", "20:01", -3000, day), move("22:00", "22:01", 2001, day)],
    written,
    12,
  ) == sure(10_000)
  expect last_food([move("08:59", "09:00", -3000, day: 11)], written) == sure(10_000)
  expect last_food([move("09:00", "09:01", -3000, day: 11)], written) == doubtful(10_000)
}

test "rain that dries off and bees that are out call for no recount" {
  moves = [
    move("22:00", "23:00", 1500, day: 11),
    move("01:00", "04:00", -1500, day: 12),
    move("07:00", "09:00", -1200, day: 12),
  ]
  readings = weighed(moves, whole_days(11, 12)).filter(each => each.at <= at("10:00", day: 12))
  showers = [shower("22:00", "23:00", 5.0, day: 11)]
  records = yard_of([readings], [counted("10 kg", "09:00", day: 11)], showers)
  expect on_day(account_of(records), may(12)) is some(Food { needs_recount: false, .. })
}

test "a count carries over the new year, and is in doubt if it's older than the log" {
  (first, last) = (december_30, december_30 + 3)
  (day, expected) = each((first, sure(9400)), (first - 1, doubtful(9200)))
  readings = weighed(nightly(200, first, last), whole_days(first, last))
  written = [counted("10 kg", "12:00", day)]
  expect on_day(account_of(yard_of([readings], written)), may(last)) == expected
  expect on_day(account_of(yard_of([[]], written)), may(last)) == doubtful(10_000)
}

test "of counts in the same minute the lowest stands, and one at midnight is the next day's" {
  written = ["7 kg", "6 kg", "8 kg"].map(text => counted(text, "09:00", day: 11))
  expect last_food(
    [],
    written + [counted("1 kg", "00:00", day: 12), counted("2 kg", "08:59", day: 11)],
  ) == sure(6000)
}

test "food under 0 shows as 0, and feed has to make up the shortfall" {
  moves = [move("10:02", "10:03", -5000, day: 11), move("10:02", "10:03", 4000, day: 12)]
  written = [
    counted("2 kg", "09:00", day: 11),
    noted(:harvest, "10:00", "10:05", day: 11),
    noted(:feeding, "10:00", "10:05", day: 12),
  ]
  expect last_food(moves, written) == sure(0) and last_food(moves, written, 12) == sure(1000)
}
