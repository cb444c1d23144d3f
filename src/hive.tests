import ./helpers {
  Move, at, berlin, day_of, fair_day, hive_of, move, noisy, noted, shift, shower, span, thursday,
  utc, weighed, yard_of,
}
import ./logs { RawReading }
import ./notes { Note }
import ./rain
import ./timeline { Span }

fn fair_day_with(moves: [Move]) -> List<RawReading> { weighed(fair_day + moves) }

test "a fair day is a departure, a return and a night's drying" {
  day = day_of(yard_of([weighed(fair_day)]))
  expect day.stores() == 1200 and day.totals.measured_change == 1200
  for (cause, grams) in [(Cause.departure, -600), (Cause.arrival, 2300), (Cause.drying, -500)] {
    expect (day.totals.of(cause) - grams).abs() <= 10
  }
}

test "foragers that are out aren't lost stores" {
  day = day_of(yard_of([weighed(fair_day, span("00:00", "09:00"))]))
  expect day.totals.measured_change == -880 and (day.stores() + 280).abs() <= 10
}

test "a loss after the foragers have come home isn't another departure" {
  moves: List<Move> = each(
    [move("05:00", "06:00", -600), move("07:00", "09:30", 900), move("12:00", "17:00", -200)],
    [move("08:00", "10:00", -200), move("12:00", "16:00", 1000), move("18:00", "21:00", -700)],
    [move("08:00", "09:00", 1100), move("18:00", "21:00", -1000)],
  )
  day = day_of(yard_of([weighed(moves, span("00:00", "21:00"))]))
  expect day.foragers_out == 0 and day.stores() == 100
}

// README.md lists these, so a change here needs one there.
test "where telling dew from the return stops" {
  (moves, out): (List<Move>, Int) = each(
    ([move("08:00", "09:00", 500), move("12:00", "17:00", -200)], 200),
    ([move("10:30", "11:30", 500), move("12:00", "14:00", -400)], 0),
    ([move("04:00", "05:00", -300), move("05:30", "07:00", 400), move("08:00", "10:00", -200)], 0),
  )
  expect day_of(yard_of([weighed(moves, span("00:00", "17:30"))])).foragers_out == out
}

test "dew stays in the stores of a finished day on which rain is drying off" {
  moves = [move("01:00", "02:00", 600), move("04:00", "06:00", 60), move("08:00", "10:00", -300)]
  day = day_of(yard_of([weighed(moves)], showers: [shower("01:00", "02:00", 5.0)]))
  expect day.totals.of(:runoff) == -300 and day.stores() == 60
}

test "bees that rush out and drift home aren't nectar" {
  readings = fair_day_with([move("12:00", "12:05", -800), move("12:10", "12:45", 800)])
  day = day_of(yard_of(List.filled(each(1, 3), readings)))
  expect (day.stores() - 1200).abs() <= 50
}

// README.md lists these, so a change here needs one there.
test "where telling foragers from steps stops" {
  (leaving, homing, stores) = each(
    (move("07:00", "07:30", -900), move("09:00", "19:00", 900), 0),
    (move("07:00", "07:10", -900), move("09:00", "19:00", 900), 900),
    (move("10:00", "10:30", -900), move("12:00", "19:00", 900), 900),
    (move("07:00", "09:00", -900), move("16:00", "16:15", 900), 0),
    (move("07:00", "09:00", -900), move("16:00", "16:10", 900), -900),
  )
  expect day_of(yard_of([weighed([leaving, homing])])).stores() == stores
}

test "bees that rush out and come home briskly aren't nectar" {
  readings = weighed([
    move("12:00", "12:04", -600),
    move("12:10", "12:17", 420),
    move("12:30", "12:48", 180),
  ])
  records = yard_of(List.filled(each(1, 3), readings))
  expect hive_of(records).findings[1].verdict is :bees and day_of(records).stores() == 0
}

test "a swarm isn't lost stores" {
  day = day_of(yard_of([weighed([move("12:00", "12:10", -2000)])]))
  expect day.totals.of(:swarm) == -2000 and day.stores() == 0
}

test "syrup that's poured slowly is handling" {
  day = day_of(
    yard_of([weighed([move("12:00", "12:30", 900)])], [noted(:feeding, "12:00", "12:30")])
  )
  expect day.totals.of(:handling) == 900 and day.stores() == 0
}

test "rain that soaks in and dries off is neither a gain nor a loss" {
  soaking = move("14:00", each("14:10", "15:00"), 600)
  readings = weighed([soaking, move("16:00", "22:00", -900)])
  day = day_of(yard_of([readings], showers: [shower("14:00", "15:00", 5.0)]))
  expect day.totals.of(:rain) == 600 and day.totals.of(:runoff) == -600 and day.stores() == -300
}

test "rain that runs off quickly doesn't excuse the night's drying" {
  readings = weighed([
    move("14:00", "14:10", 600),
    move("14:20", "14:30", -600),
    move("16:00", "22:00", -900),
  ])
  day = day_of(yard_of([readings], showers: [shower("14:00", "14:10", 5.0)]))
  expect day.stores() == -900
}

test "rain at dawn isn't taken for the foragers' return" {
  water = [move("04:00", "05:00", 900), move("05:00", "07:00", -900)]
  readings = weighed(water + [move("07:00", "09:00", -600), move("09:00", "19:00", 800)])
  day = day_of(yard_of([readings], showers: [shower("04:00", "05:00", 5.0)]))
  expect (day.totals.of(:departure) + 600).abs() <= 10
    and (day.totals.of(:arrival) - 800).abs() <= 10
}

test "a drizzle doesn't take the credit for an hour's nectar" {
  readings = weighed([move("14:00", "15:00", 600)])
  day = day_of(yard_of([readings], showers: [shower("14:00", "15:00", 0.2)]))
  expect day.totals.of(:rain) == 100 and day.stores() == 500
}

test "nothing that happens while the scale is silent is nectar" {
  readings = weighed([move("12:00", "13:00", 150)])
    .filter(reading => { not (at("11:00") < reading.at < at("14:00")) })
  day = day_of(yard_of([readings]))
  expect day.totals.of(:gap) == 150 and day.stores() == 0
}

// Whether the weight ever moves too quickly to be brisk, with a reading every minute.
fn is_ever_abrupt(readings: [RawReading]) -> Bool {
  for first, before in readings {
    for minutes, after in readings[first..].first_items(6) {
      if (after.grams - before.grams).abs() >= if minutes == 1 { 150 } else { 400 } { return true }
    }
  }

  false
}

type FlightMinute = Int where 10 * 60 <= it <= 17 * 60
type FlightGrams = Int where 300 <= it <= 900
type LeavingPace = Int where 50 <= it <= 190
type HomingPace = Int where 20 <= it <= 100

test "bees that rush out leave the stores alone, however quickly they come home" (
  start: FlightMinute,
  grams: FlightGrams,
  leaving: LeavingPace,
  homing: HomingPace,
  is_whole_yard: Bool,
) {
  var readings = weighed(fair_day)
  shift(edit readings, start, leaving, -grams)
  shift(edit readings, start + grams.ceil_div(leaving) + 3, homing, grams)
  records = yard_of(List.filled(if is_whole_yard { 3 } else { 1 }, readings))

  // As README.md says, a yard that leaves briskly and comes home abruptly seems to lose its bees.
  are_abrupt = records.scales[0].steps.map(step => {
    is_ever_abrupt(readings[step.stretch.first..=step.stretch.last])
  })

  expected = if is_whole_yard and are_abrupt == [false, true] { 1200 - grams } else { 1200 }

  // The day's flow is under 4 g a minute, and what it brings during a step goes with the step.
  // A minute's slow change isn't split between two labels. It's under 40 g, unless it's brisk.
  unsplit = if are_abrupt.get(1) == false { max(40, homing + 4) } else { 40 }
  sudden = hive_of(records).findings.filter(finding => finding.verdict is not :bees)
  minutes = sudden.sum(finding => finding.step.stretch.last - finding.step.stretch.first)
  expect expected - 4 * minutes - unsplit < day_of(records).stores() < expected + 40
}

type Minute = Int where 1 <= it < 1440
type BoxGrams = Int where 1000 <= it <= 40_000

test "a box, noted or not, moves the stores by no more than the bees do in that minute" (
  minute: Minute,
  grams: BoxGrams,
  is_removed: Bool,
  is_noted: Bool,
) {
  moment = at("00:00") + 1m * minute
  var readings = weighed(fair_day), written = List<Note>()
  for edit reading in readings[minute..] {
    reading.grams += if is_removed { -grams } else { grams }
  }

  if is_noted {
    written.push(Note { span: Span { start: moment, end: moment }, hive: "", kind: :box_added })
  }

  showers = [shower("13:00", "14:00", 0.4)]
  without = day_of(yard_of([weighed(fair_day)], showers: showers))
  expect (day_of(yard_of([readings], written, showers)).stores() - without.stores()).abs() <= 10
}

type WaterGrams = Int where 100 <= it <= 690
type WaterPace = Int where 5 <= it <= 190
type Disturbance = nothing | gust_up | gust_down | box_off

test "rain leaves the stores alone, however quickly it comes and goes" (
  grams: WaterGrams,
  soaking: WaterPace,
  running_off: WaterPace,
  disturbance: Disturbance,
  is_whole_yard: Bool,
) {
  meanwhile: List<Move> = match disturbance {
    :nothing => []
    :gust_up => [move("12:30", "12:35", 800), move("12:45", "12:50", -800)]
    :gust_down => [move("12:30", "12:35", -800), move("12:45", "12:50", 800)]
    :box_off => [move("12:30", "12:31", -9000)]
  }

  var readings = weighed(meanwhile + [move("19:00", "23:00", -900)])
  shift(edit readings, 10 * 60, soaking, grams)
  shift(edit readings, 16 * 60, running_off, -grams)
  curves = List.filled(if is_whole_yard { 3 } else { 1 }, readings)
  day = day_of(yard_of(curves, showers: [shower("10:00", "12:20", 5.0)]))
  expect (day.stores() + 900).abs() <= 5
}

type SoakingGrams = Int where 0 <= it <= 1400
type LoadGrams = Int where 300 <= it <= 3000
type DryHour = Int where 0 <= it <= 4 or 19 <= it <= 21

test "rain outside their hours doesn't move the foragers' departure or return" (
  hour: DryHour,
  water: SoakingGrams,
  load: LoadGrams,
) {
  var readings = weighed([move("07:00", "09:00", -600), move("09:00", "18:30", load)])
  shift(edit readings, hour * 60, 24, water)
  shift(edit readings, hour * 60 + 60, 24, -water)
  start = at("00:00") + 1h * hour
  showers = [rain.Shower { span: Span { start, end: start + 1h }, mm: 5.0 }]
  day = day_of(yard_of([readings], showers: showers))

  // Smoothing blurs a turning point by up to five minutes, of about 5 g each.
  expect (day.totals.of(:departure) + 600).abs() <= 30
    and (day.totals.of(:arrival) - load).abs() <= 30
}

test "an unnoted box that's caught half on in the rain doesn't add to the stores" {
  (first, second) = each((900, 900), (500, 500), (975, 25), (25, 975), (990, 10))
  drying = move("16:00", "22:00", -900)
  readings = weighed([move("14:00", "14:01", first), move("14:01", "14:02", second), drying])
  day = day_of(yard_of([readings], showers: [shower("14:00", "15:00", 5.0)]))

  // A change of under 25 g can't be told from the bees' own.
  expect day.stores() == -900 + if second < 25 { second } else { 0 }
}

test "an unnoted box that goes on in three parts in the rain doesn't add to the stores" {
  readings = weighed([move("14:00", "14:03", 1350), move("16:00", "22:00", -900)])
  expect day_of(yard_of([readings], showers: [shower("14:00", "15:00", 5.0)])).stores() == -900
}

// The limits of 700 g and 6 kg are on the step. That includes the foragers of those minutes, and
// may miss a last burst of under 200 g.
type SwarmGrams = Int where 1000 <= it <= 5600
type SwarmMinute = Int where 8 * 60 + 10 <= it < 19 * 60
type GramsPerMinute = Int where 35 <= it <= 1000
type BurstMinutes = Int where 1 <= it <= 12

test "a swarm is announced however it leaves, on a noisy scale and a working day" (
  grams: SwarmGrams,
  latest_start: SwarmMinute,
  pace: GramsPerMinute,
  minutes_between_bursts: BurstMinutes,
  seed: u32,
) {
  // It's gone by 19:00, since a step that starts later isn't in swarming hours.
  start = min(latest_start, 19 * 60 - grams.ceil_div(pace))
  var readings = noisy(weighed(fair_day), :up_to(5), seed)
  for minute, edit reading in readings {
    bursts = max(minute - start, 0).ceil_div(minutes_between_bursts)
    reading.grams -= min(bursts * minutes_between_bursts * pace, grams)
  }

  passes_for_foragers = start < 10 * 60 and not is_ever_abrupt(readings)
  expect passes_for_foragers or not hive_of(yard_of([readings])).unseen_swarms([]).is_empty()
}

test "the days add up to all that the scale measured, however wild, across a clock change" (
  moves: List<(u8, i16)>,
) {
  local = berlin()
  first_date = Date { year: 2026, month: 10, day: 24 }
  var latest = RawReading { at: timeline.at_hour(first_date, 22, local), grams: 0 }
  var readings: List<RawReading> = [latest]
  for (minutes, grams) in moves {
    latest = RawReading { at: latest.at + 1m * (Int(minutes) + 1), grams: latest.grams + grams }
    readings.push(latest)
  }

  hive = hive_of(Records { ..yard_of([readings]), local })
  days =
    first_date.through(timeline.date_of(latest.at, local)).filter_map(date => hive.day(date, local))
  expect days.sum(day => Cause.all.sum(cause => day.totals.of(cause))) == latest.grams
}

test "a change belongs to the day on which it ends, even after days of silence" {
  readings = [(-73h, 0), (-72h, 1), (1m, 11), (24h, 111), (24h + 1m, 1111)].map(
    ((offset, grams)) => RawReading { at: at("00:00") + offset, grams }
  )
  hive = hive_of(yard_of([readings]))
  dates = Date { ..thursday, day: 9 }.through(Date { ..thursday, day: 16 })
  expect dates.map(date => hive.day(date, utc())?.totals.measured_change)
    == [none, 1, none, none, none, 110, 1000, none]
}

test "a week runs from Monday to Sunday" {
  // The hive gains a gram every ten minutes, from the Sunday before until Friday begins.
  readings =
    List.filled_by(5 * 144 + 1, i => RawReading { at: at("00:00") - 96h + 10m * i, grams: i })
  week = hive_of(yard_of([readings])).week(thursday, utc())
  expect week.days.map(day => day.1) == [144, 144, 144, 144, none, none, none]
  expect week.stores() == 576
}
