// Scales that wobble, from the readings to what the screen is given.
import random
import time
import ./app { App }
import ./food { Food }
import ./helpers {
  Move, at, counted, figures, may, move, nightly, noisy, noted, shake, utc, weighed, whole_days,
  yard_of,
}
import ./logs { RawReading }
import ./notes { Note }
import ./timeline { Span }

fn app_of(readings: List<RawReading>, written: [Note]) -> App {
  App(yard_of([readings], written), at("12:00", day: 62))
}

fn stores(app: App) -> Int { app.sheet(app.shown_date()).total().stores }

fn has_notice(app: App) -> Bool {
  not app.notices().is_empty() or not app.hungry_hives().is_empty()
}

test "twelve wobbles in a morning leave a level hive's stores and food alone" {
  offsets = each([-100, 100], [100, -100])
  var readings = weighed([], whole_days(11, 13))
  for hour in 0..12 {
    shake(edit readings, at("00:30", day: 12) + 1h * hour, offsets)
  }

  app = app_of(readings, [counted("5.5 kg", "09:00", day: 11)])
  expect figures(app.sheet(app.shown_date()).total()) == [0, 0, 0, 0, 0] and not has_notice(app)
  expect app.food() == Food { grams: 5500, needs_recount: false, days_left: none }
}

test "a month of noise doesn't drain a level hive" {
  readings = noisy(weighed([], whole_days(11, 40)), :normal(50.0), each(0..5))
  app = app_of(readings, [counted("12 kg", "09:00", day: 11)])
  expect stores(app).abs() <= 1000 and not has_notice(app)
}

test "nectar, a swarm and a box are told apart in that noise" {
  flow = [11, 12, 13].map(day => move("12:00", "17:00", 1000, day))
  moves = flow + [move("12:00", "12:08", -2000, day: 12), move("15:00", "15:01", 8000, day: 13)]
  readings = noisy(weighed(moves, whole_days(11, 13)), :normal(50.0), each(0..20))
  app = app_of(readings, [counted("5.5 kg", "09:00", day: 11)])
  expect app.notices().map(notice => time.date(notice.step.span.start)) == [may(12)]
  expect (stores(app) - 3000).abs() <= 500
}

// In two days the bees fly, a box goes on unnoted, there's a feeding and a harvest, and a swarm
// leaves. The hive is level at midnight, and as each note starts and ends.
fn busy_days() -> (List<RawReading>, List<Note>) {
  flights =
    [11, 12].flat_map(day => [move("07:00", "09:00", -900, day), move("11:00", "17:00", 1800, day)])
  steps = [
    move("14:00", "14:01", 8000, day: 11),
    move("18:15", "18:16", 2000, day: 11),
    move("10:15", "10:16", -9000, day: 12),
    move("13:00", "13:04", -800, day: 12),
  ]
  written = [
    counted("9 kg", "06:00", day: 11),
    noted(:feeding, "18:00", "18:30", day: 11),
    noted(:harvest, "10:00", "10:30", day: 12, text: "box 4 kg"),
  ]
  (weighed(nightly(200, 11, 12) + flights + steps, whole_days(11, 12)), written)
}

// Up to two readings are too high and up to two too low, by enough to make a step.
fn drawn_wobble(edit rng: random.Rng) -> List<Int> {
  (out, way) = (rng.between(110, 330), 2 * rng.below(2) - 1)
  back = -rng.between(max(220 - out, 0), 330)
  shapes: List<List<Int>> = [
    [out, back],
    [out, out, back],
    [out, out, back, back],
    [out, back, out, back],
  ]
  shapes[rng.below(shapes.size)].map(offset => offset * way)
}

fn swarms(app: App) -> List<Int> { app.notices().map(notice => notice.step.grams) }

// This asks nothing about how a wobble is found.
test "however many wobbles there are, the table and the notices are those of a calm day" (
  seed: u64,
) {
  (calm_readings, written) = busy_days()
  calm = app_of(calm_readings, written)
  var rng = random.new(seed), readings = copy calm_readings
  var start = at("00:10", day: 11) + 1m * rng.below(60)
  longest_lull = rng.between(10, 120)
  while start < at("23:45", day: 12) {
    // README.md says that a wobble this close to a real step is part of it.
    reach = Span { start: start - 5m, end: start + 8m }
    if calm.hive().scale.steps_touching(reach).is_empty() {
      shake(edit readings, start, drawn_wobble(edit rng))
    }

    start += 1m * rng.between(10, longest_lull)
  }

  windy = app_of(readings, written)
  expect swarms(windy) == swarms(calm) and windy.hungry_hives() == calm.hungry_hives()
  for day in [11, 12] {
    (found, expected) = (windy.sheet(may(day)).rows[0], calm.sheet(may(day)).rows[0])
    expect found.food == expected.food
    expect figures(found.season)[..3] == figures(expected.season)[..3]

    // A day may end in a wobble, and the measured change is still what the scale read.
    expect found.season.measured_change == readings[(day - 10) * 1440].grams - readings[0].grams
  }
}

// One day's stores, with those offsets from 08:20 on.
fn stores_with(moves: [Move], offsets: [Int]) -> Int {
  var readings = weighed(moves, whole_days(14, 14))
  shake(edit readings, at("08:20"), offsets)
  stores(app_of(readings, []))
}

fn repeated(offsets: [Int], minutes: Size) -> List<Int> {
  List.filled_by(minutes, i => offsets[i % offsets.size])
}

test "a whole day of wind leaves that day's nectar" {
  gust: List<Int> = each([100, -100], [0, 0, 0, 250], [100, 100, 100, -100, -100, -100])
  expect stores_with([move("12:00", "17:00", 1000)], repeated(gust, 720)) == 1000
}

test "a wobble doesn't make a swarm of a strong colony's foragers" {
  offsets = List.filled(each(0..50), 0) + each([100, -100], [-100, 100])
  expect stores_with([move("08:25", "09:05", -1200), move("11:00", "18:00", 2100)], offsets) == 900
}

test "a day that ends in a wobble has the rest of what was measured as unexplained" {
  var readings = weighed([], whole_days(11, 12))
  shake(edit readings, at("00:00", day: 12), [-100, 100])
  own = app_of(readings, []).hive()
  days = [11, 12].filter_map(day => own.day(may(day), utc()))
  expect days.map(day => (day.totals.measured_change, day.totals.of(:unexplained), day.stores()))
    == [(-100, -100, 0), (100, 100, 0)]
}

type BoxGrams = Int where 200 <= it <= 9000
type Minute = Int where 0 <= it <= 20

test "a jump that lasts isn't nectar, wherever it falls among wobbles" (
  grams: BoxGrams,
  is_removed: Bool,
  minute: Minute,
) {
  start = at("12:00") + 1m * minute
  box = Move {
    span: Span { start, end: start + 1m },
    grams: if is_removed { -grams } else { grams },
  }

  offsets = repeated([-100, 100] + List.filled(18, 0), 600)

  // A light box makes no jump if it comes off just as the wobble swings up.
  is_hidden = minute % 20 == 0 and is_removed and grams < 400
  expect is_hidden or stores_with([box], offsets) == 0
}

test "a jump of 200 g isn't nectar while the foragers move the other way" {
  expect stores_with([move("08:00", "09:00", -1200), move("08:30", "08:31", 220)], []) == -1180
}

test "a box that's quickly swapped for one much like it isn't a wobble" {
  expect stores_with([move("12:00", "12:01", -8000), move("12:01", "12:02", 8100)], []) == 0
}

// README.md lists these, so a change here needs one there.
test "where telling wobbles from steps stops" {
  expect stores_with([move("12:00", "12:01", -500), move("12:01", "12:02", 649)], []) == 149
  expect stores_with([move("12:00", "12:01", -500), move("12:01", "12:02", 650)], []) == 0
  expect stores_with([move("12:00", "17:00", 1000)], repeated([150, -150], 720)).abs() < 50
  expect stores_with([move("08:10", "08:30", -1200)], [100, -100]) == 0
}
