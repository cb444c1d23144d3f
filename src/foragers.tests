// Foragers in a hurry, from the readings to what the screen is given.
import ./app { App }
import ./findings { Records }
import ./helpers { Move, day_of, move, shift, span, weighed, whole_days, yard_of }
import ./verdict { Verdict }

const whole_thursday = whole_days(14, 14)

// `steps` are those that are listed, and `notices` has the grams of each.
data Answer { stores: Int, steps: List<(Verdict, Int)> = [], notices: List<Int> = [] }

fn answers_in(yard: Records) -> List<Answer> {
  var shown = App(yard, whole_thursday.end), found = List<Answer>()
  for index in 0..shown.hives.size {
    shown.select_hive(index)
    steps = shown.events().filter_map(event => match event {
      :step(finding) => some((finding.verdict, finding.step.grams))
      :note(_) => none
    })

    notices = shown.notices().filter(notice => notice.hive_index == index)
    found.push(Answer {
      stores: (shown.day() else panic("there are readings on that day")).stores(),
      steps,
      notices: notices.map(notice => notice.step.grams),
    })
  }

  found
}

fn alone(moves: [Move]) -> Answer { answers_in(yard_of([weighed(moves, whole_thursday)]))[0] }

fn swarm_of(grams: Int, stores: Int) -> Answer {
  Answer { stores, steps: [(:swarm, grams)], notices: [grams] }
}

const loaded_return = move("11:00", "18:00", 2100)
const strong_colony: List<Move> = [move("09:00", "09:40", -1200), loaded_return]

test "a strong colony's foragers are a departure, alone or beside another" {
  hives = each(1, 2)
  yard = yard_of(List.filled(hives, weighed(strong_colony, whole_thursday)))
  expect answers_in(yard) == List.filled(hives, Answer { stores: 900 })

  totals = day_of(yard, each(0..hives)).totals
  expect (totals.of(:departure), totals.of(:arrival)) == (-1200, 2100)
}

test "foragers that rush home are part of the return, alone or beside others" {
  hives = each(1, 2)
  readings = weighed(
    [move("07:00", "10:00", -900), move("11:00", "13:00", 600), move("15:00", "15:15", 900)],
    whole_thursday,
  )
  yard = yard_of(List.filled(hives, readings))
  expect answers_in(yard) == List.filled(hives, Answer { stores: 600 })
  expect day_of(yard, each(0..hives)).totals.of(:arrival) == 1500
}

test "a brisk drop can be a swarm from 10:00 on" {
  expect alone([move("09:59", "10:39", -1200), loaded_return]) == Answer { stores: 900 }
  expect alone([move("10:00", "10:40", -1200), loaded_return]) == swarm_of(-1200, stores: 2100)
}

test "400 g in five minutes is too quick for foragers" {
  expect alone([move("09:00", "09:20", -1580), loaded_return]) == Answer { stores: 520 }
  expect alone([move("09:00", "09:20", -1600), loaded_return]) == swarm_of(-1600, stores: 2100)
}

test "one hive's foragers don't explain away a swarm next door" {
  yard = yard_of([
    weighed([move("09:20", "09:28", -1600)], whole_thursday),
    weighed(strong_colony, whole_thursday),
  ])
  expect answers_in(yard) == [swarm_of(-1600, stores: 0), Answer { stores: 900 }]
}

// One goes in every third minute from 12:00.
fn ten_frames(grams: Int) -> Answer {
  var readings = weighed([], whole_thursday)
  for minute, edit reading in readings {
    reading.grams += grams * (minute - 12 * 60).ceil_div(3).clamp(0, 10)
  }

  answers_in(yard_of([readings]))[0]
}

test "frames of 150 g aren't foragers, though lighter ones pass for them" {
  expect ten_frames(149) == Answer { stores: 1490 }
  expect ten_frames(150) == Answer { stores: 0, steps: [(:rise, 1500)] }
}

test "a rise at night isn't foragers" {
  expect answers_in(yard_of(List.filled(2, weighed([move("23:00", "23:15", 900)], whole_thursday))))
    == List.filled(2, Answer { stores: 0, steps: [(:shared, 900)] })
}

test "a swarm that comes home briskly came and went" {
  expect alone([move("12:00", "12:08", -2000), move("13:00", "13:40", 2000)])
    == Answer { stores: 0, steps: [(:passing, -2000), (:passing, 2000)] }
}

type LeavingMinute = Int where 4 * 60 <= it < 10 * 60
type HomingMinute = Int where 15 * 60 <= it < 22 * 60
type FlightGrams = Int where 200 <= it <= 2000
type FlightPace = Int where 20 <= it < 80
type HiveCount = Int where 1 <= it <= 3

// The two flights are over three hours apart, so they never pass for weight that came and went.
test "a day of foraging gains what the scale gained, at any pace up to brisk" (
  leaving: (LeavingMinute, FlightPace, FlightGrams),
  homing: (HomingMinute, FlightPace, FlightGrams),
  hives: HiveCount,
) {
  var readings = weighed([], whole_thursday)
  shift(edit readings, leaving.0, leaving.1, -leaving.2)
  shift(edit readings, homing.0, homing.1, homing.2)
  expect answers_in(yard_of(List.filled(hives, readings)))
    == List.filled(hives, Answer { stores: homing.2 - leaving.2 })
}

type DryingGrams = Int where 0 <= it <= 200
type DewGrams = Int where 0 <= it <= 1000
type OutingMinute = Int where 7 * 60 <= it <= 12 * 60 + 30
type OutingGrams = Int where 300 <= it <= 1500
type HomeGrams = Int where it == 0 or 50 <= it <= 1800

test "whatever the hive gained or lost at dawn, its foragers are out until they come home" (
  drying: DryingGrams,
  dew: DewGrams,
  leaving: (OutingMinute, OutingGrams),
  home: HomeGrams,
) {
  until = each("18:00", "23:59")
  dawn = [move("03:30", "04:30", -drying), move("04:45", "06:45", dew)]
  var readings = weighed(dawn + [move("15:30", "17:30", home)], span("00:00", until))
  shift(edit readings, leaving.0, 10, -leaving.1)

  day = day_of(yard_of([readings]))
  out = if until == "18:00" { max(leaving.1 - home, 0) } else { 0 }
  expect (day.totals.of(:departure), day.totals.of(:arrival)) == (-leaving.1, home)
  expect day.foragers_out == out and day.stores() == dew - drying + home - leaving.1 + out
}
