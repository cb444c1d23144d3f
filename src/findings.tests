import ./helpers { Move, berlin, fair_day, move, noted, shower, span, weighed, yard_of }

const swarm = move("12:00", "12:10", -2000)

// The verdicts on the first hive's steps.
fn verdicts(records: Records) -> List<Verdict> {
  for_scale(records.scales[0].value, records).map(finding => finding.verdict)
}

fn alone(moves: [Move]) -> List<Verdict> { verdicts(yard_of([weighed(moves)])) }

test "a daytime drop is a swarm once it has lasted half an hour" {
  expect verdicts(yard_of([weighed([swarm], span("00:00", "12:39"))])) == [:watching]
  expect verdicts(yard_of([weighed([swarm], span("00:00", "12:40"))])) == [:swarm]
}

test "a swarm weighs from 700 g to 6 kg" {
  expect alone([move("12:00", "12:05", -699)]) == [:small_drop]
  expect alone([move("12:00", "12:05", each(-700, -6000))]) == [:swarm]
  expect alone([move("12:00", "12:05", -6001)]) == [:heavy_drop]
}

test "a swarm leaves from 08:00 until 19:00" {
  expect alone([move("07:59", "08:05", -2000), move("19:00", "19:05", -2000)])
    == [:night_drop, :night_drop]
  expect alone([move("08:00", "08:05", -2000), move("18:59", "19:05", -2000)]) == [:swarm, :swarm]
}

test "the hours are the yard's own" {
  records = yard_of([weighed([move("06:30", "06:35", -2000), move("17:30", "17:35", -2000)])])
  expect verdicts(Records { ..records, local: berlin() }) == [:swarm, :night_drop]
}

test "a brisk step is the bees' own from 04:00 until 22:00, by the yard's clock" {
  expect alone([move("03:59", "04:09", 600), move("22:00", "22:10", 600)]) == [:rise, :rise]
  expect alone([move("04:00", "04:10", 600), move("21:59", "22:09", 600)]) == [:bees, :bees]

  drops = [move("02:00", "02:20", -900), move("08:00", "08:20", -900), move("20:00", "20:20", -900)]
  expect verdicts(Records { ..yard_of([weighed(drops)]), local: berlin() })
    == [:bees, :swarm, :night_drop]
}

test "a brisk drop that can't be a swarm is the bees' own" {
  drop = each(
    move("07:00", "07:20", -900),
    move("12:00", "12:10", -699),
    move("12:00", "13:30", -6001),
    move("19:00", "19:20", -900),
  )
  expect alone([drop]) == [:bees]
}

test "a brisk drop is only watched from 10:00 on" {
  expect verdicts(yard_of([weighed([move("09:59", "10:19", -900)], span("00:00", "10:30"))]))
    == [:bees]
  expect verdicts(yard_of([weighed([move("10:00", "10:20", -900)], span("00:00", "10:30"))]))
    == [:watching]
}

test "a brisk step can still be handling or rain, or come and go" {
  moves = [move("09:00", "09:20", -900), move("11:00", "11:20", 900)]
  written = [noted(:inspection, "09:00", "09:20")]
  expect verdicts(yard_of([weighed(moves)], written, [shower("11:00", "11:20", 5.0)]))
    == [:noted, :rain]
  expect alone(moves) == [:passing, :passing]
}

test "a drop within ten minutes of noted handling is the keeper's" {
  note = each(
    noted(:inspection, "11:30", "11:50"),
    noted(:inspection, "12:05", "12:05", hive: ""),
    noted(:box_removed, "12:20", "12:30"),
    noted(:harvest, "12:20", "12:30"),
  )
  expect verdicts(yard_of([weighed([swarm])], [note])) == [:noted]
}

test "no other note hides a swarm" {
  note = each(
    noted(:inspection, "11:30", "11:49"),
    noted(:inspection, "12:21", "12:50"),
    noted(:inspection, "12:00", "12:10", hive: "Bay"),
    noted(:remark, "12:00", "12:10"),
    noted(:notice_seen, "12:00", "12:10"),
    noted(:food_count, "12:00", "12:10", text: "20 kg"),
  )
  expect verdicts(yard_of([weighed([swarm])], [note])) == [:swarm]
}

test "a drop that most of the neighbors share isn't a swarm" {
  (dropped, level) = (weighed([swarm]), weighed([]))
  expect verdicts(yard_of([dropped, dropped, dropped])) == [:shared]
  expect verdicts(yard_of([dropped, dropped, weighed([], span("00:00", "09:00"))])) == [:shared]
  expect verdicts(yard_of([dropped, dropped, level])) == [:swarm]
}

test "a neighbor's step doesn't count if it's unlike this one, or the keeper's" {
  unlike = weighed([move("12:00", "12:01", each(2000, -900, -4100))])
  expect verdicts(yard_of([weighed([swarm]), unlike])) == [:swarm]

  next_door = noted(:inspection, "12:00", "12:10", hive: "Bay")
  expect verdicts(yard_of([weighed([swarm]), weighed([swarm])], [next_door])) == [:swarm]
}

test "a neighbor's brisk step counts, except beside a drop that isn't brisk" {
  (own, theirs, expected) = each(
    (swarm, move("12:00", "12:30", -2000), Verdict.swarm),
    (move("12:00", "12:30", -2000), swarm, Verdict.bees),
    (move("12:00", "12:30", -2000), move("12:00", "12:30", -2000), Verdict.bees),
    (move("12:00", "12:10", 2000), move("12:00", "12:30", 2000), Verdict.shared),
    (move("23:00", "23:10", -2000), move("23:00", "23:30", -2000), Verdict.shared),
  )
  expect verdicts(yard_of([weighed([own]), weighed([theirs])])) == [expected]
}

test "rain explains a rise that it could have caused, and nothing else" {
  (change, mm, expected) = each(
    (move("12:00", "12:10", 600), 4.0, Verdict.rain),
    (move("12:00", "12:10", 600), 0.2, Verdict.bees),
    (move("12:00", "12:05", 600), 0.2, Verdict.rise),
    (move("12:00", "12:01", 1500), 20.0, Verdict.rise),
    (move("12:00", "12:01", 500), 20.0, Verdict.rise),
    (move("12:00", "12:01", 499), 20.0, Verdict.rise),
    (move("12:00", "12:02", 400), 20.0, Verdict.rise),
    (move("12:00", "12:02", 398), 20.0, Verdict.rain),
    (swarm, 20.0, Verdict.swarm),
  )
  expect verdicts(yard_of([weighed([change])], showers: [shower("12:00", "13:00", mm)]))
    == [expected]
}

test "weight that comes back isn't a swarm" {
  // A roof is put back, a cat leaves, and young bees drift home from their first flight.
  expect alone([move("12:00", "12:01", -2000), move("13:00", "13:01", 1950)])
    == [:passing, :passing]
  expect alone([move("12:00", "12:01", 4000), move("14:30", "14:31", -4000)])
    == [:passing, :passing]
  expect alone([move("12:00", "12:05", -800), move("12:10", "12:45", 800)]) == [:passing]
}

test "a swarm is found among other steps" {
  expect alone([move("10:00", "10:05", -2000), move("10:40", "10:45", 2000), swarm])
    == [:passing, :passing, :swarm]
  expect alone([swarm, move("12:39", "12:40", 9000), move("12:40", "12:41", -9000)])
    == [:swarm, :passing]

  with_box = weighed([swarm, move("12:30", "12:31", 2000)])
  expect verdicts(yard_of([with_box], [noted(:box_added, "12:30", "12:31")])) == [:swarm, :noted]
}

test "an unnoted box doesn't hide a swarm, unless it could be the swarm's weight coming back" {
  (box, expected) = each(
    (9000, [Verdict.swarm, :rise]),
    (2501, [Verdict.swarm, :rise]),
    (2500, [Verdict.passing, :passing]),
    (1001, [Verdict.passing, :rise]),
    (1000, [Verdict.swarm, :rise]),
  )
  expect alone([move("12:00", "12:08", -2000), move("12:20", "12:21", box)]) == expected
}

test "a heavy box doesn't make a swarm of weight that came back" {
  expect alone([
    move("12:00", "12:05", -800),
    move("12:10", "12:45", 800),
    move("12:20", "12:21", 9000),
  ]) == [:passing, :rise]
}

test "a shower, slow feeding or a strong flow after a swarm isn't the swarm coming back" {
  soaked = weighed([move("12:00", "12:10", -1500), move("12:14", "12:40", 900)])
  expect verdicts(yard_of([soaked], showers: [shower("12:10", "12:40", 5.0)])) == [:swarm]

  fed = weighed([move("12:00", "12:10", -1000), move("12:21", "12:40", 600)])
  expect verdicts(yard_of([fed], [noted(:feeding, "12:21", "12:40")])) == [:swarm]

  expect alone([move("10:00", "19:00", 7000), move("12:00", "12:04", -800)]) == [:swarm]
}

type DropGrams = Int where 800 <= it <= 2000
type FlowPerMinute = Int where 0 <= it <= 20
type Afterward = nothing | shower | feeding

test "whatever else a hive is gaining, a drop is a swarm unless its own weight comes back" (
  grams: DropGrams,
  flow: FlowPerMinute,
  afterward: Afterward,
  comes_back: Bool,
) {
  // Together, the gains stay too slow to be a step.
  spare = (39 - flow) * 19
  var moves: List<Move> = [move("10:00", "16:00", 360 * flow), move("12:00", "12:04", -grams)]
  if afterward is not :nothing { moves.push(move("12:15", "12:34", spare)) }
  if comes_back { moves.push(move("12:07", "12:10", grams * 3 / 4)) }

  written: List<Note> = if afterward is :feeding { [noted(:feeding, "12:21", "12:34")] } else { [] }
  showers: List<Shower> = if afterward is :shower { [shower("12:15", "12:34", 2.0)] } else { [] }
  expect verdicts(yard_of([weighed(moves)], written, showers)).has(:swarm) == not comes_back
}

test "a swarm that leaves slowly or in bursts is found" {
  moves: List<Move> = each(
    [move("12:00", "12:01", -600), move("12:06", "12:07", -600), move("12:12", "12:13", -600)],
    [move("12:00", "12:01", -350), move("12:07", "12:08", -350), move("12:14", "12:15", -210)],
    [move("12:00", "12:35", -1500)],
  )
  expect alone(moves) == [:swarm] and alone(fair_day + moves) == [:swarm]

  inspection = noted(:inspection, "12:10", "12:11")
  expect verdicts(yard_of([weighed(moves)], [inspection])) == [:noted]
}

// README.md lists these, so a change here needs one there.
test "where rule 4 stops" {
  expect alone([move("12:00", "13:00", -1500)]).is_empty()
  expect alone([move("09:30", "10:00", -2000)]) == [:bees]
  expect alone([move("12:00", "12:01", -600), move("12:17", "12:18", -600)])
    == [:small_drop, :small_drop]
  expect alone([swarm, move("12:13", "12:14", 9000)]) == [:rise]
  expect alone([swarm, move("12:14", "12:15", 9000)]) == [:swarm, :rise]
  expect alone([swarm, move("15:10", "15:11", 2000)]) == [:passing, :passing]
  expect alone([swarm, move("15:11", "15:12", 2000)]) == [:swarm, :rise]

  // A cat of the swarm's weight visits that evening.
  expect alone([
    move("18:00", "18:10", -2000),
    move("19:30", "19:31", 2200),
    move("20:00", "20:01", -2200),
  ]) == [:passing, :passing, :night_drop]

  // The only neighbor has its roof off for a while, with no note.
  opened = weighed([move("12:05", "12:06", -3000), move("12:20", "12:21", 3000)])
  expect verdicts(yard_of([weighed([swarm]), opened])) == [:shared]
}
