import ./helpers { Slope, berlin, curve, fair_day, noted, shower, yard_of }

const swarm: Slope = ("12:00", "12:10", -2000)

// The verdicts on the first hive's steps.
fn verdicts(records: Records) -> List<Verdict> {
  for_scale(records.scales[0].value, records).map(finding => finding.verdict)
}

fn alone(slopes: [Slope]) -> List<Verdict> { verdicts(yard_of([curve(slopes)])) }

test "a daytime drop is a swarm once it has lasted half an hour" {
  expect verdicts(yard_of([curve([swarm], until: "12:39")])) == [:watching]
  expect verdicts(yard_of([curve([swarm], until: "12:40")])) == [:swarm]
}

test "a swarm weighs from 700 g to 6 kg" {
  expect alone([("12:00", "12:05", -699)]) == [:small_drop]
  expect alone([("12:00", "12:05", each(-700, -6000))]) == [:swarm]
  expect alone([("12:00", "12:05", -6001)]) == [:heavy_drop]
}

test "a swarm leaves from 08:00 until 19:00" {
  expect alone([("07:59", "08:05", -2000), ("19:00", "19:05", -2000)]) == [:night_drop, :night_drop]
  expect alone([("08:00", "08:05", -2000), ("18:59", "19:05", -2000)]) == [:swarm, :swarm]
}

test "the hours are the yard's own" {
  records = yard_of([curve([("06:30", "06:35", -2000), ("17:30", "17:35", -2000)])])
  expect verdicts(Records { ..records, local: berlin() }) == [:swarm, :night_drop]
}

test "a brisk step is the bees' own from 04:00 until 22:00, by the yard's clock" {
  expect alone([("03:59", "04:09", 600), ("22:00", "22:10", 600)]) == [:rise, :rise]
  expect alone([("04:00", "04:10", 600), ("21:59", "22:09", 600)]) == [:bees, :bees]

  drops = [("02:00", "02:20", -900), ("08:00", "08:20", -900), ("20:00", "20:20", -900)]
  expect verdicts(Records { ..yard_of([curve(drops)]), local: berlin() })
    == [:bees, :swarm, :night_drop]
}

test "a brisk drop that can't be a swarm is the bees' own" {
  drop: Slope = each(
    ("07:00", "07:20", -900),
    ("12:00", "12:10", -699),
    ("12:00", "13:30", -6001),
    ("19:00", "19:20", -900),
  )
  expect alone([drop]) == [:bees]
}

test "a brisk drop is only watched from 10:00 on" {
  expect verdicts(yard_of([curve([("09:59", "10:19", -900)], until: "10:30")])) == [:bees]
  expect verdicts(yard_of([curve([("10:00", "10:20", -900)], until: "10:30")])) == [:watching]
}

test "a brisk step can still be handling or rain, or come and go" {
  slopes: List<Slope> = [("09:00", "09:20", -900), ("11:00", "11:20", 900)]
  written = [noted(:inspection, "09:00", "09:20")]
  expect verdicts(yard_of([curve(slopes)], written, [shower("11:00", "11:20", 5.0)]))
    == [:noted, :rain]
  expect alone(slopes) == [:passing, :passing]
}

test "a drop within ten minutes of noted handling is the keeper's" {
  note = each(
    noted(:inspection, "11:30", "11:50"),
    noted(:inspection, "12:05", "12:05", hive: ""),
    noted(:box_removed, "12:20", "12:30"),
    noted(:harvest, "12:20", "12:30"),
  )
  expect verdicts(yard_of([curve([swarm])], [note])) == [:noted]
}

test "no other note hides a swarm" {
  note = each(
    noted(:inspection, "11:30", "11:49"),
    noted(:inspection, "12:21", "12:50"),
    noted(:inspection, "12:00", "12:10", hive: "Bay"),
    noted(:remark, "12:00", "12:10"),
    noted(:notice_seen, "12:00", "12:10"),
    noted(:food_count, "12:00", "12:10", text: "20 kg"),
  )
  expect verdicts(yard_of([curve([swarm])], [note])) == [:swarm]
}

test "a drop that most of the neighbors share isn't a swarm" {
  (dropped, level) = (curve([swarm]), curve([]))
  expect verdicts(yard_of([dropped, dropped, dropped])) == [:shared]
  expect verdicts(yard_of([dropped, dropped, curve([], until: "09:00")])) == [:shared]
  expect verdicts(yard_of([dropped, dropped, level])) == [:swarm]
}

test "a neighbor's step doesn't count if it's unlike this one, or the keeper's" {
  unlike = curve([("12:00", "12:01", each(2000, -900, -4100))])
  expect verdicts(yard_of([curve([swarm]), unlike])) == [:swarm]

  next_door = noted(:inspection, "12:00", "12:10", hive: "Bay")
  expect verdicts(yard_of([curve([swarm]), curve([swarm])], [next_door])) == [:swarm]
}

test "a neighbor's brisk step counts, except beside a drop that isn't brisk" {
  (own, theirs, expected) = each(
    (swarm, ("12:00", "12:30", -2000), Verdict.swarm),
    (("12:00", "12:30", -2000), swarm, Verdict.bees),
    (("12:00", "12:30", -2000), ("12:00", "12:30", -2000), Verdict.bees),
    (("12:00", "12:10", 2000), ("12:00", "12:30", 2000), Verdict.shared),
    (("23:00", "23:10", -2000), ("23:00", "23:30", -2000), Verdict.shared),
  )
  expect verdicts(yard_of([curve([own]), curve([theirs])])) == [expected]
}

test "rain explains a rise that it could have caused, and nothing else" {
  (slope, mm, expected) = each(
    (("12:00", "12:10", 600), 4.0, Verdict.rain),
    (("12:00", "12:10", 600), 0.2, Verdict.bees),
    (("12:00", "12:05", 600), 0.2, Verdict.rise),
    (("12:00", "12:01", 1500), 20.0, Verdict.rise),
    (("12:00", "12:01", 500), 20.0, Verdict.rise),
    (("12:00", "12:01", 499), 20.0, Verdict.rise),
    (("12:00", "12:02", 400), 20.0, Verdict.rise),
    (("12:00", "12:02", 398), 20.0, Verdict.rain),
    (swarm, 20.0, Verdict.swarm),
  )
  expect verdicts(yard_of([curve([slope])], showers: [shower("12:00", "13:00", mm)])) == [expected]
}

test "weight that comes back isn't a swarm" {
  // A roof is put back, a cat leaves, and young bees drift home from their first flight.
  expect alone([("12:00", "12:01", -2000), ("13:00", "13:01", 1950)]) == [:passing, :passing]
  expect alone([("12:00", "12:01", 4000), ("14:30", "14:31", -4000)]) == [:passing, :passing]
  expect alone([("12:00", "12:05", -800), ("12:10", "12:45", 800)]) == [:passing]
}

test "a swarm is found among other steps" {
  expect alone([("10:00", "10:05", -2000), ("10:40", "10:45", 2000), swarm])
    == [:passing, :passing, :swarm]
  expect alone([swarm, ("12:39", "12:40", 9000), ("12:40", "12:41", -9000)]) == [:swarm, :passing]

  with_box = curve([swarm, ("12:30", "12:31", 2000)])
  expect verdicts(yard_of([with_box], [noted(:box_added, "12:30", "12:31")])) == [:swarm, :noted]
}

test "an unnoted box doesn't hide a swarm, unless it could be the swarm's weight coming back" {
  (box, expected) = each(
    (9000, [Verdict.swarm, :rise]),
    (2501, [Verdict.swarm, :rise]),
    (2500, [Verdict.passing, :passing]),
    (1001, [Verdict.passing, :rise]),
    (1000, [Verdict.swarm, :rise]),
  )
  expect alone([("12:00", "12:08", -2000), ("12:20", "12:21", box)]) == expected
}

test "a heavy box doesn't make a swarm of weight that came back" {
  expect alone([("12:00", "12:05", -800), ("12:10", "12:45", 800), ("12:20", "12:21", 9000)])
    == [:passing, :rise]
}

test "a shower, slow feeding or a strong flow after a swarm isn't the swarm coming back" {
  soaked = curve([("12:00", "12:10", -1500), ("12:14", "12:40", 900)])
  expect verdicts(yard_of([soaked], showers: [shower("12:10", "12:40", 5.0)])) == [:swarm]

  fed = curve([("12:00", "12:10", -1000), ("12:21", "12:40", 600)])
  expect verdicts(yard_of([fed], [noted(:feeding, "12:21", "12:40")])) == [:swarm]

  expect alone([("10:00", "19:00", 7000), ("12:00", "12:04", -800)]) == [:swarm]
}

type DropGrams = Int where 800 <= it <= 2000
type FlowPerMinute = Int where 0 <= it <= 20
type Afterward = nothing | shower | feeding

test "whatever else a hive is gaining, a drop is a swarm unless its own weight comes back" (
  grams: DropGrams,
  flow: FlowPerMinute,
  afterward: Afterward,
  comes_back: Bool,
) {
  // Together, the gains stay too slow to be a step.
  spare = (39 - flow) * 19
  var slopes: List<Slope> = [("10:00", "16:00", 360 * flow), ("12:00", "12:04", -grams)]
  if afterward is not :nothing { slopes.push(("12:15", "12:34", spare)) }
  if comes_back { slopes.push(("12:07", "12:10", grams * 3 / 4)) }

  written: List<Note> = if afterward is :feeding { [noted(:feeding, "12:21", "12:34")] } else { [] }
  showers: List<Shower> = if afterward is :shower { [shower("12:15", "12:34", 2.0)] } else { [] }
  expect verdicts(yard_of([curve(slopes)], written, showers)).has(:swarm) == not comes_back
}

test "a swarm that leaves slowly or in bursts is found" {
  slopes: List<Slope> = each(
    [("12:00", "12:01", -600), ("12:06", "12:07", -600), ("12:12", "12:13", -600)],
    [("12:00", "12:01", -350), ("12:07", "12:08", -350), ("12:14", "12:15", -210)],
    [("12:00", "12:35", -1500)],
  )
  expect alone(slopes) == [:swarm] and alone(fair_day + slopes) == [:swarm]

  inspection = noted(:inspection, "12:10", "12:11")
  expect verdicts(yard_of([curve(slopes)], [inspection])) == [:noted]
}

// README.md lists these, so a change here needs one there.
test "where rule 4 stops" {
  expect alone([("12:00", "13:00", -1500)]).is_empty()
  expect alone([("09:30", "10:00", -2000)]) == [:bees]
  expect alone([("12:00", "12:01", -600), ("12:17", "12:18", -600)]) == [:small_drop, :small_drop]
  expect alone([swarm, ("12:13", "12:14", 9000)]) == [:rise]
  expect alone([swarm, ("12:14", "12:15", 9000)]) == [:swarm, :rise]
  expect alone([swarm, ("15:10", "15:11", 2000)]) == [:passing, :passing]
  expect alone([swarm, ("15:11", "15:12", 2000)]) == [:swarm, :rise]

  // A cat of the swarm's weight visits that evening.
  expect alone([("18:00", "18:10", -2000), ("19:30", "19:31", 2200), ("20:00", "20:01", -2200)])
    == [:passing, :passing, :night_drop]

  // The only neighbor has its roof off for a while, with no note.
  opened = curve([("12:05", "12:06", -3000), ("12:20", "12:21", 3000)])
  expect verdicts(yard_of([curve([swarm]), opened])) == [:shared]
}
