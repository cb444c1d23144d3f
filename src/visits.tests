import ./helpers { Move, at, hive_of, move, noted, thursday, weighed, yard_of }
import ./logs { RawReading }

fn visits_of(readings: List<RawReading>, written: [Note]) -> List<Visit> {
  records = yard_of([readings], written)
  to_hive(hive_of(records), records)
}

fn feed_and_honey(moves: [Move], written: [Note]) -> (Int, Int) {
  visits = visits_of(weighed(moves), written)
  (visits.sum(visit => visit.feed()), visits.sum(visit => visit.honey()))
}

test "honey is the weight lost, less the empty weight, and never under 0" {
  (text, honey) = each(("2 supers", 3000), ("box 1.2 kg", 1800), ("box 4 kg", 0))
  written = [noted(:harvest, "12:00", "12:10", text: text)]
  expect feed_and_honey([move("12:05", "12:06", -3000)], written) == (0, honey)
}

test "each harvest of a visit has its own empty weight" {
  written = [
    noted(:harvest, "12:20", "12:30", text: "box 4 kg"),
    noted(:harvest, "12:00", "12:10", hive: "", text: "box 3 kg"),
    noted(:harvest, "12:00", "12:10", hive: "Bay", text: "box 1 kg"),
  ]
  expect feed_and_honey([move("12:05", "12:06", -9000), move("12:38", "12:39", -8000)], written)
    == (0, 10_000)
}

test "feed is the weight gained, and is negative when an empty feeder comes off" {
  grams = each(2500, -500, 100)
  expect feed_and_honey([move("12:02", "12:03", grams)], [noted(:feeding, "12:00", "12:05")])
    == (grams, 0)
}

test "an inspection is part of the visit, which dates from the feeding" {
  moves = [
    move("11:02", "11:03", -3000),
    move("11:22", "11:23", 2500),
    move("11:28", "11:29", 3000),
  ]
  written = [noted(:inspection, "11:00", "11:30"), noted(:feeding, "11:20", "11:25")]
  [visit] = visits_of(weighed(moves), written) else panic("there's one visit")
  expect (visit.feed(), visit.at, visit.date) == (2500, at("11:20"), thursday)
}

test "a feeding and any other kind within 20 minutes make a mixed visit" {
  moves = [move("12:02", "12:03", 2000), move("12:27", "12:28", 8000)]
  kind = each(Kind.box_added, Kind.box_removed, Kind.harvest)
  (start, feed) = each(("12:25", 0), ("12:26", 2000))
  expect feed_and_honey(moves, [noted(:feeding, "12:00", "12:05"), noted(kind, start, "12:30")])
    == (feed, 0)
}

test "the 20 minutes run from the latest end, and a remark or a count bridges nothing" {
  (kind, feed) = each((Kind.inspection, 0), (Kind.remark, 2000), (Kind.food_count, 2000))
  written = [
    noted(kind, "11:00", "13:00", text: "5 kg"),
    noted(:feeding, "11:10", "11:15"),
    noted(:box_added, "13:20", "13:25"),
  ]
  expect feed_and_honey([move("11:12", "11:13", 2000)], written) == (feed, 0)
}

test "a step between two visits counts once, and isn't feed if it may be a box" {
  (first, second, feed) = each(
    (Kind.feeding, Kind.feeding, 8000),
    (Kind.inspection, Kind.feeding, 8000),
    (Kind.feeding, Kind.box_added, 0),
    (Kind.box_added, Kind.feeding, 0),
    (Kind.feeding, Kind.harvest, 0),
  )
  written = [noted(first, "12:00", "12:05"), noted(second, "12:26", "12:30")]
  visits = visits_of(weighed([move(each("12:15", "12:03"), each("12:16", "12:28"), 8000)]), written)
  expect visits.size == 2 and visits.sum(visit => visit.grams) == 8000
  expect visits.sum(visit => visit.feed()) == feed
}

test "a visit weighs nothing while the scale is silent" {
  readings = weighed([move("12:02", "12:03", 2000)])
    .filter(reading => not (at("11:50") < reading.at < at("12:30")))
  for log in [readings, [], readings[..100], readings[1000..]] {
    expect visits_of(log, [noted(:feeding, "12:00", "12:05")])[0].feed() == 0
  }
}
