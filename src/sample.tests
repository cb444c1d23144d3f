import system { FakeDisk }
import ./app { App }
import ./findings
import ./food { Food }
import ./helpers { at, berlin, may, thursday }
import ./snapshot

with Fs, Disk, FileInfo, FileControl = FakeDisk.new()

test "each thing that happens in the sample is seen for what it is" {
  run_as_written()
  create("yard", at("10:00"), berlin())
  found = snapshot.open("yard", berlin())
  expect found.warnings().is_empty()

  records = found.records()
  verdicts =
    records.scales.map(scale => findings.for_scale(scale.value, records).map(each => each.verdict))
  expect verdicts[0] == [:shared, :shared, :rain, :noted, :noted, :noted, :noted]
  expect verdicts[1] == [:noted, :noted, :shared, :shared, :rain, :swarm]
  expect verdicts[2] == [:shared, :shared, :noted, :rain, :passing, :passing]
}

test "the sample has honey, feed, a hive to recount and one that's hungry" {
  run_as_written()
  create("yard", at("10:00"), berlin())
  app = App(snapshot.open("yard", berlin()).records(), at("10:00"))
  [aster, borage, clover] = app.accounts else panic("there are three hives")

  // The bees' own work in those minutes goes with the visit.
  expect (aster.season(thursday).honey - 9000).abs() <= 50
  expect (clover.season(thursday).feed - 2600).abs() <= 50
  expect food.on_day(aster.value, thursday) is some(Food { needs_recount: false, .. })
  expect [1, 4, 5, 7, 13].map(day => food.on_day(borage.value, may(day))?.needs_recount)
    == [none, false, true, false, true]
  expect food.on_day(clover.value, thursday) is some(Food { days_left: some(_), .. })
  expect app.hungry_hives() == ["Clover"]
}
