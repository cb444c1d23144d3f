import system { FakeDisk }
import ./findings
import ./folder
import ./helpers { at, berlin }

with Fs, Disk, FileInfo, FileControl = FakeDisk.new()

test "each thing that happens in the sample is seen for what it is" {
  run_as_written()
  folder.create("yard", files(at("10:00"), berlin()))
  snapshot = folder.open("yard", berlin())
  expect snapshot.warnings().is_empty()

  records = snapshot.records()
  verdicts =
    records.scales.map(scale => findings.for_scale(scale.value, records).map(each => each.verdict))
  expect verdicts[0] == [:shared, :shared, :rain, :noted, :noted, :noted]
  expect verdicts[1] == [:shared, :shared, :rain, :swarm]
  expect verdicts[2] == [:shared, :shared, :noted, :rain, :passing, :passing]
}
