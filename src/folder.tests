import sim
import system { FakeDisk }
import tasks
import ./helpers { noted, utc }

with Fs, Disk, FileInfo, FileControl = FakeDisk.new()

const one_reading = "time,grams\n2026-05-14 09:30,41250\n"
const one_note = "from,to,hive,kind,text\n2026-05-14 11:00,2026-05-14 11:30,Aster,inspection,\n"

fn opened() -> Snapshot {
  run_as_written()
  io.make_folders("yard/hives")
  io.save("yard/hives/Aster.csv", one_reading)
  io.save("yard/hives/._Aster.csv", "")
  io.save("yard/hives/README", "")
  io.save("yard/notes.csv", one_note)
  open("yard", utc())
}

test "a refresh finds new readings, hives and rain, and says whether there were any" {
  var snapshot = opened()
  expect not snapshot.refresh("yard") and snapshot.warnings().is_empty()

  io.append_lines("yard/hives/Aster.csv", "2026-05-14 09:31,41260\n")
  expect snapshot.refresh("yard") and snapshot.records().scales[0].readings.size == 2

  io.save("yard/hives/Borage.csv", "")
  expect snapshot.refresh("yard")
  expect snapshot.records().scales.map(each => each.name) == ["Aster", "Borage"]

  io.save("yard/rain.csv", "2026-05-14 09:30,2\n")
  expect snapshot.refresh("yard") and snapshot.records().showers.size == 1
}

test "damaged notes stop the program from starting, but one that's running keeps the old ones" {
  var snapshot = opened()
  io.save("yard/notes.csv", one_note.replace("11:30", "half past"))
  expect open("yard", utc()) fails notes.BadNotes { line: 2, .. }

  expect not snapshot.refresh("yard") and snapshot.records().notes.size == 1
  expect snapshot.warnings()
    == ["Using older notes: notes.csv, line 2: expected times such as 2026-05-14 09:30"]
}

test "a misspelled hive and a bad line each get a warning" {
  var snapshot = opened()
  io.save("yard/notes.csv", one_note.replace("Aster", "Astor"))
  io.append_lines("yard/hives/Aster.csv", "ERR\n")
  _ = snapshot.refresh("yard")
  expect snapshot.warnings()
    == ["notes.csv names Astor, which has no scale", "Aster.csv: skipped 1 bad line, from line 3"]
}

test "one log that can't be read doesn't stop the others" {
  var snapshot = opened()
  io.make_folders("yard/hives/Aaron.csv")
  _ = snapshot.refresh("yard")
  expect snapshot.records().scales.size == 1 and snapshot.warnings()[0].contains("Aaron.csv")
}

test "a folder with no hives is refused" {
  run_as_written()
  expect open("elsewhere", utc()) fails NoHives {}
}

test "the hives stay if all of their logs disappear" {
  var snapshot = opened()
  io.remove("yard/hives/Aster.csv")
  expect not snapshot.refresh("yard") and snapshot.warnings()[0].starts_with("Using older readings")
}

fn try_to_add(note: Note) -> Bool {
  change_notes("yard", :add(note), utc()) catch _ { return false }
  true
}

test "no saved note is lost to a second writer, a failing disk or a power cut" {
  Fs.files["yard/notes.csv"] = copy one_note.bytes
  (feeding, remark) = (noted(:feeding, "09:00", "09:05"), noted(:remark, "10:00", "10:00"))
  (is_fed, is_remarked) =
    simulate(() => tasks.all(() => try_to_add(feeding), () => try_to_add(remark)))
  Disk.restart(Sim.below(9))

  kept = read_notes("yard", utc())
  expect kept.has(noted(:inspection, "11:00", "11:30"))
  expect (kept.has(feeding) or not is_fed) and (kept.has(remark) or not is_remarked)
}

test "a note reaches a hive whose file's name has a stray space" {
  var snapshot = opened()
  io.save("yard/hives/Borage .csv", one_reading)
  _ = snapshot.refresh("yard")
  name = snapshot.records().scales[1].name
  change_notes("yard", :add(noted(:inspection, "09:00", "09:30", hive: name)), utc())
  expect read_notes("yard", utc())[1].is_about(name)
}
