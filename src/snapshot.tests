import system { FakeDisk }
import ./disk { one_note, one_reading, opened, try_to_add }
import ./helpers { noted, utc }

with Fs, Disk, FileInfo, FileControl = FakeDisk.new()

test "a refresh finds new readings, hives and rain, and says whether there were any" {
  var snapshot = opened()
  expect not snapshot.refresh("yard") and snapshot.warnings().is_empty()

  io.append_lines("yard/hives/Ash.csv", "2026-05-14 09:31,41260\n")
  expect snapshot.refresh("yard") and snapshot.records().scales[0].readings.size == 2

  io.save("yard/hives/Bay.csv", "")
  expect snapshot.refresh("yard")
  expect snapshot.records().scales.map(each => each.name) == ["Ash", "Bay"]

  io.save("yard/rain.csv", "2026-05-14 09:30,2\n")
  expect snapshot.refresh("yard") and snapshot.records().showers.size == 1
}

test "damaged notes stop the program from starting, but one that's running keeps the old ones" {
  var snapshot = opened()
  io.save("yard/notes.csv", one_note.replace("11:30", "half past"))
  expect open("yard", utc()) fails notes.BadNotes { line: 2, .. }

  expect not snapshot.refresh("yard") and snapshot.records().notes.size == 1
  expect snapshot.warnings()
    == ["Using older notes: notes.csv, line 2: expected times such as 2026-05-14 09:30"]
}

test "a misspelled hive and a bad line each get a warning" {
  var snapshot = opened()
  io.save("yard/notes.csv", one_note.replace("Ash", "Asch"))
  io.append_lines("yard/hives/Ash.csv", "ERR\n")
  _ = snapshot.refresh("yard")
  expect snapshot.warnings()
    == ["notes.csv names Asch, which has no scale", "Ash.csv: skipped 1 bad line, from line 3"]
}

test "one log that can't be read doesn't stop the others" {
  var snapshot = opened()
  io.make_folders("yard/hives/Aaron.csv")
  _ = snapshot.refresh("yard")
  expect snapshot.records().scales.size == 1 and snapshot.warnings()[0].contains("Aaron.csv")
}

test "a folder with no hives is refused" {
  run_as_written()
  expect open("elsewhere", utc()) fails NoHives {}
}

test "the hives stay if all of their logs disappear" {
  var snapshot = opened()
  io.remove("yard/hives/Ash.csv")
  expect not snapshot.refresh("yard") and snapshot.warnings()[0].starts_with("Using older readings")
  expect snapshot.missing_logs == ["Ash"]
}

test "a log that's renamed is one hive, under its new name" {
  var snapshot = opened()
  io.append_lines("yard/hives/Ash.csv", "2026-05-14 09:31,41260\n")
  io.rename("yard/hives/Ash.csv", "yard/hives/Bay.csv")
  expect snapshot.refresh("yard") and snapshot.missing_logs.is_empty()
  expect snapshot.records().scales.map(own => own.name) == ["Bay"]
}

test "a log that's renamed is one hive, though its new lines show that it had ended in a wobble" {
  var snapshot = opened()
  io.append_lines("yard/hives/Ash.csv", "2026-05-14 09:31,41450\n")
  _ = snapshot.refresh("yard")
  io.append_lines("yard/hives/Ash.csv", "2026-05-14 09:32,41250\n2026-05-14 09:33,41250\n")
  io.rename("yard/hives/Ash.csv", "yard/hives/Bay.csv")
  expect snapshot.refresh("yard") and snapshot.missing_logs.is_empty()
  expect snapshot.records().scales.map(own => own.readings[1].steady) == [41_250]
}

test "a log that has gone isn't taken for a neighbor's with the same readings" {
  var snapshot = opened()
  io.save("yard/hives/Bay.csv", one_reading)
  _ = snapshot.refresh("yard")
  io.remove("yard/hives/Ash.csv")
  expect not snapshot.refresh("yard") and snapshot.missing_logs == ["Ash"]
}

test "the notes stay while the whole folder is away, and none is saved in its place" {
  var snapshot = opened()
  io.rename("yard", "away")
  io.make_folders("yard")  // as when a disk is unmounted
  _ = snapshot.refresh("yard")
  expect snapshot.records().notes == [noted(:inspection, "11:00", "11:30")]
  expect not try_to_add(noted(:feeding, "09:00", "09:05")) and not io.exists("yard/notes.csv")
}

type Turn = unmount | mount | save | refresh

test "however the folder comes and goes, no note or rain is forgotten" (turns: [Turn; 8]) {
  var snapshot = opened(), saved: List<Note> = [noted(:inspection, "11:00", "11:30")]
  io.save("yard/rain.csv", "2026-05-14 09:30,2\n")
  _ = snapshot.refresh("yard")
  for i, turn in turns {
    is_mounted = not io.exists("away")
    match turn {
      :unmount => if is_mounted {
        io.rename("yard", "away")
        io.make_folders("yard")
      }
      :mount => if not is_mounted {
        io.remove_tree("yard")
        io.rename("away", "yard")
      }
      :save => {
        note = Note { ..noted(:remark, "10:00", "10:00"), text: "turn {i}" }
        expect try_to_add(note) == is_mounted
        if is_mounted { saved.push(note) }
        _ = snapshot.refresh("yard")
      }
      :refresh => {
        _ = snapshot.refresh("yard")
        expect snapshot.warnings().is_empty() == is_mounted
        expect snapshot.missing_logs.is_empty() == is_mounted
      }
    }

    expect snapshot.records().notes == saved and snapshot.records().showers.size == 1
  }
}

// They're in the order of their files' names.
const all_hives = ["Ash 2", "Ash", "Aster", "Bay"]

type HiveIndex = Int where 0 <= it < 4

test "however their logs come and go, the hives stay in order, as they were last read" (
  turns: [List<HiveIndex>; 6],
) {
  var snapshot = opened(), last_read: List<Int?> = [none, 41_250, none, none]
  for turn, present in turns {
    for i, name in all_hives {
      io.remove("yard/hives/{name}.csv")
      if not present.has(i) { continue }

      grams = 100 * turn + i
      io.save("yard/hives/{name}.csv", "2026-05-14 09:30,{grams}\n" + "\n".repeat(turn))
      last_read[i] = grams
    }

    _ = snapshot.refresh("yard")
    var expected = List<(Text, Int)>(), missing = List<Text>()
    for i, name in all_hives {
      expected.push((name, last_read[i] else continue))
      if not present.has(i) { missing.push(name) }
    }

    expect snapshot.missing_logs == missing
    expect snapshot.records().scales.map(own => (own.name, Int(own.readings[0].steady))) == expected
  }
}

test "notes and rain that are deleted from a folder that's still there are gone" {
  var snapshot = opened()
  io.save("yard/rain.csv", "2026-05-14 09:30,2\n")
  _ = snapshot.refresh("yard")
  io.remove("yard/notes.csv")
  io.remove("yard/rain.csv")
  expect snapshot.refresh("yard") and snapshot.warnings().is_empty()
  expect snapshot.records().notes.is_empty() and snapshot.records().showers.is_empty()
}

test "a note reaches a hive whose file's name has a stray space" {
  var snapshot = opened()
  io.save("yard/hives/Bay .csv", one_reading)
  _ = snapshot.refresh("yard")
  name = snapshot.records().scales[1].name
  expect try_to_add(noted(:inspection, "09:00", "09:30", hive: name))
  expect notes_file.load("yard", utc())[1].is_about(name)
}
