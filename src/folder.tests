import sim
import system { FakeDisk }
import tasks
import ./disk { one_note, one_reading, opened }
import ./helpers { noted, utc }

with Fs, Disk, FileInfo, FileControl = FakeDisk.new()

test "a refresh finds new readings, hives and rain, and says whether there were any" {
  var snapshot = opened()
  expect not snapshot.refresh("yard") and snapshot.warnings().is_empty()

  io.append_lines("yard/hives/Ash.csv", "2026-05-14 09:31,41260\n")
  expect snapshot.refresh("yard") and snapshot.records().scales[0].readings.size == 2

  io.save("yard/hives/Bay.csv", "")
  expect snapshot.refresh("yard")
  expect snapshot.records().scales.map(each => each.name) == ["Ash", "Bay"]

  io.save("yard/rain.csv", "2026-05-14 09:30,2\n")
  expect snapshot.refresh("yard") and snapshot.records().showers.size == 1
}

test "damaged notes stop the program from starting, but one that's running keeps the old ones" {
  var snapshot = opened()
  io.save("yard/notes.csv", one_note.replace("11:30", "half past"))
  expect open("yard", utc()) fails notes.BadNotes { line: 2, .. }

  expect not snapshot.refresh("yard") and snapshot.records().notes.size == 1
  expect snapshot.warnings()
    == ["Using older notes: notes.csv, line 2: expected times such as 2026-05-14 09:30"]
}

test "a misspelled hive and a bad line each get a warning" {
  var snapshot = opened()
  io.save("yard/notes.csv", one_note.replace("Ash", "Asch"))
  io.append_lines("yard/hives/Ash.csv", "ERR\n")
  _ = snapshot.refresh("yard")
  expect snapshot.warnings()
    == ["notes.csv names Asch, which has no scale", "Ash.csv: skipped 1 bad line, from line 3"]
}

test "one log that can't be read doesn't stop the others" {
  var snapshot = opened()
  io.make_folders("yard/hives/Aaron.csv")
  _ = snapshot.refresh("yard")
  expect snapshot.records().scales.size == 1 and snapshot.warnings()[0].contains("Aaron.csv")
}

test "a folder with no hives is refused" {
  run_as_written()
  expect open("elsewhere", utc()) fails NoHives {}
}

test "the hives stay if all of their logs disappear" {
  var snapshot = opened()
  io.remove("yard/hives/Ash.csv")
  expect not snapshot.refresh("yard") and snapshot.warnings()[0].starts_with("Using older readings")
  expect snapshot.missing_logs == ["Ash"]
}

test "a log that's renamed is one hive, under its new name" {
  var snapshot = opened()
  io.append_lines("yard/hives/Ash.csv", "2026-05-14 09:31,41260\n")
  io.rename("yard/hives/Ash.csv", "yard/hives/Bay.csv")
  expect snapshot.refresh("yard") and snapshot.missing_logs.is_empty()
  expect snapshot.records().scales.map(own => own.name) == ["Bay"]
}

test "a log that's renamed is one hive, though its new lines show that it had ended in a wobble" {
  var snapshot = opened()
  io.append_lines("yard/hives/Ash.csv", "2026-05-14 09:31,41450\n")
  _ = snapshot.refresh("yard")
  io.append_lines("yard/hives/Ash.csv", "2026-05-14 09:32,41250\n2026-05-14 09:33,41250\n")
  io.rename("yard/hives/Ash.csv", "yard/hives/Bay.csv")
  expect snapshot.refresh("yard") and snapshot.missing_logs.is_empty()
  expect snapshot.records().scales.map(own => own.readings[1].grams) == [41_250]
}

test "a log that has gone isn't taken for a neighbor's with the same readings" {
  var snapshot = opened()
  io.save("yard/hives/Bay.csv", one_reading)
  _ = snapshot.refresh("yard")
  io.remove("yard/hives/Ash.csv")
  expect not snapshot.refresh("yard") and snapshot.missing_logs == ["Ash"]
}

test "the notes stay while the whole folder is away, and none is saved in its place" {
  var snapshot = opened()
  io.rename("yard", "away")
  io.make_folders("yard")  // as when a disk is unmounted
  _ = snapshot.refresh("yard")
  expect snapshot.records().notes == [noted(:inspection, "11:00", "11:30")]
  expect not try_to_add(noted(:feeding, "09:00", "09:05")) and not io.exists("yard/notes.csv")
}

fn try_to_change(change: notes.Change, edit failed: Attempt?) -> Bool {
  change_notes("yard", change, utc(), edit failed) catch _ { return false }
  true
}

fn try_to_add(note: Note) -> Bool {
  var failed: Attempt? = none
  try_to_change(:add(note), edit failed)
}

type Turn = unmount | mount | save | refresh

test "however the folder comes and goes, no note or rain is forgotten" (turns: [Turn; 8]) {
  var snapshot = opened(), saved: List<Note> = [noted(:inspection, "11:00", "11:30")]
  io.save("yard/rain.csv", "2026-05-14 09:30,2\n")
  _ = snapshot.refresh("yard")
  for i, turn in turns {
    is_mounted = not io.exists("away")
    match turn {
      :unmount => if is_mounted {
        io.rename("yard", "away")
        io.make_folders("yard")
      }
      :mount => if not is_mounted {
        io.remove_tree("yard")
        io.rename("away", "yard")
      }
      :save => {
        note = Note { ..noted(:remark, "10:00", "10:00"), text: "turn {i}" }
        expect try_to_add(note) == is_mounted
        if is_mounted { saved.push(note) }
        _ = snapshot.refresh("yard")
      }
      :refresh => {
        _ = snapshot.refresh("yard")
        expect snapshot.warnings().is_empty() == is_mounted
        expect snapshot.missing_logs.is_empty() == is_mounted
      }
    }

    expect snapshot.records().notes == saved and snapshot.records().showers.size == 1
  }
}

// They're in the order of their files' names.
const all_hives = ["Ash 2", "Ash", "Aster", "Bay"]

type HiveIndex = Int where 0 <= it < 4

test "however their logs come and go, the hives stay in order, as they were last read" (
  turns: [List<HiveIndex>; 6],
) {
  var snapshot = opened(), last_read: List<Int?> = [none, 41_250, none, none]
  for turn, present in turns {
    for i, name in all_hives {
      io.remove("yard/hives/{name}.csv")
      if not present.has(i) { continue }

      grams = 100 * turn + i
      io.save("yard/hives/{name}.csv", "2026-05-14 09:30,{grams}\n" + "\n".repeat(turn))
      last_read[i] = grams
    }

    _ = snapshot.refresh("yard")
    var expected = List<(Text, Int)>(), missing = List<Text>()
    for i, name in all_hives {
      expected.push((name, last_read[i] else continue))
      if not present.has(i) { missing.push(name) }
    }

    expect snapshot.missing_logs == missing
    expect snapshot.records().scales.map(own => (own.name, Int(own.readings[0].grams))) == expected
  }
}

test "notes and rain that are deleted from a folder that's still there are gone" {
  var snapshot = opened()
  io.save("yard/rain.csv", "2026-05-14 09:30,2\n")
  _ = snapshot.refresh("yard")
  io.remove("yard/notes.csv")
  io.remove("yard/rain.csv")
  expect snapshot.refresh("yard") and snapshot.warnings().is_empty()
  expect snapshot.records().notes.is_empty() and snapshot.records().showers.is_empty()
}

test "no saved note is lost to a second writer, a failing disk or a power cut" {
  Fs.files["yard/notes.csv"] = copy one_note.bytes
  (feeding, remark) = (noted(:feeding, "09:00", "09:05"), noted(:remark, "10:00", "10:00"))
  (is_fed, is_remarked) =
    simulate(() => tasks.all(() => try_to_add(feeding), () => try_to_add(remark)))
  Disk.restart(Sim.below(9))

  kept = read_notes("yard", utc())
  expect kept.has(noted(:inspection, "11:00", "11:30"))
  expect (kept.has(feeding) or not is_fed) and (kept.has(remark) or not is_remarked)
}

// Each of the two writers above gets only some of the faults, so this has one get them all.
test "whatever fails, a save leaves the old notes or the new, and the scale's log alone" {
  Fs.files["yard/hives/Ash.csv"] = copy one_reading.bytes
  Fs.files["yard/notes.csv"] = copy one_note.bytes
  (inspection, feeding) = (noted(:inspection, "11:00", "11:30"), noted(:feeding, "09:00", "09:05"))
  is_fed = simulate(() => try_to_add(feeding))
  Disk.restart(Sim.below(9))

  kept = read_notes("yard", utc())
  expect kept == [inspection, feeding] or (kept == [inspection] and not is_fed)
  expect Fs.files["yard/hives/Ash.csv"] == one_reading.bytes
}

test "a power cut at any point in a save loses no note, and the save can be made again" {
  _ = opened()
  (inspection, feeding) = (noted(:inspection, "11:00", "11:30"), noted(:feeding, "09:00", "09:05"))
  changes = each(0..=12)
  Fs.power_loss_after = changes
  var failed: Attempt? = none
  is_fed = try_to_change(:add(feeding), edit failed)
  if changes is 0 | 12 { expect is_fed == (changes == 12) }  // So no point was left out.
  Fs.power_loss_after = -1
  Disk.restart(each(0..9))

  kept = read_notes("yard", utc())
  expect kept == [inspection, feeding] or (kept == [inspection] and not is_fed)
  expect is_fed or try_to_change(:add(feeding), edit failed)
  expect read_notes("yard", utc()) == [inspection, feeding]
}

test "whatever fails, trying again adds or removes just one of the notes that are alike" {
  inspection = noted(:inspection, "11:00", "11:30")
  Fs.files["yard/notes.csv"] = notes.with_added(one_note, inspection, utc()).into_bytes()
  (change, left) = each((notes.Change.add(inspection), 3), (notes.Change.remove(inspection, 0), 1))
  var failed: Attempt? = none
  is_saved = simulate(() => try_to_change(change, edit failed))
  expect is_saved or try_to_change(change, edit failed)
  expect read_notes("yard", utc()) == List.filled(left, inspection)
}

test "a full disk refuses a note at once, and takes it when there's room" {
  _ = opened()
  (feeding, started) = (noted(:feeding, "09:00", "09:05"), Clock.monotonic())
  Disk.free_bytes = each(0, 40)
  var failed: Attempt? = none
  expect change_notes("yard", :add(feeding), utc(), edit failed) fails io.Error {
    reason: :full,
    ..,
  }

  expect Clock.monotonic() - started < 100ms and io.read_text("yard/notes.csv") == one_note

  Disk.free_bytes = 10_000
  expect try_to_change(:add(feeding), edit failed) and read_notes("yard", utc()).has(feeding)
}

// A long search flags runs like this one for their many waits. Those are the second writer trying
// the lock every few milliseconds, which it does whether or not the disk is full.
test "a writer gives up after five seconds on one that has stalled, and can try again" {
  Fs.files["yard/notes.csv"] = copy one_note.bytes
  written: List<Note> = [noted(:feeding, "09:00", "09:05"), noted(:remark, "10:00", "10:00")]
  started = Clock.monotonic()
  outcomes = simulate(replay: "lag(Fs.read, 2, 37500ms, 27s)", () => tasks.map_index(2, i => {
    (try_to_add(written[i]), (Clock.monotonic() - started).seconds())
  }))

  expect outcomes == [(true, 27), (false, 5)]

  expect try_to_add(written[1])
  expect read_notes("yard", utc()) == [noted(:inspection, "11:00", "11:30")] + written
}

test "a note reaches a hive whose file's name has a stray space" {
  var snapshot = opened()
  io.save("yard/hives/Bay .csv", one_reading)
  _ = snapshot.refresh("yard")
  name = snapshot.records().scales[1].name
  expect try_to_add(noted(:inspection, "09:00", "09:30", hive: name))
  expect read_notes("yard", utc())[1].is_about(name)
}
