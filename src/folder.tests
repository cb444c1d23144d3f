import file_details
import sim
import system { FakeDisk }
import tasks
import ./helpers { noted, utc }

with Fs, Disk, FileInfo, FileControl = FakeDisk.new()

const one_reading = "time,grams\n2026-05-14 09:30,41250\n"
const one_note = "from,to,hive,kind,text\n2026-05-14 11:00,2026-05-14 11:30,Ash,inspection,\n"

fn opened() -> Snapshot {
  run_as_written()
  io.make_folders("yard/hives")
  io.save("yard/hives/Ash.csv", one_reading)
  io.save("yard/hives/._Ash.csv", "")
  io.save("yard/hives/README", "")
  io.save("yard/notes.csv", one_note)
  open("yard", utc())
}

test "a refresh finds new readings, hives and rain, and says whether there were any" {
  var snapshot = opened()
  expect not snapshot.refresh("yard") and snapshot.warnings().is_empty()

  io.append_lines("yard/hives/Ash.csv", "2026-05-14 09:31,41260\n")
  expect snapshot.refresh("yard") and snapshot.records().scales[0].readings.size == 2

  io.save("yard/hives/Bay.csv", "")
  expect snapshot.refresh("yard")
  expect snapshot.records().scales.map(each => each.name) == ["Ash", "Bay"]

  io.save("yard/rain.csv", "2026-05-14 09:30,2\n")
  expect snapshot.refresh("yard") and snapshot.records().showers.size == 1
}

test "damaged notes stop the program from starting, but one that's running keeps the old ones" {
  var snapshot = opened()
  io.save("yard/notes.csv", one_note.replace("11:30", "half past"))
  expect open("yard", utc()) fails notes.BadNotes { line: 2, .. }

  expect not snapshot.refresh("yard") and snapshot.records().notes.size == 1
  expect snapshot.warnings()
    == ["Using older notes: notes.csv, line 2: expected times such as 2026-05-14 09:30"]
}

test "a misspelled hive and a bad line each get a warning" {
  var snapshot = opened()
  io.save("yard/notes.csv", one_note.replace("Ash", "Asch"))
  io.append_lines("yard/hives/Ash.csv", "ERR\n")
  _ = snapshot.refresh("yard")
  expect snapshot.warnings()
    == ["notes.csv names Asch, which has no scale", "Ash.csv: skipped 1 bad line, from line 3"]
}

test "one log that can't be read doesn't stop the others" {
  var snapshot = opened()
  io.make_folders("yard/hives/Aaron.csv")
  _ = snapshot.refresh("yard")
  expect snapshot.records().scales.size == 1 and snapshot.warnings()[0].contains("Aaron.csv")
}

test "a folder with no hives is refused" {
  run_as_written()
  expect open("elsewhere", utc()) fails NoHives {}
}

test "the hives stay if all of their logs disappear" {
  var snapshot = opened()
  io.remove("yard/hives/Ash.csv")
  expect not snapshot.refresh("yard") and snapshot.warnings()[0].starts_with("Using older readings")
  expect snapshot.missing_logs == ["Ash"]
}

test "a log that's renamed is one hive, under its new name" {
  var snapshot = opened()
  io.append_lines("yard/hives/Ash.csv", "2026-05-14 09:31,41260\n")
  io.rename("yard/hives/Ash.csv", "yard/hives/Bay.csv")
  expect snapshot.refresh("yard") and snapshot.missing_logs.is_empty()
  expect snapshot.records().scales.map(own => own.name) == ["Bay"]
}

test "a log that's renamed is one hive, though its new lines show that it had ended in a wobble" {
  var snapshot = opened()
  io.append_lines("yard/hives/Ash.csv", "2026-05-14 09:31,41450\n")
  _ = snapshot.refresh("yard")
  io.append_lines("yard/hives/Ash.csv", "2026-05-14 09:32,41250\n2026-05-14 09:33,41250\n")
  io.rename("yard/hives/Ash.csv", "yard/hives/Bay.csv")
  expect snapshot.refresh("yard") and snapshot.missing_logs.is_empty()
  expect snapshot.records().scales.map(own => own.readings[1].grams) == [41_250]
}

test "a log that has gone isn't taken for a neighbor's with the same readings" {
  var snapshot = opened()
  io.save("yard/hives/Bay.csv", one_reading)
  _ = snapshot.refresh("yard")
  io.remove("yard/hives/Ash.csv")
  expect not snapshot.refresh("yard") and snapshot.missing_logs == ["Ash"]
}

test "the notes stay while the whole folder is away, and none is saved in its place" {
  var snapshot = opened()
  io.rename("yard", "away")
  io.make_folders("yard")  // as when a disk is unmounted
  _ = snapshot.refresh("yard")
  expect snapshot.records().notes == [noted(:inspection, "11:00", "11:30")]
  expect not try_to_add(noted(:feeding, "09:00", "09:05")) and not io.exists("yard/notes.csv")
}

fn try_to_change(change: notes.Change, edit failed: Attempt?) -> Bool {
  change_notes("yard", change, utc(), edit failed) catch _ { return false }
  true
}

fn try_to_add(note: Note) -> Bool {
  var failed: Attempt? = none
  try_to_change(:add(note), edit failed)
}

type Turn = unmount | mount | save | refresh

test "however the folder comes and goes, no note or rain is forgotten" (turns: [Turn; 8]) {
  var snapshot = opened(), saved: List<Note> = [noted(:inspection, "11:00", "11:30")]
  io.save("yard/rain.csv", "2026-05-14 09:30,2\n")
  _ = snapshot.refresh("yard")
  for i, turn in turns {
    is_mounted = not io.exists("away")
    match turn {
      :unmount => if is_mounted {
        io.rename("yard", "away")
        io.make_folders("yard")
      }
      :mount => if not is_mounted {
        io.remove_tree("yard")
        io.rename("away", "yard")
      }
      :save => {
        note = Note { ..noted(:remark, "10:00", "10:00"), text: "turn {i}" }
        expect try_to_add(note) == is_mounted
        if is_mounted { saved.push(note) }
        _ = snapshot.refresh("yard")
      }
      :refresh => {
        _ = snapshot.refresh("yard")
        expect snapshot.warnings().is_empty() == is_mounted
        expect snapshot.missing_logs.is_empty() == is_mounted
      }
    }

    expect snapshot.records().notes == saved and snapshot.records().showers.size == 1
  }
}

// They're in the order of their files' names.
const all_hives = ["Ash 2", "Ash", "Aster", "Bay"]

type HiveIndex = Int where 0 <= it < 4

test "however their logs come and go, the hives stay in order, as they were last read" (
  turns: [List<HiveIndex>; 6],
) {
  var snapshot = opened(), last_read: List<Int?> = [none, 41_250, none, none]
  for turn, present in turns {
    for i, name in all_hives {
      io.remove("yard/hives/{name}.csv")
      if not present.has(i) { continue }

      grams = 100 * turn + i
      io.save("yard/hives/{name}.csv", "2026-05-14 09:30,{grams}\n" + "\n".repeat(turn))
      last_read[i] = grams
    }

    _ = snapshot.refresh("yard")
    var expected = List<(Text, Int)>(), missing = List<Text>()
    for i, name in all_hives {
      expected.push((name, last_read[i] else continue))
      if not present.has(i) { missing.push(name) }
    }

    expect snapshot.missing_logs == missing
    expect snapshot.records().scales.map(own => (own.name, Int(own.readings[0].grams))) == expected
  }
}

test "notes and rain that are deleted from a folder that's still there are gone" {
  var snapshot = opened()
  io.save("yard/rain.csv", "2026-05-14 09:30,2\n")
  _ = snapshot.refresh("yard")
  io.remove("yard/notes.csv")
  io.remove("yard/rain.csv")
  expect snapshot.refresh("yard") and snapshot.warnings().is_empty()
  expect snapshot.records().notes.is_empty() and snapshot.records().showers.is_empty()
}

test "no saved note is lost to a second writer, a failing disk or a power cut" {
  Fs.files["yard/notes.csv"] = copy one_note.bytes
  (feeding, remark) = (noted(:feeding, "09:00", "09:05"), noted(:remark, "10:00", "10:00"))
  (is_fed, is_remarked) =
    simulate(() => tasks.all(() => try_to_add(feeding), () => try_to_add(remark)))
  Disk.restart(Sim.below(9))

  kept = read_notes("yard", utc())
  expect kept.has(noted(:inspection, "11:00", "11:30"))
  expect (kept.has(feeding) or not is_fed) and (kept.has(remark) or not is_remarked)
}

// Each of the two writers above gets only some of the faults, so this has one get them all.
test "whatever fails, a save leaves the old notes or the new, and the scale's log alone" {
  Fs.files["yard/hives/Ash.csv"] = copy one_reading.bytes
  Fs.files["yard/notes.csv"] = copy one_note.bytes
  (inspection, feeding) = (noted(:inspection, "11:00", "11:30"), noted(:feeding, "09:00", "09:05"))
  is_fed = simulate(() => try_to_add(feeding))
  Disk.restart(Sim.below(9))

  kept = read_notes("yard", utc())
  expect kept == [inspection, feeding] or (kept == [inspection] and not is_fed)
  expect Fs.files["yard/hives/Ash.csv"] == one_reading.bytes
}

test "a power cut at any point in a save loses no note, and the save can be made again" {
  _ = opened()
  (inspection, feeding) = (noted(:inspection, "11:00", "11:30"), noted(:feeding, "09:00", "09:05"))
  changes = each(0..=12)
  Fs.power_loss_after = changes
  var failed: Attempt? = none
  is_fed = try_to_change(:add(feeding), edit failed)
  if changes is 0 | 12 { expect is_fed == (changes == 12) }  // So no point was left out.
  Fs.power_loss_after = -1
  Disk.restart(each(0..9))

  kept = read_notes("yard", utc())
  expect kept == [inspection, feeding] or (kept == [inspection] and not is_fed)
  expect is_fed or try_to_change(:add(feeding), edit failed)
  expect read_notes("yard", utc()) == [inspection, feeding]
}

test "whatever fails, trying again adds or removes just one of the notes that are alike" {
  inspection = noted(:inspection, "11:00", "11:30")
  Fs.files["yard/notes.csv"] = notes.with_added(one_note, inspection, utc()).into_bytes()
  (change, left) = each((notes.Change.add(inspection), 3), (notes.Change.remove(inspection, 0), 1))
  var failed: Attempt? = none
  is_saved = simulate(() => try_to_change(change, edit failed))
  expect is_saved or try_to_change(change, edit failed)
  expect read_notes("yard", utc()) == List.filled(left, inspection)
}

test "a full disk refuses a note at once, and takes it when there's room" {
  _ = opened()
  (feeding, started) = (noted(:feeding, "09:00", "09:05"), Clock.monotonic())
  Disk.free_bytes = each(0, 40)
  var failed: Attempt? = none
  expect change_notes("yard", :add(feeding), utc(), edit failed) fails io.Error {
    reason: :full,
    ..,
  }

  expect Clock.monotonic() - started < 100ms and io.read_text("yard/notes.csv") == one_note

  Disk.free_bytes = 10_000
  expect try_to_change(:add(feeding), edit failed) and read_notes("yard", utc()).has(feeding)
}

// A long search flags runs like this one for their many waits. Those are the second writer trying
// the lock every few milliseconds, which it does whether or not the disk is full.
test "a writer gives up after five seconds on one that has stalled, and can try again" {
  Fs.files["yard/notes.csv"] = copy one_note.bytes
  written: List<Note> = [noted(:feeding, "09:00", "09:05"), noted(:remark, "10:00", "10:00")]
  started = Clock.monotonic()
  outcomes = simulate(replay: "lag(Fs.read, 2, 37500ms, 27s)", () => tasks.map_index(2, i => {
    (try_to_add(written[i]), (Clock.monotonic() - started).seconds())
  }))

  expect outcomes == [(true, 27), (false, 5)]

  expect try_to_add(written[1])
  expect read_notes("yard", utc()) == [noted(:inspection, "11:00", "11:30")] + written
}

test "a note reaches a hive whose file's name has a stray space" {
  var snapshot = opened()
  io.save("yard/hives/Bay .csv", one_reading)
  _ = snapshot.refresh("yard")
  name = snapshot.records().scales[1].name
  expect try_to_add(noted(:inspection, "09:00", "09:30", hive: name))
  expect read_notes("yard", utc())[1].is_about(name)
}

const old_table = "hive\nlast week's, which is longer\n"
const new_table = "hive\nthis week's\n"

fn try_to_save(name: Str, contents: Str = new_table) -> Bool {
  save_table("yard", name, contents) catch _ { return false }
  true
}

fn link(name: Str, target: Str) {
  file_details.make_symlink(system.any_path(target), system.any_path("yard/{name}"))
}

test "a table is saved through folders that exist, over any file of that name" {
  _ = opened()
  io.make_folders("yard/reports")
  link("latest", "reports")
  (name, place) = each(
    ("may.csv", "may.csv"),
    ("./may.csv", "may.csv"),
    ("reports/../may.csv", "may.csv"),
    ("Ash.csv", "Ash.csv"),
    ("reports/may.csv", "reports/may.csv"),
    ("latest/may.csv", "reports/may.csv"),
    ("reports/notes.csv", "reports/notes.csv"),
    ("hives/may.txt", "hives/may.txt"),
  )
  expect try_to_save(name, old_table) and try_to_save(name)
  expect Fs.files["yard/{place}"] == new_table.bytes
}

test "a name that leads outside, to a folder or through a missing one changes nothing" {
  _ = opened()
  io.make_folders("yard/reports")
  io.save("beside.csv", old_table)
  link("up", "..")
  link("out.csv", "../beside.csv")
  before = copy Fs.files

  outside = ["../may.csv", "reports/../../may.csv", "/tmp/may.csv", "up/may.csv", "out.csv"]
  for name in outside {
    expect save_table("yard", name, new_table) fails Refusal.outside
  }

  for name in ["reports", "reports/", "hives", "."] {
    expect save_table("yard", name, new_table) fails io.Error { reason: :is_folder, .. }
  }

  for name in ["old/may.csv", "old/../may.csv", "old/"] {
    expect save_table("yard", name, new_table) fails io.Error { reason: :missing, .. }
  }

  expect Fs.files == before and not io.exists("yard/old")
}

test "a table never takes the place of the notes, the rain or a log, however that's spelled" {
  _ = opened()
  io.make_folders("yard/reports")
  link("logs", "hives")
  link("diary.csv", "notes.csv")
  Fs.ignores_case = each(false, true)
  before = copy Fs.files
  for name in [
    "notes.csv",
    "./notes.csv",
    "reports/../notes.csv",
    "NOTES.CSV",
    "diary.csv",
    "rain.csv",
    "Rain.csv",
    "hives/Ash.csv",
    "hives//Ash.csv",
    "Hives/ash.CSV",
    "logs/Ash.csv",
    "hives/may.csv",
    "logs/may.csv",
  ] {
    expect save_table("yard", name, new_table) fails Refusal.reserved
  }

  expect Fs.files == before
}

test "records that are links are safe under their real names" {
  run_as_written()
  Fs.files["yard/raw/1.log"] = copy one_reading.bytes
  Fs.files["yard/raw/diary"] = copy one_note.bytes
  io.make_folders("yard/scales")
  link("hives", "scales")
  link("scales/Ash.csv", "../raw/1.log")
  link("notes.csv", "raw/diary")
  name = each("raw/1.log", "raw/diary", "scales/Ash.csv", "scales/may.csv")
  expect save_table("yard", name, new_table) fails Refusal.reserved
  expect try_to_save("raw/may.csv")
}

test "a table isn't saved where a broken link for the records points, but is beside it" {
  _ = opened()
  io.make_folders("yard/raw")
  (name, target) =
    each(("notes.csv", "raw/n.csv"), ("rain.csv", "raw/n.csv"), ("hives/Bay.csv", "../raw/n.csv"))
  io.remove("yard/notes.csv")
  link(name, target)
  expect save_table("yard", "raw/n.csv", new_table) fails Refusal.reserved
  expect io.list_names("yard/raw").is_empty()
  expect try_to_save("raw/may.csv") and open("yard", utc()).notes.is_empty()
}

test "a log that's a broken link, or one that leads outside, doesn't stop a save" {
  _ = opened()
  link("hives/Bay.csv", each("gone.csv", "Bay.csv", "Ash.csv/log", "../../Bay.csv"))
  expect try_to_save("may.csv") and not try_to_save("hives/Bay.csv")
}

test "no table is saved while the folder is away" {
  _ = opened()
  io.rename("yard", "away")
  io.make_folders("yard")
  expect save_table("yard", each("may.csv", "hives"), new_table) fails Refusal.away
  expect io.list_names("yard").is_empty()
}

const name_parts = [
  "",
  ".",
  "..",
  "yard",
  "hives",
  "logs",
  "reports",
  "notes.csv",
  "Rain.csv",
  "Ash.csv",
  "may.csv",
]

// This asks nothing about which names are refused.
test "whatever the name, the yard reads as it did, and nothing outside it changes" (
  first: u8,
  more: [u8?; 3],
  ignores_case: Bool,
) {
  var snapshot = opened()
  io.make_folders("yard/reports")
  link("logs", "hives")
  Fs.ignores_case = ignores_case
  picks = [first] + more.filter_map(pick => pick)
  _ = try_to_save(picks.map(pick => name_parts[pick % name_parts.size]).join("/"))
  expect not snapshot.refresh("yard") and snapshot.warnings().is_empty()
  expect Fs.files.all((name, _) => name.starts_with("yard/"))
}

// What there is at that name, when the disk itself follows every link.
fn found_at(name: Str) -> Text {
  io.read_text(system.any_path("yard/{name}")) catch e { "{e.reason}" }
}

const places = ["n.csv", "raw/n.csv", "raw/m.csv", "new"]

type Spelling = relative | absolute | out_and_back | through_alias | through_link | by_two_links

// This asks the disk what's right. A name is to be refused just if writing it changes a record.
test "however a record is linked, a table is saved unless it would change that record" {
  run_as_written()
  Fs.files["yard/hives/Ash.csv"] = copy one_reading.bytes
  io.make_folders("yard/raw")
  link("latest", "raw")
  link("../alias", "yard")
  (record, up) = each(("notes.csv", ""), ("rain.csv", ""), ("hives/Bay.csv", "../"))
  target = each("n.csv", "raw/n.csv", "new/n.csv")
  if each(false, true) { Fs.files["yard/raw/n.csv"] = [] }
  link("raw/next", "../{target}")
  link(record, match each(Spelling.all) {
    :relative => "{up}{target}"
    :absolute => "{io.real_path("yard")}/{target}"
    :out_and_back => "{up}../yard/{target}"
    :through_alias => "{up}../alias/{target}"
    :through_link => "{up}latest/../{target}"
    :by_two_links => "{up}raw/next"
  })

  (place, before) = (each(places), found_at(record))
  is_saved = try_to_save(place)
  expect found_at(record) == before

  Fs.files["yard/{place}"] = copy old_table.bytes
  expect is_saved == (found_at(record) == before)
}

fn fill_yard_with_table() {
  Fs.files["yard/hives/Ash.csv"] = copy one_reading.bytes
  Fs.files["yard/notes.csv"] = copy one_note.bytes
  Fs.files["yard/may.csv"] = copy old_table.bytes
}

test "whatever fails, a save leaves the old table or the new, and the new if it succeeded" {
  fill_yard_with_table()
  is_saved = simulate(() => try_to_save("may.csv"))
  Disk.restart(Sim.below(9))

  kept = io.read_text("yard/may.csv")
  expect kept == new_table or (kept == old_table and not is_saved)
}

test "whatever fails, a table isn't saved over a log by its other name" {
  fill_yard_with_table()
  link("hives/Bay.csv", "../may.csv")
  expect not simulate(() => try_to_save("may.csv"))
  expect io.read_text("yard/may.csv") == old_table
}

test "two screens that save under one name leave one whole table" {
  fill_yard_with_table()
  other_table = "hive\nthe shed's\n"
  (is_first_saved, is_second_saved) = simulate(
    () => tasks.all(() => try_to_save("may.csv"), () => try_to_save("may.csv", other_table))
  )

  kept = io.read_text("yard/may.csv")
  expect kept == new_table
    or kept == other_table
    or (kept == old_table and not is_first_saved and not is_second_saved)
}

test "a power cut at any point in a save leaves no half of a table" {
  fill_yard_with_table()
  run_as_written()
  changes = each(0..=12)
  Fs.power_loss_after = changes
  is_saved = try_to_save("may.csv")
  if changes is 0 | 12 { expect is_saved == (changes == 12) }  // So no point was left out.
  Fs.power_loss_after = -1
  Disk.restart(each(0..9))

  kept = io.read_text("yard/may.csv")
  expect kept == new_table or (kept == old_table and not is_saved)
}

test "a disk that fills during a save leaves the files as they were" {
  fill_yard_with_table()
  run_as_written()
  before = copy Fs.files
  Disk.free_bytes = each(0, 8)
  name = each("may.csv", "june.csv")
  expect save_table("yard", name, new_table) fails io.Error { reason: :full, .. }
  expect Fs.files == before
}
