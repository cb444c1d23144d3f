import sim
import system { FakeDisk }
import tasks
import ./disk { one_note, one_reading, opened }
import ./helpers { utc }
import ./snapshot

with Fs, Disk, FileInfo, FileControl = FakeDisk.new()

const old_table = "hive\nlast week's, which is longer\n"
const new_table = "hive\nthis week's\n"

fn try_to_save(name: Str, contents: Str = new_table) -> Bool {
  save("yard", name, contents) catch _ { return false }
  true
}

fn link(name: Str, target: Str) {
  file_details.make_symlink(system.any_path(target), system.any_path("yard/{name}"))
}

test "a table is saved through folders that exist, over any file of that name" {
  _ = opened()
  io.make_folders("yard/reports")
  link("latest", "reports")
  (name, place) = each(
    ("may.csv", "may.csv"),
    ("./may.csv", "may.csv"),
    ("reports/../may.csv", "may.csv"),
    ("Ash.csv", "Ash.csv"),
    ("reports/may.csv", "reports/may.csv"),
    ("latest/may.csv", "reports/may.csv"),
    ("reports/notes.csv", "reports/notes.csv"),
    ("hives/may.txt", "hives/may.txt"),
  )
  expect try_to_save(name, old_table) and try_to_save(name)
  expect Fs.files["yard/{place}"] == new_table.bytes
}

test "a name that leads outside, to a folder or through a missing one changes nothing" {
  _ = opened()
  io.make_folders("yard/reports")
  io.save("beside.csv", old_table)
  link("up", "..")
  link("out.csv", "../beside.csv")
  before = copy Fs.files

  outside = ["../may.csv", "reports/../../may.csv", "/tmp/may.csv", "up/may.csv", "out.csv"]
  for name in outside { expect save("yard", name, new_table) fails Refusal.outside }

  for name in ["reports", "reports/", "hives", "."] {
    expect save("yard", name, new_table) fails io.Error { reason: :is_folder, .. }
  }

  for name in ["old/may.csv", "old/../may.csv", "old/"] {
    expect save("yard", name, new_table) fails io.Error { reason: :missing, .. }
  }

  expect Fs.files == before and not io.exists("yard/old")
}

test "a table never takes the place of the notes, the rain or a log, however that's spelled" {
  _ = opened()
  io.make_folders("yard/reports")
  link("logs", "hives")
  link("diary.csv", "notes.csv")
  Fs.ignores_case = each(false, true)
  before = copy Fs.files
  for name in [
    "notes.csv",
    "./notes.csv",
    "reports/../notes.csv",
    "NOTES.CSV",
    "diary.csv",
    "rain.csv",
    "Rain.csv",
    "hives/Ash.csv",
    "hives//Ash.csv",
    "Hives/ash.CSV",
    "logs/Ash.csv",
    "hives/may.csv",
    "logs/may.csv",
  ] {
    expect save("yard", name, new_table) fails Refusal.reserved
  }

  expect Fs.files == before
}

test "records that are links are safe under their real names" {
  run_as_written()
  Fs.files["yard/raw/1.log"] = copy one_reading.bytes
  Fs.files["yard/raw/diary"] = copy one_note.bytes
  io.make_folders("yard/scales")
  link("hives", "scales")
  link("scales/Ash.csv", "../raw/1.log")
  link("notes.csv", "raw/diary")
  name = each("raw/1.log", "raw/diary", "scales/Ash.csv", "scales/may.csv")
  expect save("yard", name, new_table) fails Refusal.reserved
  expect try_to_save("raw/may.csv")
}

test "a table isn't saved where a broken link for the records points, but is beside it" {
  _ = opened()
  io.make_folders("yard/raw")
  (name, target) =
    each(("notes.csv", "raw/n.csv"), ("rain.csv", "raw/n.csv"), ("hives/Bay.csv", "../raw/n.csv"))
  io.remove("yard/notes.csv")
  link(name, target)
  expect save("yard", "raw/n.csv", new_table) fails Refusal.reserved
  expect io.list_names("yard/raw").is_empty()
  expect try_to_save("raw/may.csv") and snapshot.open("yard", utc()).notes.is_empty()
}

test "a log that's a broken link, or one that leads outside, doesn't stop a save" {
  _ = opened()
  link("hives/Bay.csv", each("gone.csv", "Bay.csv", "Ash.csv/log", "../../Bay.csv"))
  expect try_to_save("may.csv") and not try_to_save("hives/Bay.csv")
}

test "no table is saved while the folder is away" {
  _ = opened()
  io.rename("yard", "away")
  io.make_folders("yard")
  expect save("yard", each("may.csv", "hives"), new_table) fails Refusal.away
  expect io.list_names("yard").is_empty()
}

const name_parts = [
  "",
  ".",
  "..",
  "yard",
  "hives",
  "logs",
  "reports",
  "notes.csv",
  "Rain.csv",
  "Ash.csv",
  "may.csv",
]

// This asks nothing about which names are refused.
test "whatever the name, the yard reads as it did, and nothing outside it changes" (
  first: u8,
  more: [u8?; 3],
  ignores_case: Bool,
) {
  var found = opened()
  io.make_folders("yard/reports")
  link("logs", "hives")
  Fs.ignores_case = ignores_case
  picks = [first] + more.filter_map(pick => pick)
  _ = try_to_save(picks.map(pick => name_parts[pick % name_parts.size]).join("/"))
  expect not found.refresh("yard") and found.warnings().is_empty()
  expect Fs.files.all((name, _) => name.starts_with("yard/"))
}

// What there is at that name, when the disk itself follows every link.
fn found_at(name: Str) -> Text {
  io.read_text(system.any_path("yard/{name}")) catch e { "{e.reason}" }
}

const places = ["n.csv", "raw/n.csv", "raw/m.csv", "new"]

type Spelling = relative | absolute | out_and_back | through_alias | through_link | by_two_links

// This asks the disk what's right. A name is to be refused just if writing it changes a record.
test "however a record is linked, a table is saved unless it would change that record" {
  run_as_written()
  Fs.files["yard/hives/Ash.csv"] = copy one_reading.bytes
  io.make_folders("yard/raw")
  link("latest", "raw")
  link("../alias", "yard")
  (record, up) = each(("notes.csv", ""), ("rain.csv", ""), ("hives/Bay.csv", "../"))
  target = each("n.csv", "raw/n.csv", "new/n.csv")
  if each(false, true) { Fs.files["yard/raw/n.csv"] = [] }
  link("raw/next", "../{target}")
  link(record, match each(Spelling.all) {
    :relative => "{up}{target}"
    :absolute => "{io.real_path("yard")}/{target}"
    :out_and_back => "{up}../yard/{target}"
    :through_alias => "{up}../alias/{target}"
    :through_link => "{up}latest/../{target}"
    :by_two_links => "{up}raw/next"
  })

  (place, before) = (each(places), found_at(record))
  is_saved = try_to_save(place)
  expect found_at(record) == before

  Fs.files["yard/{place}"] = copy old_table.bytes
  expect is_saved == (found_at(record) == before)
}

fn fill_yard_with_table() {
  Fs.files["yard/hives/Ash.csv"] = copy one_reading.bytes
  Fs.files["yard/notes.csv"] = copy one_note.bytes
  Fs.files["yard/may.csv"] = copy old_table.bytes
}

test "whatever fails, a save leaves the old table or the new, and the new if it succeeded" {
  fill_yard_with_table()
  is_saved = simulate(() => try_to_save("may.csv"))
  Disk.restart(Sim.below(9))

  kept = io.read_text("yard/may.csv")
  expect kept == new_table or (kept == old_table and not is_saved)
}

test "whatever fails, a table isn't saved over a log by its other name" {
  fill_yard_with_table()
  link("hives/Bay.csv", "../may.csv")
  expect not simulate(() => try_to_save("may.csv"))
  expect io.read_text("yard/may.csv") == old_table
}

test "two screens that save under one name leave one whole table" {
  fill_yard_with_table()
  other_table = "hive\nthe shed's\n"
  (is_first_saved, is_second_saved) = simulate(
    () => tasks.all(() => try_to_save("may.csv"), () => try_to_save("may.csv", other_table))
  )

  kept = io.read_text("yard/may.csv")
  expect kept == new_table
    or kept == other_table
    or (kept == old_table and not is_first_saved and not is_second_saved)
}

test "a power cut at any point in a save leaves no half of a table" {
  fill_yard_with_table()
  run_as_written()
  changes = each(0..=12)
  Fs.power_loss_after = changes
  is_saved = try_to_save("may.csv")
  if changes is 0 | 12 { expect is_saved == (changes == 12) }  // So no point was left out.
  Fs.power_loss_after = -1
  Disk.restart(each(0..9))

  kept = io.read_text("yard/may.csv")
  expect kept == new_table or (kept == old_table and not is_saved)
}

test "a disk that fills during a save leaves the files as they were" {
  fill_yard_with_table()
  run_as_written()
  before = copy Fs.files
  Disk.free_bytes = each(0, 8)
  name = each("may.csv", "june.csv")
  expect save("yard", name, new_table) fails io.Error { reason: :full, .. }
  expect Fs.files == before
}
