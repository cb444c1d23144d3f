import sim
import system { FakeDisk }
import tasks
import ./disk { one_note, one_reading, opened, try_to_add, try_to_change }
import ./helpers { noted, utc }

with Fs, Disk, FileInfo, FileControl = FakeDisk.new()

test "no saved note is lost to a second writer, a failing disk or a power cut" {
  Fs.files["yard/notes.csv"] = copy one_note.bytes
  (feeding, remark) = (noted(:feeding, "09:00", "09:05"), noted(:remark, "10:00", "10:00"))
  (is_fed, is_remarked) =
    simulate(() => tasks.all(() => try_to_add(feeding), () => try_to_add(remark)))
  Disk.restart(Sim.below(9))

  kept = load("yard", utc())
  expect kept.has(noted(:inspection, "11:00", "11:30"))
  expect (kept.has(feeding) or not is_fed) and (kept.has(remark) or not is_remarked)
}

// Each of the two writers above gets only some of the faults, so this has one get them all.
test "whatever fails, a save leaves the old notes or the new, and the scale's log alone" {
  Fs.files["yard/hives/Ash.csv"] = copy one_reading.bytes
  Fs.files["yard/notes.csv"] = copy one_note.bytes
  (inspection, feeding) = (noted(:inspection, "11:00", "11:30"), noted(:feeding, "09:00", "09:05"))
  is_fed = simulate(() => try_to_add(feeding))
  Disk.restart(Sim.below(9))

  kept = load("yard", utc())
  expect kept == [inspection, feeding] or (kept == [inspection] and not is_fed)
  expect Fs.files["yard/hives/Ash.csv"] == one_reading.bytes
}

test "a power cut at any point in a save loses no note, and the save can be made again" {
  _ = opened()
  (inspection, feeding) = (noted(:inspection, "11:00", "11:30"), noted(:feeding, "09:00", "09:05"))
  changes = each(0..=12)
  Fs.power_loss_after = changes
  var failed: Attempt? = none
  is_fed = try_to_change(:add(feeding), edit failed)
  if changes is 0 | 12 { expect is_fed == (changes == 12) }  // So no point was left out.
  Fs.power_loss_after = -1
  Disk.restart(each(0..9))

  kept = load("yard", utc())
  expect kept == [inspection, feeding] or (kept == [inspection] and not is_fed)
  expect is_fed or try_to_change(:add(feeding), edit failed)
  expect load("yard", utc()) == [inspection, feeding]
}

test "whatever fails, trying again adds or removes just one of the notes that are alike" {
  inspection = noted(:inspection, "11:00", "11:30")
  Fs.files["yard/notes.csv"] = notes.with_added(one_note, inspection, utc()).into_bytes()
  (change, left) = each((notes.Change.add(inspection), 3), (notes.Change.remove(inspection, 0), 1))
  var failed: Attempt? = none
  is_saved = simulate(() => try_to_change(change, edit failed))
  expect is_saved or try_to_change(change, edit failed)
  expect load("yard", utc()) == List.filled(left, inspection)
}

test "a full disk refuses a note at once, and takes it when there's room" {
  _ = opened()
  (feeding, started) = (noted(:feeding, "09:00", "09:05"), Clock.monotonic())
  Disk.free_bytes = each(0, 40)
  var failed: Attempt? = none
  expect save("yard", :add(feeding), utc(), edit failed) fails io.Error { reason: :full, .. }

  expect Clock.monotonic() - started < 100ms and io.read_text("yard/notes.csv") == one_note

  Disk.free_bytes = 10_000
  expect try_to_change(:add(feeding), edit failed) and load("yard", utc()).has(feeding)
}

// A long search flags runs like this one for their many waits. Those are the second writer trying
// the lock every few milliseconds, which it does whether or not the disk is full.
test "a writer gives up after five seconds on one that has stalled, and can try again" {
  Fs.files["yard/notes.csv"] = copy one_note.bytes
  written: List<Note> = [noted(:feeding, "09:00", "09:05"), noted(:remark, "10:00", "10:00")]
  started = Clock.monotonic()
  outcomes = simulate(replay: "lag(Fs.read, 2, 37500ms, 27s)", () => tasks.map_index(2, i => {
    (try_to_add(written[i]), (Clock.monotonic() - started).seconds())
  }))

  expect outcomes == [(true, 27), (false, 5)]

  expect try_to_add(written[1])
  expect load("yard", utc()) == [noted(:inspection, "11:00", "11:30")] + written
}
