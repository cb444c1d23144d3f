// A small yard on a fake disk, for the tests of the modules that read and write its folder.
import io
import ./helpers { utc }
import ./notes { Attempt, Note }
import ./notes_file
import ./snapshot { Snapshot }

pub const one_reading = "time,grams\n2026-05-14 09:30,41250\n"
pub const one_note = "from,to,hive,kind,text\n2026-05-14 11:00,2026-05-14 11:30,Ash,inspection,\n"

pub fn opened() -> Snapshot {
  run_as_written()
  io.make_folders("yard/hives")
  io.save("yard/hives/Ash.csv", one_reading)
  io.save("yard/hives/._Ash.csv", "")
  io.save("yard/hives/README", "")
  io.save("yard/notes.csv", one_note)
  snapshot.open("yard", utc())
}

pub fn try_to_change(change: notes.Change, edit failed: Attempt?) -> Bool {
  notes_file.save("yard", change, utc(), edit failed) catch _ { return false }
  true
}

pub fn try_to_add(note: Note) -> Bool {
  var failed: Attempt? = none
  try_to_change(:add(note), edit failed)
}
