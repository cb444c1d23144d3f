// Reads notes.csv, and saves a change to it.
import io
import zone { Zone }
import ./folder { NoHives, Record }
import ./notes { Attempt, Note }

const wait_for_other_screens = 5s

pub fn load(path: Path, local: Zone) -> List<Note> {
  contents = io.read_text(Record.notes.file(path)) catch io.Error { reason: :missing, .. } {
    if folder.is_away(path) { fail NoHives {} }
    ""
  }

  notes.parse(contents, local)
}

// This starts from what the file holds now, since another screen or an editor may have changed it.
// A failure leaves its attempt in `failed`, so that trying again doesn't make the change twice.
pub fn save(path: Path, change: notes.Change, local: Zone, edit failed: Attempt?) {
  // **Rule 5.** Saving a note writes notes.csv and no other file.
  claim never uses files except [files.read, io.update]
  claim before io.update(written, _, _, _) { identical(written, Record.notes.file(path)) }

  claim if succeeds { io.update returned _ }
  claim never uses notes.with_added except [notes.with_change]

  file = Record.notes.file(path)
  earlier = copy failed
  io.update(file, wait: wait_for_other_screens, had => {
    contents = if had is some(bytes) {
      bytes.utf8() else fail io.error(file, :not_utf8)
    } else {
      if folder.is_away(path) { fail NoHives {} }
      ""
    }

    is_done = earlier == Attempt { change, contents }
    text = if is_done { contents } else { notes.with_change(contents, change, local) }
    failed = Attempt { change, contents: text }
    text.into_bytes()
  })

  failed = none
}
