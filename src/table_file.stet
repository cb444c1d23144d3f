// Saves the yard's table under a name that the keeper typed.
import file_details
import io
import unicode
import ./folder
import ./links

pub table Refusal | message: LogLine {
  outside         | "that leads outside the yard's folder, or through one that can't be opened"
  reserved        | "that name is kept for the notes, the rain or a scale's log"
  away            | "hives/ can't be found, so the yard's folder may be away"
}

pub Refusal is Shown {
  fn text(self) -> LogLine { @message }
}

// Replaces any file of that name, unless it's one that the yard's records are read from.
pub fn save(path: Path, name: Str, contents: Str) {
  // **Rule 10.** All of the text goes in one durable save, which replaces a file whole or not at
  // all.
  claim never uses files except [files.read, io.Folder.open_to_edit, io.Folder.save]
  claim io.Folder.save.calls.size <= 1
  claim before io.Folder.save(_, _, text, _, durable) { text == contents.bytes and durable }
  claim if succeeds { io.Folder.save returned _ }
  claim before io.Folder.save(_, written, _, _, _) {
    any file_details.resolve_inside_text(_, asked, _) returned found {
      asked == name and found == written
    }
  }

  // **Rule 5.**
  claim before io.Folder.save(_, written, _, _, _) {
    last is_reserved(_, judged) returned false and judged == written
  }

  if folder.is_away(path) { fail Refusal.away }

  place = file_details.resolve_inside_text(path, name, :follow) catch e {
    if e.reason is :denied { fail Refusal.outside }
    fail io.Error { ..e, path: name }
  }

  if place.is_empty() { fail io.error(path, :is_folder) }
  if is_reserved(path, place) { fail Refusal.reserved }

  // A Folder follows no links, so the file that's replaced is the one that was just judged.
  io.Folder.open_to_edit(path).save(place, contents)
}

// `place` has no links or dots in it, but the records may be links to it. Capitals are ignored,
// since some disks ignore them.
fn is_reserved(path: Path, place: Str) -> Bool {
  var reserved = folder.record_places(path)

  // A new file among the logs would be read as a hive, or as the return of a log that has gone.
  (before, after) = place.cut_last('/')
  file_name = after else before
  if folder.could_name_log(file_name) { reserved.push("{folder.logs_place}/{file_name}") }

  yard = io.real_path(path)
  key = unicode.name_key("{yard}/{place}")
  reserved.any(name => {
    // A link that loops, or ends outside the folder, mustn't stop every save.
    found = links.destination("{yard}/{name}") catch e {
      if e.reason is :not_folder | :invalid | :denied { return false }
      fail e
    }

    unicode.name_key(found) == key
  })
}
