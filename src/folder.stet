// The yard's folder, which has hives/NAME.csv for each scale, and may have rain.csv and notes.csv.
import file_details
import io
import system
import unicode
import zone { Zone }
import ./findings { Records }
import ./logs { Damage, DeviceLog }
import ./notes { Note }
import ./rain { Shower }
import ./scale { Scale }

const wait_for_other_screens = 5s

// The logs grow large, so each is only read again when its Stat changes.
type ScaleFile { file_name: Text, stat: io.Stat?, scale: Frozen<Scale>, damage: Damage? }

type RainFile {
  stat: io.Stat? = none,
  log: DeviceLog<Shower> = DeviceLog { entries: [], damage: none },
}

// What the folder held when it was last read.
pub type Snapshot {
  local: Zone,
  scales: List<ScaleFile> = [],
  // The names of the hives whose logs have gone, and which stay as they were last read.
  pub readonly missing_logs: List<Text> = [],
  gauge: RainFile = RainFile {},
  pub readonly notes: List<Note>,
  failures: List<Text> = [],
}

pub type NoHives {}

pub NoHives is Shown {
  fn text(self) -> LogLine {
    "the folder has no readable scale's log, such as hives/Aster.csv"
  }
}

// Fails if the notes can't be read, since without them an inspection could pass for a swarm.
pub fn open(path: Path, local: Zone) -> Snapshot {
  var snapshot = Snapshot { local, notes: read_notes(path, local) }
  _ = snapshot.refresh(path)
  if snapshot.scales.is_empty() { fail NoHives {} }
  snapshot
}

// Returns whether the records changed. For a file that can't be read, it keeps what that last held,
// and has a warning.
pub fn Snapshot.refresh(edit self, path: Path) -> Bool {
  // The notes are read each time, and a change in them is never missed.
  claim read_notes called and every read_notes(_, _) returned written { @notes == written }
  claim result or @notes == old @notes

  before = @version()
  @failures.clear()

  { @notes = read_notes(path, @local) } catch e { @failures.push("Using older notes: {e}") }
  @refresh_scales(path) catch e { @failures.push("Using older readings: {e}") }
  @refresh_rain(path) catch e { @failures.push("Can't read {e.unquoted()}") }

  @version() != before
}

fn Snapshot.version(self) -> (List<(Text, io.Stat?)>, io.Stat?, List<Note>) {
  (@scales.map(file => (file.scale.name, file.stat)), @gauge.stat, @notes)
}

fn Snapshot.refresh_scales(edit self, path: Path) {
  // This stands if the folder can't be listed, or has no logs left.
  @missing_logs = @scales.map(file => file.scale.name)

  var current = List<ScaleFile>()
  for name in hive_names(path) {
    known: ScaleFile? = @scales.first_where(file => file.scale.name == name.trim())
    current.push(read_scale(path, name, known, @local) catch e {
      @failures.push("Can't read {e.unquoted()}")
      known else continue
    })
  }

  if current.is_empty() { fail NoHives {} }

  gone = @scales.filter(file => not current.any(found => @is_same_hive(file, found)))
  @missing_logs = gone.map(file => file.scale.name)
  @scales = (current + gone).sorted_by(file => file.file_name)
}

// A log that was only renamed hasn't gone. If the hive stayed under its old name too, it would be
// its own neighbor, and could explain away its own swarm.
fn Snapshot.is_same_hive(self, known: ScaleFile, found: ScaleFile) -> Bool {
  if found.scale.name == known.scale.name { return true }

  is_new = not @scales.any(file => file.scale.name == found.scale.name)
  is_new and not known.scale.readings.is_empty() and found.scale.continues(known.scale.value)
}

fn hive_names(path: Path) -> List<Text> {
  visible = io.list_names("{path}/hives").filter(name => not name.starts_with("."))
  visible.filter_map(name => name.strip_suffix(".csv").map(stem => Text(stem)))
}

fn read_scale(path: Path, name: Str, known: ScaleFile?, local: Zone) -> ScaleFile {
  file: Path = "{path}/hives/{name}.csv"

  // This comes before the read, so that a line that's added meanwhile is noticed next time.
  stat = io.stat(file)
  if known is some(unchanged) and unchanged.stat == stat { return unchanged }

  log = logs.parse_scale(io.read(file), local)

  // The names in notes.csv are trimmed too, and have to match.
  scale = Frozen.of(Scale(name.trim(), log.entries))
  ScaleFile { file_name: "{name}.csv", stat, scale, damage: log.damage }
}

fn Snapshot.refresh_rain(edit self, path: Path) {
  file: Path = "{path}/rain.csv"
  stat = io.stat(file)
  if stat == @gauge.stat or (stat is none and is_away(path)) { return }
  @gauge = if stat is none {
    RainFile {}
  } else {
    RainFile { stat, log: rain.parse(io.read(file), @local) }
  }
}

// If the folder was moved or its disk unmounted, a file that seems to be missing is still in it.
fn is_away(path: Path) -> Bool { not io.exists("{path}/hives") }

fn notes_file(path: Path) -> Path { "{path}/notes.csv" }

expect notes_file("yard").display() == "yard/notes.csv"

fn read_notes(path: Path, local: Zone) -> List<Note> {
  contents = io.read_text(notes_file(path)) catch io.Error { reason: :missing, .. } {
    if is_away(path) { fail NoHives {} }
    ""
  }

  notes.parse(contents, local)
}

// What a save of the notes set out to write. If the save failed, that may be in the file even so.
pub type Attempt { change: notes.Change, contents: Text }

// This starts from what the file holds now, since another screen or an editor may have changed it.
// A failure leaves its attempt in `failed`, so that trying again doesn't make the change twice.
pub fn change_notes(path: Path, change: notes.Change, local: Zone, edit failed: Attempt?) {
  // **Rule 5.** Saving a note writes notes.csv and no other file.
  claim never uses files except [files.read, io.update]
  claim before io.update(written, _, _, _) { identical(written, notes_file(path)) }

  claim if succeeds { io.update returned _ }
  claim never uses notes.with_added except [notes.with_change]

  file = notes_file(path)
  earlier = copy failed
  io.update(file, wait: wait_for_other_screens, had => {
    contents = if had is some(bytes) {
      bytes.utf8() else fail io.error(file, :not_utf8)
    } else {
      if is_away(path) { fail NoHives {} }
      ""
    }

    is_done = earlier == Attempt { change, contents }
    text = if is_done { contents } else { notes.with_change(contents, change, local) }
    failed = Attempt { change, contents: text }
    text.into_bytes()
  })

  failed = none
}

pub table Refusal | message: LogLine {
  outside         | "that leads outside the yard's folder, or through one that can't be opened"
  reserved        | "that name is kept for the notes, the rain or a scale's log"
  away            | "hives/ can't be found, so the yard's folder may be away"
}

pub Refusal is Shown {
  fn text(self) -> LogLine { @message }
}

// Replaces any file of that name, unless it's one that the yard's records are read from.
pub fn save_table(path: Path, name: Str, contents: Str) {
  // **Rule 10.** All of the text goes in one durable save, which replaces a file whole or not at
  // all.
  claim never uses files except [files.read, io.Folder.open_to_edit, io.Folder.save]
  claim io.Folder.save.calls.size <= 1
  claim before io.Folder.save(_, _, text, _, durable) { text == contents.bytes and durable }
  claim if succeeds { io.Folder.save returned _ }
  claim before io.Folder.save(_, written, _, _, _) {
    any file_details.resolve_inside_text(_, asked, _) returned found {
      asked == name and found == written
    }
  }

  // **Rule 5.**
  claim before io.Folder.save(_, written, _, _, _) {
    last is_reserved(_, judged) returned false and judged == written
  }

  if is_away(path) { fail Refusal.away }

  place = file_details.resolve_inside_text(path, name, :follow) catch e {
    if e.reason is :denied { fail Refusal.outside }
    fail io.Error { ..e, path: name }
  }

  if place.is_empty() { fail io.error(path, :is_folder) }
  if is_reserved(path, place) { fail Refusal.reserved }

  // A Folder follows no links, so the file that's replaced is the one that was just judged.
  io.Folder.open_to_edit(path).save(place, contents)
}

// `place` has no links or dots in it, but the records may be links to it. Capitals are ignored,
// since some disks ignore them.
fn is_reserved(path: Path, place: Str) -> Bool {
  var reserved = hive_names(path).map(name => "hives/{name}.csv") + ["notes.csv", "rain.csv"]

  // A new file among the logs would be read as a hive, or as the return of a log that has gone.
  (before, after) = place.cut_last('/')
  file_name = after else before
  if file_name.lower_ascii().ends_with(".csv") { reserved.push("hives/{file_name}") }

  yard = io.real_path(path)
  key = unicode.name_key("{yard}/{place}")
  reserved.any(name => {
    // A link that loops, or ends outside the folder, mustn't stop every save.
    found = destination("{yard}/{name}") catch e {
      if e.reason is :not_folder | :invalid | :denied { return false }
      fail e
    }

    unicode.name_key(found) == key
  })
}

// The real path of the file that a full path leads to, or else of the first name on the way that's
// missing. A link may be spelled by way of other folders, so this takes any path. It reads no file,
// and the limits in package.stet still refuse one that ends outside the yard's folder.
fn destination(full_path: Str) -> Text {
  file = system.any_path(full_path)
  if io.stat(file) is not none { return io.real_path(file) }

  (folder, some(name)) = full_path.cut_last('/') else panic("a full path starts with a slash")
  parent = system.any_path("{folder}/")
  if io.stat(parent) is none { return destination(folder) }
  if file_details.metadata(file, false) is none { return "{io.real_path(parent)}/{name}" }

  target = system.decode_file_name(file_details.link_target(file))
  destination(if target.starts_with("/") { target } else { "{folder}/{target}" })
}

pub fn Snapshot.records(self) -> Records {
  Records {
    scales: @scales.map(file => file.scale),
    showers: @gauge.log.entries,
    notes: @notes,
    local: @local,
  }
}

pub fn Snapshot.warnings(self) -> List<Text> {
  var found = copy @failures
  for note in @notes {
    if not @scales.any(file => note.is_about(file.scale.name)) and not note.hive.is_empty() {
      found.push_unique("notes.csv names {note.hive}, which has no scale")
    }
  }

  for file in @scales {
    if file.damage is some(damage) { found.push(describe("{file.scale.name}.csv", damage)) }
  }

  if @gauge.log.damage is some(damage) { found.push(describe("rain.csv", damage)) }
  found
}

fn describe(file: Str, damage: Damage) -> Text {
  "{file}: skipped {damage.lines.with_noun("bad line", "bad lines")}, from line {damage.first_line}"
}

// Refuses a folder that has anything in it, so that made-up files never mix with real ones.
pub fn create(path: Path, files: [(Text, Text)]) {
  // **Rule 5.** `save_new` never replaces a file.
  claim never uses files except [
    files.read,
    io.Folder.open_or_create,
    io.Folder.make_folders,
    io.Folder.save_new,
  ]
  claim before io.Folder.save_new(_, _, _) {
    last io.Folder.list_names(_, below) returned names and below == "" and names.is_empty()
  }

  yard = io.Folder.open_or_create(path)
  if not yard.list_names("").is_empty() { fail io.error(path, :not_empty) }

  yard.make_folders("hives")
  for (name, contents) in files { yard.save_new(name, contents) }
}
