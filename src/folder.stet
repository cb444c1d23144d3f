// The yard's folder, which has hives/NAME.csv for each scale, and may have rain.csv and notes.csv.
import io
import zone { Zone }
import ./findings { Records }
import ./logs { Damage, DeviceLog }
import ./notes { Note }
import ./rain { Shower }
import ./scale { Scale }

const wait_for_other_screens = 5s

// The logs grow large, so each is only read again when its Stat changes.
type ScaleFile { file_name: Text, stat: io.Stat?, scale: Frozen<Scale>, damage: Damage? }

type RainFile {
  stat: io.Stat? = none,
  log: DeviceLog<Shower> = DeviceLog { entries: [], damage: none },
}

// What the folder held when it was last read.
pub type Snapshot {
  local: Zone,
  scales: List<ScaleFile> = [],
  // The names of the hives whose logs have gone, and which stay as they were last read.
  pub readonly missing_logs: List<Text> = [],
  gauge: RainFile = RainFile {},
  pub readonly notes: List<Note>,
  failures: List<Text> = [],
}

pub type NoHives {}

pub NoHives is Shown {
  fn text(self) -> LogLine {
    "the folder has no readable scale's log, such as hives/Aster.csv"
  }
}

// Fails if the notes can't be read, since without them an inspection could pass for a swarm.
pub fn open(path: Path, local: Zone) -> Snapshot {
  var snapshot = Snapshot { local, notes: read_notes(path, local) }
  _ = snapshot.refresh(path)
  if snapshot.scales.is_empty() { fail NoHives {} }
  snapshot
}

// Returns whether the records changed. For a file that can't be read, it keeps what that last held,
// and has a warning.
pub fn Snapshot.refresh(edit self, path: Path) -> Bool {
  // The notes are read each time, and a change in them is never missed.
  claim read_notes called and every read_notes(_, _) returned written { @notes == written }
  claim result or @notes == old @notes

  before = @version()
  @failures.clear()

  { @notes = read_notes(path, @local) } catch e { @failures.push("Using older notes: {e}") }
  @refresh_scales(path) catch e { @failures.push("Using older readings: {e}") }
  @refresh_rain(path) catch e { @failures.push("Can't read {e.unquoted()}") }

  @version() != before
}

fn Snapshot.version(self) -> (List<(Text, io.Stat?)>, io.Stat?, List<Note>) {
  (@scales.map(file => (file.scale.name, file.stat)), @gauge.stat, @notes)
}

fn Snapshot.refresh_scales(edit self, path: Path) {
  // This stands if the folder can't be listed, or has no logs left.
  @missing_logs = @scales.map(file => file.scale.name)

  var current = List<ScaleFile>()
  for name in hive_names(path) {
    known: ScaleFile? = @scales.first_where(file => file.scale.name == name.trim())
    current.push(read_scale(path, name, known, @local) catch e {
      @failures.push("Can't read {e.unquoted()}")
      known else continue
    })
  }

  if current.is_empty() { fail NoHives {} }

  gone = @scales.filter(file => not current.any(found => @is_same_hive(file, found)))
  @missing_logs = gone.map(file => file.scale.name)
  @scales = (current + gone).sorted_by(file => file.file_name)
}

// A log that was only renamed hasn't gone. If the hive stayed under its old name too, it would be
// its own neighbor, and could explain away its own swarm.
fn Snapshot.is_same_hive(self, known: ScaleFile, found: ScaleFile) -> Bool {
  if found.scale.name == known.scale.name { return true }

  is_new = not @scales.any(file => file.scale.name == found.scale.name)
  is_new and not known.scale.readings.is_empty() and found.scale.continues(known.scale.value)
}

pub fn hive_names(path: Path) -> List<Text> {
  visible = io.list_names("{path}/hives").filter(name => not name.starts_with("."))
  visible.filter_map(name => name.strip_suffix(".csv").map(stem => Text(stem)))
}

fn read_scale(path: Path, name: Str, known: ScaleFile?, local: Zone) -> ScaleFile {
  file: Path = "{path}/hives/{name}.csv"

  // This comes before the read, so that a line that's added meanwhile is noticed next time.
  stat = io.stat(file)
  if known is some(unchanged) and unchanged.stat == stat { return unchanged }

  log = logs.parse_scale(io.read(file), local)

  // The names in notes.csv are trimmed too, and have to match.
  scale = Frozen.of(Scale(name.trim(), log.entries))
  ScaleFile { file_name: "{name}.csv", stat, scale, damage: log.damage }
}

fn Snapshot.refresh_rain(edit self, path: Path) {
  file: Path = "{path}/rain.csv"
  stat = io.stat(file)
  if stat == @gauge.stat or (stat is none and is_away(path)) { return }
  @gauge = if stat is none {
    RainFile {}
  } else {
    RainFile { stat, log: rain.parse(io.read(file), @local) }
  }
}

// If the folder was moved or its disk unmounted, a file that seems to be missing is still in it.
pub fn is_away(path: Path) -> Bool { not io.exists("{path}/hives") }

fn notes_file(path: Path) -> Path { "{path}/notes.csv" }

expect notes_file("yard").display() == "yard/notes.csv"

fn read_notes(path: Path, local: Zone) -> List<Note> {
  contents = io.read_text(notes_file(path)) catch io.Error { reason: :missing, .. } {
    if is_away(path) { fail NoHives {} }
    ""
  }

  notes.parse(contents, local)
}

// What a save of the notes set out to write. If the save failed, that may be in the file even so.
pub type Attempt { change: notes.Change, contents: Text }

// This starts from what the file holds now, since another screen or an editor may have changed it.
// A failure leaves its attempt in `failed`, so that trying again doesn't make the change twice.
pub fn change_notes(path: Path, change: notes.Change, local: Zone, edit failed: Attempt?) {
  // **Rule 5.** Saving a note writes notes.csv and no other file.
  claim never uses files except [files.read, io.update]
  claim before io.update(written, _, _, _) { identical(written, notes_file(path)) }

  claim if succeeds { io.update returned _ }
  claim never uses notes.with_added except [notes.with_change]

  file = notes_file(path)
  earlier = copy failed
  io.update(file, wait: wait_for_other_screens, had => {
    contents = if had is some(bytes) {
      bytes.utf8() else fail io.error(file, :not_utf8)
    } else {
      if is_away(path) { fail NoHives {} }
      ""
    }

    is_done = earlier == Attempt { change, contents }
    text = if is_done { contents } else { notes.with_change(contents, change, local) }
    failed = Attempt { change, contents: text }
    text.into_bytes()
  })

  failed = none
}

pub fn Snapshot.records(self) -> Records {
  Records {
    scales: @scales.map(file => file.scale),
    showers: @gauge.log.entries,
    notes: @notes,
    local: @local,
  }
}

pub fn Snapshot.warnings(self) -> List<Text> {
  var found = copy @failures
  for note in @notes {
    if not @scales.any(file => note.is_about(file.scale.name)) and not note.hive.is_empty() {
      found.push_unique("notes.csv names {note.hive}, which has no scale")
    }
  }

  for file in @scales {
    if file.damage is some(damage) { found.push(describe("{file.scale.name}.csv", damage)) }
  }

  if @gauge.log.damage is some(damage) { found.push(describe("rain.csv", damage)) }
  found
}

fn describe(file: Str, damage: Damage) -> Text {
  "{file}: skipped {damage.lines.with_noun("bad line", "bad lines")}, from line {damage.first_line}"
}
