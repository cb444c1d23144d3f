// What the yard's folder held when it was last read, and what was wrong with it.
import io
import zone { Zone }
import ./findings { Records }
import ./folder { NoHives, Record }
import ./logs { Damage, DeviceLog }
import ./notes { Note }
import ./notes_file
import ./rain { Shower }
import ./scale { Scale }

// The logs grow large, so each is only read again when its Stat changes.
type ScaleFile { file_name: Text, stat: io.Stat?, scale: Frozen<Scale>, damage: Damage? }

type RainFile {
  stat: io.Stat? = none,
  log: DeviceLog<Shower> = DeviceLog { entries: [], damage: none },
}

pub type Snapshot {
  local: Zone,
  scales: List<ScaleFile> = [],
  // The names of the hives whose logs have gone, and which stay as they were last read.
  pub readonly missing_logs: List<Text> = [],
  gauge: RainFile = RainFile {},
  pub readonly notes: List<Note>,
  failures: List<Text> = [],
}

// Fails if the notes can't be read, since without them an inspection could pass for a swarm.
pub fn open(path: Path, local: Zone) -> Snapshot {
  var snapshot = Snapshot { local, notes: notes_file.load(path, local) }
  _ = snapshot.refresh(path)
  if snapshot.scales.is_empty() { fail NoHives {} }
  snapshot
}

// Returns whether the records changed. For a file that can't be read, it keeps what that last held,
// and has a warning.
pub fn Snapshot.refresh(edit self, path: Path) -> Bool {
  // The notes are read each time, and a change in them is never missed.
  claim notes_file.load called
    and every notes_file.load(_, _) returned written { @notes == written }
  claim result or @notes == old @notes

  before = @version()
  @failures.clear()

  { @notes = notes_file.load(path, @local) } catch e { @failures.push("Using older notes: {e}") }
  @refresh_scales(path) catch e { @failures.push("Using older readings: {e}") }
  @refresh_rain(path) catch e { @failures.push("Can't read {e.unquoted()}") }

  @version() != before
}

fn Snapshot.version(self) -> (List<(Text, io.Stat?)>, io.Stat?, List<Note>) {
  (@scales.map(file => (file.scale.name, file.stat)), @gauge.stat, @notes)
}

fn Snapshot.refresh_scales(edit self, path: Path) {
  // This stands if the folder can't be listed, or has no logs left.
  @missing_logs = @scales.map(file => file.scale.name)

  var current = List<ScaleFile>()
  for name in folder.hive_names(path) {
    known: ScaleFile? = @scales.first_where(file => file.scale.name == name.trim())
    current.push(read_scale(path, name, known, @local) catch e {
      @failures.push("Can't read {e.unquoted()}")
      known else continue
    })
  }

  if current.is_empty() { fail NoHives {} }

  gone = @scales.filter(file => not current.any(found => @is_same_hive(file, found)))
  @missing_logs = gone.map(file => file.scale.name)
  @scales = (current + gone).sorted_by(file => file.file_name)
}

// A log that was only renamed hasn't gone. If the hive stayed under its old name too, it would be
// its own neighbor, and could explain away its own swarm.
fn Snapshot.is_same_hive(self, known: ScaleFile, found: ScaleFile) -> Bool {
  if found.scale.name == known.scale.name { return true }

  is_new = not @scales.any(file => file.scale.name == found.scale.name)
  is_new and not known.scale.readings.is_empty() and found.scale.continues(known.scale.value)
}

fn read_scale(path: Path, name: Str, known: ScaleFile?, local: Zone) -> ScaleFile {
  file = folder.log_file(path, name)

  // This comes before the read, so that a line that's added meanwhile is noticed next time.
  stat = io.stat(file)
  if known is some(unchanged) and unchanged.stat == stat { return unchanged }

  log = logs.parse_scale(io.read(file), local)

  // The names in notes.csv are trimmed too, and have to match.
  scale = Frozen.of(Scale(name.trim(), log.entries))
  ScaleFile { file_name: folder.log_name(name), stat, scale, damage: log.damage }
}

fn Snapshot.refresh_rain(edit self, path: Path) {
  file = Record.rain.file(path)
  stat = io.stat(file)
  if stat == @gauge.stat or (stat is none and folder.is_away(path)) { return }
  @gauge = if stat is none {
    RainFile {}
  } else {
    RainFile { stat, log: rain.parse(io.read(file), @local) }
  }
}

pub fn Snapshot.records(self) -> Records {
  Records {
    scales: @scales.map(file => file.scale),
    showers: @gauge.log.entries,
    notes: @notes,
    local: @local,
  }
}

pub fn Snapshot.warnings(self) -> List<Text> {
  var found = copy @failures
  for note in @notes {
    if not @scales.any(file => note.is_about(file.scale.name)) and not note.hive.is_empty() {
      found.push_unique("notes.csv names {note.hive}, which has no scale")
    }
  }

  for file in @scales {
    if file.damage is some(damage) {
      found.push(describe(folder.log_name(file.scale.name), damage))
    }
  }

  if @gauge.log.damage is some(damage) { found.push(describe(Record.rain.place, damage)) }
  found
}

fn describe(file: Str, damage: Damage) -> Text {
  "{file}: skipped {damage.lines.with_noun("bad line", "bad lines")}, from line {damage.first_line}"
}
