// Where the records are in the yard's folder. The code that reads them and the code that keeps a
// table from replacing them both take their names from here, so a new record is guarded too.
import io

pub data NoHives {}

pub NoHives is Shown {
  fn text(self) -> LogLine {
    "the folder has no readable scale's log, such as hives/Aster.csv"
  }
}

// The yard has at most one of each. Its other records are the scales' logs. A *place* is a name
// from the top of the yard's folder, as text.
pub table Record | place: Str {
  notes          | "notes.csv"
  rain           | "rain.csv"
}

pub const logs_place = "hives"
const log_ending = ".csv"

// A path that's made from text follows fewer links, so these two have to write their places out.
pub fn Record.file(self, yard: Path) -> Path {
  match self {
    :notes => "{yard}/notes.csv"
    :rain => "{yard}/rain.csv"
  }
}

fn logs_folder(yard: Path) -> Path { "{yard}/hives" }

expect Record.notes.file("yard").display() == "yard/notes.csv"
expect Record.all.all(record => record.file("yard").display() == "yard/{record.place}")
expect log_file("yard", "Ash").display() == "yard/{log_place("Ash")}"

pub fn log_name(hive: Str) -> Text { "{hive}{log_ending}" }

pub fn log_file(yard: Path, hive: Str) -> Path { "{logs_folder(yard)}/{log_name(hive)}" }

pub fn log_place(hive: Str) -> Text { "{logs_place}/{log_name(hive)}" }

// Capitals are ignored, since some disks ignore them.
pub fn could_name_log(file_name: Str) -> Bool { file_name.lower_ascii().ends_with(log_ending) }

pub fn hive_names(yard: Path) -> List<Text> {
  visible = io.list_names(logs_folder(yard)).filter(name => not name.starts_with("."))
  visible.filter_map(name => name.strip_suffix(log_ending).map(stem => Text(stem)))
}

// This has the notes and the rain even if they don't exist yet.
pub fn record_places(yard: Path) -> List<Text> {
  hive_names(yard).map(hive => log_place(hive)) + Record.all.map(record => Text(record.place))
}

// If the folder was moved or its disk unmounted, a file that seems to be missing is still in it.
pub fn is_away(yard: Path) -> Bool { not io.exists(logs_folder(yard)) }
