// The yard's folder, which has hives/NAME.csv for each scale, and may have rain.csv and notes.csv.
import io

pub data NoHives {}

pub NoHives is Shown {
  fn text(self) -> LogLine {
    "the folder has no readable scale's log, such as hives/Aster.csv"
  }
}

pub fn hive_names(path: Path) -> List<Text> {
  visible = io.list_names("{path}/hives").filter(name => not name.starts_with("."))
  visible.filter_map(name => name.strip_suffix(".csv").map(stem => Text(stem)))
}

// If the folder was moved or its disk unmounted, a file that seems to be missing is still in it.
pub fn is_away(path: Path) -> Bool { not io.exists("{path}/hives") }

pub fn notes_file(path: Path) -> Path { "{path}/notes.csv" }

expect notes_file("yard").display() == "yard/notes.csv"
