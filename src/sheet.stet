// The yard's table for one day. The yard view and the saved file are both made from this, so that
// they have the same figures.
import csv
import time { Date }
import unicode
import ./account { Season }
import ./food { Food }

pub data Row { hive: Text, season: Season, food: Food? }

pub data Sheet { date: Date, rows: List<Row> }

pub fn Sheet.total(self) -> Season { Season.total(@rows.map(row => row.season)) }

// What the keeper has typed for the file's name. The date is fixed when the box opens, since the
// screen behind it moves on at midnight.
pub data Request { date: Date, typed: Text = "" }

pub fn Request.file_name(self) -> Text {
  name = unicode.trim(@typed)
  if name.is_empty() { "season-{@date}.csv" } else { name }
}

const header = "hive,date,stores,feed,honey_taken,other,measured,food,mark,lasts_days"

pub fn Sheet.to_csv(self) -> Text {
  // A writer for people would put quotes around every cell of a row that has a negative number.
  var writer = csv.Writer.for_programs(',', line_ending: :lf)
  for row in @rows { writer.write_row(cells(row, @date)) }
  writer.write_row(cells(Row { hive: "", season: @total(), food: none }, @date))
  "{header}\n{writer.take_text()}"
}

fn cells(row: Row, date: Date) -> List<Text> {
  [
    without_formula(row.hive),
    "{date}",
    "{row.season.stores}",
    "{row.season.feed}",
    "{row.season.honey}",
    "{row.season.other}",
    "{row.season.measured_change}",
  ] + food_cells(row.food)
}

fn food_cells(found: Food?) -> List<Text> {
  left = found else return ["", "", ""]
  [
    "{left.grams}",
    if left.needs_recount { "recount" } else { "" },
    if left.days_left is some(days) { "{days}" } else { "" },
  ]
}

// Marks a name such as =Ash with a ', as in notes.csv, so that a spreadsheet doesn't run it. The
// csv library has no call for just that, and only its writer for people knows which names need the
// mark. That writer also adds quotes, so the row is read back to get the marked name without them.
fn without_formula(name: Str) -> Text {
  var writer = csv.Writer.for_people(',')
  writer.write_row([name])
  written = csv.rows(writer.take_text(), ',') catch _ { panic("this row was just written") }
  written[0][0]
}
