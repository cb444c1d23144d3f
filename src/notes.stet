// The keeper's notes, and the CSV text that they're kept in. The keeper may edit that by hand, so a
// change leaves the other rows exactly as they were written.
import csv
import zone { Zone }
import ./timeline { Span }

// A case's name is what the file calls it.
pub table Kind | title: Str    | is_handling: Bool {
  inspection   | "Inspection"  | true
  box_added    | "Box added"   | true
  box_removed  | "Box removed" | true
  feeding      | "Feeding"     | true
  harvest      | "Harvest"     | true
  food_count   | "Food count"  | false
  remark       | "Remark"      | false
  notice_seen  | "Notice seen" | false
}

pub type Weight = Int where 0 <= it <= 200_000

// A note with an empty `hive` is about the whole yard.
pub data Note { span: Span, hive: Text, kind: Kind, text: Text = "" }

pub fn Note.is_about(self, hive: Str) -> Bool {
  claim result == (@hive == "" or @hive == hive)

  @hive.is_empty() or @hive == hive
}

// A harvest's text may start with the empty weight of what came off, as in "box 4.5 kg". Returns
// none if it starts with a weight that isn't valid.
pub fn Note.empty_grams(self) -> Weight? {
  text = @text.lower_ascii()
  rest = text.trim().strip_prefix("box") else return 0
  number = number_before_kg(rest) else return 0
  parse_weight(number)
}

// A count's text starts with the weight, as in "12.5 kg, five frames".
pub fn Note.counted_grams(self) -> Weight? {
  parse_weight(try number_before_kg(@text.lower_ascii()))
}

// This takes in more than a valid weight can have, so that "box 4,5 kg" isn't taken for words.
fn number_before_kg(text: Str) -> Str? {
  (before, some(_)) = text.cut_text("kg") else return none
  number = before.trim()
  if number.bytes.all(c => c is '0'..='9' | '.' | ',' | '+' | '-') { number } else { none }
}

fn parse_weight(kilograms: Str) -> Weight? {
  (whole, decimal) = kilograms.cut('.')
  tenths = decimal else "0"
  if tenths.size != 1 { return none }
  Weight.of(
    1000 * Int(try u8.of(try whole.parse_digits(10))) + 100 * Int(try tenths.parse_digits(10))
  )
}

// What can be wrong with a note, whether it's in the file or being typed.
pub type Flaw = ends_first | no_hive | bad_count | bad_box

// Its times are checked as they're read, before there's a note.
pub fn Note.flaw(self) -> Flaw? {
  match @kind {
    :food_count if @hive.is_empty() => :no_hive
    :food_count if @counted_grams() is none => :bad_count
    :harvest if @empty_grams() is none => :bad_box
    else => none
  }
}

// Notes that are exactly alike are *twins*. Each is a note of its own, known by its place among
// them.
pub type Change = add(Note) | remove(Note, twins_before: Size)

// What a save of the notes set out to write. If the save failed, that may be in the file even so.
pub data Attempt { change: Change, contents: Text }

// What can be wrong with a line of the file.
pub type Problem = bad_csv | bad_header | bad_columns | bad_time | bad_kind | flawed(Flaw)

table explanation(problem: Problem) -> LogLine {
  :bad_csv             => "it isn't valid CSV"
  :bad_header          => "the first line must be from,to,hive,kind,text"
  :bad_columns         => "expected from,to,hive,kind,text, with quotes around text that has a comma"
  :bad_time            => "expected times such as 2026-05-14 09:30"
  :bad_kind            => "the kind must be inspection, box_added, box_removed, feeding, harvest, food_count or remark"
  :flawed(:ends_first) => "the note ends before it starts"
  :flawed(:no_hive)    => "a food count must name its hive"
  :flawed(:bad_count)  => "a food count must start like 12.5 kg, from 0 to 200 with one decimal at most"
  :flawed(:bad_box)    => "a box's weight must be like box 4.5 kg, from 0 to 200 with one decimal at most"
}

pub data BadNotes { line: Int, problem: Problem }

pub BadNotes is Shown {
  fn text(self) -> LogLine { "notes.csv, line {@line}: {explanation(@problem)}" }
}

pub type WouldNotReadBack {}

pub WouldNotReadBack is Shown {
  fn text(self) -> LogLine {
    "notes.csv wouldn't read back as it should, so it was left alone"
  }
}

const header = "from,to,hive,kind,text"

type Row { number: Size, note: Note }

// One bad row fails the whole file. Skipping it could drop an inspection, and announce a swarm.
pub fn parse(contents: Str, local: Zone) -> List<Note> {
  parse_rows(contents, local).map(row => row.note)
}

// Reads the new text back, and fails if it doesn't have just that change.
pub fn with_change(contents: Str, change: Change, local: Zone) -> Text {
  // **Rule 5.** Saving adds one note and removing takes away one, however many are just like it.
  // All the others stay.
  claim if succeeds and parse(contents, local) returns before {
    parse(result, local) returns after and every note: Note {
      copies_of(note, after) == match change {
        :add(added) if added == note => copies_of(note, before) + 1
        :remove(removed, _) if removed == note => max(copies_of(note, before) - 1, 0)
        else => copies_of(note, before)
      }
    }
  }

  var wanted = parse(contents, local)
  text = match change {
    :add(note) => {
      wanted.push(note)
      with_added(contents, note, local)
    }
    :remove(note, twins_before) => {
      index = find_twin(wanted, note, twins_before) else return contents
      _ = wanted.remove(index)
      with_removed(contents, index, local)
    }
  }

  after = parse(text, local) catch _ { fail WouldNotReadBack {} }
  if after != wanted { fail WouldNotReadBack {} }
  text
}

spec fn copies_of(note: Note, written: [Note]) -> Int { written.count(each => each == note) }

// If some of the twins have gone since the screen read them, this finds the last that's left.
fn find_twin(written: [Note], note: Note, twins_before: Size) -> Size? {
  claim if result is some(i) { written.get(i) == note } else { copies_of(note, written) == 0 }

  var found: Size? = none, seen = 0
  for i, each in written {
    if each != note { continue }
    if seen <= twins_before { found = i }
    seen += 1
  }

  found
}

pub fn with_added(contents: Str, note: Note, local: Zone) -> Text {
  cells: List<Text> = [
    format_time(note.span.start, local),
    format_time(note.span.end, local),
    note.hive,
    note.kind.name,
    note.text,
  ]
  changed(if is_blank(contents) { "{header}\n" } else { contents }, [:append(cells)])
}

fn with_removed(contents: Str, index: Size, local: Zone) -> Text {
  changed(contents, [:remove(parse_rows(contents, local)[index].number)])
}

fn changed(contents: Str, changes: [csv.Change]) -> Text {
  csv.with_changes(contents, csv.Writer.for_people(','), changes) catch _ {
    panic("these rows were just read")
  }
}

fn is_blank(contents: Str) -> Bool { contents.trim_prefix("\u{feff}").is_blank() }

fn parse_rows(contents: Str, local: Zone) -> List<Row> {
  var reader = csv.reader(contents, ','), rows = List<Row>()
  if is_blank(contents) { return rows }

  if not next_row(edit reader) or reader.row.map(cell => cell.trim()).join(",") != header {
    fail BadNotes { line: reader.line, problem: :bad_header }
  }

  while next_row(edit reader) {
    if reader.row.all(cell => cell.is_blank()) { continue }
    note = parse_note(reader.row, local) catch problem {
      fail BadNotes { line: reader.line, problem }
    }

    rows.push(Row { number: reader.row_number, note })
  }

  rows
}

fn next_row(edit reader: csv.Reader) -> Bool {
  reader.next() catch e { fail BadNotes { line: e.line, problem: :bad_csv } }
}

fn parse_note(cells: [Text], local: Zone) -> Note {
  if cells.size is not 4..=5 { fail Problem.bad_columns }

  start = timeline.parse(cells[0].trim(), local) else fail Problem.bad_time
  end = timeline.parse(cells[1].trim(), local) else fail Problem.bad_time
  if end < start { fail Problem.flawed(:ends_first) }

  note = Note {
    span: Span { start, end },
    hive: csv.unescape_formula(cells[2].trim()),
    kind: Kind.from_name(cells[3].trim().lower_ascii()) else fail Problem.bad_kind,
    text: if cells.size == 5 { csv.unescape_formula(cells[4]) } else { "" },
  }

  if note.flaw() is some(flaw) { fail Problem.flawed(flaw) }
  note
}

// The offset is only written for the hour that comes twice when the clocks go back.
fn format_time(moment: Moment, local: Zone) -> Text {
  plain = local.format("%Y-%m-%d %H:%M", moment)
  if timeline.parse(plain, local) == moment { plain } else { plain + local.format("%z", moment) }
}
