import time
import ./helpers { berlin, span, utc }

const by_hand =
  "from,to,hive,kind,text\r\n2026-05-14 11:00, 2026-05-14 11:30, Aster, Inspection\r\n"

fn inspection() -> Note {
  Note { span: span("11:00", "11:30"), hive: "Aster", kind: :inspection }
}

test "a file that was written by hand is read" {
  expect parse(by_hand, utc()) == [inspection()]
  expect parse(each("", "\n", "\u{feff}", "\u{feff}from,to,hive,kind,text\n,,,,\n"), utc())
    .is_empty()
}

test "a bad row is refused, with its line" {
  (row, problem) = each(
    ("2026-05-14 11:00,Aster,inspection", Problem.bad_columns),
    ("2026-05-14 11:00,,Aster,inspection,", Problem.bad_time),
    ("2026-05-14 11:00,2026-05-14 10:00,Aster,inspection,", Problem.flawed(:ends_first)),
    ("2026-05-14 11:00,2026-05-14 11:30,Aster,inspecton,", Problem.bad_kind),
    ("2026-05-14 11:00,2026-05-14 11:30,Aster,remark,\"open", Problem.bad_csv),
  )
  expect parse(by_hand + row, utc()) fails BadNotes(found)
    and found == BadNotes { line: 3, problem }
  expect with_change(by_hand + row, :add(inspection()), utc()) fails BadNotes { line: 3, .. }
}

fn row_of(kind: Kind, text: Str, hive: Str = "Aster") -> Text {
  by_hand + "2026-05-14 12:00,2026-05-14 12:00,{hive},{kind.name},\"{text}\"\n"
}

test "a count starts with its weight" {
  (text, grams) =
    each(("0 kg", 0), ("12.5 kg, five frames", 12_500), ("200.0 kg", 200_000), (" 7KG", 7000))
  expect parse(row_of(:food_count, text), utc())[1].counted_grams() == grams
}

test "a count without a hive or a valid weight is a bad row" {
  text = each("plenty", "-1 kg", "200.1 kg", "1.25 kg", "", "12", "kg", "1. kg", "1,5 kg", "+1 kg")
  expect parse(row_of(:food_count, text), utc()) fails BadNotes {
    line: 3,
    problem: :flawed(:bad_count),
  }

  expect parse(row_of(:food_count, "5 kg", hive: " "), utc()) fails BadNotes {
    line: 3,
    problem: :flawed(:no_hive),
  }
}

test "a harvest may start with its empty weight" {
  (text, grams) = each(
    ("box 4.5 kg, capped", 4500),
    (" Box 4kg", 4000),
    ("", 0),
    ("2 supers", 0),
    ("12 kg", 0),
    ("box 2 of 3, about 12 kg", 0),
  )
  expect parse(row_of(:harvest, text, hive: each("Aster", "")), utc())[1].empty_grams() == grams
}

test "a harvest whose empty weight isn't valid is a bad row" {
  text =
    each("box -1 kg", "box 200.1 kg", "box 4.25 kg", "box 4,5 kg", "box 99999999999999999999 kg")
  expect parse(row_of(:harvest, text), utc()) fails BadNotes { line: 3, problem: :flawed(:bad_box) }
}

test "a file with no header is refused" {
  expect parse("2026-05-14 11:00,2026-05-14 11:30,Aster,remark,", utc()) fails BadNotes {
    problem: :bad_header,
    ..,
  }
}

test "any note reads back, and removing it leaves the file as it was" (kind: Kind, text: Text) {
  hive = each("", "007", "=A, \"b\"")
  weight = match kind {
    :food_count => "12.5 kg"
    :harvest => "box 4.5 kg"
    else => ""
  }

  note = Note { span: span("12:00", "12:00"), hive, kind, text: "{weight}{text}" }
  if kind is :food_count and hive == "" {
    expect with_change(by_hand, :add(note), utc()) fails WouldNotReadBack {}
    return
  }

  added = with_added(by_hand, note, utc())
  expect parse(added, utc()) == [inspection(), note]
  expect parse(with_added(added, note, utc()), utc()) == [inspection(), note, note]
  expect with_change(added, :remove(note, 0), utc()) == by_hand
}

test "of notes that are just alike, the row that goes is the one that was chosen" {
  twin = "2026-05-14T11:00Z,2026-05-14T11:30Z,Aster,inspection,\r\n"
  expect with_change(by_hand + twin, :remove(inspection(), 0), utc()) == "{header}\r\n{twin}"
  expect with_change(by_hand + twin, :remove(inspection(), 1), utc()) == by_hand

  // Another screen has removed the first meanwhile.
  expect with_change(by_hand, :remove(inspection(), 1), utc()) == "{header}\r\n"
}

test "a note in the hour that comes twice keeps its time" {
  start = time.parse("2026-10-25T00:45:00Z") else panic("it's a time")
  note = Note { ..inspection(), span: Span { start, end: start + 30m } }
  expect parse(with_added("", note, berlin()), berlin()) == [note]
}

type Word = tea | quoted | two_lines | formula
type Edit = add(Word) | remove(Word) | leave_blank_row

table words(word: Word) -> Str {
  :tea       => "tea"
  :quoted    => "a \"calm\", full hive"
  :two_lines => "one\r\ntwo"
  :formula   => "-2 frames"
}

test "the file agrees with a plain list of notes, and no fair change is refused" (
  edits: List<Edit>,
) {
  var contents = each("", "\u{feff}") + by_hand.trim_suffix(each("", "\r\n"))
  var model: List<Note> = [inspection()]
  for step in edits {
    match step {
      :add(word) => {
        note = Note { ..inspection(), text: words(word) }
        contents = with_change(contents, :add(note), utc())
        model.push(note)
      }
      :remove(word) => {
        note = Note { ..inspection(), text: words(word) }
        contents = with_change(contents, :remove(note, 0), utc())
        if model.find(note) is some(index) { _ = model.remove(index) }
      }
      :leave_blank_row => contents.add("\r\n,,,,\r\n")
    }

    expect parse(contents, utc()) == model
  }
}

test "a note that wouldn't read back is refused" {
  // A scale's wild clock can put a step past the year 9999.
  start = timeline.parse("9999-12-31 23:59-12:00", utc()) else panic("it's a time")
  note = Note { ..inspection(), span: Span { start, end: start } }
  expect with_change(by_hand, :add(note), utc()) fails WouldNotReadBack {}
}
