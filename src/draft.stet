// A note that's being typed. Its hive and date are fixed when it's begun, since the screen behind
// it moves on as readings arrive.
import time { Date }
import zone { Zone }
import ./look
import ./notes { Flaw, Kind, Note }
import ./timeline { Span }

pub data Draft {
  hive: Text,
  date: Date,
  // The times of the step that the note is about, if it was begun from one.
  suggested: Span? = none,
  times: Text = "",
  words: Text = "",
  mistake: Mistake? = none,
}

pub type Mistake = not_times | flawed(Flaw)

pub table advice(mistake: Mistake) -> Str {
  :not_times           => "Write the time as 11:00 or 11:00-11:30."
  :flawed(:ends_first) => "That ends before it starts."
  :flawed(:no_hive)    => "A food count needs a hive."
  :flawed(:bad_count)  => "Write the weight as 12.5 kg, from 0 to 200, with one decimal at most."
  :flawed(:bad_box)    => "Write the weight as box 4.5 kg, from 0 to 200, with one decimal at most."
}

pub fn Draft.to_note(self, kind: Kind, local: Zone) -> Note {
  note = Note { span: @span(local), hive: @hive, kind, text: @words.trim() }
  if note.flaw() is some(flaw) { fail Mistake.flawed(flaw) }
  note
}

// Times that were typed never run past midnight, or a slip could hide a whole day's swarms.
fn Draft.span(self, local: Zone) -> Span {
  if @suggested is some(span) and @times == look.span_text(span, local) { return span }

  (first, second) = @times.cut('-')
  typed = Span { start: @moment(first, local), end: @moment(second else first, local) }
  if typed.end < typed.start { fail Mistake.flawed(:ends_first) }
  typed
}

fn Draft.moment(self, typed: Str, local: Zone) -> Moment {
  clock = time.TimeOfDay.parse(typed.trim().pad_start(5, '0')) else fail Mistake.not_times
  timeline.parse("{@date} {clock}", local) else panic("the date and the time are both valid")
}
