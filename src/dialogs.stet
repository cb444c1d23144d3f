// The boxes that open over the screen, to list the keys, write or remove a note, or name a file.
import extra/term_ui as ui
import ./app { App }
import ./draft { Draft, advice }
import ./look
import ./notes { Kind, Note }
import ./sheet { Request }

const kind_keys = [
  ('i', Kind.inspection),
  ('a', Kind.box_added),
  ('r', Kind.box_removed),
  ('f', Kind.feeding),
  ('h', Kind.harvest),
  ('c', Kind.food_count),
  ('m', Kind.remark),
]

const keys_explained = [
  ("← →", "the day before or after"),
  ("[ ]", "a week before or after"),
  ("t", "the latest day"),
  ("Tab 1-9", "another hive"),
  ("y", "the yard's totals and food, and back"),
  ("w", "in the yard view, save it as CSV"),
  ("b", "the scale's curve, or the bees' alone"),
  ("↑ ↓", "choose a step or a note"),
  ("Enter", "note what you did at that step"),
  ("n", "write a note for this hive and day"),
  ("x", "remove the chosen note"),
  ("s", "show the swarm in the notice"),
  ("a", "mark that swarm as seen"),
  ("q", "quit"),
]

pub fn show(edit app: App) {
  match app.dialog else return {
    :help => list_keys(edit app)
    :choosing_kind(draft) => choose_kind(edit app, draft)
    :writing(kind, draft) => write(edit app, kind, draft)
    :removing(note, twins_before) => confirm_removal(edit app, note, twins_before)
    :naming_file(request) => name_file(edit app, request)
  }
}

fn list_keys(edit app: App) {
  ui.dialog("help", "What the Hive Weighs", () => {
    for (keys, effect) in keys_explained { ui.label("{keys.pad_end(9)}{effect}") }
    if ui.is_pressed(:char('?')) or ui.is_pressed(:char('q')) { app.dialog = none }
    footer(edit app, "Esc close")
  })
}

fn choose_kind(edit app: App, draft: Draft) {
  ui.dialog("kind", "A note for {subject(draft)}", () => {
    for (key, kind) in kind_keys {
      ui.label("{key}  {kind.title}")
      if ui.is_pressed(:char(key)) { app.dialog = :writing(kind, draft) }
    }

    footer(edit app, "Esc cancel")
  })
}

fn write(edit app: App, kind: Kind, take draft: Draft) {
  ui.dialog("note", "{kind.title}: {subject(draft)}", () => {
    if draft.suggested is not none { ui.autofocus("Words") }
    if field("Time", edit draft.times, "11:00-11:30") { ui.focus("Words") }
    if field("Words", edit draft.words, words_hint(kind)) { submit(edit app, kind, edit draft) }
    if draft.mistake is some(mistake) { ui.text(advice(mistake), style: look.warning) }

    app.dialog = :writing(kind, draft)
    footer(edit app, "Tab move  Enter next, then save  Esc cancel")
  })
}

table words_hint(kind: Kind) -> Str {
  :harvest    => "its empty weight, as in box 4.5 kg"
  :food_count => "the food's weight, as in 12.5 kg"
  else        => "optional"
}

// Returns true at Enter.
fn field(name: Str, edit value: Text, placeholder: Str) -> Bool {
  var is_entered = false
  ui.row(() => {
    ui.label(name, width: :fixed(7))
    is_entered = ui.text_input(name, edit value, placeholder: placeholder)
  })

  is_entered
}

fn submit(edit app: App, kind: Kind, edit draft: Draft) {
  draft.mistake = none
  note = draft.to_note(kind, app.records.local) catch mistake {
    draft.mistake = mistake
    return ui.focus(if mistake is :flawed(:bad_count | :bad_box) { "Words" } else { "Time" })
  }

  app.ask_to_change_notes(:add(note))
}

fn confirm_removal(edit app: App, note: Note, twins_before: Size) {
  ui.dialog("remove", "Remove this note?", () => {
    ui.text("{look.span_text(note.span, app.records.local)} {note.kind.title}  {note.text}")
    if note.hive.is_empty() { ui.text("It's a note for every hive.") }
    if ui.is_pressed(:char('y')) { app.ask_to_change_notes(:remove(note, twins_before)) }
    footer(edit app, "y remove  Esc keep")
  })
}

fn name_file(edit app: App, take request: Request) {
  ui.dialog("file", "Save the table for {look.date_text(request.date, "%a %-d %b")}", () => {
    usual_name = Request { date: request.date }.file_name()
    if field("File", edit request.typed, usual_name) { app.ask_to_save_sheet(request) }

    app.dialog = :naming_file(request)
    footer(edit app, "Enter save  Esc cancel")
  })
}

fn footer(edit app: App, keys: Str) {
  if app.save_failure is some(failure) {
    ui.text("Not saved: {failure.reason}", style: look.warning)
  }

  ui.label(keys, style: look.muted)
  if ui.is_pressed(:escape) { app.close_dialog() }
}

fn subject(draft: Draft) -> Text { "{draft.hive}, {look.date_text(draft.date, "%a %-d %b")}" }
