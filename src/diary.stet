// The list of a day's steps and notes, with the evidence about the one that's selected.
import zone { Zone }
import extra/term_ui as ui
import extra/tui { Style }
import ./app { App, Event }
import ./look
import ./verdict { Evidence }

const list_rows = 4
const detail_rows = 3

pub fn show(edit app: App) {
  events = app.events()
  ui.label("Sudden steps and your notes", style: look.heading)
  ui.column(height: :fixed(list_rows), () => {
    if events.is_empty() { return ui.label("None on this day", style: look.muted) }
    app.event_index = ui.list("events", events.size, app.event_index, i => {
      event_row(events[i], app.records.local)
    })
  })

  ui.column(height: :fixed(detail_rows), () => {
    if events.get(app.event_index) is some(event) { ui.text(detail(event), style: look.muted) }
  })
}

fn event_row(event: Event, local: Zone) {
  ui.row(gap: 1, () => {
    ui.label(look.span_text(event.span(), local))
    match event {
      :step(finding) => {
        cause = finding.verdict.cause
        ui.label(
          "{look.symbol(cause)} {finding.verdict.summary}",
          style: Style { color: look.color(cause) },
          width: :fill,
        )
        ui.label(look.signed_grams(finding.step.grams))
      }
      :note(note) => ui.label("» {note.kind.title}  {note.text}", width: :fill)
    }
  })
}

fn detail(event: Event) -> Text {
  match event {
    :step(finding) => evidence_text(finding.evidence)
    :note(note) => if note.hive.is_empty() { "For every hive. {note.text}" } else { note.text }
  }
}

fn evidence_text(evidence: Evidence) -> Text {
  rain = if evidence.rain_mm > 0.0 { "{evidence.rain_mm.to_fixed(1)} mm" } else { "none recorded" }
  others = evidence.neighbors
  neighbors = if others.reporting == 0 {
    "none to compare"
  } else {
    "{others.alike} of {others.reporting} moved the same way"
  }

  "Rain: {rain}\nNeighbors: {neighbors}\nNoted: {evidence.noted?.title else "no handling"}"
}
