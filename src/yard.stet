// The yard view's table, with each hive's season and food, and the yard's totals.
import extra/term_ui as ui
import extra/tui { Style }
import ./account { Season }
import ./app { App }
import ./food { Food }
import ./look

// Each title takes two lines.
const upper_titles: List<Text> = ["", "", "Honey", "", "Measured", "", "", "Lasts"]
const lower_titles: List<Text> = ["Stores", "Feed", "taken", "Other", "change", "Food", "", "days"]

pub fn show(edit app: App) {
  sheet = app.sheet(app.shown_date())
  rows = sheet.rows.map(row => season_cells(row.season) + food_cells(row.food))
  totals = season_cells(sheet.total()) + ["", "", ""]
  lines = aligned([upper_titles, lower_titles, totals] + rows)

  ui.label("From 1 January, in grams", style: look.heading)
  fixed_line("", lines[0], look.muted)
  fixed_line("Hive", lines[1], look.muted)
  ui.with_size((_, room) => {
    shown = max(min(rows.size, room - 1), 1)
    chosen = ui.list("hives", rows.size, app.hive_index, height: :fixed(shown), i => {
      line(sheet.rows[i].hive, lines[3 + i], Style {})
    })

    if chosen != app.hive_index { app.select_hive(chosen) }
    fixed_line("Yard", lines[2], look.heading)
  })
}

fn season_cells(season: Season) -> List<Text> {
  [
    look.signed(season.stores),
    look.signed(season.feed),
    season.honey.with_commas(),
    look.signed(season.other),
    look.signed(season.measured_change),
  ]
}

fn food_cells(found: Food?) -> List<Text> {
  left = found else return ["no count", "", ""]
  [
    left.grams.with_commas(),
    if left.needs_recount { "recount" } else { "" },
    left.days_left?.with_commas() else "",
  ]
}

// Makes each column as wide as its widest cell.
fn aligned(rows: [List<Text>]) -> List<Text> {
  widths = List.filled_by(lower_titles.size, i => rows.map(row => row[i].size).max() else 0)
  rows.map(row => List.filled_by(widths.size, i => row[i].pad_start(widths[i])).join(" "))
}

// The name gives way if there's no room, so that a number is never cut.
fn line(name: Str, cells: Str, style: Style) {
  ui.row(gap: 1, () => {
    ui.label(name, style: style, width: :fill)
    ui.label(cells, style: style)
  })
}

// A line outside the list, which has to leave the same column free for its scroll bar.
fn fixed_line(name: Str, cells: Str, style: Style) { line(name, "{cells} ", style) }
