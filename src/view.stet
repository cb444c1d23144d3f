// The layout of the screen, and what each key does.
import extra/term_ui as ui
import extra/tui { Run, Style }
import ./app { App }
import ./chart { Chart }
import ./dialogs
import ./diary
import ./figures
import ./look
import ./yard

// Any smaller, and a cause could be cut off, so that the figures wouldn't seem to add up.
const least_columns = 70
const least_rows = 17

pub fn show(edit app: App) {
  ui.intercept_keys(event => {
    if event is :key(_, _) { app.forget_saved_name() }
    false
  })

  ui.with_size((columns, rows) => {
    if columns >= least_columns and rows >= least_rows { return panes(edit app) }
    banner(app)
    hunger(app)
    saved_line(app)
    ui.text("Make this window at least {least_columns} by {least_rows}, or press q to quit.")
  })

  handle_keys(edit app)
  dialogs.show(edit app)
}

fn panes(edit app: App) {
  ui.column(height: :fill, padding: (1, 0), () => {
    header(app)
    banner(app)
    if app.shows_yard { yard_panes(edit app) } else { hive_panes(edit app) }
  })
}

fn hive_panes(edit app: App) {
  ui.row(height: :fill, gap: 2, () => {
    ui.column(width: :fill, () => {
      hunger(app)
      food_line(app)
      day_chart(app)
      diary.show(edit app)
      warnings(app)
    })

    ui.column(width: :fixed(figures.width), () => figures.show(app))
  })

  ui.label(
    "←→ day  Tab hive  ↑↓ step  Enter explain  n note  b curve  ? keys  q quit",
    style: look.muted,
  )
}

fn yard_panes(edit app: App) {
  hunger(app)
  yard.show(edit app)
  saved_line(app)
  warnings(app)
  ui.label(
    "←→ day  ↑↓ hive  Enter open  n note  w save  y close  ? keys  q quit",
    style: look.muted,
  )
}

fn header(app: App) {
  ui.row(gap: 2, () => {
    ui.with_size(
      height: :fixed(1),
      (columns, _) => ui.styled_text(hive_tabs(app, columns), wraps: false),
    )
    ui.label(look.date_text(app.shown_date(), "%a %-d %b %Y"), style: look.heading)
  })
}

fn banner(app: App) {
  notices = app.notices()
  newest = notices.last() else return ui.separator()
  count = if notices.size > 1 { " (1 of {notices.size})" } else { "" }
  name = app.hives[newest.hive_index].scale.name
  lost = look.kilograms(-newest.step.grams, 1)
  when = app.records.local.format("%-d %b at %H:%M", newest.step.span.start)
  ui.row(style: look.alarm, () => {
    ui.label(" Swarm?{count} {name} lost {lost} kg on {when}", style: look.alarm, width: :fill)
    ui.label(" s show  a mark seen ", style: look.alarm)
  })
}

// This has its own lines, so that it never hides a swarm, and it wraps so as to name every hive.
fn hunger(app: App) {
  names = app.hungry_hives()
  if not names.is_empty() { ui.text(" Hungry: {names.join(", ")} ", style: look.alarm) }
}

fn food_line(app: App) {
  ui.row(gap: 2, () => {
    if app.food() is some(left) {
      ui.label("Food: {left.grams.with_commas()} g", style: look.heading)
      if left.needs_recount { ui.label("recount", style: look.warning) }
    } else {
      ui.label("Food: no count", style: look.muted)
    }

    ui.label("y yard", style: look.muted, align: :right, width: :fill)
  })
}

// Leaves off as many of the first hives as it takes to keep the selected one in sight.
fn hive_tabs(app: App, columns: Size) -> List<Run> {
  tabs = List.filled_by(app.hives.size, i => Run {
    text: " {i + 1} {app.hives[i].scale.name} ",
    style: Style { reverse: i == app.hive_index },
  })

  var first = 0
  while first < app.hive_index
      and tabs[first..=app.hive_index].sum(tab => tab.text.char_count()) >= columns {
    first += 1
  }

  tabs[first..]
}

fn day_chart(app: App) {
  ui.label(app.curve.title, style: look.heading)
  day = app.day() else return ui.spacer()
  ui.canvas((edit frame) => {
    Chart(app.hive(), day.stretch, app.curve, app.shown_date(), app.records.local).draw(edit frame)
  })
}

fn saved_line(app: App) {
  if app.saved_name is some(name) { ui.text("Saved {name}", style: look.heading) }
}

fn warnings(app: App) {
  if app.save_failure is some(failure) {
    ui.text("Not saved: {failure.reason}", style: look.warning)
  }

  // This has its own line, so that it neither hides another warning nor is hidden by one.
  if not app.missing_logs.is_empty() {
    ui.text("Log missing: {app.missing_logs.join(", ")}", style: look.warning)
  }

  silent = app.silent_hives()
  if not silent.is_empty() {
    ui.label("No recent readings: {silent.join(", ")}", style: look.warning)
  }

  first = app.warnings.first() else return
  more = if app.warnings.size > 1 { " (and {app.warnings.size - 1} more)" } else { "" }
  ui.text("{first}{more}", style: look.warning)
}

fn handle_keys(edit app: App) {
  if ui.is_pressed(:left) { app.move_days(-1) }
  if ui.is_pressed(:right) { app.move_days(1) }
  if ui.is_pressed(:char('[')) { app.move_days(-7) }
  if ui.is_pressed(:char(']')) { app.move_days(7) }
  if ui.is_pressed(:char('t')) { app.go_to_opening_date() }

  if ui.is_pressed(:tab) { app.cycle_hives(1) }
  if ui.is_pressed(:tab, mods: :shift) { app.cycle_hives(-1) }
  for index, digit in "123456789".char_list() {
    if ui.is_pressed(:char(digit)) { app.select_hive(index) }
  }

  if ui.is_pressed(:char('s')) { app.go_to_notice() }
  if ui.is_pressed(:char('a')) { app.mark_notice_seen() }
  if ui.is_pressed(:char('n')) { app.begin_note() }
  if app.shows_yard {
    if ui.is_pressed(:enter) { app.shows_yard = false }
    if ui.is_pressed(:char('w')) { app.ask_for_file_name() }
  } else {
    if ui.is_pressed(:enter) { app.explain_selected_step() }
    if ui.is_pressed(:char('x')) { app.ask_to_remove_selected_note() }
    if ui.is_pressed(:char('b')) { app.switch_curve() }
  }

  if ui.is_pressed(:char('y')) { app.shows_yard = not app.shows_yard }
  if ui.is_pressed(:char('?')) { app.dialog = :help }
  if ui.is_pressed(:char('q')) { ui.quit() }
}
