// The column of numbers: what made up the day's change, and the week's stores.
import extra/term_ui as ui
import extra/tui { Style }
import ./app { App }
import ./hive { Day }
import ./ledger { Cause }
import ./look

pub const width = 30
const bar_width = 11

pub fn show(app: App) {
  ui.label("What changed", style: look.heading)
  if app.day() is some(day) { day_table(day) } else { ui.label("No readings", style: look.muted) }
  ui.spacer()
  week_table(app)
}

fn day_table(day: Day) {
  for cause in Cause.all {
    grams = day.totals.of(cause)
    if grams != 0 or cause is :departure | :arrival | :drying {
      amount("{look.symbol(cause)} {cause.title}", grams, Style { color: look.color(cause) })
    }
  }

  amount("Measured change", day.totals.measured_change, look.heading)
  if day.foragers_out > 0 {
    ui.label("About {day.foragers_out.with_commas()} g of bees are out", style: look.muted)
  }
}

fn week_table(app: App) {
  week = app.hive().week(app.shown_date(), app.records.local)
  is_this_week = app.shown_date().monday() == app.today().monday()
  amount("Stores {if is_this_week { "this" } else { "that" }} week", week.stores(), look.heading)

  largest = week.days.filter_map(day => day.1?.abs()).max() else 0
  for (date, stores) in week.days {
    name = "{if date == app.shown_date() { "▸" } else { " " }} {look.date_text(date, "%a %e")}"
    if stores is some(grams) {
      amount("{name} {bar(grams, largest)}", grams, Style {
        color: if grams > 0 { :yellow } else { :usual },
      })
    } else {
      ui.label(name, style: look.muted)
    }
  }
}

fn bar(grams: Int, largest: Int) -> Text {
  if grams == 0 { return "" }
  (if grams > 0 { "▆" } else { "░" }).repeat((grams.abs() * bar_width).ceil_div(largest))
}

// The title gives way if there's no room, so that a number is never cut.
fn amount(title: Str, grams: Int, style: Style) {
  ui.row(() => {
    ui.label(title, style: style, width: :fill)
    ui.label(look.signed_grams(grams), style: Style { bold: style.bold })
  })
}
