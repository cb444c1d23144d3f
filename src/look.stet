// How weights, dates and causes are written and colored, wherever they appear.
import time { Date }
import zone { Zone }
import extra/tui { Color, Style }
import ./ledger { Cause }
import ./timeline { Span }

pub const heading = Style { bold: true }
pub const muted = Style { dim: true }
pub const warning = Style { color: :red }
pub const alarm = Style { color: :red, bold: true, reverse: true }

pub table color(cause: Cause) -> Color {
  :departure                                  => :cyan
  :arrival                                    => :yellow
  :drying                                     => :magenta
  :handling                                   => :green
  :rain or :runoff                            => :numbered(12)
  :swarm                                      => :red
  :resting or :shared or :unexplained or :gap => :usual
}

// These tell the causes apart without color.
pub table symbol(cause: Cause) -> Str {
  :departure   => "↓"
  :arrival     => "↑"
  :drying      => "·"
  :resting     => "-"
  :handling    => "#"
  :rain        => "/"
  :runoff      => "~"
  :shared      => "="
  :swarm       => "!"
  :unexplained => "?"
  :gap         => "x"
}

pub fn signed(number: Int) -> Text { "{if number > 0 { "+" } else { "" }}{number.with_commas()}" }

pub fn signed_grams(grams: Int) -> Text { "{signed(grams)} g" }

pub fn kilograms(grams: Int, places: Size) -> Text { (F64(grams) / 1000.0).to_fixed(places) }

pub fn date_text(date: Date, pattern: Str) -> Text {
  Zone.new_utc().format(pattern, date.start_of_day())
}

pub fn span_text(span: Span, local: Zone) -> Text {
  "{local.format("%H:%M", span.start)}-{local.format("%H:%M", span.end)}"
}
