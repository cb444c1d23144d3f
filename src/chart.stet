// Draws a day's curve in braille dots, colored by cause. Below it are a ribbon of the causes'
// symbols, and the hours.
import time { Date }
import zone { Zone }
import extra/tui { Frame, Style }
import ./hive { Hive }
import ./ledger { Cause, Stretch }
import ./look
import ./timeline { Span }

// The columns at the left, for the weights.
const margin = 7

// A quiet day isn't magnified until its noise fills the screen.
const least_range = 200

// The bit for each dot of a braille character, by column and then by row.
const dot_bits: [[u8; 4]; 2] = [[0x01, 0x02, 0x04, 0x40], [0x08, 0x10, 0x20, 0x80]]

pub table Curve | title: Str {
  measured      | "Weight on the scale, kg"
  bees_only     | "The bees' work alone, kg"
}

// One change, as a line from one weight to another.
type Segment { span: Span, before: Int, after: Int, cause: Cause }

pub type Chart { segments: List<Segment>, date: Date, local: read Zone }

pub fn Chart.new(hive: Hive, stretch: Stretch, curve: Curve, date: Date, local: Zone) -> Chart {
  readings = hive.scale.readings
  var segments = List<Segment>()
  var level: Int = if curve is :measured { readings[stretch.first].measured } else { 0 }
  for i in stretch.first..stretch.last {
    (change, cause, before) = (Stretch.of_change(i), hive.causes[i], level)
    if curve is :measured {
      level = readings[i + 1].measured
    } else if cause.is_nectar {
      level += change.steady_change(readings)
    }

    segments.push(Segment { span: change.span(readings), before, after: level, cause })
  }

  Chart { segments, date, local }
}

pub fn Chart.draw(self, edit frame: Frame) {
  if frame.columns <= margin or frame.rows <= 2 { return }

  (low, high) = @weight_range()
  day = timeline.day_span(@date, @local)
  plot = Plot { day, low, high, columns: frame.columns - margin, rows: frame.rows - 2 }
  @draw_curve(edit frame, plot)
  @draw_ribbon(edit frame, plot)
  @draw_axes(edit frame, plot)
}

// A hive that's been taken apart is far lighter, and would flatten the rest of the day. So the
// curve may run off the chart while the keeper is at work.
fn Chart.weight_range(self) -> (Int, Int) {
  settled = @segments.filter(segment => segment.cause is not :handling)
  shown = if settled.is_empty() { @segments } else { settled }
  levels = shown.flat_map(segment => [segment.before, segment.after])
  (some(low), some(high)) = (levels.min(), levels.max()) else panic("a day has at least one change")
  padding = max(least_range - (high - low), 0).ceil_div(2)
  (low - padding, high + padding)
}

fn Chart.draw_curve(self, edit frame: Frame, plot: Plot) {
  var cells = Map<(Int, Int), (u8, Segment)>()
  for segment in @segments {
    (x, end) = (plot.x(segment.span.end), plot.y(segment.after))
    start = if segment.cause is :gap { end } else { plot.y(segment.before) }
    for y in min(start, end)..=max(start, end) {
      edit cell = cells.get_or_insert((x / 2, y / 4), (0, segment))
      cell.0 |= dot_bits[x % 2][y % 4]
      if segment.prominence() >= cell.1.prominence() { cell.1 = segment }
    }
  }

  for (column, row), (dots, segment) in cells {
    braille = Char.of(0x2800 + u32(dots)) else panic("every pattern of dots is a character")
    frame.put(margin + column, row, "{braille}", Style { color: look.color(segment.cause) })
  }
}

fn Chart.draw_ribbon(self, edit frame: Frame, plot: Plot) {
  for segment in @segments.sorted_by(each => each.prominence()) {
    style = Style { color: look.color(segment.cause) }
    for column in plot.column(segment.span.start)..=plot.column(segment.span.end) {
      frame.put(column, plot.rows, look.symbol(segment.cause), style)
    }
  }
}

// Many minutes share a character, and a brief step mustn't be lost among them.
fn Segment.prominence(self) -> Int {
  if @cause.is_nectar { 0 } else { 1 + (@after - @before).abs() }
}

fn Chart.draw_axes(self, edit frame: Frame, plot: Plot) {
  for row in 0..plot.rows { frame.put(margin - 1, row, "│", look.muted) }
  for grams in [plot.low, (plot.low + plot.high) / 2, plot.high] {
    frame.put(0, plot.y(grams) / 4, "{look.kilograms(grams, 2).pad_start(margin - 1)}┤", look.muted)
  }

  for hour in 0..24 by 3 {
    if plot.columns < 32 and hour % 6 != 0 { continue }
    column = plot.column(timeline.at_hour(@date, hour, @local))
    frame.put(column, plot.rows + 1, "{hour}h", look.muted)
  }
}

// Maps times and weights to dots, of which a character has two across and four down.
type Plot { day: Span, low: Int, high: Int, columns: Int, rows: Int }

fn Plot.x(self, moment: Moment) -> Int {
  dots = @columns * 2
  ((moment - @day.start).seconds() * dots / @day.length().seconds()).clamp(0, dots - 1)
}

fn Plot.y(self, grams: Int) -> Int {
  (@high - grams.clamp(@low, @high)) * (@rows * 4 - 1) / (@high - @low)
}

fn Plot.column(self, moment: Moment) -> Int { margin + @x(moment) / 2 }
