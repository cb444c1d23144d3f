import ./helpers { at, day_of, hive_of, move, noted, thursday, weighed, yard_of }
import ./findings { Records }

// Draws the first hive with a column for each hour.
fn drawn(records: Records, shown: Curve = :measured) -> List<Text> {
  var frame = Frame.new((margin + 24, 5))
  Chart(hive_of(records), day_of(records).stretch, shown, thursday, records.local).draw(edit frame)
  frame.text().lines().map(line => Text(line))
}

test "a swarm is a cliff with a mark below it" {
  expect drawn(yard_of([weighed([move("12:10", "12:20", -2000)])])) == [
    " 60.00┤⠉⠉⠉⠉⠉⠉⠉⠉⠉⠉⠉⠉⡇",
    " 59.00┤            ⡇",
    " 58.00┤            ⣇⣀⣀⣀⣀⣀⣀⣀⣀⣀⣀⣀",
    "       ········----!-----······",
    "       0h    6h    12h   18h",
  ]
}

test "the bees' own curve leaves a box out" {
  lines = drawn(yard_of([weighed([move("12:10", "12:11", 8000)])]), :bees_only)
  expect lines[1] == "  0.00┤" + "⠒".repeat(24)
}

test "a wobble is in the scale's curve, and not in the bees' own" {
  records = yard_of([weighed([move("12:10", "12:11", 600), move("12:11", "12:12", -600)])])
  expect drawn(records)[0].starts_with(" 60.60")
  expect drawn(records, :bees_only)[1] == "  0.00┤" + "⠒".repeat(24)
}

test "an inspection doesn't set the chart's range" {
  opened = weighed([move("12:00", "12:01", -20_000), move("12:20", "12:21", 20_000)])
  expect drawn(yard_of([opened], [noted(:inspection, "12:00", "12:21")]))[2].starts_with(" 59.90")
}

test "no curve is drawn across a silence" {
  readings = weighed([]).filter(reading => not (at("09:59") < reading.at < at("13:00")))
  lines = drawn(yard_of([readings]))
  expect lines[1].contains("⠒   ⠒") and lines[3].contains("xxx")
}
