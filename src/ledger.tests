import ./helpers { at, span }

fn each_minute(weights: [logs.Grams]) -> List<Reading> {
  List.filled_by(weights.size, i => Reading {
    at: at("10:00") + 1m * i,
    measured: weights[i],
    steady: weights[i],
  })
}

test "each change goes to its cause" {
  readings = each_minute([100, 90, 8090, 8115])
  totals = Totals.new(readings, [:departure, :handling, :arrival], Stretch { first: 0, last: 3 })
  expect totals.of(:handling) == 8000 and totals.nectar() == 15 and totals.measured_change == 8015
}

test "a span with no change in it has no stretch" {
  expect Stretch.ending_in([], span("10:00", "11:00")) is none
  expect Stretch.ending_in(each_minute([1]), span("09:00", "11:00")) is none
  expect Stretch.ending_in(each_minute([1, 2]), span("09:00", "10:00")) is none
  expect Stretch.ending_in(each_minute([1, 2]), span("10:01", "11:00")) is none
}

test "two spans that meet share no change and leave none out" (weights: List<logs.Grams>, cut: u8) {
  readings = each_minute(weights)
  middle = at("09:58") + 30s * Int(cut)
  var changes = List<Int>()
  for part in [
    Span { start: at("09:00"), end: middle },
    Span { start: middle, end: middle + 9999h },
  ] {
    if Stretch.ending_in(readings, part) is some(stretch) {
      for i in stretch.first..stretch.last { changes.push(i) }
    }
  }

  expect changes == List.filled_by(change_count(readings), i => Int(i))
}
