import ./helpers { at }

type Change = Int where -400 <= it <= 400

// Each change comes after up to 15 level minutes.
fn drawn_log(changes: [(u8, Change)]) -> List<RawReading> {
  var weights: List<Int> = [40_000]
  for (lull, grams) in changes {
    last = weights[weights.size - 1]
    weights.grow_by(lull % 16, last)
    weights.push(last + grams)
  }

  List.filled_by(weights.size, i => RawReading { at: at("00:00") + 1m * i, grams: weights[i] })
}

test "a reading stays as it is, unless the weight both rose and fell near it" (
  changes: List<(u8, Change)>,
) {
  readings = drawn_log(changes)
  for i, found in steadied(readings) {
    near = readings[max(i - 13, 0)..min(i + 14, readings.size)].map(reading => Int(reading.grams))
    is_one_way = near.is_sorted() or near.reversed().is_sorted()
    is_calm = near.all(one => near.all(other => one - other < 200))
    if is_one_way or is_calm {
      expect (found.at, found.steady) == (readings[i].at, readings[i].grams)
    }
  }
}
