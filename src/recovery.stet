// What a hive slowly gains after a drop. That may be the same weight coming back, or may have come
// anyway. `sudden` has those of its steps that don't count as slow.
import ./findings { Records }
import ./ledger { Stretch }
import ./pace
import ./rain
import ./scale { Scale, Step }
import ./timeline { Span }
import ./verdict

// The part of the gain over the drop's next `length` of time that was rain, noted feeding, or the
// flow that the hive was already in.
pub fn explained(
  own: Scale,
  sudden: [Step],
  drop: Step,
  length: Duration,
  records: Records,
) -> Size {
  before = Span { start: drop.span.start - length, end: drop.span.start }
  after = Span { start: drop.span.end, end: drop.span.end + length }
  gained = slow_gain(own, sudden, after)
  if was_fed(own.name, after, records) { return gained }

  water = verdict.most_rain_grams(rain.mm_around(records.showers, after))
  min(gained, water + slow_gain(own, sudden, before))
}

// The rest of that gain, up to what was lost.
pub fn returned(own: Scale, sudden: [Step], drop: Step, length: Duration, records: Records) -> Int {
  gained = slow_gain(own, sudden, Span { start: drop.span.end, end: drop.span.end + length })
  min(gained - explained(own, sudden, drop, length, records), -drop.grams)
}

fn was_fed(hive: Str, span: Span, records: Records) -> Bool {
  records.notes.any(
    note => note.kind is :feeding and note.span.touches(span) and note.is_about(hive)
  )
}

// Leaves out the sudden steps, and silences. It's zero if the hive lost weight.
fn slow_gain(own: Scale, sudden: [Step], span: Span) -> Size {
  stretch = Stretch.ending_in(own.readings, span) else return 0
  steps = scale.touching(sudden, span)
  var gained = 0
  for i in stretch.first..stretch.last {
    change = Stretch.of_change(i)
    is_in_step = steps.any(step => step.stretch.first <= i < step.stretch.last)
    if is_in_step or pace.is_silence(change.span(own.readings)) { continue }
    gained += change.steady_change(own.readings)
  }

  max(gained, 0)
}
