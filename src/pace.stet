// How much, and how quickly, a hive's weight has to move to be sudden. Steps and wobbles both go by
// this.
import ./ledger { Reading, Stretch }
import ./timeline { Span }

// Foragers usually shift a hive by up to about 20 g a minute, and most swarms by 100 g or more.
pub const step_grams = 200
pub const step_window = 5m

// This is a small cast.
pub const lightest_swarm = 700

pub const longest_silence = 30m

// Whether this is so long to go without a reading that anything could have happened.
pub fn is_silence(span: Span) -> Bool { span.length() > longest_silence }

// Whether it takes little enough time to be a step.
pub fn is_quick(window: Stretch, readings: [Reading]) -> Bool {
  span = window.span(readings)
  not is_silence(span) and (window.last == window.first + 1 or span.length() <= step_window)
}

// The size of one change in the steady weight, whichever way it goes.
pub fn steady_jump(index: Size, readings: [Reading]) -> Int {
  Stretch.of_change(index).steady_change(readings).abs()
}
