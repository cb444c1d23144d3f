import ./helpers { at, span, thursday, utc }

fn typed(times: Str) -> Span { Draft { hive: "Aster", date: thursday, times }.span(utc()) }

test "a note has one time or two" {
  expect typed("9:30") == span("09:30", "09:30")
  expect typed(" 9:30 - 10:05") == span("09:30", "10:05")
  expect typed(each("", "11", "noon", "25:00", "11:00-", "11:00-11:30-12:00")) fails :not_times
  expect typed("11:30-11:00") fails :flawed(:ends_first)
}

test "a note about a step keeps its times, even past midnight" {
  suggested = Span { start: at("23:58"), end: at("23:58") + 5m }
  expect Draft { hive: "Aster", date: thursday, suggested, times: "23:58-00:03" }.span(utc())
    == suggested
}

test "a count with no hive is refused" {
  draft = Draft { hive: "", date: thursday, times: "9:00", words: "5 kg" }
  expect draft.to_note(:food_count, utc()) fails :flawed(:no_hive)
}
