import ./helpers { at, berlin, span, utc }

test "a time is local unless it has an offset" {
  expect parse("2026-05-14 11:30", berlin()) == at("09:30")
  expect parse("2026-05-14T09:30:59Z", berlin()) == at("09:30")
  expect parse(each("", "09:30", "2026-05-14", "2026-02-30 09:30"), utc()) is none
}

test "a day is shorter or longer when the clocks change" {
  expect day_span(Date { year: 2026, month: 3, day: 29 }, berlin()).length() == 23h
  expect day_span(Date { year: 2026, month: 10, day: 25 }, berlin()).length() == 25h
}

test "spans touch if they share even an instant" {
  expect span("10:00", "11:00").touches(span("11:00", "11:00"))
  expect not span("10:00", "11:00").touches(span("11:01", "12:00"))
}
