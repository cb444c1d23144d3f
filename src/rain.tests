import ./helpers { span, utc }

const gauge = """
  time,mm
  2026-05-14 09:00,0
  2026-05-14 09:10,1.5
  2026-05-14 09:20,0.25
  2026-05-14 15:00,4

  """

test "a line covers the time since the one before, up to an hour" {
  expect wet_spells(parse(gauge, utc()).entries) == [span("09:00", "09:20"), span("14:00", "15:00")]
}

test "a span gets the rain of each shower that it overlaps" {
  showers = parse(gauge, utc()).entries
  expect mm_around(showers, span("09:09", "09:11")) == 1.75
  expect mm_around(showers, span("09:20", "14:00")) == 0.0
}

test "lines in the same minute are added up" {
  log = parse("2026-05-14 09:01:10,0.25\n2026-05-14 09:01:40,0.5\n", utc())
  expect log.entries == [Shower { span: span("08:01", "09:01"), mm: 0.75 }]
}

test "an impossible amount of rain is a bad line" {
  log = parse("2026-05-14 09:00,{each("-1", "NaN", "inf", "1e999", "")}\n", utc())
  expect log.entries.is_empty() and log.damage is not none
}
