import ./helpers { at, span, utc }

const gauge = """
  time,mm
  2026-05-14 09:00,0
  2026-05-14 09:10,1.5
  2026-05-14 09:20,0.25
  2026-05-14 15:00,4

  """

test "a line covers the time since the one before, up to an hour" {
  expect wet_spells(parse(gauge, utc()).entries) == [span("09:00", "09:20"), span("14:00", "15:00")]
}

test "a span gets the rain of each shower that it overlaps" {
  showers = parse(gauge, utc()).entries
  expect mm_around(showers, span("09:09", "09:11")) == 1.75
  expect mm_around(showers, span("09:20", "14:00")) == 0.0
}

test "lines in the same minute are added up" {
  log = parse("2026-05-14 09:01:10,0.25\n2026-05-14 09:01:40,0.5\n", utc())
  expect log.entries == [Shower { span: span("08:01", "09:01"), mm: 0.75 }]
}

test "all of a gauge's rain is counted once, however its lines are spaced" (tips: List<(u8, u8)>) {
  var contents = ""
  for (offset, quarters) in tips {
    contents.add("{at("09:00") + 5s * Int(offset)},{F64(quarters) / 4.0}\n")
  }

  showers = parse(contents, utc()).entries
  expect mm_around(showers, span("08:00", "10:00")) == F64(tips.sum(tip => Int(tip.1))) / 4.0
}

test "an impossible amount of rain is a bad line" {
  log = parse("2026-05-14 09:00,{each("-1", "NaN", "inf", "1e999", "")}\n", utc())
  expect log.entries.is_empty() and log.damage is not none
}
