import ./helpers { at, berlin, utc }

fn weights(contents: Str) -> List<Int> {
  parse_scale(contents, utc()).entries.map(reading => Int(reading.grams))
}

test "a log may have a header, blank lines and Windows line ends" {
  log = parse_scale("\u{feff}time,grams\r\n\r\n2026-05-14 09:30, 41250\r\n", utc())
  expect log.entries == [RawReading { at: at("09:30"), grams: 41250 }] and log.damage is none
}

test "a line that's still being written is left for later" {
  expect weights("2026-05-14 09:30,41250\n2026-05-14 09:31,41") == [41250]
  expect weights("2026-05-14 09:31,41").is_empty()
}

test "bad lines are counted, and the rest are read" {
  bad = each("ERR", "2026-05-14 09:31,41.2", "2026-05-14 09:31,9999999999", "soon,5")
  log = parse_scale("2026-05-14 09:30,1\n{bad}\n{bad}\n2026-05-14 09:32,2\n", utc())
  expect log.entries.size == 2 and log.damage == Damage { first_line: 2, lines: 2 }
}

test "readings are put in order, and the first of a minute is kept" {
  expect weights(
    "2026-05-14 09:31,2\n9999-01-01 00:00,9\n2026-05-14 09:30,1\n2026-05-14 09:31:30,3\n"
  ) == [1, 2, 9]
}

test "no reading is lost when the clocks go back" {
  var contents = ""
  for minute in 0..120 {
    contents.add("2026-10-25 02:{(minute % 60).zero_pad(2)},{minute}\n")
  }

  readings = parse_scale(contents, berlin()).entries
  expect readings.size == 120 and readings[119].at - readings[0].at == 119m
}

test "a repeated line isn't the clocks going back" {
  contents = "2026-10-25 02:10,1\n2026-10-25 02:10,1\n2026-10-25 02:11,2\n"
  readings = parse_scale(contents, berlin()).entries
  expect readings.map(reading => reading.at - readings[0].at) == [0m, 1m]
}

test "any minutes can be repeated as the clocks go back" (repeated: List<u8>) {
  start = timeline.parse("2026-10-25 01:00", berlin()) else panic("it's a time")
  written = List.filled_by(256, minute => RawReading { at: start + 1m * minute, grams: minute })
  var contents = ""
  for minute, reading in written {
    line = "{berlin().format("%Y-%m-%d %H:%M", reading.at)},{reading.grams}\n"
    contents.add(line.repeat(1 + repeated.count(each => each == minute)))
  }

  expect parse_scale(contents, berlin()).entries == written
}

test "any bytes can be read" (contents: List<u8>) { _ = parse_scale(contents, berlin()) }
