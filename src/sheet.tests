import ./app { App }
import ./findings { Records }
import ./helpers {
  at, counted, fed_and_harvested, may, move, nightly, span, weighed, whole_days, yard_of,
}

fn saved(records: Records, day: Int) -> Text {
  App(records, at("00:00", day: 20)).sheet(may(day)).to_csv()
}

// One level hive of that name, on 11 May.
fn saved_with_name(name: Str) -> Text {
  readings = weighed([], span("09:00", "09:01", day: 11))
  saved(yard_of([readings], names: [name]), 11)
}

test "the file has a line for each hive, and then the yard's totals" {
  expect saved(fed_and_harvested(), 13) == """
    hive,date,stores,feed,honey_taken,other,measured,food,mark,lasts_days
    Ash,2026-05-13,3000,3000,8000,-4000,-6000,7000,,
    Bay,2026-05-13,0,0,0,0,0,,,
    ,2026-05-13,3000,3000,8000,-4000,-6000,,,

    """
  expect saved(fed_and_harvested(), 12).lines()[1] == "Ash,2026-05-12,2000,3000,0,0,5000,14000,,"
}

test "a hive's line has the mark and how long the food lasts, and the yard's has neither" {
  log = weighed(nightly(200, 11, 18) + [move("23:00", "23:01", -1000, day: 12)], whole_days(11, 18))
  expect saved(yard_of([log], [counted("6.4 kg", "12:00", day: 11)]), 18).lines()[1..] == [
    "Ash,2026-05-18,-1600,0,0,-1000,-2600,5000,recount,25",
    ",2026-05-18,-1600,0,0,-1000,-2600,,,",
  ]
}

test "food that has run out is 0, and not an empty field" {
  records = yard_of(
    [weighed(nightly(200, 11, 18), whole_days(11, 18))],
    [counted("1 kg", "12:00", day: 11)],
  )
  expect saved(records, 18).lines()[1] == "Ash,2026-05-18,-1600,0,0,0,-1600,0,,0"
}

test "a name is quoted or marked only where it has to be" {
  (name, written) = each(
    ("Ash, old", `"Ash, old"`),
    (`Ash "2"`, `"Ash ""2"""`),
    ("Åsa-2", "Åsa-2"),
    ("=1+1", "'=1+1"),
    ("-East", "'-East"),
  )
  expect saved_with_name(name).lines()[1] == "{written},2026-05-11,0,0,0,0,0,,,"
}

test "any name reads back, and moves no figure to another column" (name: Text) {
  [_, row, _] = csv.rows(saved_with_name(name), ',') else panic("there are three rows")
  expect csv.unescape_formula(row[0]) == name
  expect row[1..] == ["2026-05-11", "0", "0", "0", "0", "0", "", "", ""]
}
