import random
import extra/tui
import ./findings { Records }
import ./helpers {
  at, counted, fair_day, fed_and_harvested, may, move, nightly, noted, shower, span, utc, weighed,
  whole_days, yard_of,
}
import ./ledger { Cause }
import ./logs { RawReading }
import ./notes { Kind, Note }

// The program on a terminal of 80 by 24.
type Screen { app: App, session: ui.Session }

fn Screen.new(records: Records, now: Moment = at("23:59")) -> Screen {
  Screen { app: App(records, now), session: ui.Session.new((80, 24)) }
}

fn Screen.frame(edit self) -> tui.Frame {
  @session.render((edit provider) => with ui.View = edit provider { show(edit @app) })
}

// Returns the text on the screen after these keys are typed.
fn Screen.press(edit self, keys: Str) -> Text {
  @session.send_keys(keys)
  @frame().text()
}

// Takes the change to the notes that the keys asked for, as main does.
fn Screen.take_change(edit self) -> notes.Change? {
  :note(change, _) = try @app.unsaved.take() else panic("the keys ask for a note")
  change
}

const left = "\x1b[D"
const up = "\x1b[A"
const down = "\x1b[B"
const right = "\x1b[C"
const backspace = "\x7f"

// The number of grams beside a title in the column of figures.
fn figure(screen: Str, title: Str) -> Int? {
  column = screen.lines().map(line => line.pad_end(80).char_list()[49..].map(c => "{c}").join(""))
  words = (try column.first_where(line => line.contains(title))).words().list()
  words[words.size - 2].replace(",", "").to_int()
}

// A gram every ten minutes, from Monday 4 May until Thursday 14 May ends.
fn eleven_days() -> List<RawReading> {
  List.filled_by(11 * 144 + 1, i => RawReading { at: at("00:00") - 240h + 10m * i, grams: i })
}

test "the screen breaks down the day, and shows the week's stores" {
  var screen = Screen(yard_of([weighed(fair_day)]))
  text = screen.press("")
  expect text.contains("Thu 14 May 2026")
  expect figure(text, each("Foragers leaving", "Loaded return", "Overnight drying")) is not none
  expect figure(text, "Measured change") == 1200 and figure(text, "Stores this week") == 1200
}

test "the stores on the screen leave out boxes, and allow for bees that are out" {
  boxes = [move("06:00", "06:01", 8000), move("06:30", "06:31", -3000)]
  today = weighed(
    [move("00:00", "05:00", -300), move("07:00", "09:00", -600)] + boxes,
    span("00:00", "09:00"),
  )
  yesterday = weighed(fair_day + [move("11:00", "11:01", -1200)])
    .map(reading => RawReading { ..reading, at: reading.at - 24h })
  written: List<Note> =
    each([], [noted(:box_added, "06:00", "06:01"), noted(:box_removed, "06:30", "06:31")])
  var screen = Screen(yard_of([yesterday + today], written), now: at("09:00"))
  text = screen.press("")
  expect figure(text, "Measured change") == 4100 and text.contains("g of bees are out")

  // The 3 g that the bees brought in as Wednesday's box came off go with the box.
  expect (figure(text, "Wed 13"), figure(text, "▸ Thu 14")) == (1197, -300)
  expect figure(text, "Stores this week") == 897
}

test "the arrows and brackets move through the recorded days, and t comes back" {
  var screen = Screen(yard_of([eleven_days()]))
  expect screen.press(right).contains("Thu 14 May")
  expect screen.press(left).contains("Wed 13 May")
  expect figure(screen.press("["), "Stores that week") == 7 * 144
  expect screen.press("[").contains("Mon 4 May")
  expect screen.press("]").contains("Mon 11 May")
  expect screen.press("t").contains("Thu 14 May")
}

test "Tab and the digits choose a hive" {
  var screen = Screen(yard_of([weighed([]), weighed(fair_day), []]))
  expect figure(screen.press("\t"), "Measured change") == 1200
  expect screen.press("39").contains("No readings")
  expect figure(screen.press("\t"), "Measured change") == 0
  expect screen.press("\x1b[Z").contains("No readings")
}

test "the screen follows the readings past midnight, unless it's on an earlier day" {
  (keys, expected) = each(("", "Fri 15 May"), (left, "Wed 13 May"))
  var screen = Screen(yard_of([eleven_days()]))
  _ = screen.press(keys)
  screen.app.now = at("00:01", day: 15)
  screen.app.update(yard_of([eleven_days() + [RawReading { at: screen.app.now, grams: 0 }]]))
  expect screen.press("").contains(expected)
}

test "the screen follows the readings again once they reach the day that it went on to" {
  var screen = on_may_21(stopped_yard([]))
  _ = screen.press("]]")
  for day in [21, 22] {
    screen.app.now = at("23:00", day)
    screen.app.update(yard_of([weighed([], whole_days(11, day))]))
    expect screen.press("").contains("{day} May")
  }
}

test "a reading from the far future doesn't move the screen" {
  var screen =
    Screen(yard_of([eleven_days() + [RawReading { at: at("00:00") + 999_999h, grams: 0 }]]))
  expect screen.press("").contains("Thu 14 May 2026")
}

test "a day's steps and notes are listed, each step with its evidence" {
  own = weighed([move("09:00", "09:01", 8000), move("14:00", "14:10", 600)])
  written = [noted(:box_added, "08:55", "09:05"), noted(:feeding, "10:00", "10:05", hive: "Bay")]
  var screen = Screen(yard_of([own, weighed([move("14:00", "14:10", 500)])], written, [
    shower("14:00", "14:10", 7.0),
  ]))
  text = screen.press("")
  expect text.contains("08:55-09:05 » Box added") and not text.contains("Feeding")
  expect screen.press(down).contains("Noted: Box added")
  expect screen.press(down)
    .contains(each("Rain: 7.0 mm", "Neighbors: 1 of 1", "14:00-14:10 / Rain"))

  // The list doesn't keep Tab to itself.
  expect screen.press("\t").contains("Feeding")
}

fn swarming() -> List<RawReading> { weighed([move("12:00", "12:10", -2000)]) }

test "a swarm is announced whichever hive is on the screen, and s goes to it" {
  var screen =
    Screen(yard_of([eleven_days(), swarming()], [noted(:remark, "09:00", "09:00", hive: "")]))
  expect screen.press(left).contains("Swarm? Bay lost 2.0 kg on 14 May at 12:00")
  expect figure(screen.press("s"), "Possible swarm") == -2000
  expect ui.highlighted_text(screen.frame()).contains("12:00-12:10")
}

test "the banner counts the yard's notices, and shows each in turn from the newest" {
  curves = [
    weighed([move("15:00", "15:05", -1000)]),
    swarming(),
    weighed([move("09:00", "09:05", -3000)]),
  ]
  var screen = Screen(yard_of(curves)), written = List<Note>()
  for banner in ["(1 of 3) Ash lost 1.0", "(1 of 2) Bay lost 2.0", "Cedar lost 3.0"] {
    expect screen.press("").contains("Swarm? {banner}")
    _ = screen.press("a")
    some(:add(note)) = screen.take_change() else panic("the key asks for a note")
    written.push(note)
    screen.app.update(yard_of(curves, written))
  }

  expect not screen.press("").contains("Swarm?")
}

test "the same drop in a noted inspection isn't announced" {
  var screen = Screen(yard_of([swarming()], [noted(:inspection, "11:45", "12:15")]))
  expect not screen.press("").lower_ascii().contains("swarm")
}

test "a scale that has stopped is named" {
  var screen = Screen(
    yard_of([weighed([], span("00:00", "11:30")), weighed([], span("00:00", "11:29"))]),
    now: at("12:00"),
  )
  expect screen.press("").contains("No recent readings: Bay ")
}

test "each hive whose log has gone is named, whatever else is wrong" {
  var screen = Screen(eventful_yard())
  screen.app.missing_logs = ["Ash", "Bay"]
  screen.app.warnings = ["Using older notes", "rain.csv: skipped 1 bad line"]
  screen.session.resize(each((80, 24), (least_columns, least_rows)))
  expect screen.press("")
    .contains(each("Log missing: Ash, Bay", "No recent readings: Cedar", "Using older notes"))
}

test "a mistyped time is pointed out, and Esc saves nothing" {
  var screen = Screen(yard_of([weighed([])]))
  expect screen.press("ninoon\r\r").contains("Write the time as")
  expect not screen.press("\x1b").contains("Words") and screen.app.unsaved is none
}

test "x asks to remove the very note that's chosen, though others are just like it" {
  (twin, other) = (noted(:remark, "09:00", "09:00"), noted(:feeding, "09:00", "09:00"))
  (presses, twins_before) = each((0, 0), (2, 1), (3, 2))
  var screen = Screen(yard_of([weighed([])], [twin, other, twin, twin]))
  _ = screen.press("{down.repeat(presses)}xy")
  expect screen.take_change() == :remove(twin, twins_before)
}

test "a weight that isn't valid is pointed out, and can be typed again" {
  (key, kind, start) = each(("c", Kind.food_count, ""), ("h", Kind.harvest, "box "))
  mistaken = start + each("-1 kg", "200.1 kg", "1.25 kg")
  var screen = Screen(yard_of([weighed([])]))
  expect screen.press("n{key}9:00\r{mistaken}\r").contains("Write the weight as {start}")
  expect screen.app.unsaved is none

  text = start + each("0 kg", "12.5 kg, five frames")
  _ = screen.press("{backspace.repeat(mistaken.size)}{text}\r")
  expect screen.take_change() == :add(noted(kind, "09:00", "09:00", text: text))
}

test "a count needs a weight, and a harvest doesn't" {
  var screen = Screen(yard_of([weighed([])]))
  expect screen.press("nc9:00\rplenty\r").contains("Write the weight as")
  expect screen.app.unsaved is none

  _ = screen.press("\x1b")
  _ = screen.press("nh9:00\r2 supers\r")
  expect screen.take_change() == :add(noted(:harvest, "09:00", "09:00", text: "2 supers"))
}

test "a hive's screen shows its food on the day shown" {
  var screen = Screen(fed_and_harvested())
  expect screen.press("").contains("Food: 7,000 g")
  expect not screen.press("").contains(each("recount", "Hungry", "Swarm?"))
  expect screen.press(left).contains("Food: 14,000 g")
  expect screen.press("\t").contains("Food: no count")
}

test "noting a step as a harvest ends the call for a recount, and can leave the hive hungry" {
  log = weighed([move("12:00", "12:01", -15_000, day: 12)], whole_days(11, 12))
  count = counted("10 kg", "09:00", day: 11)
  var screen = Screen(yard_of([log], [count]))
  expect screen.press("").contains("Food: 10,000 g  recount")

  _ = screen.press("\rhbox 6 kg\r")
  some(:add(harvest)) = screen.take_change() else panic("the keys ask for a note")
  screen.app.finish_save(:note_saved)
  screen.app.update(yard_of([log], [count, harvest]))
  expect screen.press("").contains("Food: 1,000 g") and not screen.press("").contains("recount")
  expect screen.press(each("", left)).contains("Hungry: Ash")
}

// Ash was counted at 12 kg on the 11th, and its scale stopped after the 13th.
fn stopped_yard(more: [Note]) -> Records {
  yard_of([weighed([], whole_days(11, 13))], more + [counted("12 kg", "09:00", day: 11)])
}

fn on_may_21(records: Records) -> Screen { Screen(records, now: at("12:00", day: 21)) }

fn has_all(screen: Str, parts: [Str]) -> Bool { parts.all(part => screen.contains(part)) }

test "a count after the scales have stopped is shown, and makes the hive hungry" {
  var screen = on_may_21(stopped_yard([counted("2 kg", "09:00", day: 20)]))
  expect has_all(screen.press(""), ["Wed 20 May", "Food: 2,000 g", "Hungry: Ash"])
  expect has_all(screen.press("["), ["Wed 13 May", "Food: 12,000 g", "Hungry: Ash"])
  expect screen.press("t").contains("Wed 20 May")
}

test "a count that's dated after today waits for its day" {
  var screen = on_may_21(stopped_yard([counted("2 kg", "09:00", day: 25)]))
  expect has_all(screen.press(""), ["Wed 13 May", "Food: 12,000 g"])
  expect not screen.press("").contains("Hungry")

  screen.app.now = at("00:00", day: 25)
  expect has_all(screen.press(""), ["Mon 25 May", "Food: 2,000 g", "Hungry: Ash"])
}

test "the screen goes on to today with no readings, for a note and a table of that day" {
  var screen = on_may_21(stopped_yard([]))
  expect screen.press("").contains("Wed 13 May")
  expect screen.press(each(right.repeat(8), "]]")).contains("Thu 21 May")
  expect screen.press(right).contains("Thu 21 May")

  _ = screen.press("nc09:00\r2 kg\r")
  count = counted("2 kg", "09:00", day: 21)
  expect screen.take_change() == :add(count)
  screen.app.finish_save(:note_saved)
  screen.app.update(stopped_yard([count]))
  expect has_all(screen.press(""), ["Food: 2,000 g", "Hungry: Ash"])

  _ = screen.press("yw\r")
  expect screen.save().1.lines()[1] == "Ash,2026-05-21,0,0,0,0,0,2000,,"
}

type MayDay = Int where 9 <= it <= 16

// A log covers one day or none, and the hives are level, so the counts alone give the food.
test "whenever the scales ran, the last count up to today says who's hungry, and can be reached" (
  logged: [MayDay?; 2],
  counts: [(MayDay, Bool, Bool); 3],
  today: MayDay,
) {
  names: List<Text> = ["Ash", "Bay"]
  written = List.filled_by(counts.size, i => {
    (day, is_bay, is_low) = counts[i]
    counted(
      if is_low { "2 kg" } else { "12 kg" },
      "1{i}:00",
      day: day,
      hive: if is_bay { "Bay" } else { "Ash" },
    )
  })

  logs = logged.map(day => if day is some(only) { weighed([], whole_days(only, only)) } else { [] })
  var app = App(yard_of(logs, written), at("18:00", day: today))
  due = written.filter(note => note.span.start <= app.now)
  expect app.hungry_hives() == names.filter(name => {
    due.filter(note => note.hive == name).max_by(note => note.span.start)?.text == "2 kg"
  })

  days = counts.map(count => count.0) + logged.filter_map(day => day)
  latest = days.filter(day => day <= today).max() else return
  expect app.shown_date() == may(latest)
  for _ in latest..today { app.move_days(1) }
  expect app.shown_date() == may(today)
}

test "dew at dawn isn't the return of foragers that are still out" {
  moves = [
    move("04:00", "06:00", 60, day: 12),
    move("08:00", "10:00", -900, day: 12),
    move("15:00", "18:00", 900, day: 12),
  ]
  (readings, count) = (weighed(moves, whole_days(11, 13)), counted("5.5 kg", "09:00", day: 11))
  var screen =
    on_may_21(yard_of([readings.filter(each => each.at <= at("11:00", day: 12))], [count]))
  text = screen.press("")
  expect (figure(text, "Foragers leaving"), figure(text, "Loaded return")) == (-900, 0)
  expect text.contains("About 900 g of bees are out") and not text.contains("Hungry")
  expect row(screen.press("y"), "Ash") == "+60 0 0 -900 -840 5,560"

  screen.app.update(yard_of([readings], [count]))
  expect row(screen.press(""), "Ash") == "+60 0 0 0 +60 5,560"
}

// Ash is hungry, and Bay has swarmed.
fn troubled_yard(more: [Note] = []) -> Records {
  logs = [
    weighed([], whole_days(11, 11)),
    weighed([move("12:00", "12:08", -2000, day: 11)], whole_days(11, 11)),
  ]
  yard_of(
    logs,
    more + [counted("3 kg", "09:00", day: 11), counted("20 kg", "12:04", day: 11, hive: "Bay")],
  )
}

test "hunger and a swarm are announced together, and only the swarm can be marked as seen" {
  var screen = Screen(troubled_yard())
  text = screen.press(each("", "\t", "y"))
  expect text.contains("Hungry: Ash") and not text.contains("Hungry: Ash,")
  expect text.contains("Swarm? Bay lost 2.0 kg")

  _ = screen.press("a")
  some(:add(seen)) = screen.take_change() else panic("the key asks for a note")
  screen.app.update(troubled_yard([seen]))
  after = screen.press("a")
  expect after.contains("Hungry: Ash") and not after.contains("Swarm?")
  expect screen.app.unsaved is none
}

test "hunger hides no swarm and no warning in a small window" {
  var screen = Screen(troubled_yard())
  screen.app.missing_logs = ["Bay"]
  screen.app.warnings = ["Using older notes"]
  screen.session.resize((least_columns, least_rows))
  expect screen.press(each("", "y"))
    .contains(each("Hungry: Ash", "Swarm? Bay", "Log missing", "No recent", "Using older notes"))

  screen.session.resize((60, 10))
  expect screen.press("").contains(each("Hungry: Ash", "Swarm? Bay"))
}

// Thirty hives, named from Hive01 on, that are all hungry. The last has swarmed.
fn large_yard() -> Records {
  names = List.filled_by(30, i => "Hive{(i + 1).zero_pad(2)}")
  logs = List.filled(29, weighed([])) + [swarming()]
  written = names.map(name => counted("1 kg", "09:00", hive: name))
  yard_of(logs, written, names: names)
}

test "every hungry hive is named" {
  var screen = Screen(large_yard())
  text = screen.press(each("", "y"))
  (_, some(below)) = text.cut_text("Hungry:") else panic("there's a notice")
  expect screen.app.hives.all(each => below.contains(each.scale.name))
  expect text.contains("Swarm? Hive30")
}

// The cells of the yard view's row for that name, with one space between them.
fn row(screen: Str, name: Str) -> Text? {
  (_, some(table_text)) = screen.cut_text("From 1 January") else return none
  line = try table_text.lines().first_where(each => each.words().first() == name)
  line.trim_suffix("┃").words().list()[1..].join(" ")
}

test "y opens and closes the yard's table, which runs through the day shown" {
  var screen = Screen(fed_and_harvested())
  text = screen.press("y")
  expect row(text, "Hive") == "Stores Feed taken Other change Food days"
  expect row(text, "Ash") == "+3,000 +3,000 8,000 -4,000 -6,000 7,000"
  expect row(text, "Bay") == "0 0 0 0 0 no count"
  expect row(text, "Yard") == "+3,000 +3,000 8,000 -4,000 -6,000"
  expect not text.contains(each("Hungry", "Swarm?"))

  expect row(screen.press(left), "Ash") == "+2,000 +3,000 0 0 +5,000 14,000"
  expect row(screen.press("["), "Ash") == "+1,000 0 0 0 +1,000 10,000"
  expect row(screen.press("t"), "Yard") == row(text, "Yard")
  expect screen.press("y").contains("What changed")
}

test "the table has the mark, how long the food lasts, and the hives' sum" {
  logs = [
    weighed(nightly(200, 11, 18), whole_days(11, 18)),
    weighed([move("23:00", "23:01", -1000, day: 12)], whole_days(11, 18)),
  ]
  written = [counted("6.4 kg", "12:00", day: 11), counted("9 kg", "12:00", day: 11, hive: "Bay")]
  var screen = Screen(yard_of(logs, written), now: at("00:00", day: 19))
  text = screen.press("y")
  expect row(text, "Ash") == "-1,600 0 0 0 -1,600 5,000 25"
  expect row(text, "Bay") == "0 0 0 -1,000 -1,000 9,000 recount"
  expect row(text, "Yard") == "-1,600 0 0 -1,000 -2,600"
  expect row(screen.press(left), "Ash") == "-1,400 0 0 0 -1,400 5,200"
}

test "the table's columns line up" {
  var screen = Screen(fed_and_harvested())
  lines = screen.press("y").lines()
  expect lines[4].find_bytes("change") == lines[5].find_bytes("-6,000")
  expect lines[7].find_bytes("-6,000") == lines[5].find_bytes("-6,000")
}

test "the arrows choose a hive in the table, and Enter opens it" {
  var screen = Screen(fed_and_harvested())
  _ = screen.press("y{down}")
  expect ui.highlighted_text(screen.frame()).contains("no count")
  expect screen.press("\r").contains("Food: no count")
  expect screen.press("y{up}\r").contains("Food: 7,000 g") and screen.app.dialog is none
  expect screen.press(down).contains("Noted: Harvest")
}

test "the table removes no note that's out of sight, and s leaves it for the swarm" {
  var screen = Screen(troubled_yard())
  expect not screen.press("yx").contains("Remove")
  expect figure(screen.press("s"), "Possible swarm") == -2000
}

test "a large yard scrolls, and keeps its totals, notices and warnings in sight" {
  var screen = Screen(large_yard())
  screen.app.missing_logs = ["Hive02"]
  screen.app.warnings = ["Using older notes"]
  expect row(screen.press("y"), "Hive30") is none

  text = screen.press(down.repeat(29))
  expect row(text, "Hive30") == "0 0 0 -2,000 -2,000 1,000 recount"
  expect row(text, "Yard") == "0 0 0 -2,000 -2,000"
  expect text.contains(each("Swarm? Hive30", "Hungry: Hive01", "Log missing", "Using older notes"))
}

// Does what main does after a save that works, and returns the file's name and text.
fn Screen.save(edit self) -> (Text, Text) {
  some(:sheet(request)) = @app.unsaved.take() else panic("the keys ask for a save")
  @app.finish_save(:sheet_saved(request.file_name()))
  (request.file_name(), @app.sheet(request.date).to_csv())
}

test "w asks for a name, which loses the spaces around it, and is the season's if it's empty" {
  (typed, name) = each(
    ("  my may.csv ", "my may.csv"),
    ("", "season-2026-05-13.csv"),
    ("  ", "season-2026-05-13.csv"),
  )
  var screen = Screen(fed_and_harvested())
  expect screen.press("yw").contains("Save the table for Wed 13 May")
  expect not screen.press("{typed}\r").contains("Saved")
  expect screen.save().0 == name
}

test "Saved stays until the next key, even one that does nothing, and hides no notice" {
  var screen = Screen(troubled_yard())
  screen.app.missing_logs = ["Bay"]
  screen.session.resize(each((80, 24), (least_columns, least_rows), (60, 10)))
  _ = screen.press("ywmay.csv\r")
  _ = screen.save()
  screen.app.update(troubled_yard())
  text = screen.press("")
  expect ["Saved may.csv", "Swarm? Bay", "Hungry: Ash"].all(part => text.contains(part))
  expect not screen.press(each(left, down, "z", "\x1b", "w")).contains("Saved")
}

test "the table is saved for the day that was shown at w, though midnight passes" {
  var screen = Screen(yard_of([eleven_days()]))
  _ = screen.press("yw")
  screen.app.now = at("00:01", day: 15)
  screen.app.update(yard_of([eleven_days() + [RawReading { at: screen.app.now, grams: 0 }]]))
  expect screen.press("\r").contains("Fri 15 May")

  (name, text) = screen.save()
  expect name == "season-2026-05-14.csv"
  expect text.lines()[1] == "Ash,2026-05-14,1584,0,0,0,1584,,,"
}

test "the saved figures are those on the screen" (seed: u64) {
  var rng = random.new(seed)
  logs = List.filled_by(2, _ => {
    steps = [
      move("18:01", "18:02", rng.below(9000), day: 12),
      move("10:05", "10:06", -rng.below(20_000), day: 13),
    ]
    weighed(nightly(rng.between(-300, 900), 11, 19) + steps, whole_days(11, 19))
  })

  written = [
    counted(
      "{rng.below(30)} kg",
      "09:00",
      day: 11,
      hive: if rng.below(2) == 0 { "Ash" } else { "Bay" },
    ),
    noted(:feeding, "18:00", "18:05", day: 12),
    noted(:harvest, "10:00", "10:10", day: 13, text: "box 4 kg"),
  ]
  var screen = Screen(yard_of(logs, written), now: at("00:00", day: 20))
  text = screen.press("y{left.repeat(rng.below(9))}")
  _ = screen.press("w\r")
  lines = screen.save().1.lines().map(line => Text(line))
  for i, name in ["Ash", "Bay", "Yard"] {
    shown = row(text, name) else panic("it has a row")
    expect lines[i + 1].split(',').list()[2..].filter(cell => cell != "").join(" ")
      == shown.trim_suffix(" no count").replace(",", "").replace("+", "")
  }
}

test "the keys' help has w, and fits the smallest window" {
  var screen = Screen(fed_and_harvested())
  screen.session.resize((least_columns, least_rows))
  expect screen.press("y").contains("w save  y close  ? keys  q quit")
  expect screen.press("?").contains(each("save it as CSV", "the day before or after", "Esc close"))
}

// Every cause has a part in the first hive's day.
fn eventful_yard() -> Records {
  gust = move("03:00", "03:02", -400)
  own = weighed([
    move("00:00", "07:00", -280),
    gust,
    move("07:00", "09:00", -600),
    move("09:00", "16:00", 2300),
    move("10:00", "10:01", 8000),
    move("12:00", "12:10", -2000),
    move("16:00", "23:59", -700),
    move("19:00", "19:05", 300),
    move("22:00", "22:01", 450),
  ]).filter(reading => not (at("01:00") < reading.at < at("02:00")))
  yard_of(
    [own, weighed([gust]), []],
    [noted(:box_added, "10:00", "10:01")],
    [shower("19:00", "19:05", 3.0)],
  )
}

test "on the busiest day all of the figures fit, and add up as they're printed" {
  var screen = Screen(eventful_yard())
  expect screen.press("").contains("Sun 17")

  screen.session.resize((80, each(24, least_rows)))
  text = screen.press("")
  printed = Cause.all.filter_map(cause => figure(text, "{look.symbol(cause)} {cause.title}"))
  expect printed.size == Cause.all.size and figure(text, "Measured change") == printed.sum()
}

test "a window that's too small still shows a notice" {
  var screen = Screen(eventful_yard())
  screen.session.resize((60, 10))
  expect screen.press("").contains(each("Swarm? Ash", "at least 70 by 17"))
}

test "? lists the keys" {
  var screen = Screen(yard_of([weighed([])]))
  expect screen.press("?").contains("the latest day")
    and not screen.press("?").contains("the latest day")
}

test "no keys break the screen, at any size" (choices: [u8; 20], columns: u8, rows: u8) {
  var screen = Screen(eventful_yard())
  screen.session.resize((Int(columns), Int(rows) / 4))
  for choice in choices {
    _ = screen.frame()
    events = screen.session.active_events()
    screen.session.send_event(events[choice % events.size])
  }
}

test "a scale's clock may say anything" {
  stamp = each(
    "0000-01-01 00:00",
    "0000-01-01 00:00+14:00",
    "1970-01-01 00:00",
    "9999-12-31 23:59",
    "9999-12-31 23:59-12:00",
  )
  log = logs.parse_scale(
    "{stamp},5\n{stamp.replace(":00", ":01").replace(":59", ":58")},-5000\n",
    utc(),
  )
  var screen = Screen(yard_of([log.entries]))
  for keys in ["", "[", "]", "s", "t", "b", "y", "[", "nm9:00\r\r"] {
    expect screen.press(keys).contains("Ash")
  }
}
