// What a keeper sees when they run the program at noon on 21 May 2026, in a window of 100 by 30.
import server/scenarios { HostProcess, read_file, start_command, write_file }
import ./findings { Records }
import ./helpers { Move, at, counted, move, noted, span, weighed, whole_days, yard_of }
import ./logs { RawReading }
import ./machine { header, quit, screen, shows, stops_showing, write_yard }
import ./main

const swarm = move("12:00", "12:08", -2000, day: 11)
const swarm_notice = "Swarm? Ash lost 2.0 kg on 11 May at 12:00"

fn may_11(moves: [Move]) -> List<RawReading> { weighed(moves, whole_days(11, 11)) }

fn on_may_21(scene: fn()) {
  scenarios.run(main.main, autostart: false, () => {
    scenarios.move_clock(at("12:00", day: 21) - Clock.now())
    scene()
  })
}

fn start(arguments: Str = "yard") -> HostProcess {
  program = start_command(arguments, has_terminal: true)
  expect shows(program, "What changed")
  program.resize(100, 30)
  scenarios.wait(1s)
  program
}

fn in_yard(records: Records, scene: fn(HostProcess)) {
  on_may_21(() => {
    write_yard(records)
    program = start()
    scene(program)
    quit(program)
  })
}

// The text beside a title in the column of figures.
fn figure(program: HostProcess, title: Str) -> Text? {
  column =
    screen(program).lines().map(line => line.char_list().last_items(31).map(c => "{c}").join(""))
  Text((try column.filter_map(line => line.cut_text(title).1).first()).trim())
}

// The words in the box that's open, however they wrap. Its edges are the last two on each line.
fn box_text(program: HostProcess) -> Text {
  text = screen(program)
  inside = text.lines().filter_map(line => match line.split_text("│").list() {
    [.., words, _] => some(Text(words.trim()))
    else => none
  })

  inside.join(" ")
}

// The weights at the top and the bottom of the chart.
fn chart_range(program: HostProcess) -> (Text, Text) {
  text = screen(program)
  marked = text.lines().filter(line => line.contains("┤"))
  [high, _, low] = marked.map(line => Text(line.cut_text("┤").0.trim())) else panic("it has three")
  (low, high)
}

test "the sample has a swarm and a hungry hive, and keeps both" with scenarios {
  on_may_21(() => {
    for arguments in ["--sample yard", "yard"] {
      program = start(arguments)
      for text in ["1 Aster", "2 Borage", "3 Clover", "Swarm? Borage", "Hungry: Clover"] {
        expect screen(program).contains(text)
      }

      quit(program)
    }
  })
}

test "typing goes to whichever part of a note has the mistake" with scenarios {
  in_yard(yard_of([may_11([])]), program => {
    program.type_text("nc11:30-11:00\rplenty\r")
    expect shows(program, "That ends before it starts.")

    program.type_text("\x7f".repeat("-11:00".size) + "\r\r")
    expect shows(program, "Write the weight")
    expect box_text(program)
      .contains("Write the weight as 12.5 kg, from 0 to 200, with one decimal at most.")

    program.type_text("\x7f".repeat("plenty".size) + "6 kg\r")
    expect shows(program, "Food: 6,000 g")
    expect read_file("yard/notes.csv")
      == header + "2026-05-11 11:30,2026-05-11 11:30,Ash,food_count,6 kg\n"
  })
}

test "a note for every hive says so, and removing it from one hive removes it from all"
    with scenarios {
  inspection = noted(:inspection, "11:50", "12:20", day: 11, hive: "", text: "all of them")
  in_yard(yard_of([may_11([swarm]), may_11([])], [inspection]), program => {
    before = read_file("yard/notes.csv")
    program.type_text("2")
    expect shows(program, "Measured change            0 g")
      and not screen(program).contains("Swarm?")
    expect screen(program).contains("For every hive. all of them")

    program.type_text("x")
    expect shows(program, "It's a note for every hive.")
    program.type_text("\x1b")
    expect stops_showing(program, "Remove this note?") and read_file("yard/notes.csv") == before

    program.type_text("xy")
    expect shows(program, swarm_notice)
  })
}

test "a drop is watched, and unexplained, until it has lasted half an hour" with scenarios {
  in_yard(yard_of([weighed([swarm], span("00:00", "12:37", day: 11))]), program => {
    text = screen(program)
    expect text.contains("Watching: will it last?") and text.contains("Neighbors: none to compare")
    expect figure(program, "Unexplained") == "-2,000 g" and not text.contains("Swarm?")
  })
}

test "a drop that has lasted half an hour is a possible swarm, and no longer unexplained"
    with scenarios {
  in_yard(yard_of([weighed([swarm], span("00:00", "12:38", day: 11))]), program => {
    expect screen(program).contains(swarm_notice) and not screen(program).contains("Unexplained")
    expect figure(program, "Possible swarm") == "-2,000 g"
  })
}

test "b switches between the two curves, and leaves the figures alone" with scenarios {
  moves = [move("10:00", "10:01", 8000, day: 11), move("12:00", "17:00", 1000, day: 11)]
  in_yard(yard_of([may_11(moves)]), program => {
    for (heading, low, high) in [
      ("Weight on the scale, kg", "60.00", "69.00"),
      ("The bees' work alone, kg", "0.00", "1.00"),
      ("Weight on the scale, kg", "60.00", "69.00"),
    ] {
      expect shows(program, heading) and chart_range(program) == (low, high)
      expect figure(program, "Loaded return") == "+1,000 g"
      expect figure(program, "Unexplained") == "+8,000 g"
      expect figure(program, "Measured change") == "+9,000 g"
      program.type_text("b")
    }
  })
}

test "a count for a hive with no log gets the first warning, and nothing else" with scenarios {
  on_may_21(() => {
    write_yard(yard_of([may_11([])], [counted("2 kg", "09:00", day: 20, hive: "Old")]))
    log = read_file("yard/hives/Ash.csv") else panic("it was just written")
    write_file("yard/hives/Ash.csv", log + "ERR\n")

    program = start()
    text = screen(program)
    expect text.contains("Mon 11 May 2026") and not text.contains("Hungry")
    expect text.contains("notes.csv names Old, which has no scale (and 1 more)")
    quit(program)
  })
}

test "a log with one reading opens on that day, which is also the first" with scenarios {
  in_yard(yard_of([weighed([], span("00:00", "00:00", day: 11))]), program => {
    before = screen(program)
    for text in ["Mon 11 May 2026", "No readings", "None on this day"] {
      expect before.contains(text)
    }

    program.type_text("\x1b[D")
    expect scenarios.consistently(2s, () => screen(program) == before)
  })
}

test "an empty log opens on the day of its count" with scenarios {
  in_yard(yard_of([[]], [counted("2 kg", "09:00", day: 11)]), program => {
    for text in ["Mon 11 May 2026", "Food: 2,000 g  recount", "Hungry: Ash"] {
      expect screen(program).contains(text)
    }
  })
}

test "a notice that can't be marked as seen stays, and can be marked once the notes are mended"
    with scenarios {
  in_yard(yard_of([may_11([swarm])]), program => {
    write_file("yard/notes.csv", "half an edit")
    program.type_text("a")
    expect shows(program, "Not saved: notes.csv, line 1: the first line must be")
    expect screen(program).contains(swarm_notice) and read_file("yard/notes.csv") == "half an edit"

    write_file("yard/notes.csv", header)
    program.type_text("a")
    expect stops_showing(program, "Swarm?") and not screen(program).contains("Not saved")
    expect read_file("yard/notes.csv")
      == header + "2026-05-11 12:00,2026-05-11 12:08,Ash,notice_seen,\n"
  })
}
