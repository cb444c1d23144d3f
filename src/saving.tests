// These tests run the whole program on a simulated machine, and type into its terminal.
import extra/tui
import server/scenarios {
  HostProcess, becomes_true, read_file, remove_file, start_command, write_file,
}
import ./main

const level = "time,grams\n2025-05-14 11:50,40000\n2025-05-14 12:00,40000\n"
const swarmed = level + "2025-05-14 12:10,38000\n2025-05-14 12:40,38000\n"
const header = "from,to,hive,kind,text\n"

fn in_yard(log: Str, scene: fn()) {
  scenarios.run(main.main, autostart: false, files: [("yard/hives/Aster.csv", log)], scene)
}

fn screen(program: HostProcess) -> Text {
  var pane = tui.Pane.new(80, 24, 0)
  _ = pane.push(program.terminal_output().bytes)
  pane.frame(0).text()
}

fn shows(program: HostProcess, text: Str) -> Bool {
  becomes_true(15s, () => screen(program).contains(text))
}

fn start() -> HostProcess {
  program = start_command("yard", has_terminal: true)
  expect shows(program, "Aster")
  program
}

fn quit(program: HostProcess) {
  program.type_text("q")
  expect program.wait_for_exit(10s) == 0
}

test "a swarm is announced as the scale writes it, and stays seen after a restart" with scenarios {
  in_yard(level, () => {
    first = start()
    expect not screen(first).contains("Swarm?")
    write_file("yard/hives/Aster.csv", swarmed)
    expect shows(first, "Swarm? Aster lost 2.0 kg")

    first.type_text("a")
    expect shows(first, "Notice seen")
    quit(first)

    second = start()
    expect screen(second).contains("Possible swarm") and not screen(second).contains("Swarm?")
    quit(second)
    expect read_file("yard/notes.csv")
      == header + "2025-05-14 12:00,2025-05-14 12:10,Aster,notice_seen,\n"
    expect read_file("yard/hives/Aster.csv") == swarmed
  })
}

test "noting an inspection withdraws a notice, and removing the note brings it back"
    with scenarios {
  in_yard(swarmed, () => {
    program = start()
    program.type_text("\riqueen seen, quite calm\r")
    expect shows(program, "# Your handling") and not screen(program).contains("Swarm?")
    expect read_file("yard/notes.csv")
      == header + "2025-05-14 12:00,2025-05-14 12:10,Aster,inspection,\"queen seen, quite calm\"\n"

    program.type_text("xy")
    expect shows(program, "Swarm?") and read_file("yard/notes.csv") == header
    quit(program)
  })
}

test "a notice follows notes that are edited by hand" with scenarios {
  in_yard(swarmed, () => {
    program = start()
    expect shows(program, "Swarm?")
    write_file("yard/notes.csv", header + "2025-05-14 12:05,2025-05-14 12:20,,inspection,\n")
    expect shows(program, "# Your handling") and not screen(program).contains("Swarm?")

    // The file's size stays the same.
    write_file("yard/notes.csv", header + "2025-05-13 12:05,2025-05-13 12:20,,inspection,\n")
    expect shows(program, "Swarm?")
    quit(program)
  })
}

// A whole day from 45 kg, in which a swarm of that weight leaves from 12:00 to 12:08.
fn day_log(swarm: Int) -> Text {
  var text = "time,grams\n"
  for minute in 0..24 * 60 {
    grams = 45_000 - swarm * (minute - 12 * 60).clamp(0, 8) / 8
    text.add("2025-05-14 {(minute / 60).zero_pad(2)}:{(minute % 60).zero_pad(2)},{grams}\n")
  }

  text + "2025-05-15 00:00,{45_000 - swarm}\n"
}

test "a hive whose log has gone stays, with a warning, until the program starts again"
    with scenarios {
  (ash, bay) = (day_log(0), day_log(2000))
  files: List<(Str, [u8])> = [("yard/hives/Ash.csv", ash), ("yard/hives/Bay.csv", bay)]
  scenarios.run(main.main, autostart: false, files: files, () => {
    program = start_command("yard", has_terminal: true)
    expect shows(program, "Swarm? Bay lost 2.0 kg")

    remove_file("yard/hives/Bay.csv")
    expect shows(program, "Log missing: Bay")
    expect screen(program).contains("2 Bay") and screen(program).contains("Swarm? Bay")

    later = start_command("yard", has_terminal: true)
    expect shows(later, "1 Ash") and not screen(later).contains("Bay")
    expect not screen(later).contains("Log missing")
    quit(later)

    write_file("yard/hives/Bay.csv", bay)
    expect becomes_true(15s, () => not screen(program).contains("Log missing"))
    expect screen(program).contains("Swarm? Bay")
    quit(program)
  })
}

test "a count that's typed is saved, and its hunger outlasts a restart and can't be marked as seen"
    with scenarios {
  in_yard(swarmed, () => {
    first = start()
    first.type_text("nc9:00\r3 kg, one frame\r")
    expect shows(first, "Hungry: Aster") and screen(first).contains("Swarm? Aster")

    first.type_text("a")
    expect shows(first, "Notice seen")
    first.type_text("a")
    quit(first)
    expect read_file("yard/notes.csv")
      == header
        + "2025-05-14 09:00,2025-05-14 09:00,Aster,food_count,\"3 kg, one frame\"\n"
        + "2025-05-14 12:00,2025-05-14 12:10,Aster,notice_seen,\n"

    second = start()
    expect screen(second).contains("Hungry: Aster") and not screen(second).contains("Swarm?")
    quit(second)
  })
}

test "a note that can't be saved stays on the screen, to be tried again" with scenarios {
  in_yard(level, () => {
    program = start()
    write_file("yard/notes.csv", "half an edit")
    program.type_text("nf9:00\rsyrup\r")
    expect shows(program, "Not saved") and read_file("yard/notes.csv") == "half an edit"

    write_file("yard/notes.csv", header)
    program.type_text("\r")
    expect shows(program, "» Feeding  syrup") and not screen(program).contains("Not saved")
    quit(program)
  })
}

test "two screens that save at once both keep their notes" with scenarios {
  in_yard(level, () => {
    (kitchen, shed) = (start(), start())
    kitchen.type_text("nm9:00\rfrom the kitchen\r")
    shed.type_text("nm9:00\rfrom the shed\r")
    expect shows(kitchen, "from the shed") and shows(shed, "from the kitchen")
    quit(kitchen)
    quit(shed)
  })
}
