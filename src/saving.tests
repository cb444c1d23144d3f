// These tests run the whole program on a simulated machine, and type into its terminal.
import server/scenarios {
  HostProcess, becomes_true, main_host, read_file, remove_file, start_command, write_file,
}
import ./findings { Records }
import ./helpers { counted, fed_and_harvested, move, weighed, whole_days, yard_of }
import ./main
import ./machine { header, quit, screen, shows, stops_showing, write_yard }

const level = "time,grams\n2025-05-14 11:50,40000\n2025-05-14 12:00,40000\n"
const swarmed = level + "2025-05-14 12:10,38000\n2025-05-14 12:40,38000\n"

fn in_yard(log: Str, scene: fn()) {
  scenarios.run(main.main, autostart: false, files: [("yard/hives/Aster.csv", log)], scene)
}

fn start() -> HostProcess {
  program = start_command("yard", has_terminal: true)
  expect shows(program, "Aster")
  program
}

test "a swarm is announced as the scale writes it, and stays seen after a restart" with scenarios {
  in_yard(level, () => {
    first = start()
    expect not screen(first).contains("Swarm?")
    write_file("yard/hives/Aster.csv", swarmed)
    expect shows(first, "Swarm? Aster lost 2.0 kg")

    first.type_text("a")
    expect shows(first, "Notice seen")
    quit(first)

    second = start()
    expect screen(second).contains("Possible swarm") and not screen(second).contains("Swarm?")
    quit(second)
    expect read_file("yard/notes.csv")
      == header + "2025-05-14 12:00,2025-05-14 12:10,Aster,notice_seen,\n"
    expect read_file("yard/hives/Aster.csv") == swarmed
  })
}

test "noting an inspection withdraws a notice, and removing the note brings it back"
    with scenarios {
  in_yard(swarmed, () => {
    program = start()
    program.type_text("\riqueen seen, quite calm\r")
    expect shows(program, "# Your handling") and not screen(program).contains("Swarm?")
    expect read_file("yard/notes.csv")
      == header + "2025-05-14 12:00,2025-05-14 12:10,Aster,inspection,\"queen seen, quite calm\"\n"

    program.type_text("xy")
    expect shows(program, "Swarm?") and read_file("yard/notes.csv") == header
    quit(program)
  })
}

test "a notice follows notes that are edited by hand" with scenarios {
  in_yard(swarmed, () => {
    program = start()
    expect shows(program, "Swarm?")
    write_file("yard/notes.csv", header + "2025-05-14 12:05,2025-05-14 12:20,,inspection,\n")
    expect shows(program, "# Your handling") and not screen(program).contains("Swarm?")

    // The file's size stays the same.
    write_file("yard/notes.csv", header + "2025-05-13 12:05,2025-05-13 12:20,,inspection,\n")
    expect shows(program, "Swarm?")
    quit(program)
  })
}

// A whole day from 45 kg, in which a swarm of that weight leaves from 12:00 to 12:08.
fn day_log(swarm: Int) -> Text {
  var text = "time,grams\n"
  for minute in 0..24 * 60 {
    grams = 45_000 - swarm * (minute - 12 * 60).clamp(0, 8) / 8
    text.add("2025-05-14 {(minute / 60).zero_pad(2)}:{(minute % 60).zero_pad(2)},{grams}\n")
  }

  text + "2025-05-15 00:00,{45_000 - swarm}\n"
}

test "a hive whose log has gone stays, with a warning, until the program starts again"
    with scenarios {
  (ash, bay) = (day_log(0), day_log(2000))
  files: List<(Str, [u8])> = [("yard/hives/Ash.csv", ash), ("yard/hives/Bay.csv", bay)]
  scenarios.run(main.main, autostart: false, files: files, () => {
    program = start_command("yard", has_terminal: true)
    expect shows(program, "Swarm? Bay lost 2.0 kg")

    remove_file("yard/hives/Bay.csv")
    expect shows(program, "Log missing: Bay")
    expect screen(program).contains("2 Bay") and screen(program).contains("Swarm? Bay")

    later = start_command("yard", has_terminal: true)
    expect shows(later, "1 Ash") and not screen(later).contains("Bay")
    expect not screen(later).contains("Log missing")
    quit(later)

    write_file("yard/hives/Bay.csv", bay)
    expect becomes_true(15s, () => not screen(program).contains("Log missing"))
    expect screen(program).contains("Swarm? Bay")
    quit(program)
  })
}

test "a count that's typed is saved, and its hunger outlasts a restart and can't be marked as seen"
    with scenarios {
  in_yard(swarmed, () => {
    first = start()
    first.type_text("nc9:00\r3 kg, one frame\r")
    expect shows(first, "Hungry: Aster") and screen(first).contains("Swarm? Aster")

    first.type_text("a")
    expect shows(first, "Notice seen")
    first.type_text("a")
    quit(first)
    expect read_file("yard/notes.csv")
      == header
        + "2025-05-14 09:00,2025-05-14 09:00,Aster,food_count,\"3 kg, one frame\"\n"
        + "2025-05-14 12:00,2025-05-14 12:10,Aster,notice_seen,\n"

    second = start()
    expect screen(second).contains("Hungry: Aster") and not screen(second).contains("Swarm?")
    quit(second)
  })
}

test "a note that can't be saved stays on the screen, to be tried again" with scenarios {
  in_yard(level, () => {
    program = start()
    write_file("yard/notes.csv", "half an edit")
    program.type_text("nf9:00\rsyrup\r")
    expect shows(program, "Not saved") and read_file("yard/notes.csv") == "half an edit"

    write_file("yard/notes.csv", header)
    program.type_text("\r")
    expect shows(program, "» Feeding  syrup") and not screen(program).contains("Not saved")
    quit(program)
  })
}

test "a note that was written though its save failed is only added again if that was given up"
    with scenarios {
  (gives_up, copies) = each((false, 1), (true, 2))
  row = "2025-05-14 09:00,2025-05-14 09:00,Aster,remark,calm\n"
  in_yard(level, () => {
    program = start()

    // The new file is synced and takes its place, and then its folder's sync fails.
    main_host().edit_disk((edit disk) => { disk.syncs_before_failure = 1 })
    program.type_text("nm9:00\rcalm\r")
    expect shows(program, "Not saved") and read_file("yard/notes.csv") == header + row

    // A try that fails before it writes doesn't make the program forget the first.
    main_host().edit_disk((edit disk) => { disk.syncs_before_failure = none })
    write_file("yard/notes.csv", "half an edit")
    program.type_text("\r")
    expect shows(program, "line 1")
    write_file("yard/notes.csv", header + row)

    if gives_up {
      program.type_text("\x1b")
      expect stops_showing(program, "Not saved")
      program.type_text("nm9:00\rcalm")
      expect shows(program, "Words  calm")
    }

    program.type_text("\r")
    expect stops_showing(program, "Words")
    quit(program)
    expect read_file("yard/notes.csv") == header + row.repeat(copies)
  })
}

test "two screens that save at once both keep their notes" with scenarios {
  in_yard(level, () => {
    (kitchen, shed) = (start(), start())
    kitchen.type_text("nm9:00\rfrom the kitchen\r")
    shed.type_text("nm9:00\rfrom the shed\r")
    expect shows(kitchen, "from the shed") and shows(shed, "from the kitchen")
    quit(kitchen)
    quit(shed)
  })
}

test "two screens that save the same note at once add one each" with scenarios {
  in_yard(level, () => {
    (kitchen, shed) = (start(), start())
    kitchen.type_text("nm9:00\rcalm\r\r")
    shed.type_text("nm9:00\rcalm\r\r")
    expect shows(kitchen, "» Remark") and shows(shed, "» Remark")
    quit(kitchen)
    quit(shed)
    expect read_file("yard/notes.csv")
      == header + "2025-05-14 09:00,2025-05-14 09:00,Aster,remark,calm\n".repeat(2)
  })
}

const columns = "hive,date,stores,feed,honey_taken,other,measured,food,mark,lasts_days\n"

// Writes those records to the folder, and starts the program in the yard view.
fn in_yard_view(records: Records, scene: fn(HostProcess)) {
  scenarios.run(main.main, autostart: false, () => {
    write_yard(records)
    program = start_command("yard", has_terminal: true)
    expect shows(program, "What changed")
    program.type_text("y")
    expect shows(program, "From 1 January")
    scene(program)
    quit(program)
  })
}

fn all_files() -> Map<Text, List<u8>> { main_host().edit_disk((edit disk) => copy disk.files) }

test "w saves the table for the day shown, over any file of that name" with scenarios {
  in_yard_view(fed_and_harvested(), program => {
    program.type_text("wmay.csv\r")
    expect shows(program, "Saved may.csv")
    expect read_file("yard/may.csv")
      == columns
        + "Ash,2026-05-13,3000,3000,8000,-4000,-6000,7000,,\n"
        + "Bay,2026-05-13,0,0,0,0,0,,,\n"
        + ",2026-05-13,3000,3000,8000,-4000,-6000,,,\n"

    scenarios.wait(30s)
    expect screen(program).contains("Saved may.csv")
    program.type_text("\x1b[D")
    expect stops_showing(program, "Saved")

    day_before = columns
      + "Ash,2026-05-12,2000,3000,0,0,5000,14000,,\n"
      + "Bay,2026-05-12,0,0,0,0,0,,,\n"
      + ",2026-05-12,2000,3000,0,0,5000,,,\n"
    program.type_text("wmay.csv\r")
    expect shows(program, "Saved may.csv") and read_file("yard/may.csv") == day_before
    program.type_text("w\r")
    expect shows(program, "Saved season-2026-05-12.csv")
    expect read_file("yard/season-2026-05-12.csv") == day_before
  })
}

// The hives are level on 11 May.
fn level_yard(names: [Text]) -> Records {
  yard_of(List.filled(names.size, weighed([], whole_days(11, 11))), names: names)
}

test "a table that isn't saved keeps its box open, to be tried again" with scenarios {
  in_yard_view(level_yard(["Ash"]), program => {
    before = all_files()
    program.type_text("wreports/may.csv\r")
    expect shows(program, "Not saved") and screen(program).contains("no such file or folder")
    expect screen(program).contains("File   reports/may.csv") and all_files() == before
    expect not main_host().edit_disk((edit disk) => disk.is_folder("yard/reports"))

    write_file("yard/reports/april.csv", "")
    program.type_text("\r")
    expect shows(program, "Saved reports/may.csv") and not screen(program).contains("Not saved")
    expect read_file("yard/reports/may.csv")?.lines().size == 3
  })
}

test "a name that's refused says why, and Esc then writes nothing" with scenarios {
  (name, reason) = each(
    ("../may.csv", "leads outside"),
    ("reports", "it's a folder"),
    ("notes.csv", "kept for the notes"),
    ("hives/Ash.csv", "kept for the notes"),
  )
  in_yard_view(level_yard(["Ash"]), program => {
    write_file("yard/reports/april.csv", "")
    before = all_files()
    program.type_text("w{name}\r")
    expect shows(program, reason) and screen(program).contains("File   {name}")

    program.type_text("\x1b")
    expect stops_showing(program, "Save the table")
    expect not screen(program).lower_ascii().contains("saved") and all_files() == before
  })
}

test "two harvests that are just alike are both kept, and removing either leaves the other"
    with scenarios {
  log = weighed([move("10:04", "10:05", -24_000, day: 11)], whole_days(11, 11))
  in_yard_view(yard_of([log], [counted("22 kg", "09:00", day: 11)]), program => {
    count = "2026-05-11 09:00,2026-05-11 09:00,Ash,food_count,22 kg\n"
    harvest = "2026-05-11 10:00,2026-05-11 10:10,Ash,harvest,box 4 kg\n"
    program.type_text("nh10:00-10:10\rbox 4 kg\r")
    expect shows(program, "20,000")
    program.type_text("nh10:00-10:10\rbox 4 kg\r")
    expect shows(program, "16,000")
      and read_file("yard/notes.csv") == header + count + harvest + harvest

    later = start_command("yard", has_terminal: true)
    expect shows(later, "Food: 6,000 g") and not screen(later).contains("Hungry")
    later.type_text("\x1b[B".repeat(each(1, 2)) + "xy")
    expect shows(later, "Food: 2,000 g") and screen(later).contains("Hungry: Ash")
    expect read_file("yard/notes.csv") == header + count + harvest and shows(program, "20,000")
    quit(later)
  })
}

test "the hives that are scrolled out of sight are saved too, in order" with scenarios {
  others = List.filled_by(29, i => "Hive{(i + 1).zero_pad(2)}")
  in_yard_view(level_yard(others + ["Ash, old"]), program => {
    expect not screen(program).contains("Hive29")
    program.type_text("wall.csv\r")
    expect shows(program, "Saved all.csv")

    cells: List<Text> = [`"Ash, old"`] + others + [""]
    expect read_file("yard/all.csv")
      == columns + cells.map(cell => "{cell},2026-05-11,0,0,0,0,0,,,\n").join("")
  })
}

test "the letters of a name aren't taken for keys, and w only works in the yard view"
    with scenarios {
  log = weighed([move("12:00", "12:08", -2000, day: 11)], whole_days(11, 11))
  in_yard_view(yard_of([log]), program => {
    program.type_text("wquay.csv\r")
    expect shows(program, "Saved quay.csv")
    expect read_file("yard/quay.csv")?.lines()[1] == "Ash,2026-05-11,0,0,0,-2000,-2000,,,"
    expect screen(program).contains("From 1 January") and screen(program).contains("Swarm? Ash")

    program.type_text("\r")
    expect shows(program, "What changed")
    before = screen(program)
    program.type_text("w")
    expect scenarios.consistently(2s, () => screen(program) == before)
  })
}
