// For tests that run the whole program on a simulated machine.
import extra/tui
import server/scenarios { HostProcess, becomes_true, write_file }
import ./findings { Records }
import ./notes

pub const header = "from,to,hive,kind,text\n"

// Writes the logs and the notes to the folder yard/.
pub fn write_yard(records: Records) {
  for own in records.scales {
    lines = own.readings.map(reading => "{reading.at},{reading.measured}\n")
    write_file("yard/hives/{own.name}.csv", lines.join(""))
  }

  var written = Text(header)
  for note in records.notes { written = notes.with_added(written, note, records.local) }
  write_file("yard/notes.csv", written)
}

// This has room for the largest window that a test uses.
pub fn screen(program: HostProcess) -> Text {
  var pane = tui.Pane.new(100, 30, 0)
  _ = pane.push(program.terminal_output().bytes)
  pane.frame(0).text()
}

pub fn shows(program: HostProcess, text: Str) -> Bool {
  becomes_true(15s, () => screen(program).contains(text))
}

pub fn stops_showing(program: HostProcess, text: Str) -> Bool {
  becomes_true(15s, () => not screen(program).contains(text))
}

pub fn quit(program: HostProcess) {
  program.type_text("q")
  expect program.wait_for_exit(10s) == 0
}
