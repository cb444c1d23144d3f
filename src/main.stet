// hiveweighs FOLDER
//
// Shows what the scales under a yard's hives have measured, and keeps up as they write more.
import cli
import io
import screen_io { ScreenIo }
import system
import terminal
import zone { Zone }
import extra/term_ui as ui
import ./app { App, Failure, Outcome }
import ./notes { Attempt }
import ./notes_file
import ./sample
import ./sheet { Sheet }
import ./snapshot { Snapshot }
import ./table_file
import ./view

// Explains the changes in each hive's weight. FOLDER has hives/NAME.csv for each scale, and may
// have rain.csv and notes.csv.
data Options {
  folder: cli.File,
  sample: Bool,  // first fill FOLDER, which must be new or empty, with a made-up yard
}

Options is cli.Cli { folder as "FOLDER" }

// **Rule 5.** Only the notes, the yard's table and a new sample are ever written.
claim never uses files except [files.read, notes_file.save, table_file.save, sample.create]
claim never uses table_file.save except [State.save]
claim never uses notes_file.save except [State.save]
claim never uses sample.create except [load]

// **Rule 10.**
claim never uses App.finish_save except [State.save]

const refresh_interval = 10s

// How long the program has to finish after a signal such as SIGTERM.
const time_to_stop = 5s

type State { app: App, snapshot: Snapshot }
  // **Rules 3 and 4.** The screen has the notes that were read last.
  claim @app.records.notes == @snapshot.notes

fn State.refresh(edit self, path: Path) {
  if @snapshot.refresh(path) { @app.update(@snapshot.records()) }
  @app.warnings = @snapshot.warnings()
  @app.missing_logs = @snapshot.missing_logs
  @app.now = Clock.now()
}

// Saves what the keeper has asked to, if anything, and tells the screen how that went.
fn State.save(edit self, path: Path) {
  // **Rules 5 and 10.** The screen is only told that a note was saved if it was, and only names a
  // file once the whole table has been saved to it.
  claim before App.finish_save(_, outcome) {
    match outcome {
      :note_saved => notes_file.save returned _
      :sheet_saved(shown) => any table_file.save(_, file, _) returned _ { file == shown }
      :failed(_) => true
    }
  }

  claim after notes_file.save(_, _, _, _) returned _ { Snapshot.refresh called }

  // **Rule 9.**
  claim before table_file.save(_, _, text) {
    old @app.unsaved is some(:sheet(asked)) and text == (old @app).sheet(asked.date).to_csv()
  }

  outcome = match @app.unsaved.take() else return {
    :note(change, earlier) => save_note(path, change, @app.records.local, earlier)
    :sheet(request) => save_sheet(path, request.file_name(), @app.sheet(request.date))
  }

  @app.finish_save(outcome)
  if outcome is :note_saved { @refresh(path) }
}

fn save_note(path: Path, change: notes.Change, local: Zone, take attempt: Attempt?) -> Outcome {
  notes_file.save(path, change, local, edit attempt) catch e {
    return :failed(Failure { reason: "{e}", attempt })
  }

  :note_saved
}

fn save_sheet(path: Path, name: Str, figures: Sheet) -> Outcome {
  table_file.save(path, name, figures.to_csv()) catch e {
    return :failed(Failure { reason: "{e}" })
  }

  :sheet_saved(name)
}

fn load(path: Path, makes_sample: Bool) -> State {
  claim if not makes_sample { sample.create never called }

  local = zone.local(system.time_zone())
  if makes_sample { sample.create(path, Clock.now(), local) }

  found = snapshot.open(path, local)
  var app = App(found.records(), Clock.now())
  app.warnings = found.warnings()
  State { app, snapshot: found }
}

fn run_on_screen(path: Path, edit state: State) -> ui.Ending {
  (ending, received) = terminal.full_screen(time_to_stop, screen => with ScreenIo = screen.io() {
    ui.run(
      edit state,
      ui.Options { uses_mouse: false },
      (edit draft, edit provider) => with ui.View = edit provider {
        view.show(edit draft.app)
        draft.save(path)
        if ui.every("refresh", refresh_interval) { draft.refresh(path) }
      },
    )
  })

  // If a signal stopped the program, it exits by that signal once main has returned.
  if received is some(signal) { Signals.exit_with_signal(signal) }
  ending
}

fn main() -> u8 {
  options = cli.read<Options>("hiveweighs") catch e { return cli.report(e) }
  path = options.folder.path()
  var state = load(path, options.sample) catch e { return io.report(1, "hiveweighs: {e}") }
  ending = run_on_screen(path, edit state) catch e {
    return io.report(1, "hiveweighs: can't use the terminal: {e}")
  }

  match ending {
    :quit => 0
    :interrupted => 130  // as a shell reports Ctrl-C
  }
}
