// snowpit [--cutter CM | --csv TABLE] FILE
//
// A field sheet for a snow pit. It's saved in FILE as it changes, and if FILE is already there, the
// sheet carries on from it. With --csv, one of its tables is printed instead.
import cli
import io
import screen_io { ScreenIo }
import terminal
import extra/term_ui as ui
import ./app { App, Stage }
import ./export
import ./grid
import ./measure { Datum, Thickness }
import ./sheet_file { SheetFile }
import ./sheet_json
import ./view

// Records the layers, temperatures and density samples of a snow pit, and keeps them in FILE.
// To print a table instead: snowpit --csv grid --step 5 pit.json > grid.csv
data Options {
  file: cli.File,
  // your cutter's height: don't list thinner layers to sample, unless they're blank
  cutter: Thickness?,
  csv: export.Table?,  // print this table as CSV, and leave FILE as it is
  step: Thickness?,    // make the grid's rows this thick, and not 10 cm
  from: Datum?,        // print on this ruler, and not the one that FILE remembers
}
  where step is none or csv == some(:grid), "--step needs --csv grid",
    from is none or csv is not none, "--from needs --csv",
    cutter is none or csv is none, "--cutter can't be used with --csv"

Options is cli.Cli {
  file as "FILE",
  cutter as "--cutter CM",
  csv as "--csv TABLE",
  step as "--step CM",
  from as "--from RULER"
}

// How long the program has to finish after a signal such as SIGTERM.
const time_to_stop = 5s
const save_delay = 100ms
const check_delay = 2s

// Keys can arrive together, as over a slow link, and an Esc among them still has to cancel a form.
const ui_options = ui.Options { uses_alt: false }

type State { stage: Stage, file: SheetFile }

// Recording goes on after a failure, with a warning, and the save is tried again. A sheet that's
// saved is checked as often, since there may be no terminal left to warn on at the end.
fn autosave(edit app: App, edit file: SheetFile) {
  has_new_change = app.save_problem.is_empty() and file.is_behind(app.sheet)
  if ui.every("save", if has_new_change { save_delay } else { check_delay }) {
    app.save_problem.clear()
    file.save(app.sheet) catch e { app.save_problem = "{e}" }
  }
}

// Takes over the terminal, runs the view until it ends, and then puts the terminal back.
fn run_on_screen(edit state: State) -> ui.Ending {
  (ending, received) = terminal.full_screen(time_to_stop, screen => with ScreenIo = screen.io() {
    ui.run(edit state, ui_options, (edit draft, edit provider) => with ui.View = edit provider {
      view.show(edit draft.stage)
      if edit draft.stage is :recording(app) { autosave(edit app, edit draft.file) }
    })
  })

  // If a signal stopped the program, it exits by that signal once main has returned.
  if received is some(signal) { Signals.exit_with_signal(signal) }
  ending
}

fn print_table(path: Path, table: export.Table, step: Thickness, from: Datum?) -> u8 {
  claim never uses files except [files.read]

  var sheet = sheet_file.read(path) catch e {
    return io.report(1, "snowpit: can't open the sheet: {e}")
  }

  if from is some(datum) { sheet.datum = datum }
  io.with_stdout(add => export.write(sheet, table, step, add)) catch e {
    return io.report(1, "snowpit: can't print the table: {e}")
  }

  0
}

pub fn main() -> u8 {
  options = cli.read<Options>("snowpit") catch e { return cli.report(e) }
  if options.csv is some(table) {
    return print_table(
      options.file.path(),
      table,
      options.step else grid.default_step,
      options.from,
    )
  }

  (file, saved) = sheet_file.open(options.file.path()) catch e {
    return io.report(1, "snowpit: can't open the sheet: {e}")
  }

  stage = if saved is some(sheet) {
    Stage.recording(App(sheet, options.cutter))
  } else {
    Stage.new(options.cutter)
  }

  var state = State { stage, file }
  exit_code: u8 = match run_on_screen(edit state) {
    :quit => 0
    :interrupted => 130  // as a shell reports Ctrl-C
  } catch e {
    io.report(1, "snowpit: can't use the terminal: {e}")
  }

  // However it ended, the pit may be filled in by tomorrow, so the sheet has to go somewhere.
  if state.stage is :recording(app) {
    state.file.save(app.sheet) catch e {
      Console.print(sheet_json.encode(app.sheet))
      return io.report(1, "snowpit: can't save the sheet, so it's printed above: {e}")
    }
  }

  exit_code
}
