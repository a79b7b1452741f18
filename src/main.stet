// icechart FILE [--export-to FOLDER]
//
// Shows an ice chart on the terminal until the user quits, and keeps it in FILE as it changes.
import cli
import io
import screen_io { ScreenIo }
import system { unquoted_line }
import tasks
import terminal
import extra/term_ui as ui
import ./app { App }
import ./chart_file { ChartFile }
import ./chart_json
import ./export_files { ExportFiles }
import ./view

// Charts drifting ice and the channels broken through it. Press ? in the program for its keys.
data Options {
  file: cli.File,        // the chart, which is created if it's new
  export_to: cli.File?,  // put exports in this folder, and not in the working one
}

Options is cli.Cli { file as "FILE", export_to as "--export-to FOLDER" }

// How long the program has to finish after a signal such as SIGTERM.
const time_to_stop = 5s
const save_interval = 250ms

type State { app: App, file: ChartFile }

fn State.is_saved(self) -> Bool { @file.holds(@app.timeline.chart) }

// After a failure the mate can go on working, and the save is tried again.
fn State.save(edit self) {
  @app.save_problem = none
  @file.save(@app.timeline.chart) catch problem { @app.save_problem = problem.reason }
}

fn autosave(edit state: State) {
  if not state.is_saved() and ui.every("save", save_interval) { state.save() }
}

// Ctrl-Z suspends the program, and autosave's timer with it, so this saves first.
fn save_before_suspending(edit state: State) {
  // Each intercept runs the view once more for every key, so there's none unless it's needed.
  if state.is_saved() { return }
  ui.intercept_keys(event => {
    if event is :key(:char('z'), :ctrl) { state.save() }
    false  // This passes the key on, so that ui.run suspends the program even if the save failed.
  })
}

fn export_hour(edit app: App, files: ExportFiles) {
  // A panic would otherwise undo the whole key press, and leave no record of the failure.
  tasks.isolated(() => files.write(app.timeline)) catch e { return app.export_failed("{e}") }
  app.export_succeeded(files.chart_name)
}

// Takes over the terminal, runs the view until it ends, and then puts the terminal back.
fn run_on_screen(edit state: State, exports: ExportFiles) -> ui.Ending {
  screen_options = ui.Options { uses_mouse: false, uses_alt: false }
  (ending, received) = terminal.full_screen(time_to_stop, screen => with ScreenIo = screen.io() {
    ui.run(edit state, screen_options, (edit draft, edit provider) => with ui.View = edit provider {
      view.show(edit draft.app)
      if replace(edit draft.app.wants_export, false) { export_hour(edit draft.app, exports) }
      autosave(edit draft)
      save_before_suspending(edit draft)
    })
  })

  // If a signal stopped the program, it exits by that signal once main has returned.
  if received is some(signal) { Signals.exit_with_signal(signal) }
  ending
}

fn main() -> u8 {
  options = cli.read<Options>("icechart") catch e { return cli.report(e) }
  (file, drawn) = chart_file.open(options.file.path()) catch problem {
    return io.report(1, "icechart: can't open the chart: {unquoted_line(problem.reason)}")
  }

  folder: Path = if options.export_to is some(given) { given.path() } else { "." }
  exports = ExportFiles.new(folder, options.file.text())
  var state = State { app: App.new(drawn), file }
  var exit_code: u8 = match run_on_screen(edit state, exports) {
    :quit => 0
    :interrupted => 130  // as a shell reports Ctrl-C
  } catch e {
    io.report(1, "icechart: can't use the terminal: {e}")
  }

  for hour, reason in state.app.export_problems {
    exit_code = io.report(1, "icechart: hour {hour} wasn't exported: {unquoted_line(reason)}")
  }

  if not state.is_saved() {
    state.file.save(state.app.timeline.chart) catch problem {
      Console.print(chart_json.encode(state.app.timeline.chart.value))
      return io.report(
        1,
        "icechart: can't save the chart, so it's printed above: {unquoted_line(problem.reason)}",
      )
    }
  }

  exit_code
}
