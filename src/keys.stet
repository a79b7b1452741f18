// What each key does.
import extra/term_ui as ui
import extra/tui { Key }
import ./app { App, Prompt }
import ./chart { last_hour }
import ./sketch { Tool }

// How many rows the cursor jumps with Shift. A row is as tall as two columns are wide.
const jump_rows = 4

const jump_hours = 6
const time_per_played_hour = 250ms

table Arrow | key: Key | letter: Char | capital: Char | columns: Int | rows: Int {
  left      | :left    | 'h'          | 'H'           | -1           | 0
  down      | :down    | 'j'          | 'J'           | 0            | 1
  up        | :up      | 'k'          | 'K'           | 0            | -1
  right     | :right   | 'l'          | 'L'           | 1            | 0
}

// These keys don't work while a shape is being drawn. Most then warn the mate to finish it, but the
// ones that are marked false do nothing at all.
table Command   | chars: Str | warns_while_drawing: Bool {
  hour_later    | "]."       | true
  hour_earlier  | "[,"       | true
  jump_later    | "}>"       | false
  jump_earlier  | "\{<"      | false
  starting_hour | "0"        | false
  next_turn     | "t"        | true
  play_or_pause | "p"        | true
  next_gap      | "n"        | false
  correct_drift | "m"        | true
  turn_one      | "w"        | true
  turn_all      | "W"        | true
  erase         | "x"        | true
  undo          | "u"        | true
  redo          | "r"        | true
  export        | "e"        | true
  quit          | "q"        | true
}

// Returns whether any of these characters was typed.
fn is_typed(chars: Str) -> Bool {
  for char in chars.chars {
    if ui.is_pressed(:char(char)) { return true }
  }

  false
}

pub fn handle(edit app: App) {
  ui.intercept_keys(_ => {
    app.notice = none
    false
  })

  cursor_keys(edit app)
  if is_typed("?") { app.is_showing_help = true }
  if app.sketch is not none { return sketch_keys(edit app) }
  chart_keys(edit app)
  play(edit app)
}

fn chart_keys(edit app: App) {
  for tool in Tool.all {
    if ui.is_pressed(:char(tool.key)) { app.begin_sketch(tool) }
  }

  for command in Command.all {
    if is_typed(command.chars) { run(edit app, command) }
  }

  // Unlike x, this gives no warning while a shape is being drawn.
  if ui.is_pressed(:delete) { app.erase() }
}

fn run(edit app: App, command: Command) {
  match command {
    :hour_later => step(edit app, 1)
    :hour_earlier => step(edit app, -1)
    :jump_later => step(edit app, jump_hours)
    :jump_earlier => step(edit app, -jump_hours)
    :starting_hour => step(edit app, -last_hour)
    :next_turn => app.visit_next_turn()
    :play_or_pause => app.is_playing = not app.is_playing
    :next_gap => app.visit_next_gap()
    :correct_drift => app.ask_for_drift()
    :turn_one => app.ask_for_turn()
    :turn_all => app.ask_for_turn_of_all()
    :erase => app.erase()
    :undo => app.undo()
    :redo => app.redo()
    :export => app.request_export()
    :quit => ui.quit()
  }
}

// Moving the hour by hand pauses the play.
fn step(edit app: App, hours: Int) {
  app.is_playing = false
  app.slide(hours)
}

fn play(edit app: App) {
  // A notice is about the hour that's shown, so it pauses the play.
  if app.notice is not none { app.is_playing = false }
  if app.is_playing and ui.every("play", time_per_played_hour) { app.slide(1) }
}

fn sketch_keys(edit app: App) {
  if is_typed(" ") { app.add_corner() }
  if ui.is_pressed(:backspace) { app.remove_corner() }
  if ui.is_pressed(:enter) { app.finish_sketch() }
  if ui.is_pressed(:escape) { app.sketch = none }
  if Tool.all.any(tool => ui.is_pressed(:char(tool.key)))
      or Command.all.any(command => command.warns_while_drawing and is_typed(command.chars)) {
    app.warn("Finish this shape with Enter first, or drop it with Esc.")
  }
}

fn cursor_keys(edit app: App) {
  for arrow in Arrow.all {
    if ui.is_pressed(arrow.key) or ui.is_pressed(:char(arrow.letter)) {
      app.move_cursor(arrow.columns, arrow.rows)
    }

    if ui.is_pressed(arrow.key, mods: :shift) or ui.is_pressed(:char(arrow.capital)) {
      app.move_cursor(arrow.columns * 2 * jump_rows, arrow.rows * jump_rows)
    }
  }

  if is_typed("+=") { app.zoom(1) }
  if is_typed("-") { app.zoom(-1) }
  if is_typed("v") { app.view_all() }
  if is_typed("g") { app.prompt = Prompt { question: :position } }
}
