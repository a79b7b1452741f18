// What each key does.
import extra/term_ui as ui
import extra/tui { Key }
import ./app { App, Prompt }
import ./chart { last_hour }
import ./sketch { Tool }

// How many rows the cursor jumps with Shift. A row is as tall as two columns are wide.
const jump_rows = 4

const jump_hours = 6
const time_per_played_hour = 250ms

table Arrow | key: Key | letter: Char | capital: Char | columns: Int | rows: Int {
  left      | :left    | 'h'          | 'H'           | -1           | 0
  down      | :down    | 'j'          | 'J'           | 0            | 1
  up        | :up      | 'k'          | 'K'           | 0            | -1
  right     | :right   | 'l'          | 'L'           | 1            | 0
}

// Returns whether any of these characters was typed.
fn is_typed(chars: Str) -> Bool {
  for char in chars.chars {
    if ui.is_pressed(:char(char)) { return true }
  }

  false
}

pub fn handle(edit app: App) {
  ui.intercept_keys(_ => {
    app.notice = none
    false
  })

  cursor_keys(edit app)
  if is_typed("?") { app.is_showing_help = true }
  if app.sketch is not none { return sketch_keys(edit app) }
  time_keys(edit app)
  chart_keys(edit app)
}

fn time_keys(edit app: App) {
  for (chars, hours) in [
    ("].", 1),
    ("[,", -1),
    ("}>", jump_hours),
    ("\{<", -jump_hours),
    ("0", -last_hour),
  ] {
    if is_typed(chars) {
      app.is_playing = false
      app.slide(hours)
    }
  }

  if is_typed("t") { app.visit_next_turn() }
  if is_typed("p") { app.is_playing = not app.is_playing }

  // A notice is about the hour that's shown, so it pauses the play.
  if app.notice is not none { app.is_playing = false }
  if app.is_playing and ui.every("play", time_per_played_hour) { app.slide(1) }
  if is_typed("n") { app.visit_next_gap() }
}

fn chart_keys(edit app: App) {
  for tool in Tool.all {
    if ui.is_pressed(:char(tool.key)) { app.begin_sketch(tool) }
  }

  if is_typed("m") { app.ask_for_drift() }
  if is_typed("w") { app.ask_for_turn() }
  if is_typed("W") { app.ask_for_turn_of_all() }
  if is_typed("x") or ui.is_pressed(:delete) { app.erase() }
  if is_typed("u") { app.undo() }
  if is_typed("r") { app.redo() }
  if is_typed("e") { app.request_export() }
  if is_typed("q") { ui.quit() }
}

fn sketch_keys(edit app: App) {
  if is_typed(" ") { app.add_corner() }
  if ui.is_pressed(:backspace) { app.remove_corner() }
  if ui.is_pressed(:enter) { app.finish_sketch() }
  if ui.is_pressed(:escape) { app.sketch = none }
  if is_typed("fdscmwWxureq[],.pt") {
    app.warn("Finish this shape with Enter first, or drop it with Esc.")
  }
}

fn cursor_keys(edit app: App) {
  for arrow in Arrow.all {
    if ui.is_pressed(arrow.key) or ui.is_pressed(:char(arrow.letter)) {
      app.move_cursor(arrow.columns, arrow.rows)
    }

    if ui.is_pressed(arrow.key, mods: :shift) or ui.is_pressed(:char(arrow.capital)) {
      app.move_cursor(arrow.columns * 2 * jump_rows, arrow.rows * jump_rows)
    }
  }

  if is_typed("+=") { app.zoom(1) }
  if is_typed("-") { app.zoom(-1) }
  if is_typed("v") { app.view_all() }
  if is_typed("g") { app.prompt = Prompt { question: :position } }
}
