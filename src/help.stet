// The list of keys.
import extra/term_ui as ui
import extra/tui { Key, Run, Style }

const keys: List<(Text, Text)> = [
  ("arrows, h j k l", "move the cursor, and farther with Shift"),
  ("+ -  v", "zoom in and out, or view the whole chart"),
  ("g", "go to a latitude and longitude"),
  ("", ""),
  ("f  d", "start outlining shore-fixed or drifting ice"),
  ("s  c", "start outlining a shoal, or drawing a channel"),
  ("Space  Backspace", "add a corner, or take one back"),
  ("Enter  Esc", "finish the shape at the cursor, or drop it"),
  ("m", "correct this ice's drift, from when that began"),
  ("w  W", "turn this ice or all drifting ice at this hour"),
  ("", "(type none to remove this hour's turn)"),
  ("x  u  r", "erase what's under the cursor, undo, redo"),
  ("", ""),
  ("] [  or  . ,", "one hour later or earlier"),
  ("} \{  or  > <", "six hours later or earlier"),
  ("p  0", "play or pause, or return to the starting hour"),
  ("t", "go to the next turn; the slider marks each as ◆"),
  ("n", "go to the next gap, and say what's there"),
  ("", ""),
  ("e", "export this hour as CSV, GPX and a text list"),
  ("q", "quit; the chart is saved as you go"),
]

// Returns whether the list has been closed.
pub fn show() -> Bool {
  var is_closed = false
  ui.dialog("help", "Keys (Esc closes this)", width: :fixed(70), () => {
    for (names, effect) in keys {
      ui.styled_text(
        [Run { text: names.pad_end(18), style: Style { bold: true } }, Run { text: " {effect}" }],
        wraps: false,
      )
    }

    for key in [Key.escape, :enter, :char('?'), :char('q')] {
      if ui.is_pressed(key) { is_closed = true }
    }
  })

  is_closed
}
