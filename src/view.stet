// What the screen shows.
import extra/term_ui as ui
import extra/tui { Frame, Style }
import ./app { App }
import ./earth
import ./keys

pub fn show(edit app: App) {
  ui.with_size((columns, rows) => {
    app.resize(columns, rows)
    ui.canvas((edit frame) => draw_cursor(edit frame, app))
  })

  ui.label(earth.describe(app.cursor))
  keys.handle(edit app)
}

fn draw_cursor(edit frame: Frame, app: App) {
  cell = app.viewport.cell_of(app.cursor)
  frame.put(cell.column, cell.row, "+", Style { bold: true, reverse: true })
}
