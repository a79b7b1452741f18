// What the screen shows.
import extra/term_ui as ui
import extra/tui { Frame, Style }
import ./app { App }
import ./chart
import ./earth
import ./keys
import ./map
import ./words

pub fn show(edit app: App) {
  ui.with_size((columns, rows) => {
    app.resize(columns, rows)
    ui.canvas((edit frame) => draw_map(edit frame, app))
  })

  ui.label("{earth.describe(app.cursor)}  {beneath_cursor(app)}")
  keys.handle(edit app)
}

fn draw_map(edit frame: Frame, app: App) {
  map.paint(app.timeline.outlook.value, app.viewport).copy_to(edit frame)
  cell = app.viewport.cell_of(app.cursor)
  frame.put(cell.column, cell.row, "╋", Style {
    color: map.lettering,
    background: map.sea,
    reverse: true,
  })
}

fn beneath_cursor(app: App) -> Text {
  now = app.timeline.outlook.forecast
  surface = chart.field_at(now.fields, app.cursor).map(index => words.ice(now.fields[index]))
    else "open water"
  if now.shoals.any(shoal => shoal.contains(app.cursor)) { "shoal, {surface}" } else { surface }
}
