// The state of the interface, and what the mate can do to it.
import ./chart { Chart }
import ./earth { Position }
import ./plane { Bounds, Point }
import ./timeline { Timeline }
import ./viewport { Cell, Viewport }

// An empty chart opens in the Bay of Bothnia, off Oulu.
const home = earth.point_at(Position { latitude: 65.0, longitude: 24.0 }) else panic("it's at sea")

pub data App {
  timeline: Timeline,
  cursor: Point = home,
  viewport: Viewport = Viewport { center: home },
}

pub fn App.new(take drawn: Chart) -> App { App { timeline: Timeline.new(drawn) } }

pub fn App.resize(edit self, columns: Size, rows: Size) {
  if (columns, rows) == (@viewport.columns, @viewport.rows) { return }
  had_no_room = @viewport.columns == 0 or @viewport.rows == 0
  (@viewport.columns, @viewport.rows) = (columns, rows)
  if had_no_room { @view_all() }
  @viewport.follow(@cursor)
}

pub fn App.view_all(edit self) {
  bounds = Bounds.around(@timeline.chart.corners()) else return
  @viewport.fit(bounds)
  @cursor = bounds.middle()
}

pub fn App.move_cursor(edit self, columns: Int, rows: Int) {
  from = @viewport.cell_of(@cursor)
  to = @viewport.middle_of(Cell { column: from.column + columns, row: from.row + rows })

  // Going east or west keeps the latitude, and going north or south keeps the longitude.
  @cursor = earth.nearest_on_chart(Point {
    x: if columns == 0 { @cursor.x } else { to.x },
    y: if rows == 0 { @cursor.y } else { to.y },
  })

  @viewport.follow(@cursor)
}

pub fn App.zoom(edit self, steps: Int) { @viewport.zoom_on(@cursor, steps) }
