// Which part of the chart is on the screen.
//
// The map is drawn in braille dots, two across and four down in each cell, which makes them about
// square. The cells lie on a grid that's fixed to the chart, so the cursor can return to exactly
// the same point after the map has scrolled.
import ./plane { Bounds, Point }

// At the last zoom, the whole world fits on a small screen.
const max_zoom = 35
type Zoom = Int where 0 <= it <= max_zoom

// The map scrolls when the cursor is this many cells from its edge.
const scroll_margin = 2

// Columns count from the left, and rows from the top.
pub data Cell { column: Int, row: Int }

// Dots count from the top left too.
pub data Dot { x: Int, y: Int }

pub fn Dot.cell(self) -> Cell { Cell { column: @x.floor_div(2), row: @y.floor_div(4) } }

pub data Viewport { center: Point, zoom: Zoom = 15, columns: Size = 0, rows: Size = 0 }

// A dot is 1, 2, 3, 4, 6, 8, 12 … units wide.
pub fn Viewport.dot_size(self) -> Int {
  if @zoom == 0 { 1 } else { (3 - @zoom % 2) << ((@zoom - 1) / 2) }
}

// Counts dots from the cell whose middle is at latitude and longitude 0.
fn Viewport.grid_dot(self, point: Point) -> Dot {
  Dot { x: point.x.floor_div(@dot_size()) + 1, y: (-point.y).floor_div(@dot_size()) + 2 }
}

fn Viewport.top_left(self) -> Cell {
  middle = @grid_dot(@center).cell()
  Cell { column: middle.column - @columns / 2, row: middle.row - @rows / 2 }
}

// The dot that shows a point, which may be off the screen.
pub fn Viewport.dot_of(self, point: Point) -> Dot {
  dot = @grid_dot(point)
  corner = @top_left()
  Dot { x: dot.x - 2 * corner.column, y: dot.y - 4 * corner.row }
}

pub fn Viewport.cell_of(self, point: Point) -> Cell { @dot_of(point).cell() }

pub fn Viewport.middle_of(self, cell: Cell) -> Point {
  corner = @top_left()
  Point {
    x: (corner.column + cell.column) * 2 * @dot_size(),
    y: -(corner.row + cell.row) * 4 * @dot_size(),
  }
}

// Scrolls as little as it takes to show the point.
pub fn Viewport.follow(edit self, point: Point) {
  cell = @cell_of(point)
  @center = @middle_of(Cell {
    column: @columns / 2 + overshoot(cell.column, @columns),
    row: @rows / 2 + overshoot(cell.row, @rows),
  })
}

// How far a column or a row is outside the margins. It's negative before the first one.
fn overshoot(at: Int, size: Size) -> Int {
  if size <= 2 * scroll_margin { return at - size / 2 }
  at - at.clamp(scroll_margin, size - 1 - scroll_margin)
}

// A positive number of steps zooms in. Two of them double the size.
pub fn Viewport.zoom_on(edit self, point: Point, steps: Int) {
  @zoom = (@zoom - steps).clamp(0, max_zoom)
  @center = point
}

// Shows all of a rectangle, with some room around it for the ice to drift into.
pub fn Viewport.fit(edit self, inner: Bounds) {
  bounds = inner.widened(min(inner.high.x - inner.low.x, inner.high.y - inner.low.y) / 20)
  (@center, @zoom) = (bounds.middle(), 0)
  while @zoom < max_zoom and not (@shows(bounds.low) and @shows(bounds.high)) { @zoom += 1 }
}

pub fn Viewport.shows(self, point: Point) -> Bool {
  cell = @cell_of(point)
  0 <= cell.column < @columns and 0 <= cell.row < @rows
}

// The corners of the area that a cell shows.
pub fn Viewport.corners_of(self, cell: Cell) -> [Point; 4] {
  middle = @middle_of(cell)
  (x, y) = (@dot_size(), 2 * @dot_size())
  [
    middle.plus(Point { x: -x, y: -y }),
    middle.plus(Point { x, y: -y }),
    middle.plus(Point { x, y }),
    middle.plus(Point { x: -x, y }),
  ]
}
