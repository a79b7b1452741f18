test "a cell's middle is in that cell" (x: i32, y: i32, zoom: Zoom, column: i8, row: i8) {
  viewport = Viewport { center: Point { x, y }, zoom, columns: 50, rows: 20 }
  expect viewport.cell_of(viewport.middle_of(Cell { column, row })) == Cell { column, row }
}

test "a point that's followed is on the screen" (
  x: i32,
  y: i32,
  zoom: Zoom,
  columns: u8,
  rows: u8,
) {
  var viewport = Viewport {
    center: Point { x: 0, y: 0 },
    zoom,
    columns: Int(columns) + 1,
    rows: Int(rows) + 1,
  }

  viewport.follow(Point { x, y })
  cell = viewport.cell_of(Point { x, y })
  expect 0 <= cell.column <= columns and 0 <= cell.row <= rows
}

test "the map stays still while the cursor is well inside it" {
  var viewport = Viewport { center: Point { x: 0, y: 0 }, columns: 50, rows: 20 }
  point = viewport.middle_of(Cell { column: 47, row: 2 })
  viewport.follow(point)
  expect viewport.cell_of(point) == Cell { column: 47, row: 2 }
}
