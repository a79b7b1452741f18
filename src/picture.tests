import ./model { line }
import ./samples { rectangle }

// Six columns by three rows, with a dot for each unit, and the point (0, 0) in column 3 of row 1.
fn small() -> Picture {
  Picture.new(Viewport { center: Point { x: 0, y: 0 }, zoom: 0, columns: 6, rows: 3 }, :black)
}

fn rows(picture: Picture) -> List<Text> {
  var frame = Frame.new((6, 3))
  picture.copy_to(edit frame)
  frame.text().split('\n').list()[..3].map(row => "{row}")
}

test "an area fills the cells whose middles it holds" {
  var picture = small()
  picture.fill(rectangle(-3, -1, 3, 99), :blue, :white, _ => '#')
  expect rows(picture) == ["  ###", "  ###", ""]
  picture.fill(rectangle(-2, -4, 2, 0), :blue, :white, _ => '/')
  expect rows(picture) == ["  ###", "  ///", "  ///"]
}

test "a line from far beyond the screen is drawn across it" {
  var picture = small()
  picture.draw(line((-10_000_000, 0), (10_000_000, 0)), :thin, :white)
  expect rows(picture) == ["", "⠤⠤⠤⠤⠤⠤", ""]
}

test "lines of one color share a cell, and another color takes it over" {
  var picture = small()
  picture.draw(line((-2, 0), (2, 0)), :thin, :white)
  picture.draw(line((0, 2), (0, -1)), :thin, :white)
  expect rows(picture)[1] == "  ⠠⢼⠤"
  picture.draw(line((0, 2), (0, -1)), :thin, :red)
  expect rows(picture)[1] == "  ⠠⢸⠤"
}
