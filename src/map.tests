import extra/tui { Frame }
import ./bay { at_hour }
import ./chart { Chart }
import ./samples { channel, east_1kn, rectangle, two_fields }
import ./timeline { Timeline }

// A column is about a mile wide.
const overview = Viewport { center: Point { x: 0, y: 0 }, zoom: 17, columns: 40, rows: 12 }

fn painted(shown: Timeline, viewport: Viewport) -> Text {
  var frame = Frame.new((viewport.columns, viewport.rows))
  paint(shown.outlook.value, viewport).copy_to(edit frame)
  frame.text()
}

test "a gap of a mile shows, though it's only a column wide" {
  expect painted(at_hour(two_fields(east_1kn), 1), overview).contains("×")
}

test "one channel's name doesn't hide that another is over a shoal" {
  drawn = Chart {
    shoals: [rectangle(-2100, -100, -1900, 100)],
    channels: [channel([(-9000, 0), (9000, 0)]), channel([(0, 0), (5000, 5000)])],
  }

  expect painted(at_hour(drawn, 0), overview).contains("!")
}

test "at any zoom, every gap and every blocked piece that's in view has a mark" (
  seed: u64,
  hour: u8,
  zoom: u8,
) {
  shown = at_hour(samples.random_chart(seed), Int(hour) % 6)
  viewport = Viewport { ..overview, center: Point { x: 3000, y: 3000 }, zoom: 9 + Int(zoom) % 14 }
  rows = painted(shown, viewport).lines().map(row => row.char_list())
  var wanted = shown.outlook.gaps().map(gap => (gap.line.bounds().middle(), "×#!"))
  for reach in shown.outlook.reaches.flat_map(reaches => reaches) {
    for end in [reach.line.from, reach.line.to] {
      if reach.condition is :closed { wanted.push((end, "#!")) }
      if reach.condition is :over_shoal { wanted.push((end, "!")) }
    }
  }

  for (point, marks) in wanted {
    cell = viewport.cell_of(point)
    if viewport.shows(point) { expect marks.char_list().has(rows[cell.row][cell.column]) }
  }
}
