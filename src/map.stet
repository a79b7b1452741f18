// Draws the ice, the shoals and the channels. Each has its own pattern as well as its own color, so
// the map can be read on a terminal that has no colors.
import extra/tui { Color }
import ./chart { Field }
import ./earth
import ./outline { Outline }
import ./picture { Picture, Stroke }
import ./plane { Line, Point }
import ./sketch { Sketch }
import ./survey { Condition }
import ./timeline { Outlook }
import ./viewport { Cell, Viewport }
import ./words

pub const sea = Color.numbered(17)
pub const lettering = picture.white
pub const usable_color = Color.numbered(83)
pub const gap_color = Color.numbered(226)
pub const closed_color = Color.numbered(213)
pub const danger_color = Color.numbered(160)

pub data Paint { background: Color, pattern: Color, edge: Color }

pub const fixed_paint = Paint {
  background: :numbered(240),
  pattern: :numbered(246),
  edge: :numbered(253),
}

pub const shoal_paint = Paint {
  background: :numbered(58),
  pattern: :numbered(143),
  edge: :numbered(186),
}

// Drifting fields take these in turn, so that neighbors can be told apart.
pub const drifting_paints = [
  Paint { background: :numbered(24), pattern: :numbered(74), edge: :numbered(117) },
  Paint { background: :numbered(60), pattern: :numbered(104), edge: :numbered(147) },
  Paint { background: :numbered(23), pattern: :numbered(73), edge: :numbered(116) },
]

const arrows = ['↑', '↗', '→', '↘', '↓', '↙', '←', '↖']

table pen(condition: Condition) -> (Stroke, Color) {
  :usable     => (:thick, usable_color)
  :uncharted  => (:marks('×'), gap_color)
  :closed     => (:marks('#'), closed_color)
  :over_shoal => (:band('!'), danger_color)
}

pub fn paint(outlook: Outlook, viewport: Viewport) -> Picture {
  var picture = Picture.new(viewport, sea)
  fields = outlook.forecast.fields
  for index in reverse chart.stacking_order(fields) {
    paint_field(edit picture, fields[index], index)
  }

  for shoal in outlook.forecast.shoals { paint_area(edit picture, shoal, shoal_paint, '+', 1) }
  paint_channels(edit picture, outlook)
  paint_scale(edit picture)
  paint_warnings(edit picture, outlook)
  picture
}

fn paint_field(edit picture: Picture, field: Field, index: Size) {
  if field.drift is some(drift) {
    arrow = if drift.speed == 0 { '·' } else { arrows[(2 * drift.toward + 45) / 90 % 8] }
    paint_area(edit picture, field.outline, drifting_paints[index % drifting_paints.size], arrow, 3)
  } else {
    paint_area(edit picture, field.outline, fixed_paint, '/', 2)
  }
}

// The marks are `spacing` columns apart on alternate rows. They're counted from the outline's first
// corner, so that they drift with it.
fn paint_area(edit picture: Picture, outline: Outline, paint: Paint, mark: Char, spacing: Int) {
  anchor = picture.viewport.cell_of(outline.corners[0])
  picture.fill(outline, paint.background, paint.pattern, cell => {
    row = cell.row - anchor.row
    staggered = cell.column - anchor.column + row / 2 * spacing
    if row % 2 == 0 and staggered % (2 * spacing) == 0 { mark } else { ' ' }
  })

  for edge in outline.edges() { picture.draw(edge, :thin, paint.edge) }
}

fn paint_channels(edit picture: Picture, outlook: Outlook) {
  for gap in outlook.gaps() { picture.draw(gap.line, :marks('×'), gap_color) }
  paint_reaches(edit picture, outlook, :usable)
  for index, reaches in outlook.reaches {
    label_start(edit picture, reaches[0].line, "C{index + 1}")
  }
}

// These are drawn last, and the gravest last of all, so that even one that's smaller than a cell
// isn't hidden.
fn paint_warnings(edit picture: Picture, outlook: Outlook) {
  for gap in outlook.gaps() {
    picture.write(picture.viewport.cell_of(gap.line.bounds().middle()), "×", gap_color)
  }

  for condition in Condition.all {
    if condition is not :usable { paint_reaches(edit picture, outlook, condition) }
  }
}

fn paint_reaches(edit picture: Picture, outlook: Outlook, condition: Condition) {
  (stroke, color) = pen(condition)
  for reaches in outlook.reaches {
    for reach in reaches {
      if reach.condition == condition { picture.draw(reach.line, stroke, color) }
    }
  }
}

// The name goes on the side that the line doesn't.
fn label_start(edit picture: Picture, line: Line, name: Str) {
  start = picture.viewport.cell_of(line.from)
  column = if line.to.x > line.from.x { start.column - name.size - 1 } else { start.column + 2 }
  picture.write(Cell { ..start, column }, name, usable_color)
}

fn paint_scale(edit picture: Picture) {
  viewport = picture.viewport
  start = Cell { column: 1, row: viewport.rows - 1 }
  bar = Line {
    from: viewport.center,
    to: viewport.center.plus(Point { x: 20 * viewport.dot_size(), y: 0 }),
  }

  picture.write(start, "├─────────┤ {words.distance(earth.metres(bar))}", lettering)
}

pub fn paint_sketch(edit picture: Picture, drawing: Sketch, cursor: Point) {
  if drawing.tool.is_outline {
    picture.draw(Line { from: cursor, to: drawing.corners[0] }, :dashed, lettering)
  }

  for line in plane.lines_through(drawing.ending_at(cursor)) {
    picture.draw(line, :thin, lettering)
  }

  for corner in drawing.corners {
    picture.write(picture.viewport.cell_of(corner), "o", lettering)
  }
}
