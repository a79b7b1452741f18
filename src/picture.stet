// Paints areas, lines and text on the cells of a viewport.
import extra/tui { Color, Frame, Style }
import ./outline { Outline }
import ./plane { Line, Point }
import ./viewport { Cell, Dot, Viewport }

// The bit of a braille character for each dot, by row and column.
const braille_bits: [[u8; 2]; 4] = [[0x01, 0x08], [0x02, 0x10], [0x04, 0x20], [0x40, 0x80]]
const blank_braille = 0x2800

pub const white = Color.numbered(231)

// How a line is drawn. A `marks` line has that character in each of its cells, and a `band` is the
// same in white on the line's color.
pub type Stroke = thin | thick | dashed | marks(Char) | band(Char)

// A cell has one color, so it holds either a character or the dots of one color.
type Ink = char(Char) | dots(u8)
data Tile { background: Color, color: Color = :usual, ink: Ink = :char(' '), is_bold: Bool = false }

pub type Picture { pub readonly viewport: Viewport, tiles: List<Tile> }

pub fn Picture.new(viewport: Viewport, background: Color) -> Picture {
  Picture { viewport, tiles: List.filled(viewport.columns * viewport.rows, Tile { background }) }
}

// Returns none if the cell is off the screen.
fn Picture.index_of(self, cell: Cell) -> Int? {
  if not (0 <= cell.column < @viewport.columns and 0 <= cell.row < @viewport.rows) { return none }
  cell.row * @viewport.columns + cell.column
}

// Paints the cells whose middles are in the outline. `pattern` gives each one's character.
pub fn Picture.fill(
  edit self,
  outline: Outline,
  background: Color,
  color: Color,
  pattern: fn(Cell) -> Char,
) {
  columns = @viewport.columns
  for row in 0..@viewport.rows {
    across = Line {
      from: @viewport.middle_of(Cell { column: 0, row }),
      to: @viewport.middle_of(Cell { column: columns, row }),
    }

    for span in outline.cover(across) {
      first = (span.from.to_float() * F64(columns)).ceil().to_int_clamped(0, columns)
      end = (span.to.to_float() * F64(columns) + 1.0).floor().to_int_clamped(0, columns)
      for column in first..end {
        @tiles[row * columns + column] = Tile {
          background,
          color,
          ink: :char(pattern(Cell { column, row })),
        }
      }
    }
  }
}

pub fn Picture.draw(edit self, line: Line, stroke: Stroke, color: Color) {
  for step, dot in @dots_along(line) {
    match stroke {
      :thin => @plot(dot, color)
      :dashed => if step % 4 < 2 { @plot(dot, color) }
      :thick => for (x, y) in [(0, 0), (-1, 0), (0, -1), (-1, -1)] {
        @plot(Dot { x: dot.x + x, y: dot.y + y }, color)
      }
      :marks(char) => @put(dot.cell(), char, color)
      :band(char) => if @index_of(dot.cell()) is some(index) {
        @tiles[index] = Tile { background: color, color: white, ink: :char(char), is_bold: true }
      }
    }
  }
}

// A line can be millions of dots long, so this leaves out those beyond the screen along its length.
fn Picture.dots_along(self, line: Line) -> List<Dot> {
  (from, to) = (@viewport.dot_of(line.from), @viewport.dot_of(line.to))
  if (to.x - from.x).abs() >= (to.y - from.y).abs() {
    steps_along((from.x, from.y), (to.x, to.y), 2 * @viewport.columns).map(((x, y)) => Dot { x, y })
  } else {
    steps_along((from.y, from.x), (to.y, to.x), 4 * @viewport.rows).map(((y, x)) => Dot { x, y })
  }
}

// Steps the first coordinate by one at a time, within 0 to `limit`, and the second in proportion.
fn steps_along(from: (Int, Int), to: (Int, Int), limit: Int) -> List<(Int, Int)> {
  (low, high) = if from <= to { (from, to) } else { (to, from) }
  length = high.0 - low.0
  if length == 0 { return [from] }

  var steps = List<(Int, Int)>()
  for at in max(low.0, 0)..=min(high.0, limit) {
    steps.push((at, low.1 + (2 * (at - low.0) * (high.1 - low.1) + length).floor_div(2 * length)))
  }

  steps
}

fn Picture.plot(edit self, dot: Dot, color: Color) {
  index = @index_of(dot.cell()) else return
  edit tile = @tiles[index]
  earlier: u8 = if tile.ink is :dots(bits) and tile.color == color { bits } else { 0 }
  bit = braille_bits[dot.y.floor_mod(4)][dot.x.floor_mod(2)]
  tile = Tile { background: tile.background, color, ink: :dots(earlier | bit) }
}

fn Picture.put(edit self, cell: Cell, char: Char, color: Color) {
  index = @index_of(cell) else return
  @tiles[index] = Tile {
    background: @tiles[index].background,
    color,
    ink: :char(char),
    is_bold: true,
  }
}

pub fn Picture.write(edit self, start: Cell, text: Str, color: Color) {
  for index, char in text.char_list() {
    @put(Cell { ..start, column: start.column + index }, char, color)
  }
}

pub fn Picture.copy_to(self, edit frame: Frame) {
  for index, tile in @tiles {
    char = match tile.ink {
      :char(char) => char
      :dots(bits) => Char.of(u32(blank_braille + Int(bits))) else panic("all 256 are characters")
    }

    style = Style { color: tile.color, background: tile.background, bold: tile.is_bold }
    frame.put(index % @viewport.columns, index / @viewport.columns, "{char}", style)
  }
}
