// A shape that's still being drawn.
import ./plane { Point }

pub table Tool | title: Str        | key: Char | is_outline: Bool {
  fixed_ice    | "shore-fixed ice" | 'f'       | true
  drifting_ice | "drifting ice"    | 'd'       | true
  shoal        | "a shoal"         | 's'       | true
  channel      | "a channel"       | 'c'       | false
}

pub data Sketch { tool: Tool, corners: List<Point> }

// The cursor is always the last corner, so what's on the screen is what Enter adds to the chart.
pub fn Sketch.ending_at(self, cursor: Point) -> List<Point> { @corners + [cursor] }
