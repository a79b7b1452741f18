// A slow, plain geometry for the tests to compare with. It calls none of the program's.
import ./plane { Line, Point }
import ./spans { Fraction }

pub fn points(pairs: [(Int, Int)]) -> List<Point> { pairs.map(((x, y)) => Point { x, y }) }

pub fn line(from: (Int, Int), to: (Int, Int)) -> Line {
  Line { from: Point { x: from.0, y: from.1 }, to: Point { x: to.0, y: to.1 } }
}

// Places spread along a line. The denominator is a prime too large for two lines of a small grid
// to cross at one of them.
pub fn sample_places() -> List<Fraction> {
  List.filled_by(40, i => Fraction { numerator: 12 + 25 * i, denominator: 1009 })
}

// Whether a place on a line is in a polygon or on its edge, by how often the polygon winds round
// it.
pub fn is_in(corners: [Point], along: Line, place: Fraction) -> Bool {
  scale = i128(place.denominator)
  x = along.from.x * scale + i128(along.to.x - along.from.x) * place.numerator
  y = along.from.y * scale + i128(along.to.y - along.from.y) * place.numerator
  var winding = 0
  for i, corner in corners {
    next = corners[(i + 1) % corners.size]
    (ax, ay) = (corner.x * scale - x, corner.y * scale - y)
    (bx, by) = (next.x * scale - x, next.y * scale - y)
    turn = ax * by - ay * bx
    if turn == 0 and ax * bx + ay * by <= 0 { return true }
    if ay <= 0 < by and turn > 0 { winding += 1 }
    if by <= 0 < ay and turn < 0 { winding -= 1 }
  }

  winding != 0
}
