// The flat sheet that the chart is drawn on. Its coordinates are whole numbers, so that questions
// about sides and crossings have exact answers.
part proofs/plane

import ./rays { Vector }
import ./spans { Fraction }

// x grows eastward and y northward. earth.stet says where a point is on the globe.
pub data Point { x: Int, y: Int }

pub fn Point.plus(self, offset: Point) -> Point { Point { x: @x + offset.x, y: @y + offset.y } }

pub fn Point.negated(self) -> Point { Point { x: -@x, y: -@y } }

pub spec fn Point.toward(self, other: Point) -> Vector {
  Vector { x: other.x - @x, y: other.y - @y }
}

pub data Line { from: Point, to: Point }

pub fn Line.moved(self, offset: Point) -> Line {
  Line { from: @from.plus(offset), to: @to.plus(offset) }
}

pub spec fn Line.slides_to(self, other: Line, offset: Point) -> Bool {
  way = Vector { x: offset.x, y: offset.y }
  @from.toward(other.from) == way and @to.toward(other.to) == way
}

pub spec fn Line.heading(self) -> Vector { @from.toward(@to) }

// How far to the left of the line a point is, times the line's length.
pub spec fn Line.offset(self, point: Point) -> Int { rays.turn(@heading(), @from.toward(point)) }

// The way from a place on the line to a point. It's multiplied by the place's denominator, so
// nothing is rounded.
pub spec fn Line.sight(self, place: Fraction, point: Point) -> Vector {
  opaque
  Vector {
    x: (point.x - @from.x) * place.denominator - place.numerator * (@to.x - @from.x),
    y: (point.y - @from.y) * place.denominator - place.numerator * (@to.y - @from.y),
  }
}

// The lines from each point to the next.
pub fn lines_through(points: [Point]) -> List<Line> {
  List.filled_by(max(points.size - 1, 0), i => Line { from: points[i], to: points[i + 1] })
}

// Returns the point that's nearest to a place on the line.
pub fn Line.at(self, place: Fraction) -> Point {
  claim @rounds_to(place, result)

  Point { x: between(@from.x, @to.x, place), y: between(@from.y, @to.y, place) }
}

// A place rounds to just one point, which is within half a unit of it each way.
pub spec fn Line.rounds_to(self, place: Fraction, point: Point) -> Bool {
  error = @sight(place, point)
  -place.denominator < 2 * error.x <= place.denominator
    and -place.denominator < 2 * error.y <= place.denominator
}

// Halves are always rounded up, so moving a line moves all of its points by the same amount.
fn between(from: Int, to: Int, place: Fraction) -> Int {
  claim -place.denominator
    < 2 * ((result - from) * place.denominator - (to - from) * place.numerator)
    <= place.denominator

  twice = 2 * i128(to - from) * place.numerator
  from + Int((twice + place.denominator).floor_div(2 * i128(place.denominator)))
}

// This is positive if the point is to the left of the line, and zero if it's in line with it.
pub fn Line.side(self, point: Point) -> Int {
  claim result == @offset(point)

  (@to.x - @from.x) * (point.y - @from.y) - (@to.y - @from.y) * (point.x - @from.x)
}

// Returns the place where this line meets another, if both were endless, or none if they're
// parallel.
pub fn Line.crossing(self, other: Line) -> Fraction? {
  claim (result is none)
    == ((@to.x - @from.x) * (other.to.y - other.from.y)
      == (@to.y - @from.y) * (other.to.x - other.from.x))
  claim if result is some(place) { is_exactly_on(self, place, other) }

  start = other.side(@from)
  approach = start - other.side(@to)
  if approach == 0 { return none }
  if approach > 0 {
    Fraction { numerator: start, denominator: approach }
  } else {
    Fraction { numerator: -start, denominator: -approach }
  }
}

// Whether a place on a line is in line with another. x and y are multiplied by the denominator.
spec fn is_exactly_on(line: Line, place: Fraction, other: Line) -> Bool {
  x = (line.from.x - other.from.x) * place.denominator + (line.to.x - line.from.x) * place.numerator
  y = (line.from.y - other.from.y) * place.denominator + (line.to.y - line.from.y) * place.numerator
  x * (other.to.y - other.from.y) == y * (other.to.x - other.from.x)
}

// Whether the two lines have any point in common, including their ends.
pub fn Line.touches(self, other: Line) -> Bool {
  claim if not result {
    every place: Fraction {
      if place.is_on_line() { @has_not_reached(place, other) }
    }
  } by {
    prove every place: Fraction {
      if place.is_on_line() { @has_not_reached(place, other) }
    } by {
      stays_apart(self, place, other)
    }
  }

  claim if other.from == other.to {
    result == rays.is_on_edge(other.from.toward(@from), other.from.toward(@to))
  }

  @bounds().overlaps(other.bounds())
    and @side(other.from).sign() * @side(other.to).sign() <= 0
    and other.side(@from).sign() * other.side(@to).sign() <= 0
}

// Whether a place is off an edge, and has it ahead just if the line's start does.
pub spec fn Line.has_not_reached(self, place: Fraction, edge: Line) -> Bool {
  (a, b) = (@sight(place, edge.from), @sight(place, edge.to))
  not rays.is_on_edge(a, b)
    and rays.crosses(@heading(), a, b)
      == rays.crosses(@heading(), @sight(spans.zero, edge.from), @sight(spans.zero, edge.to))
}

// Whether a line that's a hair to this one's left (if `hand` is 1) or right (-1) crosses an edge,
// at or before a place.
pub spec fn Line.has_passed(self, place: Fraction, edge: Line, hand: Int) -> Bool {
  (start, end) = (edge.offset(@from), edge.offset(@to))
  there = start * place.denominator - place.numerator * (start - end)
  @has_to_hand(edge.from, hand) != @has_to_hand(edge.to, hand)
    and if start > end { there <= 0 } else { there >= 0 }
}

pub spec fn Line.has_to_hand(self, point: Point, hand: Int) -> Bool {
  if hand > 0 { @offset(point) > 0 } else { @offset(point) < 0 }
}

// A rectangle, with its edges.
pub data Bounds { low: Point, high: Point }

pub spec fn Bounds.has(self, point: Point) -> Bool {
  @low.x <= point.x <= @high.x and @low.y <= point.y <= @high.y
}

pub fn Line.bounds(self) -> Bounds { Bounds { low: @from, high: @from }.including(@to) }

// Returns none if there are no points.
pub fn Bounds.around(points: [Point]) -> Bounds? {
  claim (result is none) == points.is_empty()
  claim if result is some(found) { points.all(point => found.has(point)) }

  first = try points.first()
  var bounds = Bounds { low: first, high: first }
  for point in points { bounds = bounds.including(point) }
  bounds
}

pub fn Bounds.including(self, point: Point) -> Bounds {
  Bounds {
    low: Point { x: min(@low.x, point.x), y: min(@low.y, point.y) },
    high: Point { x: max(@high.x, point.x), y: max(@high.y, point.y) },
  }
}

pub fn Bounds.widened(self, margin: Int) -> Bounds {
  Bounds {
    low: @low.plus(Point { x: -margin, y: -margin }),
    high: @high.plus(Point { x: margin, y: margin }),
  }
}

pub fn Bounds.overlaps(self, other: Bounds) -> Bool {
  @low.x <= other.high.x
    and other.low.x <= @high.x
    and @low.y <= other.high.y
    and other.low.y <= @high.y
}

pub fn Bounds.corners(self) -> [Point; 4] {
  [@low, Point { x: @high.x, y: @low.y }, @high, Point { x: @low.x, y: @high.y }]
}

pub fn Bounds.middle(self) -> Point {
  Point { x: (@low.x + @high.x).floor_div(2), y: (@low.y + @high.y).floor_div(2) }
}
