// A slow, plain geometry for the tests to compare with. It calls none of the program's.
import ./chart { Field, Hour }
import ./outline { Outline }
import ./plane { Line, Point }
import ./spans { Fraction }

pub fn points(pairs: [(Int, Int)]) -> List<Point> { pairs.map(((x, y)) => Point { x, y }) }

pub fn line(from: (Int, Int), to: (Int, Int)) -> Line {
  Line { from: Point { x: from.0, y: from.1 }, to: Point { x: to.0, y: to.1 } }
}

// Places spread along a line. The denominator is a prime too large for two lines of a small grid
// to cross at one of them.
pub fn sample_places() -> List<Fraction> {
  List.filled_by(40, i => Fraction { numerator: 12 + 25 * i, denominator: 1009 })
}

// Whether a place on a line is in a polygon or on its edge, by how often the polygon winds round
// it.
pub fn is_in(corners: [Point], along: Line, place: Fraction) -> Bool {
  var winding = 0
  for i, corner in corners {
    (ax, ay) = seen_from(along, place, corner)
    (bx, by) = seen_from(along, place, corners[(i + 1) % corners.size])
    turn = ax * by - ay * bx
    if turn == 0 and ax * bx + ay * by <= 0 { return true }
    if ay <= 0 < by and turn > 0 { winding += 1 }
    if by <= 0 < ay and turn < 0 { winding -= 1 }
  }

  winding != 0
}

// Whether any place on a line is in a polygon or on its edge.
pub fn touches(corners: [Point], along: Line) -> Bool {
  (crossings(corners, along) + [spans.zero, spans.one]).any(place => is_in(corners, along, place))
}

// Whether a search of a leg's ends and sample places finds one that's on a shoal.
pub fn runs_aground(leg: Line, shoals: [Outline]) -> Bool {
  (sample_places() + [spans.zero, spans.one]).any(
    place => shoals.any(shoal => is_in(shoal.corners, leg, place))
  )
}

// The last fixed field that's there, or else the last drifting one.
pub fn field_beneath(fields: [Field], leg: Line, place: Fraction) -> Size? {
  there = fields.map(field => is_in(field.outline.corners, leg, place))
  for is_fixed in [true, false] {
    for index, field in reverse fields {
      if there[index] and (field.drift is none) == is_fixed { return index }
    }
  }

  none
}

// The same fields, as if each had had its drift at this hour from the start.
pub fn steady_as_at(fields: [Field], hour: Hour) -> List<Field> {
  fields.map(field => {
    var drift = field.drift
    for turn in field.turns {
      if turn.hour <= hour { drift = turn.drift }
    }

    Field { outline: field.outline, drift }
  })
}

// The fields that a chain joins to this one, where each has its drift and meets the next.
pub fn pack_of(fields: [Field], first: Size) -> List<Size> {
  var pack: List<Size> = [first], done = 0
  while done < pack.size {
    member = fields[pack[done]]
    for index, other in fields {
      (own, theirs) = (member.outline.corners, other.outline.corners)
      if other.drift == member.drift and not is_beyond(own, theirs) and not is_beyond(theirs, own) {
        pack.push_unique(index)
      }
    }

    done += 1
  }

  pack
}

// Whether all of one polygon is east of another, or all of it is north.
fn is_beyond(corners: [Point], others: [Point]) -> Bool {
  corners.all(corner => others.all(other => corner.x > other.x))
    or corners.all(corner => others.all(other => corner.y > other.y))
}

// A part of a leg that's all in one field or all in open water, and the field that it moves with.
pub data Part { leg: Size, from: Fraction, to: Fraction, field: Size?, carrier: Size? = none }

fn is_before(a: Fraction, b: Fraction) -> Bool {
  i128(a.numerator) * b.denominator < i128(b.numerator) * a.denominator
}

pub fn Part.has(self, leg: Size, place: Fraction) -> Bool {
  leg == @leg and not is_before(place, @from) and is_before(place, @to)
}

// Cuts a channel wherever it's in line with any edge.
pub fn parts(fields: [Field], corners: [Point]) -> List<Part> {
  var found = List<Part>()
  for leg in 0..corners.size - 1 {
    along = Line { from: corners[leg], to: corners[leg + 1] }
    var cuts = fields.flat_map(field => crossings(field.outline.corners, along))
    cuts.extend([spans.zero, spans.one])
    cuts.sort_with(is_before)
    for i in 1..cuts.size {
      (from, to) = (cuts[i - 1], cuts[i])
      if not is_before(from, to) { continue }
      between = Fraction {
        numerator: from.numerator + to.numerator,
        denominator: from.denominator + to.denominator,
      }

      found.push(Part { leg, from, to, field: field_beneath(fields, along, between) })
    }
  }

  List.filled_by(found.size, i => {
    behind = found[..i + 1].filter_map(part => part.field).last_items(1)
    ahead = found[i..].filter_map(part => part.field).first_items(1)
    carrier =
      [behind, ahead].flat_map(ice => ice).max_by(index => (fields[index].drift is none, index))
    Part { ..found[i], carrier }
  })
}

// Moves a line by as much as a field has moved from one list to the other.
pub fn carry(along: Line, field: Size?, from: [Field], to: [Field]) -> Line {
  index = field else return along
  (before, after) = (from[index].outline.corners[0], to[index].outline.corners[0])
  (east, north) = (after.x - before.x, after.y - before.y)
  line((along.from.x + east, along.from.y + north), (along.to.x + east, along.to.y + north))
}

// Whether a square that reaches `margin` each way from a place on a line meets a polygon.
pub fn is_near(corners: [Point], along: Line, place: Fraction, margin: Int) -> Bool {
  is_near_edge(corners, along, place, margin) or is_in(corners, along, place)
}

pub fn is_near_edge(corners: [Point], along: Line, place: Fraction, margin: Int) -> Bool {
  reach = i128(place.denominator) * margin
  for i, corner in corners {
    (ax, ay) = seen_from(along, place, corner)
    (bx, by) = seen_from(along, place, corners[(i + 1) % corners.size])
    is_apart = min(ax, bx) > reach
      or max(ax, bx) < -reach
      or min(ay, by) > reach
      or max(ay, by) < -reach
      or (ax * by - ay * bx).abs() > reach * ((bx - ax).abs() + (by - ay).abs())
    if not is_apart { return true }
  }

  false
}

// How far east and north a corner is from a place on a line, times the place's denominator.
fn seen_from(along: Line, place: Fraction, corner: Point) -> (i128, i128) {
  (part, scale) = (i128(place.numerator), i128(place.denominator))
  (
    scale * (corner.x - along.from.x) - part * (along.to.x - along.from.x),
    scale * (corner.y - along.from.y) - part * (along.to.y - along.from.y),
  )
}

// Returns the part of a line's length that's in ice, from 0 to 1, and how many times it enters ice.
pub fn share_in_ice(fields: [Field], along: Line) -> (F64, Int) {
  // The line is cut wherever it's in line with any edge, so each piece is all ice or all water.
  scale = 1_000_000_007
  var cuts: List<Int> = [0, scale]
  for place in fields.flat_map(field => crossings(field.outline.corners, along)) {
    cuts.push(Int(i128(place.numerator) * scale / place.denominator))
  }

  cuts.sort()
  var in_ice = 0, entries = 0, was_in = false
  for i in 1..cuts.size {
    if cuts[i] - cuts[i - 1] < 2 { continue }
    middle = Fraction { numerator: (cuts[i - 1] + cuts[i]) / 2, denominator: scale }
    is_ice = fields.any(field => is_in(field.outline.corners, along, middle))
    if is_ice { in_ice += cuts[i] - cuts[i - 1] }
    if is_ice and not was_in { entries += 1 }
    was_in = is_ice
  }

  (F64(in_ice) / F64(scale), entries)
}

// The places where a line passes from one side of an edge to the other, if the edges were endless.
fn crossings(corners: [Point], along: Line) -> List<Fraction> {
  var places = List<Fraction>()
  for i, a in corners {
    b = corners[(i + 1) % corners.size]
    (start, end) = (twice_area(a, b, along.from), twice_area(a, b, along.to))
    if start.sign() * end.sign() < 0 {
      places.push(Fraction { numerator: start.abs(), denominator: start.abs() + end.abs() })
    }
  }

  places
}

fn twice_area(a: Point, b: Point, c: Point) -> Int {
  a.x * (b.y - c.y) + b.x * (c.y - a.y) + c.x * (a.y - b.y)
}
