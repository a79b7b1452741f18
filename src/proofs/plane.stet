// The algebra behind plane.stet's claims.
part of plane

// How an edge looks from a place on a line depends only on the sides that their ends are on.
pub proof fn sides_seen_from(line: Line, place: Fraction, edge: Line) {
  spec (a, b) = (line.sight(place, edge.from), line.sight(place, edge.to))
  spec (start, end) = (edge.offset(line.from), edge.offset(line.to))
  claim have_same_sign(rays.turn(line.heading(), a), line.offset(edge.from))
  claim have_same_sign(rays.turn(line.heading(), b), line.offset(edge.to))
  claim have_same_sign(rays.turn(a, b), start * place.denominator - place.numerator * (start - end))
  claim start - end == line.offset(edge.to) - line.offset(edge.from)

  (part, scale) = (place.numerator, place.denominator)
  prove rays.turn(line.heading(), a) == scale * line.offset(edge.from)
  prove rays.turn(line.heading(), b) == scale * line.offset(edge.to)
  prove rays.turn(a, b) == scale * (start * scale - part * (start - end))
}

pub spec fn have_same_sign(a: Int, b: Int) -> Bool { (a > 0) == (b > 0) and (a < 0) == (b < 0) }

// A point that's beyond the line's bounds is that way from every place on the line.
pub proof fn seen_beyond_bounds(line: Line, place: Fraction, point: Point) {
  require place.is_on_line()

  spec seen = line.sight(place, point)
  claim if point.x < min(line.from.x, line.to.x) { seen.x < 0 }
  claim if point.x > max(line.from.x, line.to.x) { seen.x > 0 }
  claim if point.y < min(line.from.y, line.to.y) { seen.y < 0 }
  claim if point.y > max(line.from.y, line.to.y) { seen.y > 0 }
}

proof fn keeps_sign_between(start: Int, end: Int, place: Fraction) {
  require place.is_on_line()

  spec there = start * place.denominator - place.numerator * (start - end)
  claim if start > 0 and end > 0 { there > 0 }
  claim if start < 0 and end < 0 { there < 0 }
}

// Whether both ends of the other line are on the same side of this one.
spec fn is_to_one_side(line: Line, other: Line) -> Bool {
  (start, end) = (line.offset(other.from), line.offset(other.to))
  (start > 0 and end > 0) or (start < 0 and end < 0)
}

proof fn stays_apart(line: Line, place: Fraction, edge: Line) {
  require place.is_on_line()
  require not line.bounds().overlaps(edge.bounds())
    or is_to_one_side(line, edge)
    or is_to_one_side(edge, line)
  claim line.has_not_reached(place, edge)

  (a, b) = (line.sight(place, edge.from), line.sight(place, edge.to))
  sides_seen_from(line, place, edge)
  sides_seen_from(line, spans.zero, edge)
  keeps_sign_between(edge.offset(line.from), edge.offset(line.to), place)
  seen_beyond_bounds(line, place, edge.from)
  seen_beyond_bounds(line, place, edge.to)
  if rays.is_on_edge(a, b) { rays.ends_are_opposite(line.heading(), a, b) }
  if (line.offset(edge.from) > 0) != (line.offset(edge.to) > 0) and not is_to_one_side(edge, line) {
    crossed_bounds_overlap(line, edge)
  }
}

// The point where they cross is a weighted mean of each line's ends.
proof fn crossed_bounds_overlap(line: Line, edge: Line) {
  require (line.offset(edge.from) > 0) != (line.offset(edge.to) > 0), not is_to_one_side(edge, line)
  claim line.bounds().overlaps(edge.bounds())

  (p, q) = (edge.offset(line.from), edge.offset(line.to))
  (a, b) = (line.offset(edge.from), line.offset(edge.to))
  prove p - q == b - a

  // This is the crossing's x, times the sum of the weights.
  prove p * line.to.x - q * line.from.x == b * edge.from.x - a * edge.to.x

  // And this is its y.
  prove p * line.to.y - q * line.from.y == b * edge.from.y - a * edge.to.y

  // No weight may be negative, so their signs depend on which way the edge crosses.
  if b > 0 {
    equal_means((p, -q), (line.to.x, line.from.x), (b, -a), (edge.from.x, edge.to.x))
    equal_means((p, -q), (line.to.y, line.from.y), (b, -a), (edge.from.y, edge.to.y))
  } else {
    equal_means((-p, q), (line.to.x, line.from.x), (-b, a), (edge.from.x, edge.to.x))
    equal_means((-p, q), (line.to.y, line.from.y), (-b, a), (edge.from.y, edge.to.y))
  }
}

// Two ranges overlap if a mean of one's ends, by the weights u, equals one of the other's, by v.
proof fn equal_means(u: (Int, Int), one: (Int, Int), v: (Int, Int), other: (Int, Int)) {
  require u.0 >= 0, u.1 >= 0, v.0 >= 0, v.1 >= 0, u.0 + u.1 == v.0 + v.1, u.0 + u.1 > 0
  require u.0 * one.0 + u.1 * one.1 == v.0 * other.0 + v.1 * other.1
  claim min(one.0, one.1) <= max(other.0, other.1) and min(other.0, other.1) <= max(one.0, one.1)
}

pub proof fn passed_or_ahead(line: Line, place: Fraction, edge: Line) {
  require not rays.is_on_edge(line.sight(place, edge.from), line.sight(place, edge.to))

  spec (a, b) = (line.sight(place, edge.from), line.sight(place, edge.to))
  spec (left, right) = (line.has_passed(place, edge, 1), line.has_passed(place, edge, -1))
  claim if line.from == line.to { not left and not right }
  claim right == rays.crosses(line.heading().times(-1), a, b)
  claim (left == rays.crosses(line.heading(), a, b))
    == (line.has_to_hand(edge.from, 1) == line.has_to_hand(edge.to, 1))

  (ahead, astern) = (line.heading(), line.heading().times(-1))
  sides_seen_from(line, place, edge)
  if rays.turn(a, b) == 0 { rays.ends_are_alike(ahead, a, b) }
}

pub proof fn passes_at_crossing(
  line: Line,
  place: Fraction,
  edge: Line,
  hand: Int,
  crossing: Fraction,
) {
  require line.has_to_hand(edge.from, hand) != line.has_to_hand(edge.to, hand)
  require is_ratio(crossing, edge.offset(line.from), edge.offset(line.from) - edge.offset(line.to))
  claim line.has_passed(place, edge, hand) == not spans.precedes(place, crossing)
}

pub spec fn is_ratio(fraction: Fraction, top: Int, bottom: Int) -> Bool {
  (fraction.numerator == top and fraction.denominator == bottom)
    or (fraction.numerator == -top and fraction.denominator == -bottom)
}
