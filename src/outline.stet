// The outline of an ice field or a shoal. Its edge counts as inside it.
part proofs/outline

import ./plane { Bounds, Line, Point }
import ./rays { Vector }
import ./spans { Fraction, Layer, Span }

// An outline encloses some area, and never touches itself.
pub type Outline { pub readonly corners: List<Point>, pub readonly bounds: Bounds }
  claim every corner in @corners { @bounds.has(corner) }

pub table Flaw    | message: Str {
  too_few_corners | "an outline needs at least three corners"
  no_area         | "an outline's corners can't all be in line"
  crosses_itself  | "an outline can't cross or touch itself"
}

// A corner may be repeated, and the last may be the first again.
pub fn Outline.new(points: [Point]) -> Outline {
  var corners = copy points
  corners.dedup()
  if corners.last() == corners.first() { _ = corners.pop() }
  if corners.size < 3 { fail Flaw.too_few_corners }

  edges = edges_of(corners)
  if corners.all(corner => edges[0].side(corner) == 0) { fail Flaw.no_area }
  if crosses_itself(edges) { fail Flaw.crosses_itself }

  bounds = Bounds.around(corners) else panic("it has corners")
  Outline { corners, bounds }
}

fn edges_of(corners: [Point]) -> List<Line> {
  List.filled_by(corners.size, i => edge_from(corners, i))
}

fn edge_from(corners: [Point], index: Size) -> Line {
  Line { from: corners[index], to: corners[if index + 1 == corners.size { 0 } else { index + 1 }] }
}

// Neighbors aren't compared, since an edge that doubles back touches the one after next as well.
fn crosses_itself(edges: [Line]) -> Bool {
  for i, edge in edges {
    for j in i + 2..edges.size {
      if j - i != edges.size - 1 and edge.touches(edges[j]) { return true }
    }
  }

  false
}

pub fn Outline.edges(self) -> List<Line> { edges_of(@corners) }

pub fn Outline.moved(self, offset: Point) -> Outline {
  Outline {
    corners: @corners.map(corner => corner.plus(offset)),
    bounds: Bounds { low: @bounds.low.plus(offset), high: @bounds.high.plus(offset) },
  }
}

spec fn around(point: Point, corners: [Point]) -> [Vector] {
  corners.map(corner => point.toward(corner))
}

// Counts the edges due east of the point.
pub fn Outline.contains(self, point: Point) -> Bool {
  claim result == rays.is_inside(around(point, @corners))

  spec polygon = around(point, @corners)
  spot = Line { from: point, to: point }
  if not @bounds.overlaps(spot.bounds()) {
    proof rays.all_to_one_side(polygon)
    return false
  }

  var is_inside = false
  for index, edge in @edges() {
    invariant is_inside == (rays.first_crossings(polygon, rays.east(), index) % 2 == 1)
    invariant every i in 0..index {
      not rays.is_on_edge(polygon[i], polygon[rays.next(i, polygon.size)])
    }

    spec a = polygon[index]
    spec b = polygon[rays.next(index, polygon.size)]
    prove a == point.toward(edge.from) and b == point.toward(edge.to)
    prove rays.turn(rays.east(), a) == a.y and rays.turn(rays.east(), b) == b.y
    prove rays.turn(point.toward(edge.from), point.toward(edge.to))
      == rays.turn(edge.from.toward(edge.to), edge.from.toward(point))
    if edge.touches(spot) { return true }
    rises = edge.to.y > point.y
    if rises != (edge.from.y > point.y) and rises == (edge.side(point) > 0) {
      is_inside = not is_inside
    }
  }

  is_inside
}

spec fn around_place(line: Line, place: Fraction, corners: [Point]) -> [Vector] {
  corners.map(corner => line.sight(place, corner))
}

// Whether a place on a line is inside, even if it's between the chart's points.
pub spec fn Outline.has(self, line: Line, place: Fraction) -> Bool {
  rays.is_inside(around_place(line, place, @corners))
}

// Whether all of a line is outside, including its ends.
pub spec fn Outline.is_clear_of(self, line: Line) -> Bool {
  opaque
  every place: Fraction {
    if place.is_on_line() { not @has(line, place) }
  }
}

// Whether any point of the line is inside.
pub fn Outline.touches(self, line: Line) -> Bool {
  claim if not result { @is_clear_of(line) } by {
    prove every place: Fraction {
      if place.is_on_line() { not @has(line, place) }
    } by {
      if @bounds.overlaps(line.bounds()) {
        stays_outside(@corners, line, place)
      } else {
        is_outside_bounds(self, line, place)
      }
    }
  }

  @bounds.overlaps(line.bounds())
    and (@contains(line.from) or @edges().any(edge => line.touches(edge)))
}

// Whether any point of the line is within `margin` of the outline, both east to west and north to
// south. The line may have no length.
pub fn Outline.is_near(self, line: Line, margin: Size) -> Bool {
  require margin > 0
  claim if not result { @is_clear_of(line) }

  if @touches(line) { return true }
  if not @bounds.overlaps(line.bounds().widened(margin)) { return false }

  swath = Outline.new(thickened(line, margin)) catch _ { panic("a thickened line has some area") }
  @edges().any(edge => swath.touches(edge))
}

// Whether a line runs on from a place inside the outline, or along its edge. It does if a line
// that's a hair to its left or right has gone in more often than it has come out.
pub spec fn Outline.is_beneath(self, line: Line, place: Fraction) -> Bool {
  opaque
  has_gone_in(@corners, line, place, 1) or has_gone_in(@corners, line, place, -1)
}

spec fn has_gone_in(corners: [Point], line: Line, place: Fraction, hand: Int) -> Bool {
  edges_passed(corners, line, place, hand, corners.size) % 2 == 1
}

// Counts only that many of the edges.
spec fn edges_passed(corners: [Point], line: Line, place: Fraction, hand: Int, edges: Int) -> Int {
  claim result >= 0

  if not (0 < edges <= corners.size) { return 0 }
  edges_passed(corners, line, place, hand, edges - 1)
    + Int(line.has_passed(place, edge_at(corners, edges - 1), hand))
}

spec fn edge_at(corners: [Point], index: Int) -> Line {
  require 0 <= index < corners.size

  Line { from: corners[index], to: corners[rays.next(index, corners.size)] }
}

// Everywhere but on the edge itself, an outline is beneath a line just where the line is inside it.
pub proof fn beneath_is_inside(outline: Outline, line: Line, place: Fraction) {
  require not rays.is_on_border(around_place(line, place, outline.corners))
  claim outline.is_beneath(line, place) == (line.from != line.to and outline.has(line, place))

  polygon = around_place(line, place, outline.corners)
  counts_both_ways(outline.corners, line, place, polygon.size)
  if line.from != line.to {
    rays.any_ray_will_do(polygon, line.heading())
    rays.any_ray_will_do(polygon, line.heading().times(-1))
  }
}

// An outline is beneath a line in the same places when both have slid by the same offset.
pub proof fn sliding_both_changes_nothing(
  before: Outline,
  after: Outline,
  line: Line,
  slid: Line,
  offset: Point,
  place: Fraction,
) {
  require line.slides_to(slid, offset), after.corners.size == before.corners.size
  require every i, corner in before.corners {
    after.corners[i].x == corner.x + offset.x and after.corners[i].y == corner.y + offset.y
  }

  claim after.is_beneath(slid, place) == before.is_beneath(line, place)

  passes_the_same_edges(
    before.corners, after.corners, line, slid, offset, place, before.corners.size,
  )
}

// A quick test, by the rectangles round the two. If it's false, none of the line is inside.
pub fn Outline.may_cover(self, line: Line) -> Bool {
  claim every place: Fraction {
    if place.is_on_line() and not result { not @is_beneath(line, place) }
  } by {
    is_outside_bounds(self, line, place)
  }

  @bounds.overlaps(line.bounds())
}

// Returns the spans of the line that are inside. They may reach past its ends.
pub fn Outline.cover(self, line: Line) -> Layer {
  claim every place: Fraction {
    if place.is_on_line() { spans.covers(result, place) == @is_beneath(line, place) }
  }

  if not @may_cover(line) { return [] }
  cover_of(@corners, line)
}

// Like `cover`, but with all that's within `margin` of the outline, both east to west and north to
// south.
pub fn Outline.cover_with_margin(self, line: Line, margin: Size) -> Layer {
  claim every place: Fraction {
    if place.is_on_line() and @is_beneath(line, place) { spans.covers(result, place) }
  }

  prove every place: Fraction {
    if place.is_on_line() and not @bounds.overlaps(line.bounds()) { not @is_beneath(line, place) }
  } by {
    is_outside_bounds(self, line, place)
  }

  reach = line.bounds().widened(margin)
  if not @bounds.overlaps(reach) { return [] }

  var layer = @cover(line)
  for edge in @edges() {
    if edge.bounds().overlaps(reach) { layer.append(cover_of(thickened(edge, margin), line)) }
  }

  layer
}

// The hexagon that a square sweeps out as it slides along the edge.
fn thickened(edge: Line, margin: Int) -> [Point; 6] {
  x = if edge.from.x <= edge.to.x { margin } else { -margin }
  y = if edge.from.y <= edge.to.y { margin } else { -margin }
  [
    edge.from.plus(Point { x: -x, y }),
    edge.from.plus(Point { x: -x, y: -y }),
    edge.from.plus(Point { x, y: -y }),
    edge.to.plus(Point { x, y: -y }),
    edge.to.plus(Point { x, y }),
    edge.to.plus(Point { x: -x, y }),
  ]
}

// A line may pass through corners or run along edges. One that's a hair to its left or right does
// neither, so it goes in and out by turns, and the line is inside wherever either of those is.
fn cover_of(corners: [Point], line: Line) -> Layer {
  claim every place: Fraction {
    spans.covers(result, place)
      == (has_gone_in(corners, line, place, 1) or has_gone_in(corners, line, place, -1))
  }

  var layer = Layer()
  spans.add_by_turns(edit layer, crossing_places(corners, line, 1))
  spans.add_by_turns(edit layer, crossing_places(corners, line, -1))
  layer
}

fn crossing_places(corners: [Point], line: Line, hand: Int) -> List<Fraction> {
  proved require hand == 1 or hand == -1
  claim result.size % 2 == 0
  claim every place: Fraction {
    spans.count_up_to(result, place) == edges_passed(corners, line, place, hand, corners.size)
  }

  var places = List<Fraction>()
  for index in 0..corners.size {
    invariant (places.size % 2 == 0)
      == (index == corners.size
        or line.has_to_hand(corners[0], hand) == line.has_to_hand(corners[index], hand))
    invariant every place: Fraction {
      spans.count_up_to(places, place) == edges_passed(corners, line, place, hand, index)
    }

    edge = edge_from(corners, index)
    if (hand * line.side(edge.from) > 0) != (hand * line.side(edge.to) > 0) {
      crossing = line.crossing(edge) else panic("an edge that changes sides isn't parallel")
      prove every place: Fraction {
        line.has_passed(place, edge, hand) == not spans.precedes(place, crossing)
      } by {
        plane.passes_at_crossing(line, place, edge, hand, crossing)
      }

      places.push(crossing)
    }
  }

  places
}
