// Why outline.stet's claims hold.
part of outline

proof fn is_outside_bounds(outline: Outline, line: Line, place: Fraction) {
  require place.is_on_line(), not outline.bounds.overlaps(line.bounds())
  claim not outline.has(line, place) and not outline.is_beneath(line, place)

  (own, reach) = (outline.bounds, line.bounds())
  prove every corner in outline.corners {
    (own.high.x >= reach.low.x or line.sight(place, corner).x < 0)
      and (own.low.x <= reach.high.x or line.sight(place, corner).x > 0)
      and (own.high.y >= reach.low.y or line.sight(place, corner).y < 0)
      and (own.low.y <= reach.high.y or line.sight(place, corner).y > 0)
  }

  rays.all_to_one_side(around_place(line, place, outline.corners))
  beneath_is_inside(outline, line, place)
}

// A line that starts outside, and reaches no edge, has the same edges ahead of it all the way.
proof fn stays_outside(corners: [Point], line: Line, place: Fraction) {
  require not rays.is_inside(around(line.from, corners))
  require every i in 0..corners.size { line.has_not_reached(place, edge_at(corners, i)) }
  claim not rays.is_inside(around_place(line, place, corners))

  (start, there) = (around(line.from, corners), around_place(line, place, corners))
  if line.from == line.to {
    rays.scale_is_ignored(start, there, place.denominator)
  } else {
    rays.same_crossings(start, there, line.heading(), corners.size)
    rays.any_ray_will_do(start, line.heading())
    rays.any_ray_will_do(there, line.heading())
  }
}

// On the right, the edges that have been passed are those that a ray astern crosses. On the left,
// they're those that change sides and that a ray ahead doesn't cross.
proof fn counts_both_ways(corners: [Point], line: Line, place: Fraction, edges: Int) {
  require 0 <= edges <= corners.size, not rays.is_on_border(around_place(line, place, corners))

  spec polygon = around_place(line, place, corners)
  spec left = edges_passed(corners, line, place, 1, edges)
  spec right = edges_passed(corners, line, place, -1, edges)
  claim if line.from == line.to { left == 0 and right == 0 }
  claim right == rays.first_crossings(polygon, line.heading().times(-1), edges)
  claim (left % 2 == rays.first_crossings(polygon, line.heading(), edges) % 2)
    == (edges == corners.size
      or line.has_to_hand(corners[0], 1) == line.has_to_hand(corners[edges], 1))

  if edges > 0 {
    counts_both_ways(corners, line, place, edges - 1)
    plane.passed_or_ahead(line, place, edge_at(corners, edges - 1))
  }
}

proof fn passes_the_same_edges(
  before: [Point],
  after: [Point],
  line: Line,
  slid: Line,
  offset: Point,
  place: Fraction,
  edges: Int,
) {
  require line.slides_to(slid, offset), after.size == before.size, 0 <= edges <= before.size
  require every i, corner in before {
    after[i].x == corner.x + offset.x and after[i].y == corner.y + offset.y
  }

  claim every hand: Int {
    edges_passed(after, slid, place, hand, edges) == edges_passed(before, line, place, hand, edges)
  }

  if edges > 0 {
    passes_the_same_edges(before, after, line, slid, offset, place, edges - 1)
    (edge, moved) = (edge_at(before, edges - 1), edge_at(after, edges - 1))
    prove moved.offset(slid.from) == edge.offset(line.from)
      and moved.offset(slid.to) == edge.offset(line.to)
  }
}
