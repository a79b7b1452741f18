// What the claims mean by "inside", and the facts about it that their proofs share. None of this is
// built. A polygon is given as the vectors to its corners from the spot that's being asked about.

pub spec data Vector { x: Int, y: Int }

pub spec fn east() -> Vector { Vector { x: 1, y: 0 } }

// This is positive if b points to the left of a.
pub spec fn turn(a: Vector, b: Vector) -> Int {
  opaque
  a.x * b.y - a.y * b.x
}

// The corner where the edge from another one ends.
pub spec fn next(corner: Int, corners: Int) -> Int {
  if corner + 1 == corners { 0 } else { corner + 1 }
}

// The spot is inside if it's on an edge, or a ray due east from it crosses an odd number of them.
pub spec fn is_inside(polygon: [Vector]) -> Bool {
  is_on_border(polygon) or crossings(polygon, east()) % 2 == 1
}

pub spec fn is_on_border(polygon: [Vector]) -> Bool {
  any i, corner in polygon { is_on_edge(corner, polygon[next(i, polygon.size)]) }
}

pub spec fn is_on_edge(a: Vector, b: Vector) -> Bool {
  turn(a, b) == 0 and min(a.x, b.x) <= 0 <= max(a.x, b.x) and min(a.y, b.y) <= 0 <= max(a.y, b.y)
}

pub spec fn crossings(polygon: [Vector], ray: Vector) -> Int {
  first_crossings(polygon, ray, polygon.size)
}

// Counts only that many of the edges.
pub spec fn first_crossings(polygon: [Vector], ray: Vector, edges: Int) -> Int {
  claim result >= 0

  if not (0 < edges <= polygon.size) { return 0 }
  first_crossings(polygon, ray, edges - 1)
    + Int(crosses(ray, polygon[edges - 1], polygon[next(edges - 1, polygon.size)]))
}

// A corner that's in line with the ray counts as to its right.
pub spec fn crosses(ray: Vector, a: Vector, b: Vector) -> Bool {
  (turn(ray, a) > 0) != (turn(ray, b) > 0) and (turn(ray, b) > 0) == (turn(a, b) > 0)
}

// Off the border, a ray in any direction gives the same answer as one due east.
pub proof fn any_ray_will_do(polygon: [Vector], ray: Vector) {
  require not is_on_border(polygon), ray.x != 0 or ray.y != 0
  claim is_inside(polygon) == (crossings(polygon, ray) % 2 == 1)

  if polygon.size > 0 { walk_round(polygon, ray, polygon.size) }
}

// The two rays cut the plane in two. This says whether a corner is in the part that's swept by
// turning left from east to the ray.
spec fn is_swept(ray: Vector, corner: Vector) -> Bool {
  opaque
  if ray.y > 0 {
    corner.y > 0 and turn(ray, corner) <= 0
  } else if ray.y < 0 {
    corner.y > 0 or turn(ray, corner) <= 0
  } else {
    ray.x < 0 and (corner.y > 0 or (corner.y == 0 and corner.x < 0))
  }
}

// The border changes parts at each crossing, and it ends in the part where it began.
proof fn walk_round(polygon: [Vector], ray: Vector, edges: Int) {
  require not is_on_border(polygon), ray.x != 0 or ray.y != 0, 0 < edges <= polygon.size
  claim (first_crossings(polygon, ray, edges) % 2 == first_crossings(polygon, east(), edges) % 2)
    == (is_swept(ray, polygon[0]) == is_swept(ray, polygon[next(edges - 1, polygon.size)]))

  if edges > 1 { walk_round(polygon, ray, edges - 1) }
  crossing_changes_part(ray, polygon[edges - 1], polygon[next(edges - 1, polygon.size)])
}

proof fn crossing_changes_part(ray: Vector, a: Vector, b: Vector) {
  require not is_on_edge(a, b), ray.x != 0 or ray.y != 0
  claim (crosses(ray, a, b) == crosses(east(), a, b)) == (is_swept(ray, a) == is_swept(ray, b))

  prove ray.y * turn(a, b) == a.y * turn(ray, b) - b.y * turn(ray, a)
}

pub proof fn sign_of_product(a: Int, b: Int) {
  claim (a * b > 0) == ((a > 0 and b > 0) or (a < 0 and b < 0))
  claim (a * b < 0) == ((a > 0 and b < 0) or (a < 0 and b > 0))
}

// A polygon that's all to one side of the spot doesn't have it inside.
pub proof fn all_to_one_side(polygon: [Vector]) {
  require polygon.all(corner => corner.x < 0)
    or polygon.all(corner => corner.x > 0)
    or polygon.all(corner => corner.y < 0)
    or polygon.all(corner => corner.y > 0)
  claim not is_inside(polygon)

  is_abeam = polygon.all(corner => corner.y < 0) or polygon.all(corner => corner.y > 0)
  ray = if is_abeam { east() } else { Vector { x: 0, y: 1 } }
  prove every corner in polygon {
    turn(ray, corner) == if is_abeam { corner.y } else { -corner.x }
  }

  any_ray_will_do(polygon, ray)
}

// The ends of an edge through the spot can't be on the same side of a ray.
pub proof fn ends_are_opposite(ray: Vector, a: Vector, b: Vector) {
  require is_on_edge(a, b)
  claim not (turn(ray, a) > 0 and turn(ray, b) > 0) and not (turn(ray, a) < 0 and turn(ray, b) < 0)

  prove ray.x * turn(a, b) == a.x * turn(ray, b) - b.x * turn(ray, a)
}

// The ends of an edge that points at the spot, and stops short, are on the same side of any ray.
pub proof fn ends_are_alike(ray: Vector, a: Vector, b: Vector) {
  require turn(a, b) == 0, not is_on_edge(a, b)
  claim (turn(ray, a) > 0) == (turn(ray, b) > 0) and (turn(ray, a) < 0) == (turn(ray, b) < 0)

  prove ray.x * turn(a, b) == a.x * turn(ray, b) - b.x * turn(ray, a)
}

// Two views of a polygon have the same count if they agree about each edge.
pub proof fn same_crossings(one: [Vector], other: [Vector], ray: Vector, edges: Int) {
  require one.size == other.size
  require every i in 0..one.size {
    crosses(ray, one[i], one[next(i, one.size)]) == crosses(ray, other[i], other[next(i, one.size)])
  }

  claim first_crossings(one, ray, edges) == first_crossings(other, ray, edges)

  if edges > 0 { same_crossings(one, other, ray, edges - 1) }
}

pub spec fn Vector.times(self, scale: Int) -> Vector { Vector { x: @x * scale, y: @y * scale } }

pub proof fn scale_is_ignored(polygon: [Vector], scaled: [Vector], scale: Int) {
  require scale > 0, scaled.size == polygon.size
  require every i, corner in polygon { scaled[i] == corner.times(scale) }
  claim is_inside(scaled) == is_inside(polygon)

  prove every i in 0..polygon.size {
    is_on_edge(scaled[i], scaled[next(i, polygon.size)])
        == is_on_edge(polygon[i], polygon[next(i, polygon.size)])
      and crosses(east(), scaled[i], scaled[next(i, polygon.size)])
        == crosses(east(), polygon[i], polygon[next(i, polygon.size)])
  } by {
    edge_ignores_scale(polygon[i], polygon[next(i, polygon.size)], scale)
  }
}

proof fn edge_ignores_scale(a: Vector, b: Vector, scale: Int) {
  require scale > 0
  claim is_on_edge(a.times(scale), b.times(scale)) == is_on_edge(a, b)
  claim crosses(east(), a.times(scale), b.times(scale)) == crosses(east(), a, b)

  prove turn(a.times(scale), b.times(scale)) == turn(a, b) * scale * scale
}
