import random
import ./bay { at }

test "latitudes are spaced as in a table of meridional parts for the sphere" {
  expect at(0.0, 0.0) == Point { x: 0, y: 0 }
  expect at(60.0, 25.0).x == 1_500_000
  expect at(60.0, 25.0).y / 100 == 45_273
  expect at(-45.0, 0.0).y / 100 == -30_299
}

test "a position beyond the chart has no point" {
  for (latitude, longitude) in [(85.1, 0.0), (0.0, -180.1), (F64.nan(), 0.0), (0.0, F64.nan())] {
    expect point_at(Position { latitude, longitude }) is none
  }

  expect is_on_chart(at(85.0, 180.0)) and is_on_chart(at(-85.0, -180.0))
}

test "longitude carries on past the 180th meridian" {
  expect position_of(Point { x: 181 * 60_000, y: 0 }).longitude == -179.0
}

test "a line has aliases once it's within the margin of the 180th meridian" {
  (side, margin) = (each(1, -1), each(0, 1))
  for (short_by, count) in [(margin + 1, 1), (margin, 3)] {
    line = Line { from: Point { x: 0, y: 0 }, to: Point { x: side * (max_x - short_by), y: 0 } }
    expect aliases(line, margin).size == count
  }
}

test "a minute of latitude is a mile, and so are two of longitude at 60°" {
  expect metres(Line { from: at(65.0, 24.0), to: at(65.0 + 1.0 / 60.0, 24.0) }) == 1852
  expect metres(Line { from: at(60.0, 24.0), to: at(60.0, 24.0 + 2.0 / 60.0) }) == 1852
}

test "a leg due north or south is as many miles as the minutes of latitude between its ends" (
  from: u32,
  to: u32,
) {
  [first, last] = [from, to].map(n => Int(n) % (2 * 85 * 60 + 1) - 85 * 60) else panic("it has two")
  leg = Line { from: at(F64(first) / 60.0, 20.0), to: at(F64(last) / 60.0, 20.0) }

  // Each end is kept to half a unit, which is under a metre.
  expect (metres(leg) - 1852 * (last - first).abs()).abs() <= 2
}

// Sails the line in short steps, each at the chart's scale there, and adds them by Simpson's rule.
fn metres_sailed(line: Line) -> F64 {
  (east, north, steps) = (F64(line.to.x - line.from.x), F64(line.to.y - line.from.y), 2000)
  var total = 0.0
  for step in 0..=steps {
    y = F64(line.from.y) + north * F64(step) / F64(steps)
    metres_per_unit = 1.852 / (y / 60_000.0).to_radians().cosh()
    weight = if step == 0 or step == steps { 1.0 } else { F64(2 + 2 * (step % 2)) }
    total += weight * metres_per_unit
  }

  total / 3.0 * east.hypot(north) / F64(steps)
}

test "any line is as long as the steady course along it, to the metre and from either end" (
  seed: u64,
) {
  var rng = random.new(seed)

  // Ice can drift far past the chart's edge. Some lines are short, or almost due east or north.
  from = Point { x: rng.below(2 * max_x) - max_x, y: rng.below(4 * max_y) - 2 * max_y }
  (east, north) = (each(1, 10_000, 2 * max_x), each(1, 10_000, 2 * max_y))
  to = from.plus(Point { x: rng.below(2 * east + 1) - east, y: rng.below(2 * north + 1) - north })

  expect (F64(metres(Line { from, to })) - metres_sailed(Line { from, to })).abs() <= 0.501
  expect metres(Line { from: to, to: from }) == metres(Line { from, to })
}

test "a line right across the chart that's only a unit off due east keeps its length" {
  for degrees in -84..=84 {
    from = at(F64(degrees), -180.0)
    line = Line { from, to: Point { x: max_x, y: from.y + 1 } }
    expect (F64(metres(line)) - metres_sailed(line)).abs() <= 0.501
  }
}
