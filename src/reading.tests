import ./bay { at }

test "a position is written in degrees and minutes" {
  expect describe(at(65.025, 24.5)) == "65°01.50'N 024°30.00'E"
  expect describe(at(-64.99999, -0.25)) == "65°00.00'S 000°15.00'W"
}

fn in_tenths(latitude: F64, longitude: F64) -> Text {
  Reading.of(at(latitude, longitude), 1).text()
}

test in_tenths {
  65.021, 24.104     => "65°01.3'N 024°06.2'E"
  64.9995, 23.9995   => "65°00.0'N 024°00.0'E"
  -9.9995, -179.9995 => "10°00.0'S 180°00.0'W"
  -70.254, -3.1025   => "70°15.2'S 003°06.2'W"
  -0.0005, -0.0005   => "00°00.0'N 000°00.0'E"
  -0.001, -0.001     => "00°00.1'S 000°00.1'W"
}

test "every half in a degree is rounded away from zero, and the point before it isn't" {
  (degrees, sign) = (each(0, 24, 65, 84), each(1, -1))
  for tenths in 600 * degrees..600 * (degrees + 1) {
    angle = F64(sign) * (F64(tenths) + 0.5) / 600.0
    half = at(angle, angle)
    before = half.plus(Point { x: -sign, y: -sign })
    (away, back) = (sign * (tenths + 1), sign * tenths)
    expect Reading.of(half, 1) == Reading { latitude: away, longitude: away, places: 1 }
    expect Reading.of(before, 1) == Reading { latitude: back, longitude: back, places: 1 }
  }
}

test "a reading can have more decimals, and can be of a point that's off the chart" {
  point = at(65.0 + 3.044 / 60.0, -(24.0 + 59.996 / 60.0))
  expect Reading.of(point, 2).text() == "65°03.04'N 025°00.00'W"
  expect Reading.of(point, 3).text() == "65°03.044'N 024°59.996'W"
  expect Reading.of(Point { x: 181 * 60_000, y: 10 * earth.chart_bounds.high.y }, 1).text()
    == "90°00.0'N 179°00.0'W"
}

test "the longest reading leads back to the very same point" (x: u32, y: u32) {
  (max_x, max_y) = (earth.chart_bounds.high.x, earth.chart_bounds.high.y)
  for north in [Int(y) % max_y, max_y - 1 - Int(y) % 1000] {
    point = Point { x: Int(x) % (2 * max_x + 1) - max_x, y: each(1, -1) * north }
    expect Reading.of(point, most_places).point() == point
  }
}

test "the cursor and a reading can differ in their letters, and in the last digit of a half" {
  near_zero = at(-0.00002, -0.00002)
  expect describe(near_zero) == "00°00.00'S 000°00.00'W"
  expect Reading.of(near_zero, 2).text() == "00°00.00'N 000°00.00'E"

  // The chart's nearest point to this latitude is just short of it.
  half = at(65.0 + 0.205 / 60.0, 24.0)
  expect describe(half) == "65°00.20'N 024°00.00'E"
  expect Reading.of(half, 2).text() == "65°00.21'N 024°00.00'E"
}
