fn at(latitude: F64, longitude: F64) -> Point {
  point_at(Position { latitude, longitude }) else panic("it's off the chart")
}

test "latitudes are spaced as in a table of meridional parts for the sphere" {
  expect at(0.0, 0.0) == Point { x: 0, y: 0 }
  expect at(60.0, 25.0).x == 1_500_000
  expect at(60.0, 25.0).y / 100 == 45_273
  expect at(-45.0, 0.0).y / 100 == -30_299
}

test "a position is written in degrees and minutes" {
  expect describe(at(65.025, 24.5)) == "65°01.50'N 024°30.00'E"
  expect describe(at(-64.99999, -0.25)) == "65°00.00'S 000°15.00'W"
}

test "a position beyond the chart has no point" {
  for (latitude, longitude) in [(85.1, 0.0), (0.0, -180.1), (F64.nan(), 0.0), (0.0, F64.nan())] {
    expect point_at(Position { latitude, longitude }) is none
  }

  expect is_on_chart(at(85.0, 180.0)) and is_on_chart(at(-85.0, -180.0))
}

test "longitude carries on past the 180th meridian" {
  expect position_of(Point { x: 181 * 60_000, y: 0 }).longitude == -179.0
}

test "a minute of latitude is a mile, and so are two of longitude at 60°" {
  expect metres(Line { from: at(65.0, 24.0), to: at(65.0 + 1.0 / 60.0, 24.0) }) == 1852
  expect metres(Line { from: at(60.0, 24.0), to: at(60.0, 24.0 + 2.0 / 60.0) }) == 1852
}
