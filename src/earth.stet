// Where the chart's points are on the globe.
//
// The chart is a Mercator projection, as sea charts are, so a straight line is a steady course. Its
// unit is a thousandth of a minute of longitude, which is about 0.8 m in the Bay of Bothnia.
import ./plane { Bounds, Line, Point }

pub const metres_per_mile = 1852

const units_per_minute = 1000
pub const units_per_degree = 60 * units_per_minute

// The projection can't reach the poles.
const max_latitude = 85.0
const max_x = 180 * units_per_degree
const max_y = y_at(max_latitude)

pub const chart_bounds = Bounds {
  low: Point { x: -max_x, y: -max_y },
  high: Point { x: max_x, y: max_y },
}

// In degrees north and east.
pub data Position { latitude: F64, longitude: F64 }

// How far above the equator a latitude is drawn, to the nearest unit.
pub fn y_at(latitude: F64) -> Int { to_units(latitude.to_radians().tan().asinh().to_degrees()) }

fn to_units(degrees: F64) -> Int {
  (degrees * F64(units_per_degree)).round().to_int() else panic("the angle is finite")
}

// Returns none if the position is off the chart.
pub fn point_at(position: Position) -> Point? {
  if not (position.latitude.abs() <= max_latitude and position.longitude.abs() <= 180.0) {
    return none
  }

  Point { x: to_units(position.longitude), y: y_at(position.latitude) }
}

pub fn is_on_chart(point: Point) -> Bool {
  -max_x <= point.x <= max_x and -max_y <= point.y <= max_y
}

pub fn nearest_on_chart(point: Point) -> Point {
  Point { x: point.x.clamp(-max_x, max_x), y: point.y.clamp(-max_y, max_y) }
}

// Going this far east is going once round the globe, to the same place.
pub const round_the_globe = 2 * max_x

// The line, and the same line on each other lap of the globe that could bring it within `margin` of
// the chart. Ice that drifts quickly near a pole can go round more than once.
pub fn aliases(line: Line, margin: Size = 0) -> List<Line> {
  claim result.has(line)

  laps = (max(line.from.x.abs(), line.to.x.abs()) + margin + max_x) / round_the_globe
  var found: List<Line> = [line]
  for lap in 1..=laps {
    way = Point { x: lap * round_the_globe, y: 0 }
    found.extend([line.moved(way), line.moved(way.negated())])
  }

  found
}

// Ice can drift over the chart's edge, so this works for any point.
pub fn position_of(point: Point) -> Position {
  Position {
    latitude: latitude_at(point.y),
    longitude: F64(wrapped(point.x)) / F64(units_per_degree),
  }
}

// Brings an x that has drifted past the 180th meridian back onto the chart.
pub fn wrapped(x: Int) -> Int {
  if x.abs() <= max_x { x } else { (x + max_x).floor_mod(2 * max_x) - max_x }
}

pub fn latitude_at(y: Int) -> F64 {
  (F64(y) / F64(units_per_degree)).to_radians().sinh().atan().to_degrees()
}

// A mile is a minute of latitude, which the projection stretches toward the poles.
fn units_per_mile(near: Point) -> F64 {
  F64(units_per_minute) / latitude_at(near.y).to_radians().cos()
}

// What to add to a point to go that many nautical miles on a bearing, at the scale of the chart
// near a point that's on it.
pub fn offset_by(miles: F64, bearing: F64, near: Point) -> Point {
  degrees = miles * units_per_mile(near) / F64(units_per_degree)
  Point {
    x: to_units(degrees * bearing.to_radians().sin()),
    y: to_units(degrees * bearing.to_radians().cos()),
  }
}

// The distance along a line, which is a steady course.
pub fn metres(line: Line) -> Int {
  (east, north) = (F64(line.to.x - line.from.x), F64(line.to.y - line.from.y))

  // A steady course gains the same latitude in each mile, unless it's due east or west.
  miles_per_unit = if line.from.y == line.to.y {
    1.0 / units_per_mile(line.from)
  } else {
    minutes_north(line) / north
  }

  miles = east.hypot(north) * miles_per_unit
  (miles * F64(metres_per_mile)).round().to_int() else panic("the length is finite")
}

// The latitude of a line's end, less that of its start. Subtracting the two would lose most of the
// digits on a line that's almost due east or west.
fn minutes_north(line: Line) -> F64 {
  half_rise = (F64(line.to.y - line.from.y) / F64(2 * units_per_degree)).to_radians()
  middle = (F64(line.to.y + line.from.y) / F64(2 * units_per_degree)).to_radians()
  2.0 * 60.0 * (half_rise.sinh() / middle.cosh()).atan().to_degrees()
}

// The true course along a line, in whole degrees from 0 to 359.
pub fn course(line: Line) -> Int {
  degrees = F64(line.to.x - line.from.x).atan2(F64(line.to.y - line.from.y)).to_degrees()
  (degrees.round().to_int() else panic("an angle is finite")).floor_mod(360)
}

pub fn to_miles(length_in_metres: Int) -> F64 { F64(length_in_metres) / F64(metres_per_mile) }
