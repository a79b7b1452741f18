// Where the chart's points are on the globe.
//
// The chart is a Mercator projection, as sea charts are, so a straight line is a steady course. Its
// unit is a thousandth of a minute of longitude, which is about 0.8 m in the Bay of Bothnia.
import ./plane { Bounds, Line, Point }

pub const metres_per_mile = 1852

const units_per_minute = 1000
const units_per_degree = 60 * units_per_minute

// The projection can't reach the poles.
const max_latitude = 85.0
const max_x = 180 * units_per_degree
const max_y = to_units(northing(max_latitude))

pub const chart_bounds = Bounds {
  low: Point { x: -max_x, y: -max_y },
  high: Point { x: max_x, y: max_y },
}

// In degrees north and east.
pub data Position { latitude: F64, longitude: F64 }

// How far above the equator a latitude is drawn, in degrees of longitude.
fn northing(latitude: F64) -> F64 { latitude.to_radians().tan().asinh().to_degrees() }

fn to_units(degrees: F64) -> Int {
  (degrees * F64(units_per_degree)).round().to_int() else panic("the angle is finite")
}

// Returns none if the position is off the chart.
pub fn point_at(position: Position) -> Point? {
  if not (position.latitude.abs() <= max_latitude and position.longitude.abs() <= 180.0) {
    return none
  }

  Point { x: to_units(position.longitude), y: to_units(northing(position.latitude)) }
}

pub fn is_on_chart(point: Point) -> Bool {
  -max_x <= point.x <= max_x and -max_y <= point.y <= max_y
}

pub fn nearest_on_chart(point: Point) -> Point {
  Point { x: point.x.clamp(-max_x, max_x), y: point.y.clamp(-max_y, max_y) }
}

// Ice can drift over the chart's edge, so this works for any point.
pub fn position_of(point: Point) -> Position {
  x = if point.x.abs() <= max_x { point.x } else { (point.x + max_x).floor_mod(2 * max_x) - max_x }
  Position { latitude: latitude_at(point.y), longitude: F64(x) / F64(units_per_degree) }
}

fn latitude_at(y: Int) -> F64 {
  (F64(y) / F64(units_per_degree)).to_radians().sinh().atan().to_degrees()
}

// A mile is a minute of latitude, which the projection stretches toward the poles.
fn units_per_mile(near: Point) -> F64 {
  F64(units_per_minute) / latitude_at(near.y).to_radians().cos()
}

// What to add to a point to go that many nautical miles on a bearing, at the scale of the chart
// near a point that's on it.
pub fn offset_by(miles: F64, bearing: F64, near: Point) -> Point {
  degrees = miles * units_per_mile(near) / F64(units_per_degree)
  Point {
    x: to_units(degrees * bearing.to_radians().sin()),
    y: to_units(degrees * bearing.to_radians().cos()),
  }
}

// The length of a line, at the scale of the chart halfway along it.
pub fn metres(line: Line) -> Int {
  units = F64(line.to.x - line.from.x).hypot(F64(line.to.y - line.from.y))
  miles = units / units_per_mile(line.bounds().middle())
  (miles * F64(metres_per_mile)).round().to_int() else panic("the length is finite")
}

// The true course along a line, in whole degrees from 0 to 359.
pub fn course(line: Line) -> Int {
  degrees = F64(line.to.x - line.from.x).atan2(F64(line.to.y - line.from.y)).to_degrees()
  (degrees.round().to_int() else panic("an angle is finite")).floor_mod(360)
}

pub fn to_miles(length_in_metres: Int) -> F64 { F64(length_in_metres) / F64(metres_per_mile) }

// Writes a position as a mate would, in degrees and minutes.
pub fn describe(point: Point) -> Text {
  position = position_of(point)
  latitude = degrees_and_minutes(position.latitude, 2, "N", "S")
  longitude = degrees_and_minutes(position.longitude, 3, "E", "W")
  "{latitude} {longitude}"
}

fn degrees_and_minutes(angle: F64, digits: Size, positive: Str, negative: Str) -> Text {
  hundredths = (angle.abs() * 6000.0).round().to_int() else panic("an angle is at most 180°")
  minutes = "{(hundredths / 100 % 60).zero_pad(2)}.{(hundredths % 100).zero_pad(2)}"
  "{(hundredths / 6000).zero_pad(digits)}°{minutes}'{if angle < 0.0 { negative } else { positive }}"
}
