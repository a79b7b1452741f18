// Where the chart's points are on the globe.
//
// The chart is a Mercator projection, as sea charts are, so a straight line is a steady course. Its
// unit is a thousandth of a minute of longitude, which is about 0.8 m in the Bay of Bothnia.
import ./plane { Bounds, Line, Point }

pub const metres_per_mile = 1852

const units_per_minute = 1000
const units_per_degree = 60 * units_per_minute

// The projection can't reach the poles.
const max_latitude = 85.0
const max_x = 180 * units_per_degree
const max_y = to_units(northing(max_latitude))

pub const chart_bounds = Bounds {
  low: Point { x: -max_x, y: -max_y },
  high: Point { x: max_x, y: max_y },
}

// In degrees north and east.
pub data Position { latitude: F64, longitude: F64 }

// How far above the equator a latitude is drawn, in degrees of longitude.
fn northing(latitude: F64) -> F64 { latitude.to_radians().tan().asinh().to_degrees() }

fn to_units(degrees: F64) -> Int {
  (degrees * F64(units_per_degree)).round().to_int() else panic("the angle is finite")
}

// Returns none if the position is off the chart.
pub fn point_at(position: Position) -> Point? {
  if not (position.latitude.abs() <= max_latitude and position.longitude.abs() <= 180.0) {
    return none
  }

  Point { x: to_units(position.longitude), y: to_units(northing(position.latitude)) }
}

pub fn is_on_chart(point: Point) -> Bool {
  -max_x <= point.x <= max_x and -max_y <= point.y <= max_y
}

pub fn nearest_on_chart(point: Point) -> Point {
  Point { x: point.x.clamp(-max_x, max_x), y: point.y.clamp(-max_y, max_y) }
}

// Going this far east is going once round the globe, to the same place.
pub const round_the_globe = 2 * max_x

// The line, and the same line on each other lap of the globe that could bring it within `margin` of
// the chart. Ice that drifts quickly near a pole can go round more than once.
pub fn aliases(line: Line, margin: Size = 0) -> List<Line> {
  claim result.has(line)

  laps = (max(line.from.x.abs(), line.to.x.abs()) + margin + max_x) / round_the_globe
  var found: List<Line> = [line]
  for lap in 1..=laps {
    way = Point { x: lap * round_the_globe, y: 0 }
    found.extend([line.moved(way), line.moved(way.negated())])
  }

  found
}

// Ice can drift over the chart's edge, so this works for any point.
pub fn position_of(point: Point) -> Position {
  Position {
    latitude: latitude_at(point.y),
    longitude: F64(wrapped(point.x)) / F64(units_per_degree),
  }
}

fn wrapped(x: Int) -> Int {
  if x.abs() <= max_x { x } else { (x + max_x).floor_mod(2 * max_x) - max_x }
}

fn latitude_at(y: Int) -> F64 {
  (F64(y) / F64(units_per_degree)).to_radians().sinh().atan().to_degrees()
}

// A mile is a minute of latitude, which the projection stretches toward the poles.
fn units_per_mile(near: Point) -> F64 {
  F64(units_per_minute) / latitude_at(near.y).to_radians().cos()
}

// What to add to a point to go that many nautical miles on a bearing, at the scale of the chart
// near a point that's on it.
pub fn offset_by(miles: F64, bearing: F64, near: Point) -> Point {
  degrees = miles * units_per_mile(near) / F64(units_per_degree)
  Point {
    x: to_units(degrees * bearing.to_radians().sin()),
    y: to_units(degrees * bearing.to_radians().cos()),
  }
}

// The distance along a line, which is a steady course.
pub fn metres(line: Line) -> Int {
  (east, north) = (F64(line.to.x - line.from.x), F64(line.to.y - line.from.y))

  // A steady course gains the same latitude in each mile, unless it's due east or west.
  miles_per_unit = if line.from.y == line.to.y {
    1.0 / units_per_mile(line.from)
  } else {
    minutes_north(line) / north
  }

  miles = east.hypot(north) * miles_per_unit
  (miles * F64(metres_per_mile)).round().to_int() else panic("the length is finite")
}

// The latitude of a line's end, less that of its start. Subtracting the two would lose most of the
// digits on a line that's almost due east or west.
fn minutes_north(line: Line) -> F64 {
  half_rise = (F64(line.to.y - line.from.y) / F64(2 * units_per_degree)).to_radians()
  middle = (F64(line.to.y + line.from.y) / F64(2 * units_per_degree)).to_radians()
  2.0 * 60.0 * (half_rise.sinh() / middle.cosh()).atan().to_degrees()
}

// The true course along a line, in whole degrees from 0 to 359.
pub fn course(line: Line) -> Int {
  degrees = F64(line.to.x - line.from.x).atan2(F64(line.to.y - line.from.y)).to_degrees()
  (degrees.round().to_int() else panic("an angle is finite")).floor_mod(360)
}

pub fn to_miles(length_in_metres: Int) -> F64 { F64(length_in_metres) / F64(metres_per_mile) }

// Writes a position as a mate would, in degrees and minutes.
pub fn describe(point: Point) -> Text {
  position = position_of(point)
  hundredths = Reading {
    latitude: to_whole(position.latitude * 6000.0),
    longitude: to_whole(position.longitude * 6000.0),
    places: 2,
  }

  hundredths.on_sides(position.latitude < 0.0, position.longitude < 0.0)
}

// Five decimals of a minute are finer than the chart's unit at any latitude.
pub const most_places = 5

pub type Places = Int where 1 <= it <= most_places

// A position as it's read out, with `places` decimals of a minute. The angles count the last of
// those decimals, north and east.
pub type Reading { latitude: Int, longitude: Int, places: Places }

fn steps_per_degree(places: Places) -> Int { 60 * 10.pow(places) }

fn to_whole(steps: F64) -> Int {
  steps.round().to_int() else panic("an angle is at most 180°")
}

// Returns the nearest reading, with a half rounded away from zero.
pub fn Reading.of(point: Point, places: Places) -> Reading {
  per_degree = steps_per_degree(places)

  // This is in whole numbers, since a float can fall just short of a half.
  longitude = wrapped(point.x).mul_div(per_degree, units_per_degree, :half_up)
    else panic("a longitude is at most 180°")
  Reading { latitude: point.y.sign() * steps_north(point.y.abs(), per_degree), longitude, places }
}

// A latitude such as 65°03.05' is kept as the nearest point, which may be just short of it. That
// point still counts as the half, unless the steps are as fine as the points themselves.
fn steps_north(y: Int, per_degree: Int) -> Int {
  steps = latitude_at(y) * F64(per_degree)
  half = steps.floor() + 0.5
  is_half = per_degree < units_per_degree and to_units(northing(half / F64(per_degree))) == y
  to_whole(if is_half { half } else { steps })
}

// Where a ship that's given this reading steers for. Returns none if that's off the chart.
pub fn Reading.point(self) -> Point? {
  per_degree = F64(steps_per_degree(@places))
  point_at(Position {
    latitude: F64(@latitude) / per_degree,
    longitude: F64(@longitude) / per_degree,
  })
}

pub fn Reading.text(self) -> Text { @on_sides(@latitude < 0, @longitude < 0) }

fn Reading.on_sides(self, is_south: Bool, is_west: Bool) -> Text {
  latitude = degrees_and_minutes(@latitude.abs(), 2, @places)
  longitude = degrees_and_minutes(@longitude.abs(), 3, @places)
  "{latitude}{if is_south { "S" } else { "N" }} {longitude}{if is_west { "W" } else { "E" }}"
}

fn degrees_and_minutes(steps: Int, digits: Size, places: Places) -> Text {
  per_minute = 10.pow(places)
  minutes = "{(steps / per_minute % 60).zero_pad(2)}.{(steps % per_minute).zero_pad(places)}"
  "{(steps / per_minute / 60).zero_pad(digits)}°{minutes}'"
}
