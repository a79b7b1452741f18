// How a position is written, in degrees and minutes. There are two ways, for two jobs.
//
// A `Reading` is a waypoint for the radio. Ships steer for the rounded position, so its halves are
// rounded by an exact rule, and its letters are those of the rounded position. Zero is N or E.
//
// `describe` tells the mate where the cursor is. Nothing is worked out from it, so a half may go
// either way, and its letters are those of the point itself, as in 00°00.00'S.
import ./earth { Position, units_per_degree }
import ./plane { Point }

// Five decimals of a minute are finer than the chart's unit at any latitude.
pub const most_places = 5

pub type Places = Int where 1 <= it <= most_places

const cursor_places: Places = 2

pub fn describe(point: Point) -> Text {
  Position { latitude, longitude } = earth.position_of(point)
  north = cursor_angle(latitude, if latitude < 0.0 { :south } else { :north })
  east = cursor_angle(longitude, if longitude < 0.0 { :west } else { :east })
  "{north} {east}"
}

fn cursor_angle(degrees: F64, side: Side) -> Text {
  angle_text(to_whole(degrees * F64(steps_per_degree(cursor_places))), cursor_places, side)
}

// A position as it's read out, with `places` decimals of a minute. The angles count the last of
// those decimals, north and east.
pub type Reading { latitude: Int, longitude: Int, places: Places }

// Returns the nearest reading, with a half rounded away from zero.
pub fn Reading.of(point: Point, places: Places) -> Reading {
  per_degree = steps_per_degree(places)

  // This is in whole numbers, since a float can fall just short of a half.
  longitude = earth.wrapped(point.x).mul_div(per_degree, units_per_degree, :half_up)
    else panic("a longitude is at most 180°")
  Reading { latitude: point.y.sign() * steps_north(point.y.abs(), per_degree), longitude, places }
}

// A latitude such as 65°03.05' is kept as the nearest point, which may be just short of it. That
// point still counts as the half, unless the steps are as fine as the points themselves.
fn steps_north(y: Int, per_degree: Int) -> Int {
  steps = earth.latitude_at(y) * F64(per_degree)
  half = steps.floor() + 0.5
  is_half = per_degree < units_per_degree and earth.y_at(half / F64(per_degree)) == y
  to_whole(if is_half { half } else { steps })
}

// Where a ship that's given this reading steers for. Returns none if that's off the chart.
pub fn Reading.point(self) -> Point? {
  per_degree = F64(steps_per_degree(@places))
  earth.point_at(Position {
    latitude: F64(@latitude) / per_degree,
    longitude: F64(@longitude) / per_degree,
  })
}

pub fn Reading.text(self) -> Text {
  north = angle_text(@latitude, @places, if @latitude < 0 { :south } else { :north })
  east = angle_text(@longitude, @places, if @longitude < 0 { :west } else { :east })
  "{north} {east}"
}

table Side | letter: Char | degree_digits: Size {
  north    | 'N'          | 2
  south    | 'S'          | 2
  east     | 'E'          | 3
  west     | 'W'          | 3
}

// Returns such text as 024°30.5'E. The side takes the place of the angle's sign.
fn angle_text(steps: Int, places: Places, side: Side) -> Text {
  per_minute = 10.pow(places)
  (minutes, decimals) = (steps.abs() / per_minute, steps.abs() % per_minute)
  degrees = (minutes / 60).zero_pad(side.degree_digits)
  "{degrees}°{(minutes % 60).zero_pad(2)}.{decimals.zero_pad(places)}'{side.letter}"
}

fn steps_per_degree(places: Places) -> Int { 60 * 10.pow(places) }

fn to_whole(steps: F64) -> Int {
  steps.round().to_int() else panic("an angle is at most 180°")
}
