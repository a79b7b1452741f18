// Charts off Oulu for the tests, and their exports, all in degrees.
import csv
import ./chart { Channel, Chart, Drift, Field, Hour, Turn }
import ./earth { Position }
import ./export
import ./outline { Outline }
import ./plane { Line, Point }
import ./samples { channel, rectangle }
import ./timeline { Timeline }

pub const example: [u8] = embed "../examples/bothnia.json"

pub fn at_hour(drawn: Chart, hour: Hour) -> Timeline {
  var shown = Timeline.new(drawn)
  shown.go_to(hour)
  shown
}

pub fn at(latitude: F64, longitude: F64) -> Point {
  earth.point_at(Position { latitude, longitude }) else panic("it's off the chart")
}

pub fn points_at(positions: [(F64, F64)]) -> List<Point> {
  positions.map(((latitude, longitude)) => at(latitude, longitude))
}

pub fn off_oulu(minutes_north: F64) -> Point { at(65.0 + minutes_north / 60.0, 24.0) }

pub fn square_at(middle: Point, drift: Drift) -> Field {
  Field { outline: rectangle(-900, -900, 900, 900).moved(middle), drift }
}

pub fn channel_through(positions: [(F64, F64)]) -> Channel {
  Channel.of(points_at(positions)) else panic("it has no length")
}

pub fn box(south_edge: F64, north_edge: F64, west: F64, east: F64) -> Outline {
  corners =
    points_at([(south_edge, west), (south_edge, east), (north_edge, east), (north_edge, west)])
  Outline.new(corners) catch _ { panic("it isn't a rectangle") }
}

// A rectangle of ice from 65.0 to 65.1°N.
pub fn field_between(west: F64, east: F64, drift: Drift?) -> Field {
  Field { outline: box(65.0, 65.1, west, east), drift }
}

// The same chart, with its origin at a position.
pub fn moved_to(drawn: Chart, latitude: F64, longitude: F64 = -24.0) -> Chart {
  origin = at(latitude, longitude)
  Chart {
    fields: drawn.fields.map(field => field.moved(origin)),
    shoals: drawn.shoals.map(shoal => shoal.moved(origin)),
    channels: drawn.channels.map(
      way => channel(way.corners.map(corner => (corner.x + origin.x, corner.y + origin.y)))
    ),
  }
}

// A waypoint, as the CSV has it.
pub data Row {
  hour: Text,
  section: Text,
  status: Text,
  waypoint: Text,
  latitude: Text,
  longitude: Text,
  course: Text,
  miles: Text,
  note: Text,
}

pub fn Row.point(self) -> Point {
  (some(latitude), some(longitude)) =
    (@latitude.to_float(), @longitude.to_float()) else panic("they aren't numbers")
  at(latitude, longitude)
}

// Exports the CSV, and reads back the rows below its header.
pub fn csv_rows(shown: Timeline) -> List<Row> {
  rows = csv.rows(export.to_csv(shown), ',') catch _ { panic("it isn't CSV") }
  rows[1..].map(cells => {
    [hour, section, status, waypoint, latitude, longitude, course, miles, note] =
      cells else panic("a row has nine cells")
    Row { hour, section, status, waypoint, latitude, longitude, course, miles, note }
  })
}

// The line from each row to the next in its section, with that section's status.
pub fn legs_in(rows: [Row]) -> List<(Line, Text)> {
  rows.chunks_by(row => row.section).flat_map(section => {
    plane.lines_through(section.map(row => row.point())).map(leg => (leg, section[0].status))
  })
}

// Reads each section back from the CSV, as its status, its waypoints to four places and its note.
pub fn exported(drawn: Chart, hour: Hour) -> List<Text> {
  csv_rows(at_hour(drawn, hour)).chunks_by(row => row.section).map(section => {
    waypoints = section.map(row => {
      position = earth.position_of(row.point())
      "{position.latitude.to_fixed(4)} {position.longitude.to_fixed(4)}"
    })

    "{section[0].status} {waypoints.join(" to ")}: {section[0].note}"
  })
}

pub fn toward(bearing: chart.Bearing, speed: chart.Speed = 30) -> Drift {
  Drift { speed, toward: bearing }
}

pub fn turning_at_12(take field: Field, drift: Drift) -> Field {
  Field { ..field, turns: [Turn { hour: 12, drift }] }
}

pub fn west_field(drift: Drift) -> Field { field_between(23.5, 24.0, drift) }

pub fn inside_west() -> Channel { channel_through([(65.05, 23.6), (65.05, 23.9)]) }

// West is pushed into the shore-fixed ice east of it, and turns back at hour 12.
pub fn against_the_shore() -> Chart {
  Chart {
    fields: [turning_at_12(west_field(toward(90)), toward(270)), field_between(24.0, 24.5, none)],
    channels: [channel_through([(65.05, 24.2), (65.05, 23.6)])],
  }
}

// North drifts east with West, until it turns back.
pub fn parting_neighbors() -> Chart {
  north = Field { outline: box(65.1, 65.3, 23.5, 24.0), drift: toward(90) }
  Chart {
    fields: [west_field(toward(90)), turning_at_12(north, toward(270))],
    channels: [channel_through([(65.05, 23.75), (65.2, 23.75)])],
  }
}

// By hour 6, the channel's bend is past the 180th meridian, and the line across it is on the shoal.
pub fn at_the_edge() -> Chart {
  Chart {
    fields: [field_between(179.0, 179.9, toward(90, 100))],
    shoals: [box(65.04, 65.06, 179.9, 180.0)],
    channels: [channel_through([(65.01, 179.5), (65.01, 179.85), (65.09, 179.85), (65.09, 179.6)])],
  }
}
