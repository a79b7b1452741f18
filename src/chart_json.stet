// A chart as JSON. Corners are in degrees, so that a chart can be written or checked by hand.
import json { Json }
import ./chart { Channel, Chart, Drift, Field, Knots }
import ./earth { Position }
import ./outline { Outline }
import ./plane { Point }

// This is finer than the chart's unit at any latitude, so a point reads back exactly.
const degree_places = 7

data SavedChart {
  fields: List<SavedField> = [],
  shoals: List<SavedShape> = [],
  channels: List<SavedShape> = [],
}

data SavedField { drift: SavedDrift? = none, corners: List<SavedCorner> }
data SavedDrift { knots: Knots, toward: Int }
data SavedShape { corners: List<SavedCorner> }
data SavedCorner { lat: F64, lon: F64 }

SavedChart is Json { is_saved = true }

pub data Invalid { reason: Text }

pub fn encode(drawn: Chart) -> Text {
  saved = SavedChart {
    fields: drawn.fields.map(field => SavedField {
      drift: field.drift.map(drift => SavedDrift { knots: drift.knots(), toward: drift.toward }),
      corners: saved_corners(field.outline.corners),
    }),
    shoals: drawn.shoals.map(shoal => SavedShape { corners: saved_corners(shoal.corners) }),
    channels: drawn.channels.map(channel => SavedShape { corners: saved_corners(channel.corners) }),
  }

  json.pretty(json.encode(saved)) + "\n"
}

fn saved_corners(points: [Point]) -> List<SavedCorner> {
  points.map(earth.position_of).map(position => SavedCorner {
    lat: position.latitude.round_to(degree_places),
    lon: position.longitude.round_to(degree_places),
  })
}

// An unknown name is refused, since a misspelled "shoals" would otherwise leave them off the chart.
pub fn decode(bytes: [u8]) -> Chart {
  saved = json.decode_strict<SavedChart>(bytes) catch e { fail Invalid { reason: "{e}" } }
  var drawn = Chart {}
  for index, field in saved.fields {
    name = "field {index + 1}"
    drift: Drift? = if field.drift is some(given) { read_drift(given, name) } else { none }
    drawn.fields.push(Field { outline: read_outline(field.corners, name), drift })
  }

  for index, shoal in saved.shoals {
    drawn.shoals.push(read_outline(shoal.corners, "shoal {index + 1}"))
  }

  for index, channel in saved.channels {
    name = "channel {index + 1}"
    points = read_points(channel.corners, name)
    drawn.channels.push(Channel.of(points)
      else fail Invalid { reason: "{name}: a channel needs two ends" })
  }

  drawn
}

fn read_drift(saved: SavedDrift, name: Str) -> Drift {
  Drift.of(saved.knots, saved.toward)
    else fail Invalid { reason: "{name}: a drift is 0 to {chart.max_knots} knots, toward 0 to 360" }
}

fn read_outline(corners: [SavedCorner], name: Str) -> Outline {
  points = read_points(corners, name)
  Outline.new(points) catch flaw { fail Invalid { reason: "{name}: {flaw.message}" } }
}

fn read_points(corners: [SavedCorner], name: Str) -> List<Point> {
  corners.map(corner => {
    earth.point_at(Position { latitude: corner.lat, longitude: corner.lon })
      else fail Invalid { reason: "{name}: {corner.lat}, {corner.lon} is off the chart" }
  })
}
