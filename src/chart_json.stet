// A chart as JSON. Corners are in degrees, so that a chart can be written or checked by hand.
import json { Json }
import ./chart { Channel, Chart, Drift, Field, Knots, Turn, TurnHour }
import ./earth { Position }
import ./outline { Outline }
import ./plane { Point }

// This is finer than the chart's unit at any latitude, so a point reads back exactly.
const degree_places = 7

data SavedChart {
  fields: List<SavedField> = [],
  shoals: List<SavedShape> = [],
  channels: List<SavedShape> = [],
}

data SavedField {
  drift: SavedDrift? = none,
  turns: List<SavedTurn> = [],
  corners: List<SavedCorner>,
}

data SavedDrift { knots: Knots, toward: Int }
data SavedTurn { hour: Int, knots: Knots, toward: Int }
data SavedShape { corners: List<SavedCorner> }
data SavedCorner { lat: F64, lon: F64 }

SavedChart is Json { is_saved = true }

// So a chart that has no turns can still be opened by a build that doesn't know of them.
SavedField is Json { omits_defaults = true }

pub data Invalid { reason: Text }

pub fn encode(drawn: Chart) -> Text {
  saved = SavedChart {
    fields: drawn.fields.map(field => SavedField {
      drift: field.drift.map(drift => SavedDrift { knots: drift.knots(), toward: drift.toward }),
      turns: field.turns.map(turn => SavedTurn {
        hour: turn.hour,
        knots: turn.drift.knots(),
        toward: turn.drift.toward,
      }),
      corners: saved_corners(field.outline.corners),
    }),
    shoals: drawn.shoals.map(shoal => SavedShape { corners: saved_corners(shoal.corners) }),
    channels: drawn.channels.map(channel => SavedShape { corners: saved_corners(channel.corners) }),
  }

  json.pretty(json.encode(saved)) + "\n"
}

fn saved_corners(points: [Point]) -> List<SavedCorner> {
  points.map(earth.position_of).map(position => SavedCorner {
    lat: position.latitude.round_to(degree_places),
    lon: position.longitude.round_to(degree_places),
  })
}

// An unknown name is refused, since a misspelled "shoals" would otherwise leave them off the chart.
pub fn decode(bytes: [u8]) -> Chart {
  saved = json.decode_strict<SavedChart>(bytes) catch e { fail Invalid { reason: "{e}" } }
  var drawn = Chart {}
  for index, field in saved.fields { drawn.fields.push(read_field(field, "field {index + 1}")) }

  for index, shoal in saved.shoals {
    drawn.shoals.push(read_outline(shoal.corners, "shoal {index + 1}"))
  }

  for index, channel in saved.channels {
    name = "channel {index + 1}"
    points = read_points(channel.corners, name)
    drawn.channels.push(Channel.of(points)
      else fail Invalid { reason: "{name}: a channel needs two ends" })
  }

  drawn
}

fn read_field(saved: SavedField, name: Str) -> Field {
  drift: Drift? = if saved.drift is some(given) { read_drift(given, name) } else { none }
  turns = saved.turns.map(turn => read_turn(turn, name))
  if drift is none and not turns.is_empty() {
    fail Invalid { reason: "{name}: shore-fixed ice can't have turns" }
  }

  if any i in 1..turns.size { turns[i].hour <= turns[i - 1].hour } {
    fail Invalid { reason: "{name}: each turn has to be at a later hour than the one before" }
  }

  Field { outline: read_outline(saved.corners, name), drift, turns }
}

fn read_turn(saved: SavedTurn, name: Str) -> Turn {
  hour = TurnHour.of(saved.hour)
    else fail Invalid { reason: "{name}: a turn's hour is 1 to {chart.last_hour}" }
  drift = SavedDrift { knots: saved.knots, toward: saved.toward }
  Turn { hour, drift: read_drift(drift, "{name} at hour {hour}") }
}

fn read_drift(saved: SavedDrift, name: Str) -> Drift {
  Drift.of(saved.knots, saved.toward)
    else fail Invalid { reason: "{name}: a drift is 0 to {chart.max_knots} knots, toward 0 to 360" }
}

fn read_outline(corners: [SavedCorner], name: Str) -> Outline {
  points = read_points(corners, name)
  Outline.new(points) catch flaw { fail Invalid { reason: "{name}: {flaw.message}" } }
}

fn read_points(corners: [SavedCorner], name: Str) -> List<Point> {
  corners.map(corner => {
    earth.point_at(Position { latitude: corner.lat, longitude: corner.lon })
      else fail Invalid { reason: "{name}: {corner.lat}, {corner.lon} is off the chart" }
  })
}
