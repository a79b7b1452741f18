// Where the ice and its channels are at a given hour. It's always worked out from the chart as it
// was drawn, and never from the hour before, so no error builds up.
import ./chart { Chart, Drift, Field, Hour }
import ./earth
import ./outline { Outline }
import ./plane { Bounds, Point }
import ./stretch { Segment }

// Each list is in the chart's order. `offsets` has how far each field is from where it began.
pub data Forecast {
  fields: List<Field>,
  offsets: List<Point>,
  shoals: List<Outline>,
  channels: List<List<Segment>>,
}

pub fn Forecast.of(drawn: Chart, hour: Hour) -> Forecast {
  // Shoals and shore-fixed ice never move.
  claim result.shoals == drawn.shoals
  claim result.fields.size == drawn.fields.size
  claim every i, field in drawn.fields {
    if field.drift is none { result.fields[i] == field }
  }

  // Drifting ice keeps its shape and its drift, and goes an hour's way in every hour.
  claim every i, field in drawn.fields {
    if field.drift is some(drift) {
      step = hourly_step(drift, field.outline, drawn.fields)
      result.fields[i].drift == field.drift
        and has_slid(field.outline, result.fields[i].outline, hour * step.x, hour * step.y)
    }
  }

  claim result.offsets.size == drawn.fields.size
  claim every i, moved in result.offsets {
    has_slid(drawn.fields[i].outline, result.fields[i].outline, moved.x, moved.y)
  }

  // The starting hour is the original chart.
  claim if hour == 0 {
    result.fields == drawn.fields
      and result.channels == attached(drawn)
      and are_attached(result.channels, drawn)
  }

  // Every stretch is carried along with its field, and open water with the ice beside it.
  claim result.channels.size == drawn.channels.size
  claim every segments in result.channels { stretch.are_on_legs(segments) }
  claim every c, segments in attached(drawn) {
    are_carried(segments, result.channels[c], drawn.fields, result.offsets)
  }

  // A channel never comes apart where all the ice along it moves as one.
  claim every c, segments in attached(drawn) {
    if has_ice_that_moves_as_one(segments, result.offsets) {
      keeps_its_shape(segments, result.channels[c])
    }
  }

  offsets = drawn.fields.map(field => offset(field, drawn.fields, hour))
  Forecast {
    fields: List.filled_by(drawn.fields.size, i => drawn.fields[i].moved(offsets[i])),
    offsets,
    shoals: drawn.shoals,
    channels: attached(drawn).map(segments => carried(segments, drawn.fields, offsets)),
  }
}

// Whether each segment has gone just as far as its carrier, or has stayed still if it has none.
spec fn are_carried(
  before: [Segment],
  after: [Segment],
  fields: [Field],
  offsets: [Point],
) -> Bool {
  after.size == before.size and every i, segment in before {
    after[i].span == segment.span and after[i].field == segment.field and any carrier: Size? {
      stretch.is_carrier(before, i, fields, carrier) and match carrier {
        none => after[i].leg == segment.leg
        some(f) => f < offsets.size and segment.leg.slides_to(after[i].leg, offsets[f])
      }
    }
  }
}

spec fn has_ice_that_moves_as_one(segments: [Segment], offsets: [Point]) -> Bool {
  every one in segments {
    every other in segments {
      if one.field is some(f) and other.field is some(g) {
        f < offsets.size and g < offsets.size and offsets[f] == offsets[g]
      }
    }
  }
}

// Whether every leg has slid as far as every other.
spec fn keeps_its_shape(before: [Segment], after: [Segment]) -> Bool {
  after.size == before.size and every i, segment in before {
    way = before[0].leg.from.toward(after[0].leg.from)
    segment.leg.from.toward(after[i].leg.from) == way
      and segment.leg.to.toward(after[i].leg.to) == way
  }
}

spec fn has_slid(before: Outline, after: Outline, east: Int, north: Int) -> Bool {
  after.corners.size == before.corners.size
    and every i, corner in before.corners { is_shifted(corner, after.corners[i], east, north) }
}

spec fn is_shifted(before: Point, after: Point, east: Int, north: Int) -> Bool {
  after.x == before.x + east and after.y == before.y + north
}

// Whether these are all of each channel, split where the ice beneath it changes.
spec fn are_attached(channels: [List<Segment>], drawn: Chart) -> Bool {
  channels.size == drawn.channels.size and every c, segments in channels {
    stretch.is_attached(segments, drawn.channels[c].corners, drawn.fields)
  }
}

fn attached(drawn: Chart) -> List<List<Segment>> {
  claim are_attached(result, drawn)
  claim every segments in result { stretch.are_on_legs(segments) }

  drawn.channels.map(channel => stretch.attach(channel, drawn.fields))
}

fn carried(segments: [Segment], fields: [Field], offsets: [Point]) -> List<Segment> {
  claim are_carried(segments, result, fields, offsets)

  carriers = stretch.carriers(segments, fields)
  List.filled_by(segments.size, i => {
    field = carriers[i] else return segments[i]
    Segment { ..segments[i], leg: segments[i].leg.moved(offsets[field]) }
  })
}

// How far one of the fields has drifted.
fn offset(field: Field, fields: [Field], hour: Hour) -> Point {
  drift = field.drift else return Point { x: 0, y: 0 }
  step = hourly_step(drift, field.outline, fields)
  Point { x: step.x * hour, y: step.y * hour }
}

// How far a field goes in an hour.
fn hourly_step(drift: Drift, outline: Outline, fields: [Field]) -> Point {
  // The chart's scale changes with latitude. Neighbors that have the same drift share one scale, or
  // they would slowly shear a channel that runs between them.
  alike = fields.filter_map(other => if other.drift == drift { other.outline.bounds } else { none })
  pack = outline.bounds.spread_over(alike)
  earth.offset_by(F64(drift.speed) / 100.0, F64(drift.toward), pack.middle())
}
