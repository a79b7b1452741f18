// Where the ice and its channels are at a given hour. It's always worked out from the chart as it
// was drawn, and never from the hour that was shown before.
part proofs/forecast

import ./chart { Chart, Drift, Field, Hour, TurnHour }
import ./earth
import ./outline { Outline }
import ./pack
import ./plane { Bounds, Point }
import ./stretch { Segment }

// Each list is in the chart's order. The fields have this hour's drift, and the turns after it.
// `offsets` has how far each is from where it began, and `past` has the same for each earlier hour.
pub data Forecast {
  fields: List<Field>,
  offsets: List<Point>,
  past: List<List<Point>>,
  // The earlier hours at which any field turned.
  turned: List<TurnHour>,
  shoals: List<Outline>,
  channels: List<List<Segment>>,
}

pub fn Forecast.of(drawn: Chart, hour: Hour) -> Forecast {
  // Shoals and shore-fixed ice never move.
  claim result.shoals == drawn.shoals
  claim result.fields.size == drawn.fields.size
  claim every i, field in drawn.fields {
    if field.drift is none { result.fields[i] == field }
  }

  // Drifting ice sets out from where it was drawn, and in every hour it goes that hour's way.
  claim result.past.size == hour and result.past.all(then => then.size == drawn.fields.size)
  claim every i, field in drawn.fields { result.fields[i].drift == field.drift_at(hour) }
  claim is_at_start(offsets_at(result.past, result.offsets, 0))
  claim every passed in 0..hour {
    has_stepped(
      result.past[passed],
      offsets_at(result.past, result.offsets, passed + 1),
      hourly_steps(bounds_of(drawn.fields), drifts_at(drawn.fields, passed)),
    )
  }

  claim every turn: TurnHour {
    result.turned.has(turn) == (turn < hour and drawn.fields.any(field => field.turns_at(turn)))
  }

  // It keeps its shape.
  claim result.offsets.size == drawn.fields.size
  claim every i, moved in result.offsets {
    has_slid(drawn.fields[i].outline, result.fields[i].outline, moved.x, moved.y)
  }

  // The starting hour is the original chart.
  claim if hour == 0 {
    result.fields == drawn.fields
      and result.channels == attached(drawn)
      and are_attached(result.channels, drawn)
  }

  // Every stretch is carried along with its field, and open water with the ice beside it.
  claim result.channels.size == drawn.channels.size
  claim every segments in result.channels { stretch.are_on_legs(segments) }
  claim every c, segments in attached(drawn) {
    are_carried(segments, result.channels[c], drawn.fields, result.offsets)
  }

  // A channel never comes apart where all the ice along it moves as one.
  claim every c, segments in attached(drawn) {
    if has_ice_that_moves_as_one(segments, result.offsets) {
      keeps_its_shape(segments, result.channels[c])
    }
  }

  (past, offsets) = offsets_up_to(drawn.fields, hour)
  Forecast {
    fields: List.filled_by(
      drawn.fields.size,
      i => drawn.fields[i].starting_at(hour).moved(offsets[i]),
    ),
    offsets,
    past,
    turned: drawn.turn_hours().filter(turn => turn < hour),
    shoals: drawn.shoals,
    channels: attached(drawn).map(segments => carried(segments, drawn.fields, offsets)),
  }
}

// A turn never changes where any ice is at or before its hour. These two charts may differ in any
// turns from `hour` on.
pub proof fn later_turns_move_nothing(
  one: Chart,
  other: Chart,
  hour: Hour,
  a: Forecast,
  b: Forecast,
) {
  require a == Forecast.of(one, hour), b == Forecast.of(other, hour)
  require bounds_of(one.fields) == bounds_of(other.fields)
  require every passed in 0..hour {
    drifts_at(one.fields, passed) == drifts_at(other.fields, passed)
  }

  claim a.offsets == b.offsets

  paths_agree(a, b, hour)
}

// A forecast's past is what the forecasts for those hours show.
pub proof fn past_is_kept(drawn: Chart, earlier: Hour, hour: Hour, then: Forecast, now: Forecast) {
  require earlier < hour, then == Forecast.of(drawn, earlier), now == Forecast.of(drawn, hour)
  claim now.past[earlier] == then.offsets

  paths_agree(then, now, earlier)
}

spec fn offsets_at(past: [List<Point>], latest: [Point], hour: Int) -> [Point] {
  if 0 <= hour < past.size { past[hour] } else { latest }
}

spec fn is_at_start(offsets: [Point]) -> Bool {
  every offset in offsets { offset.x == 0 and offset.y == 0 }
}

spec fn has_stepped(before: [Point], after: [Point], steps: [Point]) -> Bool {
  before.size == steps.size
    and after.size == steps.size
    and every i, step in steps { is_shifted(before[i], after[i], step.x, step.y) }
}

// Whether each segment has gone just as far as its carrier, or has stayed still if it has none.
spec fn are_carried(
  before: [Segment],
  after: [Segment],
  fields: [Field],
  offsets: [Point],
) -> Bool {
  after.size == before.size and every i, segment in before {
    after[i].span == segment.span and after[i].field == segment.field and any carrier: Size? {
      stretch.is_carrier(before, i, fields, carrier) and match carrier {
        none => after[i].leg == segment.leg
        some(f) => f < offsets.size and segment.leg.slides_to(after[i].leg, offsets[f])
      }
    }
  }
}

spec fn has_ice_that_moves_as_one(segments: [Segment], offsets: [Point]) -> Bool {
  every one in segments {
    every other in segments {
      if one.field is some(f) and other.field is some(g) {
        f < offsets.size and g < offsets.size and offsets[f] == offsets[g]
      }
    }
  }
}

// Whether every leg has slid as far as every other.
spec fn keeps_its_shape(before: [Segment], after: [Segment]) -> Bool {
  after.size == before.size and every i, segment in before {
    way = before[0].leg.from.toward(after[0].leg.from)
    segment.leg.from.toward(after[i].leg.from) == way
      and segment.leg.to.toward(after[i].leg.to) == way
  }
}

// Whether each field is the one in another forecast, moved by its offset.
pub spec fn Forecast.has_slid_from(self, start: Forecast) -> Bool {
  @fields.size == start.fields.size
    and @offsets.size == @fields.size
    and every i, moved in @offsets {
      has_slid(start.fields[i].outline, @fields[i].outline, moved.x, moved.y)
    }
}

pub spec fn has_slid(before: Outline, after: Outline, east: Int, north: Int) -> Bool {
  after.corners.size == before.corners.size
    and every i, corner in before.corners { is_shifted(corner, after.corners[i], east, north) }
}

spec fn is_shifted(before: Point, after: Point, east: Int, north: Int) -> Bool {
  after.x == before.x + east and after.y == before.y + north
}

// Whether these are all of each channel, split where the ice beneath it changes.
spec fn are_attached(channels: [List<Segment>], drawn: Chart) -> Bool {
  channels.size == drawn.channels.size and every c, segments in channels {
    stretch.is_attached(segments, drawn.channels[c].corners, drawn.fields)
  }
}

fn attached(drawn: Chart) -> List<List<Segment>> {
  claim are_attached(result, drawn)
  claim every segments in result { stretch.are_on_legs(segments) }

  drawn.channels.map(channel => stretch.attach(channel, drawn.fields))
}

fn carried(segments: [Segment], fields: [Field], offsets: [Point]) -> List<Segment> {
  claim are_carried(segments, result, fields, offsets)

  carriers = stretch.carriers(segments, fields)
  List.filled_by(segments.size, i => {
    field = carriers[i] else return segments[i]
    Segment { ..segments[i], leg: segments[i].leg.moved(offsets[field]) }
  })
}

// Returns how far the fields have drifted at each earlier hour, and at this one.
fn offsets_up_to(fields: [Field], hour: Hour) -> (List<List<Point>>, List<Point>) {
  spec earlier = result.0
  spec last = result.1
  claim earlier.size == hour and last.size == fields.size
  claim earlier.all(then => then.size == fields.size)
  claim is_at_start(offsets_at(earlier, last, 0))
  claim every i, field in fields {
    if field.drift is none { last[i].x == 0 and last[i].y == 0 }
  }

  claim every passed in 0..hour {
    has_stepped(
      earlier[passed],
      offsets_at(earlier, last, passed + 1),
      hourly_steps(bounds_of(fields), drifts_at(fields, passed)),
    )
  }

  bounds = bounds_of(fields)
  var past = List<List<Point>>(), offsets = List.filled(fields.size, Point { x: 0, y: 0 })
  var drifts = drifts_at(fields, 0), steps = hourly_steps(bounds, drifts)
  for passed in 0..hour {
    invariant steps == hourly_steps(bounds, drifts)
    invariant past.size == passed and offsets.size == fields.size

    invariant every done in 0..passed {
      has_stepped(
        past[done],
        offsets_at(past, offsets, done + 1),
        hourly_steps(bounds_of(fields), drifts_at(fields, done)),
      )
    }

    // The steps take a while to work out, and stay the same until some field turns.
    latest = drifts_at(fields, passed)
    if latest != drifts { (drifts, steps) = (latest, hourly_steps(bounds, latest)) }

    next = List.filled_by(fields.size, i => offsets[i].plus(steps[i]))
    past.push(replace(edit offsets, next))
  }

  (past, offsets)
}

fn drifts_at(fields: [Field], hour: Hour) -> List<Drift?> {
  fields.map(field => field.drift_at(hour))
}

fn bounds_of(fields: [Field]) -> List<Bounds> { fields.map(field => field.outline.bounds) }

// How far each field goes in an hour, if they began in these rectangles and have these drifts.
fn hourly_steps(bounds: [Bounds], drifts: [Drift?]) -> List<Point> {
  claim result.size == bounds.size
  claim every i, step in result {
    if drifts[i] is none { step.x == 0 and step.y == 0 }
  }

  // A field's step depends on nothing but its drift and the rectangle round its own pack.
  claim every i, step in result {
    if drifts[i] is some(drift) {
      any extent: Bounds {
        pack.is_extent(extent, bounds, drifts, i) and step == hourly_step(drift, extent)
      }
    }
  }

  // The chart's scale changes with latitude. The fields of a pack share one scale, or they would
  // slowly shear a channel that runs between them.
  packs = pack.extents(bounds, drifts)
  List.filled_by(bounds.size, i => {
    drift = drifts[i] else return Point { x: 0, y: 0 }
    hourly_step(drift, packs[i])
  })
}

fn hourly_step(drift: Drift, extent: Bounds) -> Point {
  earth.offset_by(F64(drift.speed) / 100.0, F64(drift.toward), extent.middle())
}
