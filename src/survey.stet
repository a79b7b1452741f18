// Finds which parts of a channel can still be used once the ice has moved.
import ./closing { Track }
import ./earth
import ./forecast { Forecast }
import ./outline { Outline }
import ./plane { Line }
import ./spans { Fraction, Layer, Piece, Span }
import ./stretch { Segment }

// A channel this many units from a shoal counts as over it. That's a few metres, so that rounding
// a waypoint can't put it on the shoal.
const shoal_margin = 4

// Where a channel can be judged. Past the 180th meridian it could be on any shoal at the far side
// of the chart, so this stops a margin short of the edge.
const charted = Outline.new(earth.chart_bounds.widened(-shoal_margin).corners()) catch _ {
  panic("the chart is a rectangle")
}

// closing.stet has the rule for what's closed.
pub type Condition = usable | uncharted | closed | over_shoal

// A straight piece of a channel that's all in one condition. `field` is none in open water.
pub data Reach { line: Line, field: Size?, condition: Condition }

// A reach, and the exact span of its segment's leg that it was rounded from.
data Finding { span: Span, reach: Reach }

// Returns each channel's reaches in order. Both forecasts have to be of the same chart.
pub fn survey(start: Forecast, now: Forecast) -> List<List<Reach>> {
  proved require now.has_slid_from(start), start.channels.size == now.channels.size
  proved require every c, segments in now.channels {
    start.channels[c].size == segments.size and stretch.are_on_legs(segments)
  }

  claim result.size == now.channels.size
  claim every c, reaches in result {
    is_surveyed(reaches, start.channels[c], now.channels[c], start, now)
  }

  List.filled_by(
    now.channels.size,
    c => survey_channel(start.channels[c], now.channels[c], start, now),
  )
}

// Whether the reaches are those of each segment in turn, and no others.
pub spec fn is_surveyed(
  reaches: [Reach],
  before: [Segment],
  after: [Segment],
  start: Forecast,
  now: Forecast,
) -> Bool {
  decreases after.size

  if before.size != after.size { return false }
  if after.is_empty() { return reaches.is_empty() }
  last = after.size - 1
  track = Track { before: before[last], after: after[last], start, now }
  any count in 0..=reaches.size {
    is_surveyed(reaches[..count], before[..last], after[..last], start, now)
      and is_made_up_of(track, reaches[count..])
  }
}

// Whether the reaches are all of a segment, in order, but for usable ones that have no length.
spec fn is_made_up_of(track: Track, reaches: [Reach]) -> Bool {
  opaque
  any findings: List<Finding> {
    spans.fills(findings.map(found => found.span), track.after.span)
      and findings.all(found => bears_out(track, found))
      and reaches == findings
        .map(found => found.reach)
        .filter(reach => not (reach.condition is :usable and reach.line.from == reach.line.to))
  }
}

spec fn bears_out(track: Track, found: Finding) -> Bool {
  reach = found.reach
  reach.field == track.after.field
    and track.after.leg.rounds_to(found.span.from, reach.line.from)
    and track.after.leg.rounds_to(found.span.to, reach.line.to)
    and is_all(track, reach.condition, found.span)
}

// Any span may be called over a shoal, since how far a shoal's margin goes is only tested.
spec fn is_all(track: Track, condition: Condition, span: Span) -> Bool {
  opaque
  condition is :over_shoal or every place: Fraction {
    if spans.holds(span, place) {
      track.now.shoals.all(shoal => not shoal.is_beneath(track.after.leg, place))
        and (condition is :uncharted) == not charted.is_beneath(track.after.leg, place)
        and (condition is :uncharted or (condition is :closed) == track.is_closed(place))
    }
  }
}

fn survey_channel(
  before: [Segment],
  after: [Segment],
  start: Forecast,
  now: Forecast,
) -> List<Reach> {
  proved require before.size == after.size, stretch.are_on_legs(after), now.has_slid_from(start)
  claim is_surveyed(result, before, after, start, now)

  var reaches = List<Reach>()
  for index, segment in after {
    // The steps below name the place where this segment's reaches begin.
    invariant is_surveyed(reaches, before[..index], after[..index], start, now)

    track = Track { before: before[index], after: segment, start, now }
    spec earlier = reaches
    reaches.append(segment_reaches(track))
    prove reaches[..earlier.size] == earlier and is_made_up_of(track, reaches[earlier.size..])
  }

  reaches
}

fn segment_reaches(track: Track) -> List<Reach> {
  proved require track.after.span.is_part_of_line(), track.now.has_slid_from(track.start)
  claim is_made_up_of(track, result)

  // A piece can be so short that both of its ends round to the same point. There's then nothing to
  // sail along, but it can still block the way.
  findings_of(track)
    .map(found => found.reach)
    .filter(reach => reach.line.from != reach.line.to or reach.condition is not :usable)
}

fn findings_of(track: Track) -> List<Finding> {
  proved require track.after.span.is_part_of_line(), track.now.has_slid_from(track.start)
  claim spans.fills(result.map(found => found.span), track.after.span)
  claim result.all(found => bears_out(track, found))

  obstacles = obstacles_to(track)
  pieces = spans.divide(track.after.span, obstacles.map(obstacle => obstacle.layer))
  prove every piece in pieces { is_all(track, condition_of(piece, obstacles), piece.span) } by {
    prove every place: Fraction {
      if spans.holds(piece.span, place) {
        place.is_on_line() and spans.holds(track.after.span, place)
      }
    }
  }

  pieces.map(piece => {
    line = Segment { ..track.after, span: piece.span }.line()
    reach = Reach { line, field: track.after.field, condition: condition_of(piece, obstacles) }
    Finding { span: piece.span, reach }
  })
}

// Something that keeps a ship out, and the spans of a leg where it does.
data Obstacle { condition: Condition, layer: Layer }

// Where several are in the way, a place has the condition of the first.
fn obstacles_to(track: Track) -> [Obstacle; 3] {
  proved require track.after.span.is_part_of_line(), track.now.has_slid_from(track.start)

  [
    Obstacle { condition: :over_shoal, layer: shoal_spans(track.after.leg, track.now) },
    Obstacle { condition: :uncharted, layer: uncharted_spans(track) },
    Obstacle { condition: :closed, layer: track.closed_or_crushed_spans() },
  ]
}

fn condition_of(piece: Piece, obstacles: [Obstacle]) -> Condition {
  piece.layer.map(index => obstacles[index].condition) else :usable
}

fn shoal_spans(leg: Line, now: Forecast) -> Layer {
  claim every place: Fraction {
    if place.is_on_line() and now.shoals.any(shoal => shoal.is_beneath(leg, place)) {
      spans.covers(result, place)
    }
  }

  now.shoals.flat_map(shoal => shoal.cover_with_margin(leg, shoal_margin))
}

fn uncharted_spans(track: Track) -> Layer {
  proved require track.after.span.is_part_of_line()
  claim every place: Fraction {
    if spans.holds(track.after.span, place) {
      spans.covers(result, place) == not charted.is_beneath(track.after.leg, place)
    }
  }

  spans.difference(track.after.span, [track.after.span], charted.cover(track.after.leg))
}
