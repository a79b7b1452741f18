// Finds which parts of a channel can still be used once the ice has moved.
import ./forecast { Forecast }
import ./plane { Line }
import ./spans { Layer }
import ./stretch { Segment }

// A channel this many units from a shoal counts as over it. That's a few metres, so that rounding
// a waypoint can't put it on the shoal.
const shoal_margin = 4

// A reach is closed if it's inside a field that it wasn't in at the start.
pub type Condition = usable | closed | over_shoal

// A straight piece of a channel that's all in one condition. `field` is none in open water.
pub data Reach { line: Line, field: Size?, condition: Condition }

// Returns each channel's reaches in order. Both forecasts have to be of the same chart.
pub fn survey(start: Forecast, now: Forecast) -> List<List<Reach>> {
  List.filled_by(now.channels.size, channel => {
    var reaches = List<Reach>()
    for index, segment in now.channels[channel] {
      closed = closed_spans(start.channels[channel][index], segment, start, now)
      reaches.append(reaches_of(segment, closed, now))
    }

    reaches
  })
}

fn reaches_of(segment: Segment, closed: Layer, now: Forecast) -> List<Reach> {
  shoals = now.shoals.flat_map(shoal => shoal.cover_with_margin(segment.leg, shoal_margin))
  var reaches = List<Reach>()
  for piece in spans.divide(segment.span, [shoals, closed]) {
    line = Segment { ..segment, span: piece.span }.line()
    condition: Condition = match piece.layer {
      some(0) => :over_shoal
      some(_) => :closed
      none => :usable
    }

    // A piece can be so short that both of its ends round to the same point. There's then nothing
    // to sail along, but it can still block the way.
    if line.from != line.to or condition is not :usable {
      reaches.push(Reach { line, field: segment.field, condition })
    }
  }

  reaches
}

fn closed_spans(before: Segment, after: Segment, start: Forecast, now: Forecast) -> Layer {
  // Drifting ice piles up against shore-fixed ice, and doesn't get into it.
  if after.field is some(own) and now.fields[own].drift is none { return [] }

  var closed = Layer()
  for index, field in now.fields {
    is_in = field.outline.cover(after.leg)
    if is_in.is_empty() { continue }
    was_in = start.fields[index].outline.cover(before.leg)
    for piece in spans.divide(after.span, [was_in, is_in]) {
      if piece.layer == some(1) { closed.push(piece.span) }
    }
  }

  closed
}
