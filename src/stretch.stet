// Splits a channel into stretches, and attaches each to the ice beneath it.
import ./chart { Channel, Field }
import ./plane { Line, Point }
import ./spans { Span }

// A straight piece of a stretch. It keeps its whole leg, and the span of it, because the point
// where a leg crosses an edge seldom has whole coordinates. `field` is none in open water.
pub data Segment { leg: Line, span: Span, field: Size? }

pub fn Segment.line(self) -> Line { Line { from: @leg.at(@span.from), to: @leg.at(@span.to) } }

// Returns the channel's segments in order.
pub fn attach(channel: Channel, fields: [Field]) -> List<Segment> {
  order = chart.stacking_order(fields)
  var segments = List<Segment>()
  for leg in channel.legs() {
    layers = order.map(index => fields[index].outline.cover(leg))
    for piece in spans.divide(spans.whole, layers) {
      segments.push(Segment { leg, span: piece.span, field: piece.layer.map(rank => order[rank]) })
    }
  }

  segments
}
