// Splits a channel into stretches, and attaches each to the ice beneath it.
import ./chart { Channel, Field }
import ./plane { Line, Point }
import ./spans { Fraction, Span }

// A straight piece of a stretch. It keeps its whole leg, and the span of it, because the point
// where a leg crosses an edge seldom has whole coordinates. `field` is none in open water.
pub data Segment { leg: Line, span: Span, field: Size? }

pub fn Segment.line(self) -> Line { Line { from: @leg.at(@span.from), to: @leg.at(@span.to) } }

pub spec fn are_on_legs(segments: [Segment]) -> Bool {
  segments.all(segment => segment.span.is_part_of_line())
}

// Whether a field is the top one beneath a place on a leg, or is none and no field is there.
pub spec fn is_top_field(fields: [Field], leg: Line, place: Fraction, top: Size?) -> Bool {
  match top {
    some(index) => index < fields.size
      and fields[index].outline.is_beneath(leg, place)
      and every other, field in fields {
        if field.outline.is_beneath(leg, place) { not chart.is_above(fields, other, index) }
      }
    none => every field in fields { not field.outline.is_beneath(leg, place) }
  }
}

// Whether the segments are all of a leg, cut just where the top field beneath it changes.
pub spec fn is_split(segments: [Segment], leg: Line, fields: [Field]) -> Bool {
  opaque
  spans.fills(segments.map(segment => segment.span), spans.whole)
    and (every i in 1..segments.size { segments[i - 1].field != segments[i].field })
    and every segment in segments {
      segment.leg == leg and every place: Fraction {
        if spans.holds(segment.span, place) { is_top_field(fields, leg, place, segment.field) }
      }
    }
}

// Whether the segments are those of each leg between the corners in turn, and no others.
pub spec fn is_attached(segments: [Segment], corners: [Point], fields: [Field]) -> Bool {
  decreases corners.size

  if corners.size < 2 { return segments.is_empty() }
  last_leg = Line { from: corners[corners.size - 2], to: corners[corners.size - 1] }
  any count in 0..=segments.size {
    is_attached(segments[..count], corners[..corners.size - 1], fields)
      and is_split(segments[count..], last_leg, fields)
  }
}

// Whether segment `ice` is in a field, with only open water from `index` up to it. So a segment
// that's in a field reaches no other.
spec fn reaches_ice(segments: [Segment], index: Int, ice: Int) -> Bool {
  0 <= ice < segments.size and segments[ice].field is not none and every i, segment in segments {
    if index <= i < ice or ice < i <= index { segment.field is none }
  }
}

// Whether a segment moves with that field. It's the segment's own, or else the upper of the fields
// at the two ends of its open water. It's none just if the whole channel is in open water.
pub spec fn is_carrier(segments: [Segment], index: Int, fields: [Field], carrier: Size?) -> Bool {
  field = carrier else return segments.all(segment => segment.field is none)
  field < fields.size
    and (any ice, segment in segments {
      reaches_ice(segments, index, ice) and segment.field == carrier
    })
    and every ice, segment in segments {
      if reaches_ice(segments, index, ice) and segment.field is some(other) {
        other < fields.size and not chart.is_above(fields, other, field)
      }
    }
}

// Returns the channel's segments in order.
pub fn attach(channel: Channel, fields: [Field]) -> List<Segment> {
  claim is_attached(result, channel.corners, fields) and are_on_legs(result)

  order = chart.stacking_order(fields)
  var segments = List<Segment>()
  for index, leg in channel.legs() {
    invariant is_attached(segments, channel.corners[..index + 1], fields) and are_on_legs(segments)

    spec earlier = segments
    segments.append(split(leg, fields, order))
    prove segments[..earlier.size] == earlier and is_split(segments[earlier.size..], leg, fields)
  }

  segments
}

// Returns the field that each of a channel's segments moves with.
pub fn carriers(segments: [Segment], fields: [Field]) -> List<Size?> {
  claim result.size == segments.size
  claim every i, carrier in result { is_carrier(segments, i, fields, carrier) }

  // A piece of open water is settled when the ice after it is reached, or the channel's end.
  var found = List<Size?>(), behind: Size? = none
  for index, segment in segments {
    invariant found.size <= index and every i in found.size..index { segments[i].field is none }
    invariant (behind is none) == found.is_empty()
    invariant if behind is some(last) {
      last < fields.size and segments[found.size - 1].field == behind
    }

    // What's settled is right, whatever ice comes later.
    invariant every i, carrier in found { is_carrier(segments, i, fields, carrier) }

    field = segment.field else continue
    found.grow_to(index, chart.upper_of(fields, behind else field, field))
    found.push(field)
    behind = field
  }

  found.grow_to(segments.size, behind)
  found
}

fn split(leg: Line, fields: [Field], order: [Size]) -> List<Segment> {
  proved require chart.is_stacked(order, fields)
  claim is_split(result, leg, fields) and are_on_legs(result)

  layers = order.map(index => fields[index].outline.cover(leg))
  pieces = spans.divide(spans.whole, layers)
  prove every piece in pieces {
    every place: Fraction {
      if spans.holds(piece.span, place) {
        is_top_field(fields, leg, place, piece.layer.map(rank => order[rank]))
      }
    }
  } by {
    top_layer_is_top_field(fields, order, layers, leg, place, piece.layer)
  }

  pieces.map(piece => Segment {
    leg,
    span: piece.span,
    field: piece.layer.map(rank => order[rank]),
  })
}

proof fn top_layer_is_top_field(
  fields: [Field],
  order: [Size],
  layers: [spans.Layer],
  leg: Line,
  place: Fraction,
  top: Size?,
) {
  require chart.is_stacked(order, fields),
    layers.size == order.size,
    spans.is_top(layers, place, top)
  require every rank, index in order {
    spans.covers(layers[rank], place) == fields[index].outline.is_beneath(leg, place)
  }

  claim is_top_field(fields, leg, place, top.map(rank => order[rank]))
}
