// Finds which parts of a channel can still be used once the ice has moved.
part proofs/survey

import ./chart { Chart, Hour, TurnHour }
import ./earth
import ./forecast { Forecast }
import ./outline { Outline }
import ./plane { Line, Point }
import ./spans { Fraction, Layer, Span }
import ./stretch { Segment }

// A channel this many units from a shoal counts as over it. That's a few metres, so that rounding
// a waypoint can't put it on the shoal.
const shoal_margin = 4

// Where a channel can be judged. Past the 180th meridian it could be on any shoal at the far side
// of the chart, so this stops a margin short of the edge.
const charted = Outline.new(earth.chart_bounds.widened(-shoal_margin).corners()) catch _ {
  panic("the chart is a rectangle")
}

// A reach is closed if it's inside a field that it wasn't in at the start, or under ice that began
// outside its own field. In ice, it stays closed if that was so when either of the two fields
// turned.
pub type Condition = usable | uncharted | closed | over_shoal

// A straight piece of a channel that's all in one condition. `field` is none in open water.
pub data Reach { line: Line, field: Size?, condition: Condition }

// A reach, and the exact span of its segment's leg that it was rounded from.
data Finding { span: Span, reach: Reach }

// A segment at the starting hour and at a later one, with the forecast for each.
data Track { before: Segment, after: Segment, start: read Forecast, now: read Forecast }

// Returns each channel's reaches in order. Both forecasts have to be of the same chart.
pub fn survey(start: Forecast, now: Forecast) -> List<List<Reach>> {
  proved require start.channels.size == now.channels.size
  proved require every c, segments in now.channels {
    start.channels[c].size == segments.size and stretch.are_on_legs(segments)
  }

  claim result.size == now.channels.size
  claim every c, reaches in result {
    is_surveyed(reaches, start.channels[c], now.channels[c], start, now)
  }

  List.filled_by(
    now.channels.size,
    c => survey_channel(start.channels[c], now.channels[c], start, now),
  )
}

// Whether the reaches are those of each segment in turn, and no others.
pub spec fn is_surveyed(
  reaches: [Reach],
  before: [Segment],
  after: [Segment],
  start: Forecast,
  now: Forecast,
) -> Bool {
  decreases after.size

  if before.size != after.size { return false }
  if after.is_empty() { return reaches.is_empty() }
  last = after.size - 1
  track = Track { before: before[last], after: after[last], start, now }
  any count in 0..=reaches.size {
    is_surveyed(reaches[..count], before[..last], after[..last], start, now)
      and track.is_made_up_of(reaches[count..])
  }
}

// Whether the reaches are all of a segment, in order, but for usable ones that have no length.
spec fn Track.is_made_up_of(self, reaches: [Reach]) -> Bool {
  opaque
  any findings: List<Finding> {
    spans.fills(findings.map(found => found.span), @after.span)
      and findings.all(found => @bears_out(found))
      and reaches == findings
        .map(found => found.reach)
        .filter(reach => not (reach.condition is :usable and reach.line.from == reach.line.to))
  }
}

spec fn Track.bears_out(self, found: Finding) -> Bool {
  reach = found.reach
  reach.field == @after.field
    and @after.leg.rounds_to(found.span.from, reach.line.from)
    and @after.leg.rounds_to(found.span.to, reach.line.to)
    and @is_all(reach.condition, found.span)
}

// Any span may be called over a shoal, since how far a shoal's margin goes is only tested.
spec fn Track.is_all(self, condition: Condition, span: Span) -> Bool {
  opaque
  condition is :over_shoal or every place: Fraction {
    if spans.holds(span, place) {
      @now.shoals.all(shoal => not shoal.is_beneath(@after.leg, place))
        and (condition is :uncharted) == not charted.is_beneath(@after.leg, place)
        and (condition is :uncharted or (condition is :closed) == @is_closed(place))
    }
  }
}

spec fn Track.is_closed(self, place: Fraction) -> Bool {
  opaque
  is_fixed = @after.field is some(own) and own < @now.fields.size and @now.fields[own].drift is none
  not is_fixed and any index in 0..@now.fields.size {
    @is_closed_by(index, place) or @is_crushed_by(index, place)
  }
}

spec fn Track.is_closed_by(self, field: Int, place: Fraction) -> Bool {
  not (@after.field is some(own) and own == field)
    and (@has_entered(field, place) or @is_overrun_by(field, place))
}

spec fn Track.has_entered(self, field: Int, place: Fraction) -> Bool {
  0 <= field < min(@start.fields.size, @now.fields.size)
    and @now.fields[field].outline.is_beneath(@after.leg, place)
    and not @start.fields[field].outline.is_beneath(@before.leg, place)
}

// Whether a spot of a field's ice is over a place, having begun outside the segment's own field.
spec fn Track.is_overrun_by(self, field: Int, place: Fraction) -> Bool {
  0 <= field < @now.fields.size
    and @now.fields[field].outline.is_beneath(@after.leg, place)
    and not @began_in_own_field(field, place)
}

spec fn Track.began_in_own_field(self, field: Int, place: Fraction) -> Bool {
  own = @after.field else return false
  own < @start.fields.size and 0 <= field < @now.offsets.size and any began: Line {
    began.slides_to(@after.leg, @now.offsets[field])
      and @start.fields[own].outline.is_beneath(began, place)
  }
}

// Whether a field closed a place in another, at an earlier hour when either of the two turned.
spec fn Track.is_crushed_by(self, field: Int, place: Fraction) -> Bool {
  any hour in @now.turned { @was_crushed_at(hour, field, place) }
}

spec fn Track.was_crushed_at(self, hour: Int, field: Int, place: Fraction) -> Bool {
  opaque
  own = @after.field else return false
  offsets = @now.past.get(hour) else return false
  own != field
    and 0 <= field
    and max(own, field) < min(offsets.size, @start.fields.size)
    and (@start.fields[own].turns_at(hour) or @start.fields[field].turns_at(hour))
    and any began: Line {
      has_slipped(@before.leg, began, offsets[own], offsets[field])
        and closes(
          @start.fields[field].outline,
          @start.fields[own].outline,
          @before.leg,
          began,
          place,
        )
    }
}

// This is `is_closed_by` as it looks on the starting chart, where the ice over a leg was at
// `began`.
spec fn closes(other: Outline, own: Outline, leg: Line, began: Line, place: Fraction) -> Bool {
  other.is_beneath(began, place)
    and not (other.is_beneath(leg, place) and own.is_beneath(began, place))
}

// Whether a line has gone forward by one offset, and back by another.
spec fn has_slipped(before: Line, after: Line, forward: Point, back: Point) -> Bool {
  way = back.toward(forward)
  before.from.toward(after.from) == way and before.to.toward(after.to) == way
}

// A channel that ice has crushed doesn't come back. If a field closed a place in drifting ice at an
// hour when either of the two turned, that place is closed at every later hour. `began` is where
// that field's ice over the leg lay at the start.
pub proof fn crushed_stays_closed(
  drawn: Chart,
  turn: TurnHour,
  later: Hour,
  start: Forecast,
  then: Forecast,
  now: Forecast,
  channel: Size,
  segment: Size,
  own: Size,
  other: Size,
  began: Line,
  place: Fraction,
) {
  require start == Forecast.of(drawn, 0),
    then == Forecast.of(drawn, turn),
    now == Forecast.of(drawn, later)
  require turn < later, own < drawn.fields.size, other < drawn.fields.size
  require channel < drawn.channels.size, segment < start.channels[channel].size

  spec before = start.channels[channel][segment]

  require before.field == own, drawn.fields[own].drift is not none
  require drawn.fields[own].turns_at(turn) or drawn.fields[other].turns_at(turn)

  spec at_turn = Track { before, after: then.channels[channel][segment], start, now: then }
  spec at_later = Track { before, after: now.channels[channel][segment], start, now }

  require began.slides_to(at_turn.after.leg, then.offsets[other])

  claim if at_turn.is_closed_by(other, place) { at_later.is_closed(place) }

  forecast.past_is_kept(drawn, turn, later, then, now)
  prove at_turn.after.field == own and at_later.after.field == own
  prove before.leg.slides_to(at_turn.after.leg, then.offsets[own])
  prove now.fields[own].drift is not none and now.turned.has(turn)
  if at_turn.is_closed_by(other, place) {
    closing_is_remembered(at_turn, at_later, turn, own, other, began, place)
  }
}

fn survey_channel(
  before: [Segment],
  after: [Segment],
  start: Forecast,
  now: Forecast,
) -> List<Reach> {
  proved require before.size == after.size, stretch.are_on_legs(after)
  claim is_surveyed(result, before, after, start, now)

  var reaches = List<Reach>()
  for index, segment in after {
    // The steps below name the place where this segment's reaches begin.
    invariant is_surveyed(reaches, before[..index], after[..index], start, now)

    track = Track { before: before[index], after: segment, start, now }
    spec earlier = reaches
    reaches.append(track.reaches())
    prove reaches[..earlier.size] == earlier and track.is_made_up_of(reaches[earlier.size..])
  }

  reaches
}

fn Track.reaches(self) -> List<Reach> {
  proved require @after.span.is_part_of_line()
  claim @is_made_up_of(result)

  // A piece can be so short that both of its ends round to the same point. There's then nothing to
  // sail along, but it can still block the way.
  @findings()
    .map(found => found.reach)
    .filter(reach => reach.line.from != reach.line.to or reach.condition is not :usable)
}

fn Track.findings(self) -> List<Finding> {
  proved require @after.span.is_part_of_line()
  claim spans.fills(result.map(found => found.span), @after.span)
  claim result.all(found => @bears_out(found))

  layers = [shoal_spans(@after.leg, @now), @uncharted_spans(), @closed_spans()]
  pieces = spans.divide(@after.span, layers)
  prove every piece in pieces { @is_all(condition_under(piece.layer), piece.span) } by {
    prove every place: Fraction {
      if spans.holds(piece.span, place) { place.is_on_line() and spans.holds(@after.span, place) }
    }
  }

  pieces.map(piece => {
    line = Segment { ..@after, span: piece.span }.line()
    reach = Reach { line, field: @after.field, condition: condition_under(piece.layer) }
    Finding { span: piece.span, reach }
  })
}

table condition_under(layer: Size?) -> Condition {
  some(0) => :over_shoal
  some(1) => :uncharted
  some(_) => :closed
  none    => :usable
}

fn shoal_spans(leg: Line, now: Forecast) -> Layer {
  claim every place: Fraction {
    if place.is_on_line() and now.shoals.any(shoal => shoal.is_beneath(leg, place)) {
      spans.covers(result, place)
    }
  }

  now.shoals.flat_map(shoal => shoal.cover_with_margin(leg, shoal_margin))
}

fn Track.uncharted_spans(self) -> Layer {
  proved require @after.span.is_part_of_line()
  claim every place: Fraction {
    if spans.holds(@after.span, place) {
      spans.covers(result, place) == not charted.is_beneath(@after.leg, place)
    }
  }

  var beyond = Layer()
  spans.add_difference(edit beyond, @after.span, [@after.span], charted.cover(@after.leg))
  beyond
}

fn Track.closed_spans(self) -> Layer {
  proved require @after.span.is_part_of_line()
  claim every place: Fraction {
    if spans.holds(@after.span, place) { spans.covers(result, place) == @is_closed(place) }
  }

  // Drifting ice piles up against shore-fixed ice, and doesn't get into it.
  if @after.field is some(own) and @now.fields[own].drift is none { return [] }

  var closed = @crushed_spans()
  spec crushed = closed
  for index, field in @now.fields {
    // It has just the places that were crushed, or that the fields so far have closed.
    invariant every place: Fraction {
      if spans.holds(@after.span, place) {
        spans.covers(closed, place)
          == (spans.covers(crushed, place) or any done in 0..index { @is_closed_by(done, place) })
      }
    }

    if @after.field == some(index) { continue }
    is_in = field.outline.cover(@after.leg)
    if is_in.is_empty() { continue }
    was_in = @start.fields[index].outline.cover(@before.leg)
    spans.add_difference(edit closed, @after.span, is_in, was_in)
    if was_in.is_empty() { continue }
    spans.add_difference(edit closed, @after.span, is_in, @own_spans(index))
  }

  closed
}

// The spans where a field's ice, if it's there, began inside the segment's own field.
fn Track.own_spans(self, field: Size) -> Layer {
  claim every place: Fraction {
    if place.is_on_line() {
      spans.covers(result, place) == @began_in_own_field(field, place)
    }
  }

  own = @after.field else return []
  @start.fields[own].outline.cover(@after.leg.moved(@now.offsets[field].negated()))
}

fn Track.crushed_spans(self) -> Layer {
  proved require @after.span.is_part_of_line()
  claim every place: Fraction {
    if spans.holds(@after.span, place) {
      spans.covers(result, place)
        == any index in 0..@now.fields.size { @is_crushed_by(index, place) }
    }
  }

  own = @after.field else return []
  if @now.turned.is_empty() { return [] }

  var crushed = Layer()
  for index in 0..@now.fields.size {
    invariant every place: Fraction {
      if spans.holds(@after.span, place) {
        spans.covers(crushed, place) == any done in 0..index { @is_crushed_by(done, place) }
      }
    }

    if index != own and crushed != [@after.span] { @add_crushed(edit crushed, own, index) }
  }

  crushed
}

// Adds the spans that a field closed at each earlier hour when it or the segment's own turned.
fn Track.add_crushed(self, edit crushed: Layer, own: Size, field: Size) {
  proved require @after.span.is_part_of_line(), @after.field == own, field != own
  claim every place: Fraction {
    if spans.holds(@after.span, place) {
      spans.covers(crushed, place)
        == (spans.covers(old crushed, place) or @is_crushed_by(field, place))
    }
  }

  (mine, other) = (@start.fields[own], @start.fields[field])
  var judged: Line? = none
  for index, hour in @now.turned {
    invariant every place: Fraction {
      if spans.holds(@after.span, place) {
        spans.covers(crushed, place)
          == (spans.covers(old crushed, place)
            or any done in 0..index { @was_crushed_at(@now.turned[done], field, place) })
      }
    }

    invariant if judged is some(last) {
      every place: Fraction {
        if spans.holds(@after.span, place)
            and closes(other.outline, mine.outline, @before.leg, last, place) {
          spans.covers(crushed, place)
        }
      }
    }

    began = @before.leg.moved(@now.past[hour][own]).moved(@now.past[hour][field].negated())
    prove every place: Fraction {
      @was_crushed_at(hour, field, place)
        == ((mine.turns_at(hour) or other.turns_at(hour))
          and closes(other.outline, mine.outline, @before.leg, began, place))
    }

    // Fields that have moved as one since their last turn close nothing new.
    if began == judged { continue }
    is_in = other.outline.cover(began)
    if is_in.is_empty() or not (mine.turns_at(hour) or other.turns_at(hour)) { continue }

    judged = began
    @add_closed(edit crushed, other.outline, mine.outline, began, is_in)
    if crushed == [@after.span] { return }
  }
}

fn Track.add_closed(
  self,
  edit crushed: Layer,
  other: Outline,
  own: Outline,
  began: Line,
  is_in: Layer,
) {
  proved require @after.span.is_part_of_line()
  proved require every place: Fraction {
    if place.is_on_line() { spans.covers(is_in, place) == other.is_beneath(began, place) }
  }

  claim every place: Fraction {
    if spans.holds(@after.span, place) {
      spans.covers(crushed, place)
        == (spans.covers(old crushed, place) or closes(other, own, @before.leg, began, place))
    }
  }

  var fresh = Layer()
  spans.add_difference(edit fresh, @after.span, is_in, crushed)
  if fresh.is_empty() { return }

  spans.add_difference(edit crushed, @after.span, fresh, other.cover(@before.leg))
  spans.add_difference(edit crushed, @after.span, fresh, own.cover(began))

  // Joining the spans that meet keeps the list short, however many turns there are.
  var joined = Layer()
  spans.add_difference(edit joined, @after.span, crushed, [])
  crushed = joined
}
