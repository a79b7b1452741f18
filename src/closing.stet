// Where other ice has closed a channel.
//
// A field closes a place that it's over, unless the two have overlapped from the start: the place
// was drawn inside that field, and the spot of ice that's over it began inside the place's own
// field. A channel in shore-fixed ice is never closed.
//
// `add_closed_by` is that rule, for any one hour. It's asked about the hour that's shown, and about
// each earlier hour when either field turned, since what was closed then is crushed for good.
part proofs/closing

import ./chart { Chart, Hour, TurnHour }
import ./forecast { Forecast }
import ./outline
import ./plane { Line, Point }
import ./spans { Fraction, Layer }
import ./stretch { Segment }

// A segment at the starting hour and at a later one, with the forecast for each.
pub data Track { before: Segment, after: Segment, start: read Forecast, now: read Forecast }

// Returns the spans that are closed now, or were crushed at a turn.
pub fn Track.closed_or_crushed_spans(self) -> Layer {
  proved require @after.span.is_part_of_line(), @now.has_slid_from(@start)
  claim every place: Fraction {
    if spans.holds(@after.span, place) { spans.covers(result, place) == @is_closed(place) }
  }

  // Drifting ice piles up against shore-fixed ice, and doesn't get into it.
  if @after.field is some(own) and @now.fields[own].drift is none { return [] }

  var closed = @crushed_spans()
  spec crushed = closed
  for field in 0..@now.fields.size {
    // It has just the places that were crushed, or that the fields so far have closed.
    invariant every place: Fraction {
      if spans.holds(@after.span, place) {
        spans.covers(closed, place)
          == (spans.covers(crushed, place) or any done in 0..field { @is_closed_by(done, place) })
      }
    }

    if @after.field == some(field) or not @now.fields[field].outline.may_cover(@after.leg) {
      continue
    }

    began = @after.leg.moved(@now.offsets[field].negated())
    proof closing_shows_on_starting_chart(self, field, began)
    @add_closed_by(edit closed, field, began)
  }

  closed
}

// Adds the spans that another field closes at some hour. This works on the starting chart, where
// the ice that's over the leg at that hour lay along `began`.
fn Track.add_closed_by(self, edit closed: Layer, field: Size, began: Line) {
  proved require @after.span.is_part_of_line()
  claim every place: Fraction {
    if spans.holds(@after.span, place) {
      spans.covers(closed, place)
        == (spans.covers(old closed, place) or @is_closed_by_ice_from(began, field, place))
    }
  }

  other = @start.fields[field].outline
  under_ice = other.cover(began)
  if under_ice.is_empty() { return }
  in_doubt = spans.difference(@after.span, under_ice, closed)
  if in_doubt.is_empty() { return }

  // A place is closed if it wasn't drawn inside the other field.
  drawn_inside = other.cover(@before.leg)
  if drawn_inside.is_empty() { return closed.append(in_doubt) }
  spans.add_difference(edit closed, @after.span, in_doubt, drawn_inside)

  // It's also closed if the ice over it didn't begin inside its own field. Open water has none.
  began_inside = @after.field.map(own => @start.fields[own].outline.cover(began)) else []
  spans.add_difference(edit closed, @after.span, in_doubt, began_inside)
}

// Returns the spans that were closed at an earlier turn. Open water is never crushed.
fn Track.crushed_spans(self) -> Layer {
  proved require @after.span.is_part_of_line()
  claim every place: Fraction {
    if spans.holds(@after.span, place) {
      spans.covers(result, place)
        == any index in 0..@now.fields.size { @is_crushed_by(index, place) }
    }
  }

  own = @after.field else return []
  if @now.turned.is_empty() { return [] }

  var crushed = Layer()
  for field in 0..@now.fields.size {
    invariant every place: Fraction {
      if spans.holds(@after.span, place) {
        spans.covers(crushed, place) == any done in 0..field { @is_crushed_by(done, place) }
      }
    }

    if field != own and crushed != [@after.span] { @add_crushed_by(edit crushed, own, field) }
  }

  crushed
}

// Adds the spans that a field closed at each earlier hour when it or the segment's own turned.
fn Track.add_crushed_by(self, edit crushed: Layer, own: Size, field: Size) {
  proved require @after.span.is_part_of_line(), @after.field == own, field != own
  claim every place: Fraction {
    if spans.holds(@after.span, place) {
      spans.covers(crushed, place)
        == (spans.covers(old crushed, place) or @is_crushed_by(field, place))
    }
  }

  (mine, other) = (@start.fields[own], @start.fields[field])
  var judged: Line? = none
  for index, hour in @now.turned {
    invariant every place: Fraction {
      if spans.holds(@after.span, place) {
        spans.covers(crushed, place)
          == (spans.covers(old crushed, place)
            or any done in 0..index { @was_crushed_at(@now.turned[done], field, place) })
      }
    }

    invariant if judged is some(last) {
      every place: Fraction {
        if spans.holds(@after.span, place) and @is_closed_by_ice_from(last, field, place) {
          spans.covers(crushed, place)
        }
      }
    }

    began = @before.leg.moved(@now.past[hour][own]).moved(@now.past[hour][field].negated())
    prove every place: Fraction {
      @was_crushed_at(hour, field, place)
        == ((mine.turns_at(hour) or other.turns_at(hour))
          and @is_closed_by_ice_from(began, field, place))
    }

    // Fields that have moved as one since their last turn close nothing new.
    if began == judged or not other.outline.may_cover(began) { continue }
    if not (mine.turns_at(hour) or other.turns_at(hour)) { continue }

    judged = began
    known = crushed.size
    @add_closed_by(edit crushed, field, began)

    // Joining the spans that meet keeps the list short, however many turns there are.
    if crushed.size > known { crushed = spans.difference(@after.span, crushed, []) }
    if crushed == [@after.span] { return }
  }
}

// The rest says what the claims above mean by "closed", one place at a time. None of it runs.

pub spec fn Track.is_closed(self, place: Fraction) -> Bool {
  opaque
  is_fixed = @after.field is some(own) and own < @now.fields.size and @now.fields[own].drift is none
  not is_fixed and any index in 0..@now.fields.size {
    @is_closed_by(index, place) or @is_crushed_by(index, place)
  }
}

spec fn Track.is_closed_by(self, field: Int, place: Fraction) -> Bool {
  not (@after.field is some(own) and own == field)
    and (@has_entered(field, place) or @is_overrun_by(field, place))
}

spec fn Track.has_entered(self, field: Int, place: Fraction) -> Bool {
  0 <= field < min(@start.fields.size, @now.fields.size)
    and @now.fields[field].outline.is_beneath(@after.leg, place)
    and not @start.fields[field].outline.is_beneath(@before.leg, place)
}

// Whether a spot of a field's ice is over a place, having begun outside the segment's own field.
spec fn Track.is_overrun_by(self, field: Int, place: Fraction) -> Bool {
  0 <= field < @now.fields.size
    and @now.fields[field].outline.is_beneath(@after.leg, place)
    and not @began_in_own_field(field, place)
}

spec fn Track.began_in_own_field(self, field: Int, place: Fraction) -> Bool {
  own = @after.field else return false
  own < @start.fields.size and 0 <= field < @now.offsets.size and any began: Line {
    began.slides_to(@after.leg, @now.offsets[field])
      and @start.fields[own].outline.is_beneath(began, place)
  }
}

// Whether a field closed a place in another, at an earlier hour when either of the two turned.
spec fn Track.is_crushed_by(self, field: Int, place: Fraction) -> Bool {
  any hour in @now.turned { @was_crushed_at(hour, field, place) }
}

spec fn Track.was_crushed_at(self, hour: Int, field: Int, place: Fraction) -> Bool {
  opaque
  own = @after.field else return false
  offsets = @now.past.get(hour) else return false
  own != field
    and 0 <= field
    and max(own, field) < min(offsets.size, @start.fields.size)
    and (@start.fields[own].turns_at(hour) or @start.fields[field].turns_at(hour))
    and any began: Line {
      has_slipped(@before.leg, began, offsets[own], offsets[field])
        and @is_closed_by_ice_from(began, field, place)
    }
}

// This is `is_closed_by` as it looks on the starting chart, where the field's ice over the leg was
// at `began`.
spec fn Track.is_closed_by_ice_from(self, began: Line, field: Int, place: Fraction) -> Bool {
  other = @start.fields.get(field) else return false
  began_inside = @after.field is some(own)
    and own < @start.fields.size
    and @start.fields[own].outline.is_beneath(began, place)
  other.outline.is_beneath(began, place)
    and not (other.outline.is_beneath(@before.leg, place) and began_inside)
}

// Whether a line has gone forward by one offset, and back by another.
spec fn has_slipped(before: Line, after: Line, forward: Point, back: Point) -> Bool {
  way = back.toward(forward)
  before.from.toward(after.from) == way and before.to.toward(after.to) == way
}

// A channel that ice has crushed doesn't come back. If a field closed a place in drifting ice at an
// hour when either of the two turned, that place is closed at every later hour. `began` is where
// that field's ice over the leg lay at the start.
pub proof fn crushed_stays_closed(
  drawn: Chart,
  turn: TurnHour,
  later: Hour,
  start: Forecast,
  then: Forecast,
  now: Forecast,
  channel: Size,
  segment: Size,
  own: Size,
  other: Size,
  began: Line,
  place: Fraction,
) {
  require start == Forecast.of(drawn, 0),
    then == Forecast.of(drawn, turn),
    now == Forecast.of(drawn, later)
  require turn < later, own < drawn.fields.size, other < drawn.fields.size
  require channel < drawn.channels.size, segment < start.channels[channel].size

  spec before = start.channels[channel][segment]

  require before.field == own, drawn.fields[own].drift is not none
  require drawn.fields[own].turns_at(turn) or drawn.fields[other].turns_at(turn)

  spec at_turn = Track { before, after: then.channels[channel][segment], start, now: then }
  spec at_later = Track { before, after: now.channels[channel][segment], start, now }

  require began.slides_to(at_turn.after.leg, then.offsets[other])

  claim if at_turn.is_closed_by(other, place) { at_later.is_closed(place) }

  forecast.past_is_kept(drawn, turn, later, then, now)
  prove at_turn.after.field == own and at_later.after.field == own
  prove before.leg.slides_to(at_turn.after.leg, then.offsets[own])
  prove now.fields[own].drift is not none and now.turned.has(turn)
  if at_turn.is_closed_by(other, place) {
    closing_is_remembered(at_turn, at_later, turn, own, other, began, place)
  }
}
