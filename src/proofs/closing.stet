// Why closing.stet's claims hold.
part of closing

proof fn closing_shows_on_starting_chart(track: Track, field: Size, began: Line) {
  require track.now.has_slid_from(track.start), field < track.now.offsets.size
  require began.slides_to(track.after.leg, track.now.offsets[field])
  claim every place: Fraction {
    track.is_closed_by(field, place)
      == (track.after.field != some(field) and track.is_closed_by_ice_from(began, field, place))
  } by {
    outline.sliding_both_changes_nothing(
      track.start.fields[field].outline,
      track.now.fields[field].outline,
      began,
      track.after.leg,
      track.now.offsets[field],
      place,
    )
  }
}

proof fn closing_is_remembered(
  then: Track,
  now: Track,
  turn: Int,
  own: Size,
  other: Size,
  began: Line,
  place: Fraction,
) {
  require then.start == now.start,
    then.before == now.before,
    then.after.field == own,
    now.after.field == own
  require then.now.has_slid_from(then.start), max(own, other) < then.start.fields.size
  require 0 <= turn < now.now.past.size, now.now.past[turn] == then.now.offsets
  require then.start.fields[own].turns_at(turn) or then.start.fields[other].turns_at(turn)
  require then.before.leg.slides_to(then.after.leg, then.now.offsets[own])
  require began.slides_to(then.after.leg, then.now.offsets[other]), then.is_closed_by(other, place)
  claim now.was_crushed_at(turn, other, place)

  closing_shows_on_starting_chart(then, other, began)
}
