// Why closing.stet's claims hold.
part of closing

proof fn closing_is_remembered(
  then: Track,
  now: Track,
  turn: Int,
  own: Size,
  other: Size,
  began: Line,
  place: Fraction,
) {
  require then.start == now.start,
    then.before == now.before,
    then.after.field == own,
    now.after.field == own
  require max(own, other) < then.start.fields.size,
    then.now.fields.size == then.start.fields.size,
    then.now.offsets.size == then.start.fields.size
  require 0 <= turn < now.now.past.size, now.now.past[turn] == then.now.offsets
  require then.start.fields[own].turns_at(turn) or then.start.fields[other].turns_at(turn)
  require then.before.leg.slides_to(then.after.leg, then.now.offsets[own])

  spec offset = then.now.offsets[other]

  require forecast.has_slid(
    then.start.fields[other].outline,
    then.now.fields[other].outline,
    offset.x,
    offset.y,
  )
  require began.slides_to(then.after.leg, offset), then.is_closed_by(other, place)

  claim now.was_crushed_at(turn, other, place)

  outline.sliding_both_changes_nothing(
    then.start.fields[other].outline,
    then.now.fields[other].outline,
    began,
    then.after.leg,
    offset,
    place,
  )
}
