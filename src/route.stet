// The way along a channel at some hour: its usable legs, and the gaps between them.
import ./earth
import ./forecast { Forecast }
import ./outline { Outline }
import ./plane { Line, Point }
import ./spans
import ./survey { Reach }

// Why there's a gap. If there are several causes, the last of these is given.
pub type Cause = closed | sheared | uncharted | shoal

// `crosses_shoal` and `ice_metres` are about the straight line across the gap, which may not be
// where the channel lay.
pub data Gap { cause: Cause, crosses_shoal: Bool, ice_metres: Int }

// Breaking ice won't mend a gap like this. The ship has to find a way round the shoal.
pub fn Gap.needs_detour(self) -> Bool { @cause is :shoal or @crosses_shoal }

// A usable leg has its field's index, or none in open water.
pub type Passage = usable(Size?) | gap(Gap)

pub data Leg { line: Line, passage: Passage }

pub type Route { pub readonly legs: List<Leg> }
  // The route never jumps, so a break in the channel can only be crossed by a gap.
  claim is_unbroken(@legs)

pub spec fn is_unbroken(legs: [Leg]) -> Bool {
  every i in 1..legs.size { legs[i - 1].line.to == legs[i].line.from }
}

pub proof fn part_is_unbroken(parts: [[Leg]], index: Int) {
  require 0 <= index < parts.size, is_unbroken(parts.flat_map(run => run))
  claim is_unbroken(parts[index])
}

spec fn usable_legs(legs: [Leg]) -> [Leg] { legs.filter(leg => leg.passage is :usable(_)) }

spec fn usable_reaches(reaches: [Reach]) -> [Leg] {
  reaches
    .filter(reach => reach.condition is :usable)
    .map(reach => Leg { line: reach.line, passage: :usable(reach.field) })
}

// Whether the channel is blocked, or has come apart, just before a reach or its own end.
spec fn is_broken_before(reaches: [Reach], index: Int) -> Bool {
  0 < index <= reaches.size
    and (reaches[index - 1].condition is not :usable
      or (index < reaches.size and reaches[index - 1].line.to != reaches[index].line.from))
}

// Has true for each gap, and false for each usable leg.
spec fn gap_pattern(legs: [Leg]) -> [Bool] { legs.map(leg => leg.passage is :gap(_)) }

// The pattern that leads to the last usable reach among the first `count`.
spec fn break_pattern(reaches: [Reach], count: Int) -> [Bool] {
  if not (0 < count <= reaches.size) { return [] }
  earlier = break_pattern(reaches, count - 1)
  if reaches[count - 1].condition is not :usable { return earlier }
  if is_broken_before(reaches, count - 1) { earlier + [true, false] } else { earlier + [false] }
}

// Whether there's one gap wherever the channel is broken, and none anywhere else.
spec fn has_gaps_at_breaks(legs: [Leg], reaches: [Reach]) -> Bool {
  pattern = break_pattern(reaches, reaches.size)
  gap_pattern(legs)
    == if is_broken_before(reaches, reaches.size) { pattern + [true] } else { pattern }
}

// Whether the route runs from one end of the channel to the other, by all of its usable reaches in
// order, and calls nothing else usable.
pub spec fn Route.follows(self, reaches: [Reach]) -> Bool {
  opaque
  if reaches.is_empty() { return @legs.is_empty() }
  not @legs.is_empty()
    and @legs[0].line.from == reaches[0].line.from
    and @legs[@legs.size - 1].line.to == reaches[reaches.size - 1].line.to
    and usable_legs(@legs) == usable_reaches(reaches)
    and has_gaps_at_breaks(@legs, reaches)
}

// Whether no place on a leg is inside a shoal or on its edge, unless it's a gap that says so.
pub spec fn keeps_off(legs: [Leg], shoals: [Outline]) -> Bool {
  every leg in legs {
    (leg.passage is :gap(found) and found.crosses_shoal)
      or every shoal in shoals { shoal.is_clear_of(leg.line) }
  }
}

pub fn Route.of(reaches: [Reach], now: Forecast) -> Route {
  claim result.follows(reaches)
  claim keeps_off(result.legs, now.shoals)

  first = reaches.first() else return Route { legs: [] }
  var legs = List<Leg>(), at = first.line.from, cause: Cause? = none
  for index, reach in reaches {
    invariant is_unbroken(legs) and usable_legs(legs) == usable_reaches(reaches[..index])
    invariant gap_pattern(legs) == break_pattern(reaches, index)
    invariant (cause is not none) == (index > 0 and reaches[index - 1].condition is not :usable)
    invariant keeps_off(legs, now.shoals)
    invariant if legs.is_empty() {
      at == first.line.from
    } else {
      legs[0].line.from == first.line.from and legs[legs.size - 1].line.to == at
    }

    invariant if index == 0 { legs.is_empty() }
    invariant if index > 0 and cause is none {
      not legs.is_empty() and at == reaches[index - 1].line.to
    }

    has_parted = index > 0 and reaches[index - 1].line.to != reach.line.from
    if has_parted and cause is none | some(:closed) { cause = :sheared }

    match reach.condition {
      :over_shoal => cause = :shoal
      :uncharted => if cause != some(:shoal) { cause = :uncharted }
      :closed => cause = cause else :closed
      :usable => {
        // This asks again by other means, since a slip in the survey could put a ship aground.
        if touches_any(now.shoals, reach.line) { panic("a usable reach is on a shoal") }
        if cause is some(found) {
          legs.push(gap(Line { from: at, to: reach.line.from }, found, now))
        }

        legs.push(Leg { line: reach.line, passage: :usable(reach.field) })
        (at, cause) = (reach.line.to, none)
      }
    }
  }

  if cause is some(last_cause) {
    legs.push(gap(Line { from: at, to: reaches[reaches.size - 1].line.to }, last_cause, now))
  }

  Route { legs }
}

fn touches_any(shoals: [Outline], line: Line) -> Bool { shoals.any(shoal => shoal.touches(line)) }

fn gap(line: Line, cause: Cause, now: Forecast) -> Leg {
  claim result.line == line and result.passage is :gap(_)
  claim keeps_off([result], now.shoals)

  // Ice that's pushed straight along a channel leaves its ends together.
  is_head_on = cause is :sheared and line.from == line.to
  found = Gap {
    cause: if is_head_on { :closed } else { cause },
    crosses_shoal: earth.aliases(line).any(alias => touches_any(now.shoals, alias)),
    ice_metres: metres_in_ice(line, now),
  }

  Leg { line, passage: :gap(found) }
}

fn metres_in_ice(line: Line, now: Forecast) -> Int {
  ice = now.fields.flat_map(field => field.outline.cover(line))
  spans.divide(spans.whole, [ice])
    .filter(piece => piece.layer is not none)
    .sum(piece => earth.metres(Line { from: line.at(piece.span.from), to: line.at(piece.span.to) }))
}

// Returns each gap, with the line across it.
pub fn Route.gaps(self) -> List<(Line, Gap)> {
  @legs.filter_map(leg => if leg.passage is :gap(found) { (leg.line, found) } else { none })
}
