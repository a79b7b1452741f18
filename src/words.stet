// How the screen words the chart's numbers.
import ./chart { Field, Hour }
import ./earth { metres_per_mile }
import ./route { Gap }

// Anything under a cable, which is a tenth of a mile, is given in metres.
pub fn distance(metres: Int) -> Text {
  if 10 * metres < metres_per_mile { return "{metres} m" }
  "{earth.to_miles(metres).to_fixed(1)} nm"
}

pub fn hour(shown: Hour) -> Text {
  if shown == 0 { "the start" } else { "+{shown} h" }
}

pub fn ice(field: Field) -> Text {
  drift = field.drift else return "shore-fixed ice"
  "ice drifting {drift.knots()} kn toward {drift.toward.zero_pad(3)}°"
}

pub fn ice_until_turn(field: Field) -> Text {
  next = field.turns.first() else return ice(field)
  "{ice(field)} until {hour(next.hour)}"
}

const off_chart = "the channel is off the edge of the chart"

// What has happened at a gap, and what to do about it.
pub fn advice(gap: Gap) -> Text {
  claim if gap.crosses_shoal or gap.cause is :shoal { result.contains("SHOAL") }

  cause = match gap.cause {
    :sheared => "sheared apart"
    :closed => "closed by ice"
    :uncharted if gap.crosses_shoal => return "{off_chart}, with a SHOAL between the ends"
    :uncharted => return off_chart
    :shoal => return "the channel is over a SHOAL, so find a way round"
  }

  if gap.crosses_shoal {
    return "{cause}, with a SHOAL between the ends, so find a way round"
  }

  if gap.ice_metres > 0 {
    return "{cause}, with {distance(gap.ice_metres)} of ice to break"
  }

  if gap.cause is :closed { "{cause}, so expect a ridge" } else { "{cause}, across open water" }
}

test distance {
  0    => "0 m"
  185  => "185 m"
  186  => "0.1 nm"
  4630 => "2.5 nm"
}
