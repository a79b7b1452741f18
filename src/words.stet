// How distances, hours, ice and gaps are worded, both on the screen and in the exports.
import ./chart { Field, Hour }
import ./earth { metres_per_mile }
import ./route { Cause, Gap }

// Anything under a cable, which is a tenth of a mile, is given in metres.
pub fn distance(metres: Int) -> Text {
  if 10 * metres < metres_per_mile { return "{metres} m" }
  "{earth.to_miles(metres).to_fixed(1)} nm"
}

pub fn hour(shown: Hour) -> Text {
  if shown == 0 { "the start" } else { "+{shown} h" }
}

pub fn ice(field: Field) -> Text {
  drift = field.drift else return "shore-fixed ice"
  "ice drifting {drift.knots()} kn toward {drift.toward.zero_pad(3)}°"
}

pub fn ice_until_turn(field: Field) -> Text {
  next = field.turns.first() else return ice(field)
  "{ice(field)} until {hour(next.hour)}"
}

// The one word for a gap in the side panel.
pub fn label(gap: Gap) -> Str {
  label_of(if gap.needs_detour() { :shoal } else { gap.cause })
}

table label_of(cause: Cause) -> Str {
  :closed    => "closed"
  :sheared   => "sheared"
  :uncharted => "uncharted"
  :shoal     => "SHOAL"
}

// What has happened at a gap, and what to do about it.
pub fn advice(gap: Gap) -> Text {
  claim if gap.crosses_shoal or gap.cause is :shoal { result.contains("SHOAL") }

  advice_for(gap.cause, gap.crosses_shoal, gap.ice_metres)
}

table advice_for(cause: Cause, crosses_shoal: Bool, ice_metres: Int) -> Text {
  :closed    | true  | _ => "closed by ice, with a SHOAL between the ends, so find a way round"
  :closed    | false | 0 => "closed by ice, so expect a ridge"
  :closed    | false | _ => "closed by ice, with {distance(ice_metres)} of ice to break"
  :sheared   | true  | _ => "sheared apart, with a SHOAL between the ends, so find a way round"
  :sheared   | false | 0 => "sheared apart, across open water"
  :sheared   | false | _ => "sheared apart, with {distance(ice_metres)} of ice to break"
  :uncharted | true  | _ => "the channel is off the edge of the chart, with a SHOAL between the ends"
  :uncharted | false | _ => "the channel is off the edge of the chart"
  :shoal     | _     | _ => "the channel is over a SHOAL, so find a way round"
}

test distance {
  0    => "0 m"
  185  => "185 m"
  186  => "0.1 nm"
  4630 => "2.5 nm"
}
