// How the screen words the chart's numbers.
import ./chart { Field }
import ./earth { metres_per_mile }

// Anything under a cable, which is a tenth of a mile, is given in metres.
pub fn distance(metres: Int) -> Text {
  if 10 * metres < metres_per_mile { return "{metres} m" }
  "{earth.to_miles(metres).to_fixed(1)} nm"
}

pub fn ice(field: Field) -> Text {
  drift = field.drift else return "shore-fixed ice"
  "ice drifting {drift.knots()} kn toward {drift.toward.zero_pad(3)}°"
}

test distance {
  0    => "0 m"
  185  => "185 m"
  186  => "0.1 nm"
  4630 => "2.5 nm"
}
