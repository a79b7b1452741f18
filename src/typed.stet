// Reads what the mate types at a prompt. A decimal comma is as good as a point.
import ./chart { Drift, Knots }

const compass_points = ["n", "ne", "e", "se", "s", "sw", "w", "nw"]

// Reads a speed in knots and the direction that the ice moves toward, as in "0.4 135" or "0,4 SE".
pub fn drift(text: Str) -> Drift? {
  plain = text.lower_ascii().replace(",", ".")
  [speed, direction] = plain.words().list() else return none
  Drift.of(try Knots.read(speed), try bearing(direction))
}

fn bearing(word: Str) -> Int? {
  if compass_points.find(word) is some(index) { return 45 * index }
  word.trim_suffix("°").to_int()
}
