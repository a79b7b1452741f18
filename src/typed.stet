// Reads what the mate types at a prompt. A decimal comma is as good as a point.
import ./chart { Drift, Knots }
import ./earth { Position }
import ./plane { Point }

const north_or_south = ascii_set("ns")
const compass_points = ["n", "ne", "e", "se", "s", "sw", "w", "nw"]

pub fn is_word(text: Str, word: Str) -> Bool { text.trim().equals_no_case_ascii(word) }

// Reads a speed in knots and the direction that the ice moves toward, as in "0.4 135" or "0,4 SE".
pub fn drift(text: Str) -> Drift? {
  plain = text.lower_ascii().replace(",", ".")
  [speed, direction] = plain.words().list() else return none
  Drift.of(try Knots.read(speed), try bearing(direction))
}

fn bearing(word: Str) -> Int? {
  if compass_points.find(word) is some(index) { return 45 * index }
  word.trim_suffix("°").to_int()
}

// Reads a latitude and a longitude, as in "65 01.5N 24 30E", "65.025N 24.5E" or "65.025 24.5".
pub fn position(text: Str) -> Point? {
  plain = text.lower_ascii()
    .replace(", ", " ")
    .replace("n,", "n ")
    .replace("s,", "s ")
    .replace(",", ".")
    .replace("°", " ")
    .replace("'", " ")
    .trim()
  split = plain.find_in(north_or_south) else {
    // Minutes need N or S after them, or 65°30' would be 65°N 30°E.
    if text.has('\'') { return none }
    [north, east] = plain.words().list() else return none
    return earth.point_at(Position { latitude: try number(north), longitude: try number(east) })
  }

  (before, after) = (plain[..split], plain[split + 1..])
  latitude = if plain[split] == 'n' { try angle(before) } else { -(try angle(before)) }
  longitude = if after.strip_suffix("e") is some(east) {
    try angle(east)
  } else {
    -(try angle(try after.strip_suffix("w")))
  }

  earth.point_at(Position { latitude, longitude })
}

// Reads degrees, or whole degrees and minutes, with no sign.
fn angle(text: Str) -> F64? {
  if text.has('-') { return none }
  match text.words().list() {
    [degrees] => number(degrees)
    [degrees, minutes] => {
      part = try number(minutes)
      if part < 60.0 { F64(try degrees.to_int()) + part / 60.0 } else { none }
    }
    else => none
  }
}

// A point or a comma at the start may have been meant to part this number from the one before.
fn number(word: Str) -> F64? {
  if word.starts_with(".") { none } else { word.to_float() }
}
