import ./reading { describe }

test drift {
  "0.4 135"    => Drift { speed: 40, toward: 135 }
  " 0,45  NW " => Drift { speed: 45, toward: 315 }
  "10 360°"    => Drift { speed: 1000, toward: 0 }
  "0 005"      => Drift { speed: 0, toward: 5 }
  "10.01 90"   => none
  "-0.1 90"    => none
  "0.004 90"   => none
  "0.4 361"    => none
  "0.4 -1"     => none
  "0.4"        => none
  "0.4 90 1"   => none
  "fast north" => none
  ""           => none
}

test "a position can be typed in minutes or in degrees, or as the screen shows it" {
  for text in [
    "65 01.5N 24 30E",
    "65 1,5 n 024 30 e ",
    "65.025N 24.5E",
    "65.025, 24.5",
    "65,025 24,5",
    "65°01.50'N 024°30.00'E",
  ] {
    expect position(text).map(describe) == "65°01.50'N 024°30.00'E"
  }

  for text in ["60 30S 0 15W", "60 30S,0 15W", "-60.5 -0.25"] {
    expect position(text).map(describe) == "60°30.00'S 000°15.00'W"
  }
}

test "a position that's incomplete, ambiguous or off the chart is refused" {
  for text in [
    "", "65N", "65N 24", "65 30 24 10", "65 60N 24E", "65.5 30N 24E", "-65N 24E", "86N 24E",
    "nan inf",
  ] {
    expect position(text) is none
  }
}

test "a comma or a minute mark doesn't turn a position into another" {
  expect position("65N,24E").map(describe) == "65°00.00'N 024°00.00'E"
  expect position("65°30'") is none
}

test "however a position is punctuated, it's read as it was meant or it's refused" (
  north: u8,
  east: u8,
) {
  set_time_limit(120s)
  (latitude, longitude) = (north % 85, east % 180)
  (half, part) = each(("", 0.0), ("°", 0.0), (".5", 0.5), (",5", 0.5), ("°30'", 0.5), (" 30", 0.5))
  (n, e) = each(("N", "E"), (" N", " E"), ("", ""))
  between = each(" ", ", ", ",", " ,", " , ", ".", ". ", ";", "/")
  meant =
    earth.point_at(Position { latitude: F64(latitude) + part, longitude: F64(longitude) + part })
  found = position("{latitude}{half}{n}{between}{longitude}{half}{e}")
  expect found is none or found == meant
  if n != "" and between is " " | ", " | "," { expect found == meant }
  if half != " 30" { expect position("{latitude}{half}{n}") is none }
}

test "any text can be typed at a prompt" (text: Text, north: F64, east: F64) {
  for answer in [text, "{north} {east}", "{north}N {east}E", "{north} {text}"] {
    _ = drift(answer)
    if position(answer) is some(point) { expect earth.is_on_chart(point) }
  }
}
