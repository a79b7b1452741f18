import ./samples

const corners = `"corners":[{"lat":65,"lon":24},{"lat":65.1,"lon":24},{"lat":65,"lon":24.2}]`

fn refusal(text: Str) -> Text {
  _ = decode(text) catch invalid { return invalid.reason }
  "accepted"
}

test "a chart reads back as it was" (seed: u64) {
  drawn = samples.random_chart(seed)
  expect decode(encode(drawn)) == drawn
}

test "a corner reads back exactly, anywhere on the chart" (x: i32, y: i32) {
  for point in [Point { x, y }, Point { x: x % 10_800_000, y: y % 10_700_000 }] {
    corner = earth.nearest_on_chart(point)
    expect read_points(saved_corners([corner]), "it") == [corner]
  }
}

test "a chart can be written by hand" {
  drawn = decode("\{\"fields\":[\{\"drift\":\{\"knots\":0.4,\"toward\":135},{corners}}]}")
  expect drawn.fields[0].drift == Drift { speed: 40, toward: 135 }
  expect earth.describe(drawn.fields[0].outline.corners[1]) == "65°06.00'N 024°00.00'E"
}

test "a mistake in a file is refused, and named" {
  expect refusal("\{\"shoal\":[\{{corners}}]}").contains("shoal")
  expect refusal(`{"shoals":[{"corners":[]}]}`)
    == "shoal 1: an outline needs at least three corners"
  expect refusal(`{"channels":[{"corners":[{"lat":1,"lon":2}]}]}`)
    == "channel 1: a channel needs two ends"
  expect refusal(`{"channels":[{"corners":[{"lat":91,"lon":2}]}]}`)
    == "channel 1: 91, 2 is off the chart"
  expect refusal("\{\"fields\":[\{\"drift\":\{\"knots\":40,\"toward\":1},{corners}}]}")
    .starts_with("field 1: a drift is")
}
