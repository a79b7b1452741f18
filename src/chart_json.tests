import ./reading
import ./samples

const corners = `"corners":[{"lat":65,"lon":24},{"lat":65.1,"lon":24},{"lat":65,"lon":24.2}]`

fn refusal(text: Str) -> Text {
  _ = decode(text) catch invalid { return invalid.reason }
  "accepted"
}

test "a chart reads back as it was" (seed: u64) {
  drawn = each(samples.random_chart(seed), samples.turning_chart(seed))
  expect decode(encode(drawn)) == drawn
}

test "a corner reads back exactly, anywhere on the chart" (x: i32, y: i32) {
  for point in [Point { x, y }, Point { x: x % 10_800_000, y: y % 10_700_000 }] {
    corner = earth.nearest_on_chart(point)
    expect read_points(saved_corners([corner]), "it") == [corner]
  }
}

test "a chart can be written by hand" {
  drawn = decode("\{\"fields\":[\{\"drift\":\{\"knots\":0.4,\"toward\":135},{corners}}]}")
  expect drawn.fields[0].drift == Drift { speed: 40, toward: 135 }
  expect reading.describe(drawn.fields[0].outline.corners[1]) == "65°06.00'N 024°00.00'E"
}

test "a mistake in a file is refused, and named" {
  expect refusal("\{\"shoal\":[\{{corners}}]}").contains("shoal")
  expect refusal(`{"shoals":[{"corners":[]}]}`)
    == "shoal 1: an outline needs at least three corners"
  expect refusal(`{"channels":[{"corners":[{"lat":1,"lon":2}]}]}`)
    == "channel 1: a channel needs two ends"
  expect refusal(`{"channels":[{"corners":[{"lat":91,"lon":2}]}]}`)
    == "channel 1: 91, 2 is off the chart"
  expect refusal("\{\"fields\":[\{\"drift\":\{\"knots\":40,\"toward\":1},{corners}}]}")
    .starts_with("field 1: a drift is")
}

const eastward = `"drift":{"knots":0.3,"toward":90},`

fn with_turns(turns: Str, drift: Str = eastward) -> Text {
  "\{\"fields\":[\{{drift}\"turns\":[{turns}],{corners}}]}"
}

fn turns_at(hours: [Str]) -> Text {
  hours.map(hour => "\{\"hour\":{hour},\"knots\":0.2,\"toward\":90}").join(",")
}

test "turns are saved beside the drift, and only if there are any" {
  drawn = decode(with_turns(turns_at(["1", "240"])))
  drift = Drift { speed: 20, toward: 90 }
  expect drawn.fields[0].turns == [Turn { hour: 1, drift }, Turn { hour: 240, drift }]
  expect encode(drawn)
    .words()
    .list()
    .join("")
    .contains(`"toward":90},"turns":[{"hour":1,"knots":0.20,"toward":90},{"hour":240,`)
  expect not encode(decode(with_turns("", each(eastward, "")))).contains("turns")
}

test "a field that has stopped is saved with its zeros" {
  stopped = with_turns(`{"hour":5,"knots":0,"toward":0}`, `"drift":{"knots":0,"toward":0},`)
  expect encode(decode(stopped)).count(`"toward": 0`) == 2
}

test "a mistake in a field's turns is refused, and named" {
  expect refusal(with_turns(turns_at(["12"]), "")) == "field 1: shore-fixed ice can't have turns"
  expect refusal(with_turns(turns_at([each("0", "241", "-1")])))
    == "field 1: a turn's hour is 1 to 240"
  expect refusal(with_turns(turns_at([each("12", "24"), "12"])))
    == "field 1: each turn has to be at a later hour than the one before"
  expect refusal(with_turns(turns_at(["12.5"]))).contains("turns[0].hour")
}

test "a turn's drift has the same range as any other" {
  drift = each(`10.01,"toward":90`, `-0.01,"toward":90`, `1,"toward":361`, `1,"toward":-1`)
  expect refusal(with_turns("\{\"hour\":12,\"knots\":{drift}}"))
    .starts_with("field 1 at hour 12: a drift is")
}
