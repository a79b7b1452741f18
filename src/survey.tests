import ./chart { Chart, Drift, Field }
import ./forecast { Hour }
import ./model { line }
import ./samples { channel, east_1kn, north_1kn, rectangle, two_fields, west_1kn }

fn reaches_at(drawn: Chart, hour: Hour) -> List<Reach> {
  survey(Forecast.of(drawn, 0), Forecast.of(drawn, hour)).flat_map(reaches => reaches)
}

// For a channel that runs east: where each reach begins and ends, and its condition.
fn conditions(drawn: Chart, hour: Hour) -> List<(Int, Int, Condition)> {
  reaches_at(drawn, hour).map(reach => (reach.line.from.x, reach.line.to.x, reach.condition))
}

test "a stretch is over a shoal only while it drifts across it" {
  drawn = Chart { ..two_fields(north_1kn), shoals: [rectangle(1000, 1500, 2000, 2500)] }
  clear: List<(Int, Int, Condition)> = [(-4000, 0, :usable), (0, 4000, :usable)]
  expect conditions(drawn, 1) == clear and conditions(drawn, 3) == clear
  expect conditions(drawn, 2)
    == [(-4000, 0, :usable), (0, 996, :usable), (996, 2004, :over_shoal), (2004, 4000, :usable)]
}

test "a stretch along a shoal's edge is over it, even in fixed ice at the start" {
  drawn = Chart { ..two_fields(north_1kn), shoals: [rectangle(-5000, 0, -3000, 500)] }
  expect conditions(drawn, 0)[0] == (-4000, -2996, :over_shoal)
}

test "a stretch that's pushed into fixed ice is closed, and the one in the fixed ice isn't" {
  expect conditions(two_fields(west_1kn), 1)
    == [(-4000, 0, :usable), (-1000, 0, :closed), (0, 3000, :usable)]
}

test "ice closes a channel in open water as it drifts over it" {
  drawn = Chart {
    fields: [Field { outline: rectangle(1000, -3000, 2000, -500), drift: north_1kn }],
    channels: [channel([(0, 0), (4000, 0)])],
  }

  expect conditions(drawn, 1) == [(0, 1000, :usable), (1000, 2000, :closed), (2000, 4000, :usable)]
}

test "where two drifting fields meet, both stretches are closed" {
  var drawn = two_fields(west_1kn)
  drawn.fields[0].drift = east_1kn
  expect conditions(drawn, 1) == [
    (-3000, -1000, :usable),
    (-1000, 1000, :closed),
    (-1000, 1000, :closed),
    (1000, 3000, :usable),
  ]
}

test "overlapping fields that drift together close nothing" {
  var drawn = two_fields(north_1kn)
  drawn.fields[0] = Field { outline: rectangle(-5000, -9000, 2000, 9000), drift: north_1kn }
  expect conditions(drawn, 5) == [(-4000, 0, :usable), (0, 4000, :usable)]
}

test "nothing is closed at the starting hour" (seed: u64) {
  expect reaches_at(samples.random_chart(seed), 0).all(reach => reach.condition is not :closed)
}

test "the model finds no usable reach on a shoal" (seed: u64, hour: u8) {
  drawn = samples.random_chart(seed)
  for reach in reaches_at(drawn, Int(hour) % 6).filter(reach => reach.condition is :usable) {
    for place in model.sample_places() + [spans.zero, spans.one] {
      expect not drawn.shoals.any(shoal => model.is_in(shoal.corners, reach.line, place))
    }
  }
}
