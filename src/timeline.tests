import ./model
import ./samples

test "the starting hour is the same after any others" (seed: u64, first: Hour, second: Hour) {
  var timeline = Timeline.new(each(samples.random_chart(seed), samples.turning_chart(seed)))
  original = copy timeline
  for hour in [first, second, 0] { timeline.go_to(hour) }
  expect timeline == original
}

test "turns change nothing at or before their hour, but the drift that's shown" (
  seed: u64,
  hour: u8,
) {
  drawn = samples.turning_chart(seed, each(1000, samples.fine_spacing))
  shown = Int(hour) % 6
  var earlier = copy drawn
  for edit field in earlier.fields { field.turns = field.turns.filter(turn => turn.hour < shown) }

  (with_turns, without) = (Outlook.of(drawn, shown), Outlook.of(earlier, shown))
  expect with_turns.forecast.fields.map(field => field.outline)
    == without.forecast.fields.map(field => field.outline)
  expect (with_turns.reaches, with_turns.routes) == (without.reaches, without.routes)
}

test "whatever the turns, fixed ice and shoals stay still, and no usable leg is on a shoal" (
  seed: u64,
  hour: u8,
) {
  drawn = samples.turning_chart(seed)
  outlook = Outlook.of(drawn, Int(hour) % 8)
  expect outlook.forecast.shoals == drawn.shoals
  for i, field in drawn.fields {
    expect field.drift is not none or outlook.forecast.fields[i] == field
  }

  for leg in outlook.routes.flat_map(way => way.legs).filter(leg => leg.passage is :usable(_)) {
    expect not model.runs_aground(leg.line, drawn.shoals)
  }
}
