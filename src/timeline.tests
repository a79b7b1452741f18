import ./samples

test "the starting hour is the same after any others" (seed: u64, first: Hour, second: Hour) {
  var timeline = Timeline.new(samples.random_chart(seed))
  original = copy timeline
  for hour in [first, second, 0] { timeline.go_to(hour) }
  expect timeline == original
}
