import ./bay { at_hour, box, channel_through, field_between, toward }
import ./chart { Chart, Hour }

// The latitude that's so many minutes north of 65°N.
fn north(minutes: F64) -> F64 { 65.0 + minutes / 60.0 }

// Returns the waypoints of the chart's one channel, as they're read out.
fn read_out(drawn: Chart, hour: Hour = 0) -> List<Text> {
  legs = at_hour(drawn, hour).outlook.routes[0].legs
  rounding = Rounding.of(legs, drawn.shoals)
  ([legs[0].line.from] + legs.map(leg => leg.line.to)).map(point => rounding.reading(point).text())
}

fn past(shoals: [Outline], corners: [(F64, F64)]) -> Chart {
  Chart { shoals, channels: [channel_through(corners)] }
}

test "a leg that passes close to a shoal keeps its tenths if they keep it off" {
  shoal = box(north(3.05), north(4.0), 23.7, 23.8)
  expect read_out(past([shoal], [(north(3.04), 23.6), (north(3.04), 23.9)]))
    == ["65°03.0'N 023°36.0'E", "65°03.0'N 023°54.0'E"]
}

test "a leg that tenths would put on a shoal gets hundredths, and the rest keep their tenths" {
  shoal = box(north(2.0), north(3.035), 23.7, 23.8)
  expect read_out(past([shoal], [(north(3.04), 23.6), (north(3.04), 23.9), (north(5.04), 23.9)]))
    == ["65°03.04'N 023°36.00'E", "65°03.04'N 023°54.00'E", "65°05.0'N 023°54.0'E"]
}

test "a passage that's too narrow for hundredths gets thousandths" {
  shoals = [box(north(2.0), north(3.041), 23.7, 23.8), box(north(3.047), north(4.0), 23.7, 23.8)]
  expect read_out(past(shoals, [(north(3.044), 23.69), (north(3.044), 23.81)]))
    == ["65°03.044'N 023°41.400'E", "65°03.044'N 023°48.600'E"]
}

test "where a channel runs onto a shoal, just the waypoints at its edges are longer" {
  expect read_out(past([box(65.0, 65.1, 23.7, 23.8)], [(65.05, 23.6), (65.05, 23.9)])) == [
    "65°03.0'N 023°36.0'E",
    "65°03.000'N 023°41.996'E",
    "65°03.000'N 023°48.004'E",
    "65°03.0'N 023°54.0'E",
  ]
}

test "a leg whose ends would both round to one spot on a shoal is kept off it" {
  shoal = box(north(2.0), north(3.01), 23.7, 23.8)
  expect read_out(past([shoal], [(north(3.03), 23.75), (north(3.04), 23.75)]))
    == ["65°03.03'N 023°45.00'E", "65°03.04'N 023°45.00'E"]
}

test "a leg that's moved onto a shoal by the next one's decimals gets more of its own" {
  // The first leg passes north of this, and in tenths it would pass south of it.
  rock = box(north(3.015), north(3.025), 23.64, 23.66)
  corners = [(north(3.04), 23.6), (north(3.04), 23.7), (north(3.04), 23.9)]
  expect read_out(past([rock], corners))[0] == "65°03.0'N 023°36.0'E"
  expect read_out(past([rock, box(north(2.0), north(3.035), 23.75, 23.85)], corners))
    == ["65°03.04'N 023°36.00'E", "65°03.04'N 023°42.00'E", "65°03.04'N 023°54.00'E"]
}

test "a gap that doesn't warn of a shoal isn't rounded onto one" {
  var drawn = Chart {
    fields: [field_between(23.5, 24.0, none), field_between(24.0, 24.5, toward(90))],
    channels: [channel_through([(north(3.04), 23.6), (north(3.04), 24.2)])],
  }

  expect read_out(drawn, 12)[1..3] == ["65°03.0'N 024°00.0'E", "65°03.0'N 024°08.5'E"]

  drawn.shoals = [box(north(2.0), north(3.035), 24.05, 24.1)]
  expect read_out(drawn, 12)[1..3] == ["65°03.04'N 024°00.00'E", "65°03.04'N 024°08.53'E"]

  // The gap misses this by less than a metre, so only its exact ends will do.
  drawn.shoals = [box(north(2.0), north(3.0396), 24.05, 24.1)]
  expect read_out(drawn, 12)[1..3] == ["65°03.04'N 024°00.00'E", "65°03.040'N 024°08.532'E"]
}

test "a waypoint isn't rounded to the 180th meridian if a shoal reaches that from the far side" {
  corners = [(65.05, 179.9), (65.05, 179.9995)]
  expect read_out(past([], corners))[1] == "65°03.0'N 180°00.0'E"
  expect read_out(past([box(65.0, 65.1, -180.0, -179.9)], corners))[1] == "65°03.00'N 179°59.97'E"
  expect read_out(past([box(65.0, 65.1, 179.9, 180.0)], [(65.05, -179.9995), (65.05, -179.9)]))[0]
    == "65°03.00'N 179°59.97'W"
}
