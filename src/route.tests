import ./bay { at_hour, toward }
import ./chart { Channel, Chart, Drift, Field, Hour, Turn }
import ./export
import ./model { line }
import ./samples { channel, east_1kn, meridian_180, north_1kn, rectangle, two_fields, west_1kn }

fn route_at(drawn: Chart, hour: Hour) -> Route {
  now = Forecast.of(drawn, hour)
  Route.of(survey.survey(Forecast.of(drawn, 0), now)[0], now)
}

test "a channel has no gap until its fields move" {
  expect route_at(two_fields(north_1kn), 0).gaps().is_empty()
  expect route_at(two_fields(north_1kn), 2).legs == [
    Leg { line: line((-4000, 0), (0, 0)), passage: :usable(0) },
    Leg {
      line: line((0, 0), (0, 2000)),
      passage: :gap(Gap { cause: :sheared, crosses_shoal: false, ice_metres: 3704 }),
    },
    Leg { line: line((0, 2000), (4000, 2000)), passage: :usable(1) },
  ]
}

test "a gap where the ice has opened has none to break" {
  expect route_at(two_fields(east_1kn), 1).gaps()
    == [(line((0, 0), (1000, 0)), Gap { cause: :sheared, crosses_shoal: false, ice_metres: 0 })]
}

test "ice that closes head on leaves a gap, though the ends meet" {
  expect route_at(two_fields(west_1kn), 1).gaps()
    == [(line((0, 0), (0, 0)), Gap { cause: :closed, crosses_shoal: false, ice_metres: 0 })]
}

test "a gap is sheared if its ends have slid apart, even if some of it has closed too" {
  expect route_at(two_fields(Drift { speed: 100, toward: 350 }), 3).gaps()[0].1.cause == :sheared
}

test "sheared ends that come back together join" {
  var drawn = bay.parting_neighbors()
  drawn.fields[0].turns.push(Turn { hour: 18, drift: toward(270) })
  drawn.fields[1].turns.push(Turn { hour: 18, drift: toward(90) })
  expect export.tally(at_hour(drawn, each(23, 25))) == "2 usable stretches and 1 gap"
  expect export.tally(at_hour(drawn, 24)) == "2 usable stretches and 0 gaps"
}

test "a sheared gap says if a shoal lies between its ends" {
  drawn = Chart { ..two_fields(north_1kn), shoals: [rectangle(-100, 500, 100, 600)] }
  expect route_at(drawn, 2).gaps()[0].1
    == Gap { cause: :sheared, crosses_shoal: true, ice_metres: 3704 }
}

test "a shoal makes a gap at either end of a channel, or of all of it" {
  var drawn = two_fields(north_1kn)
  drawn.shoals = [rectangle(-4500, -9, -3000, 9), rectangle(3000, -9, 4500, 9)]
  expect route_at(drawn, 0).gaps().map(((across, found)) => (across, found.cause))
    == [(line((-4000, 0), (-2996, 0)), :shoal), (line((2996, 0), (4000, 0)), :shoal)]

  drawn.shoals = [rectangle(-4500, -9, 4500, 9)]
  expect route_at(drawn, 0).legs.map(leg => leg.line) == [line((-4000, 0), (4000, 0))]
  expect route_at(drawn, 0).gaps().size == 1
}

test "with no shoals, a channel is whole at the start, and stays so if all the ice stands still" (
  seed: u64,
) {
  var drawn = Chart { ..samples.random_chart(seed), shoals: [] }
  legs = route_at(drawn, 0).legs
  expect route_at(drawn, 0).gaps().is_empty()
  expect drawn.channels[0].corners[1..].all(corner => legs.any(leg => leg.line.to == corner))

  for edit field in drawn.fields {
    field.drift = field.drift.map(drift => Drift { ..drift, speed: 0 })
  }

  expect route_at(drawn, 7).legs == legs
}

test "where all the ice moves as one, so does the channel, whatever open water it crosses" (
  seed: u64,
  drift: Drift,
  hour: u8,
) {
  var drawn = Chart { ..samples.random_chart(seed, each(1000, samples.fine_spacing)), shoals: [] }
  for edit field in drawn.fields { field.drift = drift }
  offsets = Forecast.of(drawn, Int(hour) % 25).offsets

  // Fields that don't meet have their own scales, though on the equator that seldom shows.
  if offsets.any(offset => offset != offsets[0]) { return }

  (start, legs) = (route_at(drawn, 0).legs, route_at(drawn, Int(hour) % 25).legs)
  corners = drawn.channels[0].corners
  if model.parts(drawn.fields, corners).any(part => part.field is not none) {
    expect legs == start.map(leg => Leg { ..leg, line: leg.line.moved(offsets[0]) })
  } else {
    // With no ice along it, the channel stays where it is, and ice may drift over it.
    expect legs[0].line.from == corners[0]
      and legs[legs.size - 1].line.to == corners[corners.size - 1]
    expect legs.all(leg => leg.passage is :usable(none) | :gap(Gap { cause: :closed, .. }))
  }
}

test "a channel that's drawn from its other end has the same route in reverse" (
  seed: u64,
  hour: u8,
) {
  drawn = samples.random_chart(seed, each(1000, samples.fine_spacing))
  other_way = Channel.of(drawn.channels[0].corners.reversed()) else panic("it has a length")
  there = route_at(drawn, Int(hour) % 6).legs
  back = route_at(Chart { ..drawn, channels: [other_way] }, Int(hour) % 6).legs
  expect there == back.reversed()
    .map(leg => Leg { ..leg, line: Line { from: leg.line.to, to: leg.line.from } })
}

test "any chart has a route at any hour" (seed: u64, hour: Hour) {
  expect not route_at(samples.random_chart(seed), hour).legs.is_empty()
}

test "a gap's ice is counted once where fields overlap, and not at all in the water between" {
  fields = [(-500, 1000), (500, 2000), (3000, 9000)].map(((west, east)) => Field {
    outline: rectangle(west, -9, east, 9),
  })

  expect metres_in_ice(line((0, 0), (4000, 0)), Forecast.of(Chart { fields }, 0)) == 3 * 1852
}

test "a gap has as much ice to break as the model finds" (seed: u64, hour: u8) {
  drawn = samples.random_chart(seed)
  fields = Forecast.of(drawn, Int(hour) % 6).fields
  for (across, found) in route_at(drawn, Int(hour) % 6).gaps() {
    (share, entries) = model.share_in_ice(fields, across)
    metres = 1.852 * F64(across.to.x - across.from.x).hypot(F64(across.to.y - across.from.y))

    // Each run of ice has its two ends rounded by up to 1.31 m, and its length to a metre.
    expect (F64(found.ice_metres) - share * metres).abs() <= 3.2 * F64(entries)
  }
}

test "a gap is blamed on a shoal if any of it is over one, and else on shear if it has parted" (
  seed: u64,
  hour: u8,
) {
  drawn = samples.random_chart(seed, each(1000, samples.fine_spacing))
  now = Forecast.of(drawn, Int(hour) % 6)
  reaches = survey.survey(Forecast.of(drawn, 0), now)[0]
  var next = 0
  for leg in Route.of(reaches, now).legs {
    :gap(found) = leg.passage else {
      next += 1
      continue
    }

    first = next
    while next < reaches.size and reaches[next].condition is not :usable { next += 1 }
    var has_parted = false
    for i in max(first, 1)..min(next + 1, reaches.size) {
      if reaches[i - 1].line.to != reaches[i].line.from { has_parted = true }
    }

    is_aground = reaches[first..next].any(reach => reach.condition is :over_shoal)
    expect (found.cause is :shoal) == is_aground
    expect (found.cause is :sheared)
      == (not is_aground and has_parted and leg.line.from != leg.line.to)
  }
}

test "a gap finds a shoal however many times it has drifted round the globe" {
  (lap, shoal) = (earth.round_the_globe * each(-2, -1, 1, 2), rectangle(0, 0, 100, 100))
  now = Forecast.of(Chart { shoals: [shoal] }, 0)
  for (east, crosses_shoal) in [(-1, false), (0, true), (100, true), (101, false)] {
    expect gap(line((lap + east, -50), (lap + east, 50)), :uncharted, now).passage
      == :gap(Gap { cause: :uncharted, crosses_shoal, ice_metres: 0 })
  }
}

test "a channel is usable up to the chart's edge, and has a gap beyond it" {
  drawn = Chart {
    fields: [Field { outline: rectangle(0, -900, meridian_180, 900), drift: east_1kn }],
    channels: [channel([(meridian_180 - 3000, 0), (meridian_180 - 1000, 0)])],
  }

  legs = route_at(drawn, 2).legs
  expect legs.map(leg => leg.line) == [
    line((meridian_180 - 1000, 0), (meridian_180 - 4, 0)),
    line((meridian_180 - 4, 0), (meridian_180 + 1000, 0)),
  ]
  expect legs[0].passage == :usable(0) and legs[1].passage is :gap(Gap { cause: :uncharted, .. })
}
