import ./bay { at_hour, channel_through, exported, field_between, points_at }
import ./chart { Chart, Drift }
import ./export
import ./model { line }
import ./outline { Outline }
import ./samples { channel, north_1kn, reaches_at, rectangle, two_fields }

fn attached(corners: [(Int, Int)], fields: [Field]) -> List<(Line, Size?)> {
  attach(channel(corners), fields).map(segment => (segment.line(), segment.field))
}

test "a channel is split where it leaves one field for the next, and for open water" {
  expect attached([(-4000, 0), (8000, 3000)], two_fields(north_1kn).fields) == [
    (line((-4000, 0), (0, 1000)), 0),
    (line((0, 1000), (5000, 2250)), 1),
    (line((5000, 2250), (8000, 3000)), none),
  ]
}

test "the split is exact even between two points of the chart" {
  [first, second] = attach(channel([(-1, 0), (2, 1)]), two_fields(north_1kn).fields)
    else panic("it wasn't split once")
  expect 3 * first.span.to.numerator == first.span.to.denominator
  expect first.span.to == second.span.from
}

test "a channel along the edge of fixed ice belongs to it, whichever way it runs" {
  fields = two_fields(north_1kn).fields
  expect attached([(0, -100), (0, 100)], fields) == [(line((0, -100), (0, 100)), 0)]
  expect attached([(0, 100), (0, -100)], fields) == [(line((0, 100), (0, -100)), 0)]
}

test "a channel that only touches a corner isn't split" {
  expect attached([(-5, 5), (5, -5)], [Field { outline: rectangle(0, 0, 9, 9) }])
    == [(line((-5, 5), (5, -5)), none)]
}

test "every place on a channel is in one segment, which has the ice that the model finds there" (
  seed: u64,
) {
  drawn = samples.random_chart(seed)
  for leg in drawn.channels[0].legs() {
    segments = attach(Channel.of([leg.from, leg.to]) else panic("a leg has a length"), drawn.fields)
    for place in model.sample_places() {
      holders = segments.filter(
        segment => segment.span.from.is_before(place) and place.is_before(segment.span.to)
      )
      expect holders.map(segment => segment.field)
        == [model.field_beneath(drawn.fields, leg, place)]
    }
  }
}

test "open water goes as one round its corners, and at both ends of a channel" {
  drawn = Chart {
    fields: [Field { outline: rectangle(0, -500, 1000, 500), drift: north_1kn }],
    channels: [channel([(-3000, 700), (-2000, 0), (2000, 0), (3000, 900), (4000, 0)])],
  }

  expect reaches_at(drawn, 2).map(reach => (reach.line, reach.field)) == [
    (line((-3000, 2700), (-2000, 2000)), none),
    (line((-2000, 2000), (0, 2000)), none),
    (line((0, 2000), (1000, 2000)), 0),
    (line((1000, 2000), (2000, 2000)), none),
    (line((2000, 2000), (3000, 2900)), none),
    (line((3000, 2900), (4000, 2000)), none),
  ]
}

test "a field that a channel touches at just one point doesn't carry it" {
  drawn = Chart {
    fields: [Field { outline: rectangle(0, 0, 1000, 1000), drift: north_1kn }],
    channels: [channel([(-3000, -500), (0, 0)])],
  }

  expect reaches_at(drawn, 2) == reaches_at(drawn, 0)
}

const south = Drift { speed: 30, toward: 180 }
const in_southward_ice = "ice drifting 0.30 kn toward 180°"

// The channel runs west, from a field that drifts south, across open water and into another field.
fn across_water(western_drift: Drift?, eastern_edge: F64 = 24.1) -> Chart {
  Chart {
    fields: [field_between(23.5, 24.0, western_drift), field_between(eastern_edge, 24.5, south)],
    channels: [channel_through([(65.05, 24.2), (65.05, 23.8)])],
  }
}

test "the water between two fields that drift alike goes with them" {
  expect exported(across_water(south, 24.001), 12) == [
    "usable 64.9899 24.2000 to 64.9899 24.0010: {in_southward_ice}",
    "usable 64.9899 24.0010 to 64.9899 24.0000: open water",
    "usable 64.9899 24.0000 to 64.9899 23.8000: {in_southward_ice}",
  ]
}

test "a piece in open water is over a shoal where it has drifted to" {
  shoal = Outline.new(points_at([(64.98, 24.04), (64.98, 24.06), (65.0, 24.06), (65.0, 24.04)]))
  expect exported(Chart { ..across_water(south), shoals: [shoal] }, 12) == [
    "usable 64.9899 24.2000 to 64.9899 24.1000: {in_southward_ice}",
    "usable 64.9899 24.1000 to 64.9899 24.0601: open water",
    "gap 64.9899 24.0601 to 64.9899 24.0399: the channel is over a SHOAL, so find a way round",
    "usable 64.9899 24.0399 to 64.9899 24.0000: open water",
    "usable 64.9899 24.0000 to 64.9899 23.8000: {in_southward_ice}",
  ]
}

test "open water goes with the field that was outlined last, whichever way the channel runs" {
  var drawn = across_water(Drift { ..south, speed: 10 })
  expect exported(drawn, 12) == [
    "usable 64.9899 24.2000 to 64.9899 24.1000: {in_southward_ice}",
    "usable 64.9899 24.1000 to 64.9899 24.0000: open water",
    "gap 64.9899 24.0000 to 65.0300 24.0000: sheared apart, with 2.4 nm of ice to break",
    "usable 65.0300 24.0000 to 65.0300 23.8000: ice drifting 0.10 kn toward 180°",
  ]
  expect export.to_csv(at_hour(drawn, 12)).contains(",000,2.40,")

  drawn.channels = [channel_through([(65.05, 23.8), (65.05, 24.2)])]
  expect exported(drawn, 12) == [
    "usable 65.0300 23.8000 to 65.0300 24.0000: ice drifting 0.10 kn toward 180°",
    "gap 65.0300 24.0000 to 64.9899 24.0000: sheared apart, with 2.4 nm of ice to break",
    "usable 64.9899 24.0000 to 64.9899 24.1000: open water",
    "usable 64.9899 24.1000 to 64.9899 24.2000: {in_southward_ice}",
  ]
}

test "open water stays with shore-fixed ice" {
  expect exported(across_water(none), 12) == [
    "usable 64.9899 24.2000 to 64.9899 24.1000: {in_southward_ice}",
    "gap 64.9899 24.1000 to 65.0500 24.1000: sheared apart, with 3.0 nm of ice to break",
    "usable 65.0500 24.1000 to 65.0500 24.0000: open water",
    "usable 65.0500 24.0000 to 65.0500 23.8000: shore-fixed ice",
  ]
  expect export.to_csv(at_hour(across_water(none), 12)).contains(",000,3.60,")
}

test "a hairline between two outlines that drift alike isn't a gap" {
  drift = Drift { speed: 30, toward: 90 }
  western = points_at([
    (64.9999987, 23.6666667),
    (64.9999987, 24.0),
    (65.1405005, 24.0500167),
    (65.1405005, 23.6666667),
  ])
  eastern = points_at([
    (64.9999987, 24.0),
    (64.9999987, 24.3333333),
    (65.0703423, 24.3333333),
    (65.0703423, 24.0250167),
  ])
  drawn = Chart {
    fields: [
      Field { outline: Outline.new(western), drift },
      Field { outline: Outline.new(eastern), drift },
    ],
    channels: [channel_through([(65.0140822, 23.85), (65.0140822, 24.15)])],
  }

  expect export.tally(at_hour(drawn, each(1, 12))) == "2 usable stretches and 0 gaps"
}
