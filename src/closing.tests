// survey.tests also compares what's closed with a plain model, on random charts.
import ./bay {
  at_hour, box, channel_through, exported, field_between, inside_west, toward, turning_at_12,
  west_field,
}
import ./chart { Drift, Field, Turn }
import ./export
import ./model
import ./samples {
  channel, conditions, east_1kn, north_1kn, reaches_at, rectangle, two_fields, west_1kn,
}
import ./survey { Condition }

test "a stretch that's pushed into fixed ice is closed, and the one in the fixed ice isn't" {
  expect conditions(two_fields(west_1kn), 1)
    == [(-4000, 0, :usable), (-1000, 0, :closed), (0, 3000, :usable)]
}

test "ice closes a channel in open water as it drifts over it" {
  drawn = Chart {
    fields: [Field { outline: rectangle(1000, -3000, 2000, -500), drift: north_1kn }],
    channels: [channel([(0, 0), (4000, 0)])],
  }

  expect conditions(drawn, 1) == [(0, 1000, :usable), (1000, 2000, :closed), (2000, 4000, :usable)]
}

test "ice closes open water that stays with fixed ice, or that's carried into it" {
  var drawn = Chart {
    fields: [
      Field { outline: rectangle(-1000, -500, 0, 500) },
      Field { outline: rectangle(1000, -3000, 2000, -500), drift: north_1kn },
    ],
    channels: [channel([(-1000, 0), (4000, 0)])],
  }

  blocked: List<(Int, Int, Condition)> = [
    (-1000, 0, :usable),
    (0, 1000, :usable),
    (1000, 2000, :closed),
    (2000, 4000, :usable),
  ]
  expect conditions(drawn, 1) == blocked

  drawn.fields[0].drift = Drift { speed: 100, toward: 180 }
  drawn.fields[1].drift = none
  expect conditions(drawn, 1) == blocked
}

test "where two drifting fields meet, both stretches are closed" {
  var drawn = two_fields(west_1kn)
  drawn.fields[0].drift = east_1kn
  expect conditions(drawn, 1) == [
    (-3000, -1000, :usable),
    (-1000, 1000, :closed),
    (-1000, 1000, :closed),
    (1000, 3000, :usable),
  ]
}

test "overlapping fields that drift together close nothing" {
  var drawn = two_fields(north_1kn)
  drawn.fields[0] = Field { outline: rectangle(-5000, -9000, 2000, 9000), drift: north_1kn }
  expect conditions(drawn, 5) == [(-4000, 0, :usable), (0, 4000, :usable)]
}

test "nothing is closed at the starting hour" (seed: u64) {
  expect reaches_at(samples.random_chart(seed), 0).all(reach => reach.condition is not :closed)
}

test "a point of ice closes a channel, however thin it is" {
  drawn = samples.needle_of_ice()
  expect conditions(drawn, 1) == [(0, 2000, :usable), (2000, 2000, :closed), (2000, 4000, :usable)]
}

// The channel runs north along a meridian. It's in the western field, which is outlined last.
fn under_two_fields(eastern: Field, meridian: F64) -> Chart {
  Chart {
    fields: [eastern, field_between(23.5, 24.0, Drift { speed: 10, toward: 270 })],
    channels: [channel_through([(65.02, meridian), (65.08, meridian)])],
  }
}

test "a channel along the edge of two drifting fields is closed when one is pushed over it" {
  drawn = under_two_fields(field_between(24.0, 24.5, Drift { speed: 35, toward: 270 }), 24.0)
  expect exported(drawn, 0)
    == ["usable 65.0200 24.0000 to 65.0800 24.0000: ice drifting 0.10 kn toward 270°"]
  expect exported(drawn, 1)
    == ["gap 65.0200 23.9961 to 65.0800 23.9961: closed by ice, with 3.6 nm of ice to break"]
  expect exported(drawn, 12)
    == ["gap 65.0200 23.9526 to 65.0800 23.9526: closed by ice, with 3.6 nm of ice to break"]
}

test "ice that was hidden under a channel's field doesn't close it, but the ice behind that does" {
  drawn = under_two_fields(field_between(23.9, 24.5, Drift { speed: 35, toward: 270 }), 23.95)
  expect exported(drawn, 5)
    == ["usable 65.0200 23.9303 to 65.0800 23.9303: ice drifting 0.10 kn toward 270°"]
  expect exported(drawn, 6)
    == ["gap 65.0200 23.9263 to 65.0800 23.9263: closed by ice, with 3.6 nm of ice to break"]
}

test "a channel stays usable where rough outlines drift apart" {
  drawn = under_two_fields(field_between(23.9, 24.5, Drift { speed: 35, toward: 90 }), 23.95)
  expect export.tally(at_hour(drawn, each(1, 2, 3, 12))) == "1 usable stretch and 0 gaps"
}

test "no usable leg is under ice from outside its own field, unless it's in fixed ice" (
  seed: u64,
  hour: u8,
) {
  drawn = samples.random_chart(seed)
  outlook = at_hour(drawn, 1 + Int(hour) % 5).outlook
  for leg in outlook.routes.flat_map(way => way.legs) {
    :usable(field) = leg.passage else continue
    own = field.map(index => drawn.fields[index])
    if own is some(ice) and ice.drift is none { continue }

    for index, other in drawn.fields {
      began = model.carry(leg.line, index, outlook.forecast.fields, drawn.fields)
      for place in model.sample_places() {
        // A leg's ends are rounded, so a spot within a unit of an edge could be on either side.
        is_ice = model.is_in(other.outline.corners, began, place)
          and not model.is_near_edge(other.outline.corners, began, place, 1)
        was_hidden = own is some(ice) and model.is_near(ice.outline.corners, began, place, 1)
        expect was_hidden or not is_ice
      }
    }
  }
}

test "a channel that passes right through fixed ice comes back, unless it turned in there" {
  south = toward(180, 50)
  var drawn = Chart {
    fields: [
      Field { outline: box(64.9, 64.95, 23.4, 24.1) },
      Field { outline: box(65.0, 65.05, 23.5, 24.0), drift: south },
    ],
    channels: [channel_through([(65.025, 23.6), (65.025, 23.9)])],
  }

  expect exported(drawn, 12)
    == ["gap 64.9248 23.6000 to 64.9248 23.9000: closed by ice, with 7.6 nm of ice to break"]
  expect exported(drawn, 24)
    == ["usable 64.8243 23.6000 to 64.8243 23.9000: ice drifting 0.50 kn toward 180°"]
  expect bay.csv_rows(at_hour(drawn, 24)).all(row => row.latitude == "64.824284")

  drawn.fields[1] = turning_at_12(drawn.fields[1], south)
  expect exported(drawn, 24)
    == ["gap 64.8243 23.6000 to 64.8243 23.9000: closed by ice, with 7.7 nm of ice to break"]
}

test "a channel that was pushed into fixed ice doesn't come back when the wind turns" {
  drawn = bay.against_the_shore()
  expect at_hour(drawn, 24).outlook.forecast.fields[0].outline == drawn.fields[0].outline
  expect exported(drawn, 24) == [
    "usable 65.0500 24.2000 to 65.0500 24.0000: shore-fixed ice",
    "gap 65.0500 24.0000 to 65.0500 23.8578: closed by ice, with 3.6 nm of ice to break",
    "usable 65.0500 23.8578 to 65.0500 23.6000: ice drifting 0.30 kn toward 270°",
  ]
  expect exported(drawn, 36)[1].starts_with("gap 65.0500 24.0000 to 65.0500 23.7156:")

  var shown = at_hour(drawn, 36)
  shown.go_to(0)
  expect export.tally(shown) == "2 usable stretches and 0 gaps"
}

test "a channel in ice stays closed when the ice over it turns away, but open water opens" {
  east = turning_at_12(field_between(24.0, 24.5, toward(270)), toward(90))
  in_ice = Chart { fields: [west_field(toward(0, 0)), east], channels: [inside_west()] }
  in_water = Chart { ..in_ice, fields: [east] }
  gap = "gap 65.0500 23.8578 to 65.0500 23.9000: closed by ice, with 1.1 nm of ice to break"
  expect exported(in_ice, each(12, 24))
    == ["usable 65.0500 23.6000 to 65.0500 23.8578: ice drifting 0.00 kn toward 000°", gap]
  expect exported(in_water, 12) == ["usable 65.0500 23.6000 to 65.0500 23.8578: open water", gap]
  expect exported(in_water, 24) == ["usable 65.0500 23.6000 to 65.0500 23.9000: open water"]
}

// Ice is pushed a mile over each side of x = 0 by hour 1, and is back where it began at hour 2.
fn there_and_back() -> Chart {
  var drawn = two_fields(west_1kn)
  drawn.fields[0].drift = Drift { speed: 0, toward: 0 }
  drawn.fields[1].turns = [Turn { hour: 1, drift: east_1kn }]
  drawn
}

test "both stretches stay crushed, whichever of the two fields turned" {
  expect conditions(there_and_back(), 2)
    == [(-4000, -1000, :usable), (-1000, 0, :closed), (0, 1000, :closed), (1000, 4000, :usable)]
}

test "a place that's closed while it's over a shoal stays closed once it's off" {
  drawn = Chart { ..there_and_back(), shoals: [rectangle(-2000, -10, -10, 10)] }
  expect conditions(drawn, 1).has((-1000, -6, :over_shoal))
  expect conditions(drawn, 3).has((1000, 2000, :closed))
}

test "a turn that repeats the drift crushes a channel, and a third field's turn doesn't" {
  var drawn = Chart {
    fields: [
      Field { outline: rectangle(0, -500, 4000, 500), drift: Drift { speed: 0, toward: 0 } },
      Field { outline: rectangle(1000, -1500, 2000, -600), drift: north_1kn },
      Field { outline: rectangle(9000, 0, 9500, 500), drift: north_1kn },
    ],
    channels: [channel([(0, 0), (4000, 0)])],
  }

  drawn.fields[2].turns = [Turn { hour: 1, drift: east_1kn }]
  expect conditions(drawn, 3) == [(0, 4000, :usable)]

  edit field = drawn.fields[each(0, 1)]
  field.turns = [Turn { hour: 1, drift: field.drift else panic("it drifts") }]
  expect conditions(drawn, 3) == [(0, 1000, :usable), (1000, 2000, :closed), (2000, 4000, :usable)]
}

test "open water that's carried into ice and out again isn't crushed" {
  var drawn = Chart { ..there_and_back(), channels: [channel([(500, 9500), (500, 0)])] }
  drawn.fields[0].outline = rectangle(-5000, -9000, 0, 12_000)
  expect reaches_at(drawn, 1).map(reach => reach.condition) == [:closed, :closed]
  expect reaches_at(drawn, 2).map(reach => (reach.field, reach.condition))
    == [(none, :usable), (1, :closed)]
}

test "no usable leg was under ice from outside its own field when either of the two turned" (
  seed: u64,
  hour: u8,
) {
  drawn = samples.turning_chart(seed)
  shown = at_hour(drawn, 1 + Int(hour) % 8)
  by_hour = List.filled_by(shown.hour + 1, passed => at_hour(drawn, passed).outlook.forecast.fields)
  for leg in shown.outlook.routes.flat_map(way => way.legs) {
    :usable(some(own)) = leg.passage else continue
    ice = drawn.fields[own]
    if ice.drift is none { continue }

    for index, other in drawn.fields {
      for turn in (ice.turns + other.turns).filter(turn => turn.hour <= shown.hour) {
        then = model.carry(leg.line, own, by_hour[shown.hour], by_hour[turn.hour])
        began = model.carry(then, index, by_hour[turn.hour], drawn.fields)
        for place in model.sample_places() {
          is_ice = model.is_in(other.outline.corners, began, place)
            and not model.is_near_edge(other.outline.corners, began, place, 1)
          expect model.is_near(ice.outline.corners, began, place, 1) or not is_ice
        }
      }
    }
  }
}
