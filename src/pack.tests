import random
import ./bay {
  at_hour, box, channel_through, csv_rows, exported, off_oulu, parting_neighbors, square_at, toward,
}
import ./chart { Chart, Field, Hour }
import ./earth
import ./export
import ./forecast { Forecast }
import ./model
import ./plane { Point }
import ./samples { east_1kn, north_1kn, rectangle }

test "ice off Helsinki doesn't slow ice off Oulu that has the same drift" {
  drift = Drift { speed: 40, toward: 180 }
  drawn = Chart { fields: [square_at(off_oulu(0.0), drift), square_at(off_oulu(-300.0), drift)] }
  moved = earth.position_of(Forecast.of(drawn, 24).fields[0].outline.bounds.middle())
  expect ((65.0 - moved.latitude) * 60.0).to_fixed(1) == "9.6"
}

test "a chain of fields that meet and drift alike moves as one, in whatever order it's drawn" (
  drift: Drift,
  seed: u64,
) {
  var rng = random.new(seed)
  var fields = List.filled_by(6, i => Field {
    outline: rectangle(0, 30_000 * i, 9000, 30_000 * (i + 1)).moved(off_oulu(0.0)),
    drift,
  })

  rng.shuffle(edit fields)
  later = Forecast.of(Chart { fields }, chart.last_hour).fields
  (before, after) = (fields[0].outline.corners[0], later[0].outline.corners[0])
  shift = Point { x: after.x - before.x, y: after.y - before.y }
  expect later == fields.map(field => field.moved(shift))
}

test "neighbors move as one until one of them turns" {
  drawn = parting_neighbors()
  expect exported(drawn, 6) == [
    "usable 65.0500 23.8214 to 65.1000 23.8214: ice drifting 0.30 kn toward 090°",
    "usable 65.1000 23.8214 to 65.2000 23.8214: ice drifting 0.30 kn toward 090°",
  ]
  expect exported(drawn, 12) == [
    "usable 65.0500 23.8928 to 65.1000 23.8928: ice drifting 0.30 kn toward 090°",
    "usable 65.1000 23.8928 to 65.2000 23.8928: ice drifting 0.30 kn toward 270°",
  ]
  expect exported(drawn, 18) == [
    "usable 65.0500 23.9639 to 65.1000 23.9639: ice drifting 0.30 kn toward 090°",
    "gap 65.1000 23.9639 to 65.1000 23.8213: sheared apart, with 3.6 nm of ice to break",
    "usable 65.1000 23.8213 to 65.2000 23.8213: ice drifting 0.30 kn toward 270°",
  ]
  expect export.to_csv(at_hour(drawn, 18)).contains(",270,3.60,")
}

// C is in the rectangle round A and B together, but meets neither's own.
fn l_shaped_pack_and_far_field(drift: Drift) -> Chart {
  outlines = [
    box(65.0, 65.1, 23.5, 24.6),
    box(65.1, 65.3, 23.5, 23.7),
    box(65.25, 66.5, 24.2, 24.6),
  ]
  Chart {
    fields: outlines.map(outline => Field { outline, drift }),
    shoals: [box(64.887, 64.891, 23.6, 23.7)],
    channels: [
      channel_through([(65.05, 23.55), (65.05, 23.8)]),
      channel_through([(66.0, 24.3), (66.0, 24.5)]),
    ],
  }
}

// Each waypoint's section and position, as the CSV has them.
fn waypoints_at(drawn: Chart, hour: Hour) -> List<Text> {
  csv_rows(at_hour(drawn, hour)).map(row => "{row.section} {row.latitude} {row.longitude}")
}

const pack_on_shoal_and_far_field: List<Text> = [
  "C1-S1 64.888880 23.550000",
  "C1-S1 64.888880 23.599933",
  "C1-G1 64.888880 23.599933",
  "C1-G1 64.888880 23.700067",
  "C1-S2 64.888880 23.700067",
  "C1-S2 64.888880 23.800000",
  "C2-S1 65.840224 24.300000",
  "C2-S1 65.840224 24.500000",
]

test "a field that meets no other doesn't pull a pack's channel off a shoal" {
  var drawn = l_shaped_pack_and_far_field(toward(180, 40))
  expect waypoints_at(drawn, 24) == pack_on_shoal_and_far_field
  expect exported(drawn, 24)[1].ends_with(": the channel is over a SHOAL, so find a way round")

  _ = drawn.fields.pop()
  expect waypoints_at(drawn, 24)[..6] == pack_on_shoal_and_far_field[..6]
}

test "a far field doesn't pull a pack that's outlined after it, and only drifts alike from a turn" {
  var drawn = l_shaped_pack_and_far_field(toward(0, 0))
  drawn.fields.reverse()
  for edit field in drawn.fields { field.set_drift(6, toward(180, 40)) }
  expect waypoints_at(drawn, 30) == pack_on_shoal_and_far_field
}

test "a field that joins a far one to a pack makes them all move as one" {
  var drawn = l_shaped_pack_and_far_field(toward(180, 40))
  drawn.fields.push(Field { outline: box(65.26, 65.28, 23.7, 24.2), drift: toward(180, 40) })
  expect waypoints_at(drawn, 24) == [
    "C1-S1 64.885146 23.550000",
    "C1-S1 64.885146 23.800000",
    "C2-S1 65.841043 24.300000",
    "C2-S1 65.841043 24.500000",
  ]
}

// Up to ten fields on a coarse grid off Oulu, so that they often touch, and make bent packs with
// others in their crooks. Most start with the same drift.
fn scattered_fields(seed: u64) -> List<Field> {
  var rng = random.new(seed)
  fields = List.filled_by(1 + rng.below(10), _ => {
    corner = samples.random_point(edit rng, 10_000)
    (width, height) = (10_000 * (1 + rng.below(3)), 10_000 * (1 + rng.below(3)))
    Field {
      outline: rectangle(0, 0, width, height).moved(corner).moved(off_oulu(0.0)),
      drift: match rng.below(8) {
        0 => none
        1 => east_1kn
        else => north_1kn
      },
    }
  })

  samples.with_random_turns(Chart { fields }, seed, 10_000).fields
}

test "in each hour, a field goes as far as one sheet the size of its pack would go alone" (
  seed: u64,
) {
  fields = scattered_fields(seed)
  for hour in 0..6 {
    steady = model.steady_as_at(fields, hour)
    later = Forecast.of(Chart { fields }, hour + 1)
    for i, field in steady {
      corners = model.pack_of(steady, i).flat_map(member => fields[member].outline.corners)
      Bounds { low, high } = Bounds.around(corners) else panic("a field is in its own pack")
      sheet = Field { outline: rectangle(low.x, low.y, high.x, high.y), drift: field.drift }
      step = Forecast.of(Chart { fields: [sheet] }, 1).offsets[0]
      expect later.offsets[i] == later.past[hour][i].plus(step)
    }
  }
}

test "a field drifts the same without any field that no chain joins it to, and in any order" (
  seed: u64,
) {
  var rng = random.new(seed)
  fields = scattered_fields(seed)
  for i, offset in Forecast.of(Chart { fields }, 6).offsets {
    var kept = List<Size>()
    for hour in 0..6 {
      for member in model.pack_of(model.steady_as_at(fields, hour), i) { kept.push_unique(member) }
    }

    rng.shuffle(edit kept)
    fewer = Forecast.of(Chart { fields: kept.map(member => fields[member]) }, 6)
    expect fewer.offsets[kept.find(i) else panic("a field is in its own pack")] == offset
  }
}
