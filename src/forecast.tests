import random
import ./bay
import ./chart { Drift, Turn }
import ./model { line }
import ./plane { Line }
import ./samples { channel, east_1kn, north_1kn, rectangle, two_fields }

test "a drifting field shears its stretch away from the one in fixed ice" {
  later = Forecast.of(two_fields(north_1kn), 3)
  expect later.fields.map(field => field.outline)
    == [rectangle(-5000, -9000, 0, 9000), rectangle(0, -6000, 5000, 12_000)]
  expect later.channels[0].map(segment => segment.line())
    == [line((-4000, 0), (0, 0)), line((0, 3000), (4000, 3000))]
}

fn off_oulu(minutes_north: F64) -> Point { bay.at(65.0 + minutes_north / 60.0, 24.0) }

fn square_at(middle: Point, drift: Drift) -> Field {
  Field { outline: rectangle(-900, -900, 900, 900).moved(middle), drift }
}

test "half a knot for four hours is two miles, in any direction" (toward: chart.Bearing) {
  drawn = Chart { fields: [square_at(off_oulu(0.0), Drift { speed: 50, toward })] }
  moved = earth.position_of(Forecast.of(drawn, 4).fields[0].outline.bounds.middle())

  // A minute of latitude is a mile, and at 65° a minute of longitude is 0.4226 of one.
  expect ((moved.latitude - 65.0) * 60.0 - 2.0 * F64(toward).to_radians().cos()).abs() < 0.005
  expect ((moved.longitude - 24.0) * 60.0 * 0.4226 - 2.0 * F64(toward).to_radians().sin()).abs()
    < 0.005
}

type Latitude = Int where -84 <= it <= 84

test "a field goes its speed times the hours, at any latitude and whatever other ice does" (
  drift: Drift,
  hour: Hour,
  latitude: Latitude,
  other_latitude: Latitude,
) {
  (start, elsewhere) = (bay.at(F64(latitude), 24.0), bay.at(F64(other_latitude), 25.0))
  other = square_at(elsewhere, Drift { ..drift, toward: (drift.toward + each(0, 1)) % 360 })
  end = Forecast.of(
    Chart { fields: [other, square_at(start, drift)] },
    hour,
  ).fields[1].outline.bounds.middle()

  // A mile is 1,000 units on the equator. Each hour's step is rounded by up to half a unit, and
  // the start is up to half a unit from that latitude.
  miles = F64(drift.speed * hour) / 100.0
  units = miles * 1000.0 / F64(latitude).to_radians().cos()
  slack = 0.5 * F64(hour) + 2e-7 * units
  expect (F64(end.x - start.x) - units * F64(drift.toward).to_radians().sin()).abs() <= slack
  expect (F64(end.y - start.y) - units * F64(drift.toward).to_radians().cos()).abs() <= slack
}

test "ice off Helsinki doesn't slow ice off Oulu that has the same drift" {
  drift = Drift { speed: 40, toward: 180 }
  drawn = Chart { fields: [square_at(off_oulu(0.0), drift), square_at(off_oulu(-300.0), drift)] }
  moved = earth.position_of(Forecast.of(drawn, 24).fields[0].outline.bounds.middle())
  expect ((65.0 - moved.latitude) * 60.0).to_fixed(1) == "9.6"
}

test "a chain of fields that meet and drift alike moves as one, in whatever order it's drawn" (
  drift: Drift,
  seed: u64,
) {
  var rng = random.new(seed)
  var fields = List.filled_by(6, i => Field {
    outline: rectangle(0, 30_000 * i, 9000, 30_000 * (i + 1)).moved(off_oulu(0.0)),
    drift,
  })

  rng.shuffle(edit fields)
  later = Forecast.of(Chart { fields }, chart.last_hour).fields
  (before, after) = (fields[0].outline.corners[0], later[0].outline.corners[0])
  shift = Point { x: after.x - before.x, y: after.y - before.y }
  expect later == fields.map(field => field.moved(shift))
}

test "after a turn, a field goes on from where it is with its stretch and its open water" {
  drawn = Chart {
    fields: [
      Field {
        outline: rectangle(0, -500, 1000, 500),
        drift: north_1kn,
        turns: [
          Turn { hour: 2, drift: east_1kn },
          Turn { hour: 5, drift: Drift { speed: 0, toward: 0 } },
        ],
      },
    ],
    channels: [channel([(0, 0), (3000, 0)])],
  }

  later = Forecast.of(drawn, each(5, 6, chart.last_hour))
  expect later.fields[0].outline == rectangle(3000, 1500, 4000, 2500)
  expect later.channels[0].map(segment => segment.line())
    == [line((3000, 2000), (4000, 2000)), line((4000, 2000), (6000, 2000))]
}

// The same fields, as if each had had its drift at this hour from the start.
fn steady_as_at(fields: [Field], hour: Hour) -> List<Field> {
  fields.map(field => {
    var drift = field.drift
    for turn in field.turns {
      if turn.hour <= hour { drift = turn.drift }
    }

    Field { outline: field.outline, drift }
  })
}

test "in each hour, a field goes as far as if every field had always had that hour's drift" (
  seed: u64,
) {
  // This far north, and with fields this large, it matters which of them share a scale.
  fields = samples.turning_chart(seed, 10_000).fields.map(field => field.moved(off_oulu(0.0)))
  var outlines = fields.map(field => field.outline)
  for hour in 0..8 {
    steady = steady_as_at(fields, hour)
    now = Forecast.of(Chart { fields }, hour).fields
    expect now.map(field => field.outline) == outlines
    expect now.map(field => field.drift) == steady.map(field => field.drift)
    for i, step in Forecast.of(Chart { fields: steady }, 1).offsets {
      outlines[i] = outlines[i].moved(step)
    }
  }
}

// Up to ten fields on a coarse grid off Oulu, so that they often touch, and make bent packs with
// others in their crooks. Most start with the same drift.
fn scattered_fields(seed: u64) -> List<Field> {
  var rng = random.new(seed)
  fields = List.filled_by(1 + rng.below(10), _ => {
    corner = samples.random_point(edit rng, 10_000)
    (width, height) = (10_000 * (1 + rng.below(3)), 10_000 * (1 + rng.below(3)))
    Field {
      outline: rectangle(0, 0, width, height).moved(corner).moved(off_oulu(0.0)),
      drift: match rng.below(8) {
        0 => none
        1 => east_1kn
        else => north_1kn
      },
    }
  })

  samples.with_random_turns(Chart { fields }, seed, 10_000).fields
}

test "in each hour, a field goes as far as one sheet the size of its pack would go alone" (
  seed: u64,
) {
  fields = scattered_fields(seed)
  for hour in 0..6 {
    steady = steady_as_at(fields, hour)
    later = Forecast.of(Chart { fields }, hour + 1)
    for i, field in steady {
      corners = model.pack_of(steady, i).flat_map(member => fields[member].outline.corners)
      Bounds { low, high } = Bounds.around(corners) else panic("a field is in its own pack")
      sheet = Field { outline: rectangle(low.x, low.y, high.x, high.y), drift: field.drift }
      step = Forecast.of(Chart { fields: [sheet] }, 1).offsets[0]
      expect later.offsets[i] == later.past[hour][i].plus(step)
    }
  }
}

test "a field drifts the same without any field that no chain joins it to, and in any order" (
  seed: u64,
) {
  var rng = random.new(seed)
  fields = scattered_fields(seed)
  for i, offset in Forecast.of(Chart { fields }, 6).offsets {
    var kept = List<Size>()
    for hour in 0..6 {
      for member in model.pack_of(steady_as_at(fields, hour), i) { kept.push_unique(member) }
    }

    rng.shuffle(edit kept)
    fewer = Forecast.of(Chart { fields: kept.map(member => fields[member]) }, 6)
    expect fewer.offsets[kept.find(i) else panic("a field is in its own pack")] == offset
  }
}
