import ./bay { exported, inside_west, off_oulu, square_at, toward, turning_at_12, west_field }
import ./chart { Drift, Turn }
import ./model { line }
import ./samples { channel, east_1kn, north_1kn, rectangle, two_fields }

test "a drifting field shears its stretch away from the one in fixed ice" {
  later = Forecast.of(two_fields(north_1kn), 3)
  expect later.fields.map(field => field.outline)
    == [rectangle(-5000, -9000, 0, 9000), rectangle(0, -6000, 5000, 12_000)]
  expect later.channels[0].map(segment => segment.line())
    == [line((-4000, 0), (0, 0)), line((0, 3000), (4000, 3000))]
}

test "half a knot for four hours is two miles, in any direction" (bearing: chart.Bearing) {
  drawn = Chart { fields: [square_at(off_oulu(0.0), Drift { speed: 50, toward: bearing })] }
  moved = earth.position_of(Forecast.of(drawn, 4).fields[0].outline.bounds.middle())

  // A minute of latitude is a mile, and at 65° a minute of longitude is 0.4226 of one.
  expect ((moved.latitude - 65.0) * 60.0 - 2.0 * F64(bearing).to_radians().cos()).abs() < 0.005
  expect ((moved.longitude - 24.0) * 60.0 * 0.4226 - 2.0 * F64(bearing).to_radians().sin()).abs()
    < 0.005
}

type Latitude = Int where -84 <= it <= 84

test "a field goes its speed times the hours, at any latitude and whatever other ice does" (
  drift: Drift,
  hour: Hour,
  latitude: Latitude,
  other_latitude: Latitude,
) {
  (start, elsewhere) = (bay.at(F64(latitude), 24.0), bay.at(F64(other_latitude), 25.0))
  other = square_at(elsewhere, Drift { ..drift, toward: (drift.toward + each(0, 1)) % 360 })
  end = Forecast.of(
    Chart { fields: [other, square_at(start, drift)] },
    hour,
  ).fields[1].outline.bounds.middle()

  // A mile is 1,000 units on the equator. Each hour's step is rounded by up to half a unit, and
  // the start is up to half a unit from that latitude.
  miles = F64(drift.speed * hour) / 100.0
  units = miles * 1000.0 / F64(latitude).to_radians().cos()
  slack = 0.5 * F64(hour) + 2e-7 * units
  expect (F64(end.x - start.x) - units * F64(drift.toward).to_radians().sin()).abs() <= slack
  expect (F64(end.y - start.y) - units * F64(drift.toward).to_radians().cos()).abs() <= slack
}

test "after a turn, a field goes on from where it is with its stretch and its open water" {
  drawn = Chart {
    fields: [
      Field {
        outline: rectangle(0, -500, 1000, 500),
        drift: north_1kn,
        turns: [
          Turn { hour: 2, drift: east_1kn },
          Turn { hour: 5, drift: Drift { speed: 0, toward: 0 } },
        ],
      },
    ],
    channels: [channel([(0, 0), (3000, 0)])],
  }

  later = Forecast.of(drawn, each(5, 6, chart.last_hour))
  expect later.fields[0].outline == rectangle(3000, 1500, 4000, 2500)
  expect later.channels[0].map(segment => segment.line())
    == [line((3000, 2000), (4000, 2000)), line((4000, 2000), (6000, 2000))]
}

test "a stretch follows its field's turn, and its note has the drift from that hour onward" {
  drawn = Chart {
    fields: [turning_at_12(west_field(toward(180)), toward(90, 20))],
    channels: [inside_west()],
  }

  expect exported(drawn, 11)[0].ends_with(": ice drifting 0.30 kn toward 180°")
  expect exported(drawn, 12)
    == ["usable 64.9899 23.6000 to 64.9899 23.9000: ice drifting 0.20 kn toward 090°"]
  expect exported(drawn, 24)
    == ["usable 64.9899 23.6948 to 64.9899 23.9948: ice drifting 0.20 kn toward 090°"]
}

test "in each hour, a field goes as far as if every field had always had that hour's drift" (
  seed: u64,
) {
  // This far north, and with fields this large, it matters which of them share a scale.
  fields = samples.turning_chart(seed, 10_000).fields.map(field => field.moved(off_oulu(0.0)))
  var outlines = fields.map(field => field.outline)
  for hour in 0..8 {
    steady = model.steady_as_at(fields, hour)
    now = Forecast.of(Chart { fields }, hour).fields
    expect now.map(field => field.outline) == outlines
    expect now.map(field => field.drift) == steady.map(field => field.drift)
    for i, step in Forecast.of(Chart { fields: steady }, 1).offsets {
      outlines[i] = outlines[i].moved(step)
    }
  }
}
