import ./bay { at_hour, channel_through, csv_rows, legs_in, moved_to }
import ./chart { Chart }
import ./model
import ./samples { channel, east_1kn, meridian_180, north_1kn, rectangle, two_fields }

test "the CSV lists stretches and gaps in the order that a ship meets them" {
  drawn = Chart {
    ..two_fields(north_1kn),
    shoals: [rectangle(3004, 2000, 4500, 4000)],
    channels: [channel([(-3000, 600), (-3000, 0), (4200, 0)])],
  }

  expect tally(at_hour(drawn, 3)) == "2 usable stretches and 2 gaps"
  expect to_csv(at_hour(drawn, 3)).lines() == [
    "hour,section,status,waypoint,latitude,longitude,course,miles,note",
    "3,C1-S1,usable,1,0.010000,-0.050000,180,0.60,shore-fixed ice",
    "3,C1-S1,usable,2,0.000000,-0.050000,090,3.00,shore-fixed ice",
    "3,C1-S1,usable,3,0.000000,0.000000,,,shore-fixed ice",
    `3,C1-G1,gap,1,0.000000,0.000000,000,3.00,"sheared apart, with 3.0 nm of ice to break"`,
    `3,C1-G1,gap,2,0.050000,0.000000,,,"sheared apart, with 3.0 nm of ice to break"`,
    "3,C1-S2,usable,1,0.050000,0.000000,090,3.00,ice drifting 1.00 kn toward 000°",
    "3,C1-S2,usable,2,0.050000,0.050000,,,ice drifting 1.00 kn toward 000°",
    `3,C1-G2,gap,1,0.050000,0.050000,090,1.20,"the channel is over a SHOAL, so find a way round"`,
    `3,C1-G2,gap,2,0.050000,0.070000,,,"the channel is over a SHOAL, so find a way round"`,
  ]
}

test "the GPX has a route for each stretch, and only marks for a gap" {
  gpx = to_gpx(at_hour(two_fields(north_1kn), 3))
  expect gpx.count("<rte>") == 2 and gpx.count("<rtept") == 4 and gpx.count("<wpt") == 2
  expect gpx.contains(`<wpt lat="0.050000" lon="0.000000"><name>C1-G1-2</name>`)
  expect gpx.contains(`<rtept lat="0.050000" lon="0.066667"><name>C1-S2-2</name></rtept>`)
}

test "a point of ice that's too thin to measure is still exported as a gap" {
  drawn = samples.needle_of_ice()
  expect tally(at_hour(drawn, 1)) == "2 usable stretches and 1 gap"
  expect to_csv(at_hour(drawn, 1))
    .contains(`1,C1-G1,gap,1,0.000000,0.033333,,0.00,"closed by ice, so expect a ridge"`)
}

test "read back, no usable leg is on a shoal, and no channel jumps without a gap" (
  seed: u64,
  hour: u8,
) {
  drawn = samples.random_chart(seed)
  rows = csv_rows(at_hour(drawn, Int(hour) % 6))
  for (leg, status) in legs_in(rows) {
    if status == "usable" { expect not model.runs_aground(leg, drawn.shoals) }
  }

  for index in 1..rows.size {
    (before, row) = (rows[index - 1], rows[index])
    is_same_channel = row.section.cut('-').0 == before.section.cut('-').0
    if is_same_channel and row.section != before.section { expect row.point() == before.point() }
  }
}

test "the CSV reads back as each channel's route, and the GPX has the same waypoints" (
  seed: u64,
  hour: u8,
) {
  drawn = samples.random_chart(seed, each(1000, samples.fine_spacing))
  shown = at_hour(moved_to(drawn, each(65.0, -84.9)), Int(hour) % 6)
  rows = csv_rows(shown)
  for index, way in shown.outlook.routes {
    wanted: List<(Line, Text)> =
      way.legs.map(leg => (leg.line, if leg.passage is :gap(_) { "gap" } else { "usable" }))
    expect legs_in(rows.filter(row => row.section.starts_with("C{index + 1}-"))) == wanted
  }

  gpx = to_gpx(shown)
  expect gpx.count(" lat=") == rows.size
  marks_and_routes = gpx.split_text("<rte>").list()
  for row in rows {
    place =
      "lat=\"{row.latitude}\" lon=\"{row.longitude}\"><name>{row.section}-{row.waypoint}</name>"
    if row.status == "usable" {
      plotted = marks_and_routes[1..].filter(text => text.contains("<name>{row.section}</name>"))
      expect plotted.size == 1 and plotted[0].contains("<rtept {place}")
    } else {
      expect marks_and_routes[0].contains("<wpt {place}")
    }
  }
}

test "a stretch that drifts across the 180th meridian onto a shoal isn't exported as usable" {
  drawn = Chart {
    fields: [
      Field { outline: rectangle(meridian_180 - 3000, -900, meridian_180, 900), drift: east_1kn },
    ],
    shoals: [rectangle(-meridian_180 + 100, -900, -meridian_180 + 3000, 900)],
    channels: [channel([(meridian_180 - 2000, 0), (meridian_180 - 1000, 0)])],
  }

  expect tally(at_hour(drawn, 3)) == "0 usable stretches and 1 gap"
}

test "read back, no usable leg is on a shoal, even one at the far side of the chart" (
  seed: u64,
  hour: u8,
) {
  // A random chart is a tenth of a degree wide, so these two meet at the 180th meridian.
  (ice_side, shoal_side) = each((179.9, -180.0), (-180.0, 179.9))
  latitude = each(0.0, 65.0)
  shoals = moved_to(Chart { shoals: [rectangle(0, 0, 6000, 6000)] }, latitude, shoal_side).shoals
  drawn = Chart { ..moved_to(samples.random_chart(seed), latitude, ice_side), shoals }
  for (leg, status) in legs_in(csv_rows(at_hour(drawn, Int(hour) % 6))) {
    if status == "usable" { expect not model.runs_aground(leg, shoals) }
  }
}

// The CSV's miles for a channel of one leg, which are the same from either end.
fn miles_between(from: (F64, F64), to: (F64, F64)) -> Text {
  drawn = Chart { channels: [channel_through([from, to]), channel_through([to, from])] }
  rows = csv_rows(at_hour(drawn, 0))
  expect rows[0].miles == rows[2].miles
  rows[0].miles
}

test miles_between {
  (60.0, 20.0), (65.5, 20.0) => "330.00"
  (70.0, 20.0), (82.0, 20.0) => "720.00"
  (60.0, 20.0), (65.5, 24.0) => "347.70"
  (64.0, 20.0), (65.0, 20.0) => "60.00"
  (65.0, 20.0), (65.0, 25.0) => "126.79"
}
