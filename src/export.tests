import ./bay {
  at_hour, box, channel_through, csv_rows, exported, field_between, inside_west, legs_in,
  parting_neighbors, points_at, toward, turning_at_12, west_field,
}
import ./chart { Channel, Chart, Drift, Field, Hour, Turn }
import ./model
import ./outline { Outline }
import ./samples { channel, east_1kn, meridian_180, north_1kn, rectangle, two_fields }

test "the CSV lists stretches and gaps in the order that a ship meets them" {
  drawn = Chart {
    ..two_fields(north_1kn),
    shoals: [rectangle(3004, 2000, 4500, 4000)],
    channels: [channel([(-3000, 600), (-3000, 0), (4200, 0)])],
  }

  expect tally(at_hour(drawn, 3)) == "2 usable stretches and 2 gaps"
  expect to_csv(at_hour(drawn, 3)).lines() == [
    "hour,section,status,waypoint,latitude,longitude,course,miles,note",
    "3,C1-S1,usable,1,0.010000,-0.050000,180,0.60,shore-fixed ice",
    "3,C1-S1,usable,2,0.000000,-0.050000,090,3.00,shore-fixed ice",
    "3,C1-S1,usable,3,0.000000,0.000000,,,shore-fixed ice",
    `3,C1-G1,gap,1,0.000000,0.000000,000,3.00,"sheared apart, with 3.0 nm of ice to break"`,
    `3,C1-G1,gap,2,0.050000,0.000000,,,"sheared apart, with 3.0 nm of ice to break"`,
    "3,C1-S2,usable,1,0.050000,0.000000,090,3.00,ice drifting 1.00 kn toward 000°",
    "3,C1-S2,usable,2,0.050000,0.050000,,,ice drifting 1.00 kn toward 000°",
    `3,C1-G2,gap,1,0.050000,0.050000,090,1.20,"the channel is over a SHOAL, so find a way round"`,
    `3,C1-G2,gap,2,0.050000,0.070000,,,"the channel is over a SHOAL, so find a way round"`,
  ]
}

test "the GPX has a route for each stretch, and only marks for a gap" {
  gpx = to_gpx(at_hour(two_fields(north_1kn), 3))
  expect gpx.count("<rte>") == 2 and gpx.count("<rtept") == 4 and gpx.count("<wpt") == 2
  expect gpx.contains(`<wpt lat="0.050000" lon="0.000000"><name>C1-G1-2</name>`)
  expect gpx.contains(`<rtept lat="0.050000" lon="0.066667"><name>C1-S2-2</name></rtept>`)
}

test "a point of ice that's too thin to measure is still exported as a gap" {
  drawn = samples.needle_of_ice()
  expect tally(at_hour(drawn, 1)) == "2 usable stretches and 1 gap"
  expect to_csv(at_hour(drawn, 1))
    .contains(`1,C1-G1,gap,1,0.000000,0.033333,,0.00,"closed by ice, so expect a ridge"`)
}

test "read back, no usable leg is on a shoal, and no channel jumps without a gap" (
  seed: u64,
  hour: u8,
) {
  drawn = samples.random_chart(seed)
  rows = csv_rows(at_hour(drawn, Int(hour) % 6))
  for (leg, status) in legs_in(rows) {
    if status == "usable" { expect not model.runs_aground(leg, drawn.shoals) }
  }

  for index in 1..rows.size {
    (before, row) = (rows[index - 1], rows[index])
    is_same_channel = row.section.cut('-').0 == before.section.cut('-').0
    if is_same_channel and row.section != before.section { expect row.point() == before.point() }
  }
}

// The same chart, with its origin at a position.
fn moved_to(drawn: Chart, latitude: F64, longitude: F64 = -24.0) -> Chart {
  origin = bay.at(latitude, longitude)
  Chart {
    fields: drawn.fields.map(field => field.moved(origin)),
    shoals: drawn.shoals.map(shoal => shoal.moved(origin)),
    channels: drawn.channels.map(
      way => channel(way.corners.map(corner => (corner.x + origin.x, corner.y + origin.y)))
    ),
  }
}

test "the CSV reads back as each channel's route, and the GPX has the same waypoints" (
  seed: u64,
  hour: u8,
) {
  drawn = samples.random_chart(seed, each(1000, samples.fine_spacing))
  shown = at_hour(moved_to(drawn, each(65.0, -84.9)), Int(hour) % 6)
  rows = csv_rows(shown)
  for index, way in shown.outlook.routes {
    wanted: List<(Line, Text)> =
      way.legs.map(leg => (leg.line, if leg.passage is :gap(_) { "gap" } else { "usable" }))
    expect legs_in(rows.filter(row => row.section.starts_with("C{index + 1}-"))) == wanted
  }

  gpx = to_gpx(shown)
  expect gpx.count(" lat=") == rows.size
  marks_and_routes = gpx.split_text("<rte>").list()
  for row in rows {
    place =
      "lat=\"{row.latitude}\" lon=\"{row.longitude}\"><name>{row.section}-{row.waypoint}</name>"
    if row.status == "usable" {
      plotted = marks_and_routes[1..].filter(text => text.contains("<name>{row.section}</name>"))
      expect plotted.size == 1 and plotted[0].contains("<rtept {place}")
    } else {
      expect marks_and_routes[0].contains("<wpt {place}")
    }
  }
}

test "a stretch that drifts across the 180th meridian onto a shoal isn't exported as usable" {
  drawn = Chart {
    fields: [
      Field { outline: rectangle(meridian_180 - 3000, -900, meridian_180, 900), drift: east_1kn },
    ],
    shoals: [rectangle(-meridian_180 + 100, -900, -meridian_180 + 3000, 900)],
    channels: [channel([(meridian_180 - 2000, 0), (meridian_180 - 1000, 0)])],
  }

  expect tally(at_hour(drawn, 3)) == "0 usable stretches and 1 gap"
}

test "read back, no usable leg is on a shoal, even one at the far side of the chart" (
  seed: u64,
  hour: u8,
) {
  // A random chart is a tenth of a degree wide, so these two meet at the 180th meridian.
  (ice_side, shoal_side) = each((179.9, -180.0), (-180.0, 179.9))
  latitude = each(0.0, 65.0)
  shoals = moved_to(Chart { shoals: [rectangle(0, 0, 6000, 6000)] }, latitude, shoal_side).shoals
  drawn = Chart { ..moved_to(samples.random_chart(seed), latitude, ice_side), shoals }
  for (leg, status) in legs_in(csv_rows(at_hour(drawn, Int(hour) % 6))) {
    if status == "usable" { expect not model.runs_aground(leg, shoals) }
  }
}

test "the radio list has a heading for each stretch and gap, and a line for each waypoint" {
  expect to_text(at_hour(parting_neighbors(), 18), "bay") == """
    bay at +18 h

    C1-S1 usable: ice drifting 0.30 kn toward 090°
    1. 65°03.0'N 023°57.8'E
    2. 65°06.0'N 023°57.8'E

    C1-G1 gap: sheared apart, with 3.6 nm of ice to break
    1. 65°06.0'N 023°57.8'E
    2. 65°06.0'N 023°49.3'E

    C1-S2 usable: ice drifting 0.30 kn toward 270°
    1. 65°06.0'N 023°49.3'E
    2. 65°12.0'N 023°49.3'E

    """
}

fn list_of_channel(corners: [(F64, F64)]) -> List<Text> {
  list = to_text(at_hour(Chart { channels: [channel_through(corners)] }, 0), "bay")
  list.lines().map(line => "{line}")
}

test "in the radio list, minutes carry into the degrees, and a half goes away from zero" {
  expect list_of_channel([(64.9995, 23.9995), (65.021, 24.104), (65.054, 24.2025)]) == [
    "bay at +0 h",
    "",
    "C1-S1 usable: open water",
    "1. 65°00.0'N 024°00.0'E",
    "2. 65°01.3'N 024°06.2'E",
    "3. 65°03.2'N 024°12.2'E",
  ]
  expect list_of_channel([(-70.254, -3.1025), (-70.256, 0.106)])[3..]
    == ["1. 70°15.2'S 003°06.2'W", "2. 70°15.4'S 000°06.4'E"]
}

test "a waypoint is in the radio list even if it reads the same as the one before" {
  drawn = Chart {
    fields: [west_field(toward(90)), field_between(24.0, 24.5, none)],
    channels: [channel_through([(65.05, 24.2), (65.05, 23.6)])],
  }

  expect to_text(at_hour(drawn, 12), "bay").lines()[2..] == [
    "C1-S1 usable: shore-fixed ice",
    "1. 65°03.0'N 024°12.0'E",
    "2. 65°03.0'N 024°00.0'E",
    "",
    "C1-G1 gap: closed by ice, so expect a ridge",
    "1. 65°03.0'N 024°00.0'E",
    "2. 65°03.0'N 024°00.0'E",
    "",
    "C1-S2 usable: ice drifting 0.30 kn toward 090°",
    "1. 65°03.0'N 024°00.0'E",
    "2. 65°03.0'N 023°44.5'E",
  ]
}

// Reads such an angle as 65°03.0'N, and returns it in degrees with the size of its last digit.
fn angle_in(text: Str) -> (F64, F64) {
  (whole, some(rest)) = text.cut_text("°") else panic("it has no degrees")
  (minutes, some(side)) = rest.cut('\'') else panic("it has no minutes")
  (some(first), some(second)) =
    (whole.to_float(), minutes.to_float()) else panic("it has no number")
  sign = if side == "S" or side == "W" { -1.0 } else { 1.0 }
  (sign * (first + second / 60.0), 0.1.powi(minutes.size - "00.".size) / 60.0)
}

test "read back, the radio list matches the CSV, and no leg that's given as clear is on a shoal" (
  seed: u64,
  hour: u8,
) {
  // On the finer grids, a tenth of a minute is a good part of the chart.
  drawn =
    moved_to(samples.random_chart(seed, each(1000, 130, samples.fine_spacing)), each(65.0, -84.9))
  shown = at_hour(drawn, Int(hour) % 6)
  sections = csv_rows(shown).chunks_by(row => row.section).map(rows => copy rows)
  list = to_text(shown, "bay")
  blocks = list.split_text("\n\n").list()[1..].map(block => block.lines())
  expect blocks.size == sections.size
  for at, rows in sections {
    (name, status, note) = (rows[0].section, rows[0].status, rows[0].note)
    expect blocks[at][0] == "{name} {status}: {note}" and blocks[at].size == 1 + rows.size

    var heard = List<Point>()
    for index, row in rows {
      [number, north, east] = blocks[at][index + 1].words().list() else panic("it isn't a waypoint")
      ((latitude, step), (longitude, _)) = (angle_in(north), angle_in(east))
      exact = earth.position_of(row.point())
      half_unit = 0.5 / 60_000.0
      expect number == "{row.waypoint}."
      expect (latitude - exact.latitude).abs() <= step / 2.0 + half_unit
      expect (longitude - exact.longitude).abs() <= step / 2.0 + 1e-12
      expect step > 0.09 / 60.0 or not drawn.shoals.is_empty()
      heard.append(points_at([(latitude, longitude)]))
    }

    if note.contains("SHOAL") or note.contains("off the edge") { continue }
    for leg in plane.lines_through(heard) { expect not model.runs_aground(leg, drawn.shoals) }
  }
}

test "a gap at the chart's edge warns of a shoal between its ends, in all three exports" {
  (shoals, note) = each(
    (
      bay.at_the_edge().shoals,
      "the channel is off the edge of the chart, with a SHOAL between the ends",
    ),
    (List<Outline>(), "the channel is off the edge of the chart"),
  )

  shown = at_hour(Chart { ..bay.at_the_edge(), shoals }, 6)
  gap = csv_rows(shown).filter(row => row.section == "C1-G1")
  expect (gap[0].course, gap[0].miles) == ("000", "4.80")
  expect gap.map(row => row.note) == [note, note]
  expect to_gpx(shown).count("<desc>At +6 h: {note}</desc><type>gap</type>") == 2
  expect to_text(shown, "bay").lines().has("C1-G1 gap: {note}")
}

test "a gap that has drifted past the 180th meridian warns of a shoal that it crosses there" {
  drawn = Chart {
    fields: [field_between(179.0, 179.9, toward(90, 100))],
    shoals: [box(65.04, 65.06, -179.95, -179.85)],
    channels: [channel_through([(65.01, 179.85), (65.09, 179.85)])],
  }

  off_chart = "the channel is off the edge of the chart"
  expect exported(drawn, 6)
    == ["gap 65.0100 -179.9129 to 65.0900 -179.9129: {off_chart}, with a SHOAL between the ends"]
  expect exported(drawn, 12) == ["gap 65.0100 -179.6758 to 65.0900 -179.6758: {off_chart}"]
}

test "a gap's note says SHOAL just if its line touches one or the channel is over one" (
  seed: u64,
  hour: u8,
) {
  // A random chart is a tenth of a degree wide. All but the first of these are at an edge, and some
  // have more shoals just across the 180th meridian.
  (latitude, longitude, far_side) =
    each((65.0, 24.0, 24.1), (65.0, 179.9, -180.0), (0.0, -180.0, 179.95), (84.99, 24.0, 24.1))
  var drawn = moved_to(samples.random_chart(seed), latitude, longitude)
  drawn.shoals.append(moved_to(samples.random_chart(~seed), latitude, far_side).shoals)
  shown = at_hour(drawn, Int(hour) % 12)
  rows = csv_rows(shown)
  for named in shown.outlook.gaps() {
    is_aground = [-360, 0, 360].any(degrees => drawn.shoals.any(shoal => {
      model.touches(shoal.corners, named.line.moved(Point { x: degrees * 60_000, y: 0 }))
    }))

    row = rows.first_where(row => row.section == named.name) else panic("the gap isn't exported")
    expect row.note.contains("SHOAL") == (is_aground or named.gap.cause is :shoal)
  }
}

// The CSV's miles for a channel of one leg, which are the same from either end.
fn miles_between(from: (F64, F64), to: (F64, F64)) -> Text {
  drawn = Chart { channels: [channel_through([from, to]), channel_through([to, from])] }
  rows = csv_rows(at_hour(drawn, 0))
  expect rows[0].miles == rows[2].miles
  rows[0].miles
}

test miles_between {
  (60.0, 20.0), (65.5, 20.0) => "330.00"
  (70.0, 20.0), (82.0, 20.0) => "720.00"
  (60.0, 20.0), (65.5, 24.0) => "347.70"
  (64.0, 20.0), (65.0, 20.0) => "60.00"
  (65.0, 20.0), (65.0, 25.0) => "126.79"
}
