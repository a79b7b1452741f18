import ./bay {
  at_hour, box, channel_through, csv_rows, field_between, moved_to, parting_neighbors, points_at,
  toward, west_field,
}
import ./chart { Chart, Hour }
import ./export
import ./model
import ./samples

test "the radio list has a heading for each stretch and gap, and a line for each waypoint" {
  expect export.to_text(at_hour(parting_neighbors(), 18), "bay") == """
    bay at +18 h

    C1-S1 usable: ice drifting 0.30 kn toward 090°
    1. 65°03.0'N 023°57.8'E
    2. 65°06.0'N 023°57.8'E

    C1-G1 gap: sheared apart, with 3.6 nm of ice to break
    1. 65°06.0'N 023°57.8'E
    2. 65°06.0'N 023°49.3'E

    C1-S2 usable: ice drifting 0.30 kn toward 270°
    1. 65°06.0'N 023°49.3'E
    2. 65°12.0'N 023°49.3'E

    """
}

fn list_of_channel(corners: [(F64, F64)]) -> List<Text> {
  list = export.to_text(at_hour(Chart { channels: [channel_through(corners)] }, 0), "bay")
  list.lines().map(line => "{line}")
}

test "in the radio list, minutes carry into the degrees, and a half goes away from zero" {
  expect list_of_channel([(64.9995, 23.9995), (65.021, 24.104), (65.054, 24.2025)]) == [
    "bay at +0 h",
    "",
    "C1-S1 usable: open water",
    "1. 65°00.0'N 024°00.0'E",
    "2. 65°01.3'N 024°06.2'E",
    "3. 65°03.2'N 024°12.2'E",
  ]
  expect list_of_channel([(-70.254, -3.1025), (-70.256, 0.106)])[3..]
    == ["1. 70°15.2'S 003°06.2'W", "2. 70°15.4'S 000°06.4'E"]
}

test "a waypoint is in the radio list even if it reads the same as the one before" {
  drawn = Chart {
    fields: [west_field(toward(90)), field_between(24.0, 24.5, none)],
    channels: [channel_through([(65.05, 24.2), (65.05, 23.6)])],
  }

  expect export.to_text(at_hour(drawn, 12), "bay").lines()[2..] == [
    "C1-S1 usable: shore-fixed ice",
    "1. 65°03.0'N 024°12.0'E",
    "2. 65°03.0'N 024°00.0'E",
    "",
    "C1-G1 gap: closed by ice, so expect a ridge",
    "1. 65°03.0'N 024°00.0'E",
    "2. 65°03.0'N 024°00.0'E",
    "",
    "C1-S2 usable: ice drifting 0.30 kn toward 090°",
    "1. 65°03.0'N 024°00.0'E",
    "2. 65°03.0'N 023°44.5'E",
  ]
}

// The latitude that's so many minutes north of 65°N.
fn north(minutes: F64) -> F64 { 65.0 + minutes / 60.0 }

// Returns the waypoints of the chart's one channel, as they're read out.
fn read_out(drawn: Chart, hour: Hour = 0) -> List<Text> {
  legs = at_hour(drawn, hour).outlook.routes[0].legs
  rounding = Rounding.of(legs, drawn.shoals)
  ([legs[0].line.from] + legs.map(leg => leg.line.to)).map(point => rounding.reading(point).text())
}

fn past(shoals: [Outline], corners: [(F64, F64)]) -> Chart {
  Chart { shoals, channels: [channel_through(corners)] }
}

test "a leg that passes close to a shoal keeps its tenths if they keep it off" {
  shoal = box(north(3.05), north(4.0), 23.7, 23.8)
  expect read_out(past([shoal], [(north(3.04), 23.6), (north(3.04), 23.9)]))
    == ["65°03.0'N 023°36.0'E", "65°03.0'N 023°54.0'E"]
}

test "a leg that tenths would put on a shoal gets hundredths, and the rest keep their tenths" {
  shoal = box(north(2.0), north(3.035), 23.7, 23.8)
  expect read_out(past([shoal], [(north(3.04), 23.6), (north(3.04), 23.9), (north(5.04), 23.9)]))
    == ["65°03.04'N 023°36.00'E", "65°03.04'N 023°54.00'E", "65°05.0'N 023°54.0'E"]
}

test "a passage that's too narrow for hundredths gets thousandths" {
  shoals = [box(north(2.0), north(3.041), 23.7, 23.8), box(north(3.047), north(4.0), 23.7, 23.8)]
  expect read_out(past(shoals, [(north(3.044), 23.69), (north(3.044), 23.81)]))
    == ["65°03.044'N 023°41.400'E", "65°03.044'N 023°48.600'E"]
}

test "where a channel runs onto a shoal, just the waypoints at its edges are longer" {
  expect read_out(past([box(65.0, 65.1, 23.7, 23.8)], [(65.05, 23.6), (65.05, 23.9)])) == [
    "65°03.0'N 023°36.0'E",
    "65°03.000'N 023°41.996'E",
    "65°03.000'N 023°48.004'E",
    "65°03.0'N 023°54.0'E",
  ]
}

test "a leg whose ends would both round to one spot on a shoal is kept off it" {
  shoal = box(north(2.0), north(3.01), 23.7, 23.8)
  expect read_out(past([shoal], [(north(3.03), 23.75), (north(3.04), 23.75)]))
    == ["65°03.03'N 023°45.00'E", "65°03.04'N 023°45.00'E"]
}

test "a leg that's moved onto a shoal by the next one's decimals gets more of its own" {
  // The first leg passes north of this, and in tenths it would pass south of it.
  rock = box(north(3.015), north(3.025), 23.64, 23.66)
  corners = [(north(3.04), 23.6), (north(3.04), 23.7), (north(3.04), 23.9)]
  expect read_out(past([rock], corners))[0] == "65°03.0'N 023°36.0'E"
  expect read_out(past([rock, box(north(2.0), north(3.035), 23.75, 23.85)], corners))
    == ["65°03.04'N 023°36.00'E", "65°03.04'N 023°42.00'E", "65°03.04'N 023°54.00'E"]
}

test "a gap that doesn't warn of a shoal isn't rounded onto one" {
  var drawn = Chart {
    fields: [field_between(23.5, 24.0, none), field_between(24.0, 24.5, toward(90))],
    channels: [channel_through([(north(3.04), 23.6), (north(3.04), 24.2)])],
  }

  expect read_out(drawn, 12)[1..3] == ["65°03.0'N 024°00.0'E", "65°03.0'N 024°08.5'E"]

  drawn.shoals = [box(north(2.0), north(3.035), 24.05, 24.1)]
  expect read_out(drawn, 12)[1..3] == ["65°03.04'N 024°00.00'E", "65°03.04'N 024°08.53'E"]

  // The gap misses this by less than a metre, so only its exact ends will do.
  drawn.shoals = [box(north(2.0), north(3.0396), 24.05, 24.1)]
  expect read_out(drawn, 12)[1..3] == ["65°03.04'N 024°00.00'E", "65°03.040'N 024°08.532'E"]
}

test "a waypoint isn't rounded to the 180th meridian if a shoal reaches that from the far side" {
  corners = [(65.05, 179.9), (65.05, 179.9995)]
  expect read_out(past([], corners))[1] == "65°03.0'N 180°00.0'E"
  expect read_out(past([box(65.0, 65.1, -180.0, -179.9)], corners))[1] == "65°03.00'N 179°59.97'E"
  expect read_out(past([box(65.0, 65.1, 179.9, 180.0)], [(65.05, -179.9995), (65.05, -179.9)]))[0]
    == "65°03.00'N 179°59.97'W"
}

// Reads such an angle as 65°03.0'N, and returns it in degrees with the size of its last digit.
fn angle_in(text: Str) -> (F64, F64) {
  (whole, some(rest)) = text.cut_text("°") else panic("it has no degrees")
  (minutes, some(side)) = rest.cut('\'') else panic("it has no minutes")
  (some(first), some(second)) =
    (whole.to_float(), minutes.to_float()) else panic("it has no number")
  sign = if side == "S" or side == "W" { -1.0 } else { 1.0 }
  (sign * (first + second / 60.0), 0.1.powi(minutes.size - "00.".size) / 60.0)
}

test "read back, the radio list matches the CSV, and no leg that's given as clear is on a shoal" (
  seed: u64,
  hour: u8,
) {
  // On the finer grids, a tenth of a minute is a good part of the chart.
  drawn =
    moved_to(samples.random_chart(seed, each(1000, 130, samples.fine_spacing)), each(65.0, -84.9))
  shown = at_hour(drawn, Int(hour) % 6)
  sections = csv_rows(shown).chunks_by(row => row.section).map(rows => copy rows)
  list = export.to_text(shown, "bay")
  blocks = list.split_text("\n\n").list()[1..].map(block => block.lines())
  expect blocks.size == sections.size
  for at, rows in sections {
    (name, status, note) = (rows[0].section, rows[0].status, rows[0].note)
    expect blocks[at][0] == "{name} {status}: {note}" and blocks[at].size == 1 + rows.size

    var heard = List<Point>()
    for index, row in rows {
      [number, north, east] = blocks[at][index + 1].words().list() else panic("it isn't a waypoint")
      ((latitude, step), (longitude, _)) = (angle_in(north), angle_in(east))
      exact = earth.position_of(row.point())
      half_unit = 0.5 / 60_000.0
      expect number == "{row.waypoint}."
      expect (latitude - exact.latitude).abs() <= step / 2.0 + half_unit
      expect (longitude - exact.longitude).abs() <= step / 2.0 + 1e-12
      expect step > 0.09 / 60.0 or not drawn.shoals.is_empty()
      heard.append(points_at([(latitude, longitude)]))
    }

    if note.contains("SHOAL") or note.contains("off the edge") { continue }
    for leg in plane.lines_through(heard) { expect not model.runs_aground(leg, drawn.shoals) }
  }
}
