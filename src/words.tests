import ./bay {
  Row, at_hour, box, channel_through, csv_rows, exported, moved_to, field_between, toward,
}
import ./chart { Chart }
import ./export
import ./model
import ./outline { Outline }
import ./plane { Point }
import ./samples

// The CSV's rows for the first gap at hour 12.
fn first_gap(drawn: Chart) -> List<Row> {
  csv_rows(at_hour(drawn, 12)).filter(row => row.section == "C1-G1")
}

test "a sheared gap's note says that it's open water, unless a shoal is between its ends" {
  var drawn = Chart {
    fields: [field_between(23.5, 24.0, none), field_between(24.0, 24.5, toward(90))],
    channels: [channel_through([(65.05, 23.8), (65.05, 24.2)])],
  }

  expect first_gap(drawn)[0].note == "sheared apart, across open water"

  drawn.shoals = [box(65.04, 65.06, 24.05, 24.06)]
  [from, to] = first_gap(drawn) else panic("a gap has two ends")
  expect (from.longitude, to.longitude, from.miles) == ("24.000000", "24.142200", "3.60")
  expect from.note == "sheared apart, with a SHOAL between the ends, so find a way round"
}

test "a closed gap's note warns of a shoal between its ends, though the channel went round it" {
  drawn = Chart {
    fields: [Field { outline: box(65.12, 65.2, 23.6, 23.9), drift: toward(180, 50) }],
    shoals: [box(65.02, 65.04, 23.74, 23.76)],
    channels: [channel_through([(65.03, 23.65), (65.08, 23.65), (65.08, 23.85), (65.03, 23.85)])],
  }

  expect export.tally(at_hour(drawn, 12)) == "0 usable stretches and 1 gap"
  from = first_gap(drawn)[0]
  expect (from.course, from.miles) == ("090", "5.07")
  expect from.note == "closed by ice, with a SHOAL between the ends, so find a way round"
}

test "a gap at the chart's edge warns of a shoal between its ends, in all three exports" {
  (shoals, note) = each(
    (
      bay.at_the_edge().shoals,
      "the channel is off the edge of the chart, with a SHOAL between the ends",
    ),
    (List<Outline>(), "the channel is off the edge of the chart"),
  )

  shown = at_hour(Chart { ..bay.at_the_edge(), shoals }, 6)
  gap = csv_rows(shown).filter(row => row.section == "C1-G1")
  expect (gap[0].course, gap[0].miles) == ("000", "4.80")
  expect gap.map(row => row.note) == [note, note]
  expect export.to_gpx(shown).count("<desc>At +6 h: {note}</desc><type>gap</type>") == 2
  expect export.to_text(shown, "bay").lines().has("C1-G1 gap: {note}")
}

test "a gap that has drifted past the 180th meridian warns of a shoal that it crosses there" {
  drawn = Chart {
    fields: [field_between(179.0, 179.9, toward(90, 100))],
    shoals: [box(65.04, 65.06, -179.95, -179.85)],
    channels: [channel_through([(65.01, 179.85), (65.09, 179.85)])],
  }

  off_chart = "the channel is off the edge of the chart"
  expect exported(drawn, 6)
    == ["gap 65.0100 -179.9129 to 65.0900 -179.9129: {off_chart}, with a SHOAL between the ends"]
  expect exported(drawn, 12) == ["gap 65.0100 -179.6758 to 65.0900 -179.6758: {off_chart}"]
}

test "a gap's note says SHOAL just if its line touches one or the channel is over one" (
  seed: u64,
  hour: u8,
) {
  // A random chart is a tenth of a degree wide. All but the first of these are at an edge, and some
  // have more shoals just across the 180th meridian.
  (latitude, longitude, far_side) =
    each((65.0, 24.0, 24.1), (65.0, 179.9, -180.0), (0.0, -180.0, 179.95), (84.99, 24.0, 24.1))
  var drawn = moved_to(samples.random_chart(seed), latitude, longitude)
  drawn.shoals.append(moved_to(samples.random_chart(~seed), latitude, far_side).shoals)
  shown = at_hour(drawn, Int(hour) % 12)
  rows = csv_rows(shown)
  for named in shown.outlook.gaps() {
    is_aground = [-360, 0, 360].any(degrees => drawn.shoals.any(shoal => {
      model.touches(shoal.corners, named.line.moved(Point { x: degrees * 60_000, y: 0 }))
    }))

    row = rows.first_where(row => row.section == named.name) else panic("the gap isn't exported")
    expect row.note.contains("SHOAL") == (is_aground or named.gap.cause is :shoal)
  }
}
