import ./bay { Row, at_hour, box, channel_through, csv_rows, field_between, toward }
import ./chart { Chart }
import ./export

// The CSV's rows for the first gap at hour 12.
fn first_gap(drawn: Chart) -> List<Row> {
  csv_rows(at_hour(drawn, 12)).filter(row => row.section == "C1-G1")
}

test "a sheared gap's note says that it's open water, unless a shoal is between its ends" {
  var drawn = Chart {
    fields: [field_between(23.5, 24.0, none), field_between(24.0, 24.5, toward(90))],
    channels: [channel_through([(65.05, 23.8), (65.05, 24.2)])],
  }

  expect first_gap(drawn)[0].note == "sheared apart, across open water"

  drawn.shoals = [box(65.04, 65.06, 24.05, 24.06)]
  [from, to] = first_gap(drawn) else panic("a gap has two ends")
  expect (from.longitude, to.longitude, from.miles) == ("24.000000", "24.142200", "3.60")
  expect from.note == "sheared apart, with a SHOAL between the ends, so find a way round"
}

test "a closed gap's note warns of a shoal between its ends, though the channel went round it" {
  drawn = Chart {
    fields: [Field { outline: box(65.12, 65.2, 23.6, 23.9), drift: toward(180, 50) }],
    shoals: [box(65.02, 65.04, 23.74, 23.76)],
    channels: [channel_through([(65.03, 23.65), (65.08, 23.65), (65.08, 23.85), (65.03, 23.85)])],
  }

  expect export.tally(at_hour(drawn, 12)) == "0 usable stretches and 1 gap"
  from = first_gap(drawn)[0]
  expect (from.course, from.miles) == ("090", "5.07")
  expect from.note == "closed by ice, with a SHOAL between the ends, so find a way round"
}
