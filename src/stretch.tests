import ./model { line }
import ./samples { channel, north_1kn, rectangle, two_fields }

fn attached(corners: [(Int, Int)], fields: [Field]) -> List<(Line, Size?)> {
  attach(channel(corners), fields).map(segment => (segment.line(), segment.field))
}

test "a channel is split where it leaves one field for the next, and for open water" {
  expect attached([(-4000, 0), (8000, 3000)], two_fields(north_1kn).fields) == [
    (line((-4000, 0), (0, 1000)), 0),
    (line((0, 1000), (5000, 2250)), 1),
    (line((5000, 2250), (8000, 3000)), none),
  ]
}

test "the split is exact even between two points of the chart" {
  [first, second] = attach(channel([(-1, 0), (2, 1)]), two_fields(north_1kn).fields)
    else panic("it wasn't split once")
  expect 3 * first.span.to.numerator == first.span.to.denominator
  expect first.span.to == second.span.from
}

test "a channel along the edge of fixed ice belongs to it, whichever way it runs" {
  fields = two_fields(north_1kn).fields
  expect attached([(0, -100), (0, 100)], fields) == [(line((0, -100), (0, 100)), 0)]
  expect attached([(0, 100), (0, -100)], fields) == [(line((0, 100), (0, -100)), 0)]
}

test "a channel that only touches a corner isn't split" {
  expect attached([(-5, 5), (5, -5)], [Field { outline: rectangle(0, 0, 9, 9) }])
    == [(line((-5, 5), (5, -5)), none)]
}

test "every place on a channel is in one segment, which has the ice that the model finds there" (
  seed: u64,
) {
  drawn = samples.random_chart(seed)
  for leg in drawn.channels[0].legs() {
    segments = attach(Channel.of([leg.from, leg.to]) else panic("a leg has a length"), drawn.fields)
    for place in model.sample_places() {
      holders = segments.filter(
        segment => segment.span.from.is_before(place) and place.is_before(segment.span.to)
      )
      expect holders.map(segment => segment.field)
        == [model.field_beneath(drawn.fields, leg, place)]
    }
  }
}
