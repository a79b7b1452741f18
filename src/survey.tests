import ./bay { box, exported, inside_west, toward, turning_at_12, west_field }
import ./chart { Chart, Field, Hour }
import ./model { carry }
import ./plane { Point }
import ./samples {
  channel, conditions, east_1kn, meridian_180, north_1kn, reaches_at, rectangle, two_fields,
}

test "a stretch is over a shoal only while it drifts across it" {
  drawn = Chart { ..two_fields(north_1kn), shoals: [rectangle(1000, 1500, 2000, 2500)] }
  clear: List<(Int, Int, Condition)> = [(-4000, 0, :usable), (0, 4000, :usable)]
  expect conditions(drawn, 1) == clear and conditions(drawn, 3) == clear
  expect conditions(drawn, 2)
    == [(-4000, 0, :usable), (0, 996, :usable), (996, 2004, :over_shoal), (2004, 4000, :usable)]
}

test "a stretch that turns while it's over a shoal is usable again once it's off" {
  drawn = Chart {
    fields: [turning_at_12(west_field(toward(180)), toward(0))],
    shoals: [box(64.98, 65.0, 23.7, 23.8)],
    channels: [inside_west()],
  }

  expect exported(drawn, 12)[1]
    == "gap 64.9899 23.6999 to 64.9899 23.8001: the channel is over a SHOAL, so find a way round"
  expect exported(drawn, 24)
    == ["usable 65.0500 23.6000 to 65.0500 23.9000: ice drifting 0.30 kn toward 000°"]
}

test "a stretch along a shoal's edge is over it, even in fixed ice at the start" {
  drawn = Chart { ..two_fields(north_1kn), shoals: [rectangle(-5000, 0, -3000, 500)] }
  expect conditions(drawn, 0)[0] == (-4000, -2996, :over_shoal)
}

test "open water can be carried off the chart" {
  drawn = Chart {
    fields: [Field { outline: rectangle(0, -900, meridian_180 - 3000, 900), drift: east_1kn }],
    channels: [channel([(meridian_180 - 4000, 0), (meridian_180 - 1000, 0)])],
  }

  expect conditions(drawn, 2)[1..] == [
    (meridian_180 - 1000, meridian_180 - 4, :usable),
    (meridian_180 - 4, meridian_180 + 1000, :uncharted),
  ]
}

test "the model finds no usable reach on a shoal" (seed: u64, hour: u8) {
  drawn = samples.random_chart(seed)
  for reach in reaches_at(drawn, Int(hour) % 6).filter(reach => reach.condition is :usable) {
    expect not model.runs_aground(reach.line, drawn.shoals)
  }
}

fn carrier_at(parts: [model.Part], leg: Size, place: Fraction) -> Size? {
  (parts.first_where(part => part.has(leg, place)) else panic("it's on the channel")).carrier
}

// The fields at each hour, from the start up to this one.
fn fields_by_hour(drawn: Chart, hour: Hour) -> List<List<Field>> {
  List.filled_by(hour + 1, passed => Forecast.of(drawn, passed).fields)
}

// The fields that close a place on a leg, once they've drifted and the leg has been carried.
fn closers(
  drawn: Chart,
  drifted: [Field],
  leg: Line,
  carried: Line,
  place: Fraction,
) -> List<Size> {
  own = model.field_beneath(drawn.fields, leg, place)
  List.filled_by(drifted.size, index => Size(index)).filter(index => {
    if not model.is_in(drifted[index].outline.corners, carried, place) { return false }
    if not model.is_in(drawn.fields[index].outline.corners, leg, place) { return true }

    own_outline = drawn.fields[own else panic("the place began in ice")].outline
    not model.is_in(own_outline.corners, carry(carried, index, drifted, drawn.fields), place)
  })
}

// The field and the condition that the rules give a place on a leg, at the last of these hours.
fn modeled(
  drawn: Chart,
  hours: [List<Field>],
  leg: Line,
  carried: Line,
  place: Fraction,
) -> (Size?, Condition) {
  own = model.field_beneath(drawn.fields, leg, place)
  if drawn.shoals.any(shoal => model.is_near(shoal.corners, carried, place, 4)) {
    return (own, :over_shoal)
  }

  if own is some(index) and drawn.fields[index].drift is none { return (own, :usable) }
  if not closers(drawn, hours[hours.size - 1], leg, carried, place).is_empty() {
    return (own, :closed)
  }

  ice = own else return (own, :usable)
  for hour, drifted in hours {
    for other in closers(drawn, drifted, leg, carry(leg, ice, drawn.fields, drifted), place) {
      turns = drawn.fields[ice].turns + drawn.fields[other].turns
      if turns.any(turn => turn.hour == hour) { return (own, :closed) }
    }
  }

  (own, :usable)
}

// How far along a leg a point is, east to west or north to south, whichever the leg goes farther.
fn progress(leg: Line, point: Point) -> Int {
  (east, north) = (leg.to.x - leg.from.x, leg.to.y - leg.from.y)
  if east.abs() > north.abs() {
    (point.x - leg.from.x) * east.sign()
  } else {
    (point.y - leg.from.y) * north.sign()
  }
}

// Places from one whole step of a leg to another. They keep just over half a step from each, since
// a reach's ends are rounded.
fn places_between(from: Int, to: Int, steps: Int) -> List<Fraction> {
  (first, last) = (from * 1009 + 505, to * 1009 - 505)
  if first > last { return [] }

  // A corner can touch the leg at a whole step, and cover none of its length.
  List
    .filled_by(20, i => first + (last - first) * i / 19)
    .filter(numerator => numerator % 1009 != 0)
    .map(numerator => Fraction { numerator, denominator: steps * 1009 })
}

test "the reaches make up the whole channel, and each is in the condition that the model finds" (
  seed: u64,
  hour: u8,
) {
  spacing = each(1000, samples.fine_spacing)
  drawn = each(samples.random_chart(seed, spacing), samples.turning_chart(seed, spacing))
  (now, hours) = (Forecast.of(drawn, Int(hour) % 6), fields_by_hour(drawn, Int(hour) % 6))
  for index, reaches in survey(Forecast.of(drawn, 0), now) {
    corners = drawn.channels[index].corners
    parts = model.parts(drawn.fields, corners)
    var at = corners[0], next_corner = 1
    for reach in reaches {
      leg = Line { from: corners[next_corner - 1], to: corners[next_corner] }
      offset = Point { x: reach.line.from.x - at.x, y: reach.line.from.y - at.y }
      (as_drawn, carried) = (reach.line.moved(offset.negated()), leg.moved(offset))
      (from, to) = (progress(leg, as_drawn.from), progress(leg, as_drawn.to))
      expect from <= to and parts.any(part => {
        (part.leg, part.field) == (next_corner - 1, reach.field)
          and carry(leg, part.carrier, drawn.fields, now.fields) == carried
      })

      for place in places_between(from, to, progress(leg, leg.to)) {
        carrier = carrier_at(parts, next_corner - 1, place)
        expect carried == carry(leg, carrier, drawn.fields, now.fields)
        expect (reach.field, reach.condition) == modeled(drawn, hours, leg, carried, place)
      }

      at = as_drawn.to
      if at == leg.to and next_corner + 1 < corners.size { next_corner += 1 }
    }

    expect next_corner == corners.size - 1 and at == corners[next_corner]
  }
}

test "a place that the model finds closed or over a shoal is never rounded away" (
  seed: u64,
  hour: u8,
) {
  spacing = samples.fine_spacing
  var drawn = each(samples.random_chart(seed, spacing), samples.turning_chart(seed, spacing))
  legs = drawn.channels.flat_map(whole => whole.legs())
  drawn.channels = legs.map(leg => channel([(leg.from.x, leg.from.y), (leg.to.x, leg.to.y)]))
  (now, hours) = (Forecast.of(drawn, Int(hour) % 6), fields_by_hour(drawn, Int(hour) % 6))
  for index, reaches in survey(Forecast.of(drawn, 0), now) {
    leg = legs[index]
    parts = model.parts(drawn.fields, [leg.from, leg.to])
    for place in model.sample_places() {
      carried = carry(leg, carrier_at(parts, 0, place), drawn.fields, now.fields)
      (field, condition) = modeled(drawn, hours, leg, carried, place)
      step = progress(leg, leg.at(place))
      expect condition is :usable or reaches.any(reach => {
        (reach.field, reach.condition) == (field, condition)
          and progress(carried, reach.line.from) <= step <= progress(carried, reach.line.to)
      })
    }
  }
}
