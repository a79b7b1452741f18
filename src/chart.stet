// What the mate has drawn, as it lies at the starting hour.
import ./outline { Outline }
import ./plane { Line, Point }

// Sea ice seldom makes even two knots, so a speed above this is a slip of the finger.
pub const max_knots = 10

// In hundredths of a knot.
pub type Speed = Int where 0 <= it <= 100 * max_knots

// In degrees clockwise from true north.
pub type Bearing = Int where 0 <= it < 360

pub data Drift { speed: Speed, toward: Bearing }

pub type Knots = Decimal(2)

// Returns none if either number is out of range. North can be 0 or 360.
pub fn Drift.of(knots: Knots, degrees: Int) -> Drift? {
  Drift {
    speed: try Speed.of(knots.units),
    toward: try Bearing.of(if degrees == 360 { 0 } else { degrees }),
  }
}

pub fn Drift.knots(self) -> Knots { Knots.units(@speed) }

// Ten days, which is as far as forecasts of the wind reach.
pub const last_hour = 240
pub type Hour = Int where 0 <= it <= last_hour

pub type TurnHour = Int where 1 <= it <= last_hour

// The drift that a field has from this hour until its next turn.
pub data Turn { hour: TurnHour, drift: Drift }

// `drift` is the one that it starts with. A field with no drift is fixed to the shore.
pub data Field { outline: Outline, drift: Drift? = none, turns: List<Turn> = [] }
  where (drift is not none or turns.is_empty())
    and every i in 1..turns.size { turns[i - 1].hour < turns[i].hour }

// The turn that a field is following at an hour, or none if it still has its starting drift.
fn Field.latest_turn(self, hour: Hour) -> Turn? { @turns.last_where(turn => turn.hour <= hour) }

// The drift that takes a field from this hour to the next.
pub fn Field.drift_at(self, hour: Hour) -> Drift? {
  claim if @turns.all(turn => turn.hour > hour) { result == @drift }
  claim every i, turn in @turns {
    if turn.hour <= hour and @turns[i + 1..].all(later => later.hour > hour) {
      result == turn.drift
    }
  }

  @latest_turn(hour).map(turn => turn.drift) else @drift
}

// The hour when the drift that a field has at this one began.
pub fn Field.drift_began(self, hour: Hour) -> Hour {
  claim result <= hour and (result == 0 or @turns_at(result))
  claim every turn in @turns { not (result < turn.hour <= hour) }

  @latest_turn(hour).map(turn => turn.hour) else 0
}

pub fn Field.turns_at(self, hour: Int) -> Bool { @turns.any(turn => turn.hour == hour) }

// The field with the drift that it has at an hour, and just the turns that are still to come.
pub fn Field.starting_at(self, hour: Hour) -> Field {
  Field { ..self, drift: @drift_at(hour), turns: @turns.filter(turn => turn.hour > hour) }
}

// This replaces any turn at that hour. At the starting hour, it sets the starting drift.
pub fn Field.set_drift(edit self, hour: Hour, drift: Drift) {
  require hour == 0 or @drift is not none
  claim @outline == old @outline
  claim @drift == if hour == 0 { some(drift) } else { old @drift }
  claim every turn: Turn {
    @turns.has(turn) == if turn.hour == hour { turn.drift == drift } else { (old @turns).has(turn) }
  }

  // allow(slow-guard): checking the order of one field's turns is cheap, once for each key.
  if hour == 0 {
    @drift = drift
  } else {
    @turns = @turns.filter(turn => turn.hour < hour)
      + [Turn { hour, drift }]
      + @turns.filter(turn => turn.hour > hour)
  }
}

pub fn Field.remove_turn(edit self, hour: Hour) {
  @turns = @turns.filter(turn => turn.hour != hour)
}

// Changes the drift that a field has at an hour, from when that began. None fixes it to the shore.
pub fn Field.correct(edit self, hour: Hour, drift: Drift?) {
  if drift is some(corrected) {
    @set_drift(@drift_began(hour), corrected)
  } else {
    self = Field { outline: @outline }
  }
}

pub fn Field.moved(self, offset: Point) -> Field {
  Field { ..self, outline: @outline.moved(offset) }
}

// No two corners in a row are the same.
pub type Channel { pub readonly corners: List<Point> }
  claim @corners.size >= 2
  claim every i in 1..@corners.size { @corners[i - 1] != @corners[i] }

// Returns none if the points are all the same, or there aren't any.
pub fn Channel.of(points: [Point]) -> Channel? {
  var corners = copy points
  corners.dedup()
  if corners.size < 2 { none } else { Channel { corners } }
}

pub fn Channel.legs(self) -> List<Line> {
  claim result.size == @corners.size - 1
  claim every i, leg in result { leg.from == @corners[i] and leg.to == @corners[i + 1] }

  plane.lines_through(@corners)
}

pub data Chart {
  fields: List<Field> = [],
  shoals: List<Outline> = [],
  channels: List<Channel> = [],
}

// The corners of everything on the chart.
pub fn Chart.corners(self) -> List<Point> {
  @fields.flat_map(field => field.outline.corners)
    + @shoals.flat_map(shoal => shoal.corners)
    + @channels.flat_map(channel => channel.corners)
}

// Returns the indexes of the fields that aren't fixed to the shore.
pub fn Chart.drifting_fields(self) -> List<Size> {
  List.filled_by(@fields.size, i => Size(i)).filter(i => @fields[i].drift is not none)
}

// The hours at which any field turns, in order.
pub fn Chart.turn_hours(self) -> List<TurnHour> {
  claim every hour: TurnHour {
    result.has(hour) == @fields.any(field => field.turns_at(hour))
  }

  claim result.is_sorted()

  var hours = @fields.flat_map(field => field.turns.map(turn => turn.hour))
  hours.sort()
  hours.dedup()
  hours
}

// Whether the two differ in nothing but how their fields move.
pub fn Chart.has_shapes_of(self, other: Chart) -> Bool {
  @fields.map(field => field.outline) == other.fields.map(field => field.outline)
    and @shoals == other.shoals
    and @channels == other.channels
}

// Shore-fixed ice is above drifting ice, and otherwise a later field is above an earlier one.
pub spec fn is_above(fields: [Field], upper: Int, lower: Int) -> Bool {
  require 0 <= upper < fields.size, 0 <= lower < fields.size

  is_fixed = fields[upper].drift is none
  if is_fixed == (fields[lower].drift is none) { upper > lower } else { is_fixed }
}

// Returns whichever of two fields would be on top.
pub fn upper_of(fields: [Field], one: Size, other: Size) -> Size {
  claim result == one or result == other
  claim not is_above(fields, one, result) and not is_above(fields, other, result)

  if depth(fields, one) < depth(fields, other) { one } else { other }
}

fn depth(fields: [Field], index: Size) -> (Bool, Int) { (fields[index].drift is not none, -index) }

// Whether the list has every field's index once, from the top down.
pub spec fn is_stacked(order: [Size], fields: [Field]) -> Bool {
  order.all(index => index < fields.size)
    and (every index in 0..fields.size {
      any rank in 0..order.size { order[rank] == index }
    })
    and every lower in 0..order.size {
      every upper in 0..lower { is_above(fields, order[upper], order[lower]) }
    }
}

// Returns the fields' indexes from the top down, for where they overlap.
pub fn stacking_order(fields: [Field]) -> List<Size> {
  claim is_stacked(result, fields)

  List.filled_by(fields.size, i => Size(i)).sorted_by(i => depth(fields, i))
}

// Returns the index of the field that's on top at a point, or none in open water.
pub fn field_at(fields: [Field], point: Point) -> Size? {
  stacking_order(fields).first_where(index => fields[index].outline.contains(point))
}
