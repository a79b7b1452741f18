// How many digits each waypoint needs when it's read out.
//
// A tenth of a minute can move a waypoint by 100 m, and a usable leg may be only 3 m from a shoal.
// So a waypoint gets more decimals where the ships that steer by it would otherwise go aground.
import ./earth
import ./outline { Outline }
import ./plane { Line, Point }
import ./reading { Places, Reading, most_places }
import ./route { Leg }

const usual_places: Places = 1

// A reading and a shoal's corner can each be half a unit from the point that stands for it.
const rounding_error = 1

// This goes by position, so where one stretch or gap ends and the next begins, both read the same.
pub type Rounding { longer: Map<Point, Places> }

pub fn Rounding.of(legs: [Leg], shoals: [Outline]) -> Rounding {
  proved require route.keeps_off(legs, shoals)

  // No leg is read out as usable over a shoal, and nor is a gap that's given as clear.
  claim every leg in legs {
    if leg.passage is :usable(_) or is_given_as_clear(leg) { result.keeps_off(leg.line, shoals) }
  }

  lines = legs.filter(is_given_as_clear).map(leg => leg.line)
  var rounding = Rounding { longer: Map() }

  // More decimals for one leg also move the legs that meet it, so those are looked at again.
  loop {
    var is_settled = true
    for index, line in lines {
      invariant if is_settled {
        every done in lines[..index] { rounding.keeps_off(done, shoals) }
      }

      if not stays_clear(line, rounding.places(line.from), rounding.places(line.to), shoals) {
        rounding.lengthen(line, shoals)
        is_settled = false
      }
    }

    if is_settled { return rounding }
  }
}

// Whether a ship that steers between the readings of a line's ends is never on a shoal.
spec fn Rounding.keeps_off(self, line: Line, shoals: [Outline]) -> Bool {
  @reading(line.from).point() is some(from)
    and @reading(line.to).point() is some(to)
    and every shoal in shoals { shoal.is_clear_of(Line { from, to }) }
}

pub fn Rounding.reading(self, point: Point) -> Reading { Reading.of(point, @places(point)) }

fn Rounding.places(self, point: Point) -> Places { @longer.get(point) else usual_places }

// Gives a line's ends the fewest extra decimals that keep it clear.
fn Rounding.lengthen(edit self, line: Line, shoals: [Outline]) {
  var choices = List<(Places, Places)>()
  for from in @places(line.from)..=most_places {
    for to in @places(line.to)..=most_places {
      if stays_clear(line, from, to, shoals) { choices.push((from, to)) }
    }
  }

  (from, to) = choices.min_by(((first, second)) => first + second)
    else panic("the longest readings are the line's own ends")
  @longer[line.from] = from
  @longer[line.to] = max(to, @places(line.to))  // The two ends may be one point.
}

// A gap whose note doesn't warn of a shoal is steered along too, once it has been broken.
fn is_given_as_clear(leg: Leg) -> Bool {
  match leg.passage {
    :usable(_) => true
    :gap(gap) => not gap.needs_detour() and gap.cause is not :uncharted
  }
}

// Whether a line that's clear of the shoals still is, when its ends have that many decimals.
fn stays_clear(line: Line, from: Places, to: Places, shoals: [Outline]) -> Bool {
  steered = Line { from: rounded(line.from, from), to: rounded(line.to, to) }

  // An end can round to the 180th meridian, and so to the edge of a shoal at the chart's far side.
  steered == line
    or not earth.aliases(steered, rounding_error)
      .any(alias => shoals.any(shoal => shoal.is_near(alias, rounding_error)))
}

fn rounded(point: Point, places: Places) -> Point {
  Reading.of(point, places).point() else panic("a leg that's given as clear is on the chart")
}
