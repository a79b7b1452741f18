// Charts for the tests, and their reaches. They're on the equator, where a mile is 1,000 units.
import random
import ./chart { Channel, Chart, Drift, Field, Hour, Turn }
import ./forecast { Forecast }
import ./model { points }
import ./outline { Outline }
import ./plane { Point }
import ./survey { Condition, Reach }

pub const north_1kn = Drift { speed: 100, toward: 0 }
pub const east_1kn = Drift { speed: 100, toward: 90 }
pub const west_1kn = Drift { speed: 100, toward: 270 }

// The chart's eastern edge.
pub const meridian_180 = 180 * 60_000

pub fn rectangle(west: Int, south: Int, east: Int, north: Int) -> Outline {
  corners = points([(west, south), (east, south), (east, north), (west, north)])
  Outline.new(corners) catch _ { panic("it isn't a rectangle") }
}

pub fn channel(corners: [(Int, Int)]) -> Channel {
  Channel.of(points(corners)) else panic("it has no length")
}

// A channel runs east from fixed ice into a field that drifts, and crosses between them at x = 0.
pub fn two_fields(drift: Drift) -> Chart {
  Chart {
    fields: [
      Field { outline: rectangle(-5000, -9000, 0, 9000) },
      Field { outline: rectangle(0, -9000, 5000, 9000), drift },
    ],
    channels: [channel([(-4000, 0), (4000, 0)])],
  }
}

// At hour 1, a point of ice that's under a unit wide is across the channel at x = 2000.
pub fn needle_of_ice() -> Chart {
  needle = Outline.new(points([(1990, -9000), (2010, -9000), (2000, -900)])) catch _ {
    panic("it isn't a triangle")
  }

  Chart {
    fields: [Field { outline: needle, drift: north_1kn }],
    channels: [channel([(0, 0), (4000, 0)])],
  }
}

// Corners are on a grid of 7 by 7, so lines often pass through them and run along edges.
pub fn random_point(edit rng: random.Rng, spacing: Int) -> Point {
  Point { x: spacing * rng.below(7), y: spacing * rng.below(7) }
}

pub fn random_outline(edit rng: random.Rng, spacing: Int) -> Outline {
  loop {
    corners = List.filled_by(3 + rng.below(5), _ => random_point(edit rng, spacing))
    return Outline.new(corners) catch _ { continue }
  }
}

// On a grid this fine, many pieces of a channel are under a unit long, so rounding matters.
pub const fine_spacing = 10

pub fn random_drift(edit rng: random.Rng, spacing: Int) -> Drift {
  toward = if rng.below(2) == 0 { 90 * rng.below(4) } else { rng.below(360) }
  Drift { speed: spacing.ceil_div(40) * rng.below(4), toward }
}

pub fn random_chart(seed: u64, spacing: Int = 1000) -> Chart {
  var rng = random.new(seed), chart = Chart {}
  for _ in 0..rng.below(5) {
    drift: Drift? = if rng.below(3) == 0 { none } else { random_drift(edit rng, spacing) }
    chart.fields.push(Field { outline: random_outline(edit rng, spacing), drift })
  }

  for _ in 0..rng.below(3) { chart.shoals.push(random_outline(edit rng, spacing / 2)) }
  while chart.channels.size < 2 {
    corners = List.filled_by(2 + rng.below(4), _ => random_point(edit rng, spacing))
    if Channel.of(corners) is some(drawn) { chart.channels.push(drawn) }
  }

  chart
}

// Gives the drifting fields turns in the first five hours. Fields often take the same drift, keep
// the one they had, or go back the way they came.
pub fn with_random_turns(take drawn: Chart, seed: u64, spacing: Int = 1000) -> Chart {
  var rng = random.new(~seed), turned = drawn
  for hour in 1..=5 {
    wind = random_drift(edit rng, spacing)
    for edit field in turned.fields {
      before = field.drift_at(hour) else continue
      drift = match rng.below(10) {
        0 => before
        1 => Drift { ..before, toward: (before.toward + 180) % 360 }
        2 | 3 => wind
        else => continue
      }

      field.turns.push(Turn { hour, drift })
    }
  }

  turned
}

pub fn turning_chart(seed: u64, spacing: Int = 1000) -> Chart {
  with_random_turns(random_chart(seed, spacing), seed, spacing)
}

pub fn reaches_at(drawn: Chart, hour: Hour) -> List<Reach> {
  survey.survey(Forecast.of(drawn, 0), Forecast.of(drawn, hour)).flat_map(reaches => reaches)
}

// For a channel that runs east: where each reach begins and ends, and its condition.
pub fn conditions(drawn: Chart, hour: Hour) -> List<(Int, Int, Condition)> {
  reaches_at(drawn, hour).map(reach => (reach.line.from.x, reach.line.to.x, reach.condition))
}
