import random
import ./model { line, points }
import ./samples { random_outline, random_point }

fn is_covered(layer: Layer, place: Fraction) -> Bool {
  layer.any(span => span.from.is_before(place) and place.is_before(span.to))
}

test "an outline has to enclose something, once" {
  expect Outline.new([]) fails :too_few_corners
  expect Outline.new(points([(0, 0), (1, 1), (1, 1), (0, 0)])) fails :too_few_corners
  expect Outline.new(points([(0, 0), (1, 1), (3, 3)])) fails :no_area
  expect Outline.new(points([(0, 0), (4, 4), (4, 0), (0, 4)])) fails :crosses_itself
  expect Outline.new(points([(0, 0), (4, 0), (2, 0), (2, 4)])) fails :crosses_itself
  expect Outline.new(points([(0, 0), (2, 0), (4, 0), (0, 4), (0, 0)])).corners.size == 4
}

test "a line is inside an outline just where the model says" (seed: u64) {
  var rng = random.new(seed)
  for _ in 0..20 {
    outline = random_outline(edit rng, 1)
    along = Line { from: random_point(edit rng, 1), to: random_point(edit rng, 1) }
    expect outline.contains(along.from) == model.is_in(outline.corners, along, spans.zero)
    if along.from == along.to { continue }

    layer = outline.cover(along)
    for place in model.sample_places() {
      is_inside = model.is_in(outline.corners, along, place)
      expect is_covered(layer, place) == is_inside
      if is_inside { expect outline.touches(along) }
    }
  }
}

test "a line touches an outline just if the model finds an end or a crossing on it" (seed: u64) {
  var rng = random.new(seed)
  for _ in 0..20 {
    outline = random_outline(edit rng, 1)
    along = Line { from: random_point(edit rng, 1), to: random_point(edit rng, 1) }
    expect outline.touches(along) == model.touches(outline.corners, along)
  }
}

test "a line that only meets a corner touches the outline, and one that passes by doesn't" {
  triangle = Outline.new(points([(0, 0), (4, 0), (0, 4)]))
  expect triangle.touches(line((3, -1), (5, 1)))
  expect not triangle.touches(line((5, 0), (0, 5))) and not triangle.touches(line((5, 0), (9, 0)))
}

test "a margin covers a line that passes close by, for as long as it's close" {
  triangle = Outline.new(points([(0, 0), (40, 0), (0, 40)]))
  passing = line((-50, -3), (50, -3))
  pieces = spans.divide(spans.whole, [triangle.cover_with_margin(passing, 3)])
  expect pieces.map(piece => (passing.at(piece.span.to).x, piece.layer is not none))
    == [(-3, false), (43, true), (50, false)]
  expect triangle.cover_with_margin(passing, 2).is_empty()
}

test "a line or a point is near an outline if any of it is within the margin" {
  triangle = Outline.new(points([(0, 0), (40, 0), (0, 40)]))
  for passing in [line((-50, -3), (50, -3)), line((43, 3), (43, 3)), line((46, 0), (0, 46))] {
    expect triangle.is_near(passing, 3) and not triangle.is_near(passing, 2)
  }

  expect triangle.is_near(line((9, 9), (9, 9)), 1)
  expect triangle.is_near(line((20, 20), (21, 20)), 100)
}
