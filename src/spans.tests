fn tenths(from: Int, to: Int) -> Span {
  Span {
    from: Fraction { numerator: from, denominator: 10 },
    to: Fraction { numerator: to, denominator: 10 },
  }
}

test "the first layer wins where two overlap" {
  expect divide(tenths(0, 10), [[tenths(3, 5)], [tenths(-4, 7)]]) == [
    Piece { span: tenths(0, 3), layer: 1 },
    Piece { span: tenths(3, 5), layer: 0 },
    Piece { span: tenths(5, 7), layer: 1 },
    Piece { span: tenths(7, 10), layer: none },
  ]
}

test "there's no cut at a touch, at a hidden end, or where a layer's own spans meet" {
  layers: List<Layer> = [[tenths(2, 2)], [tenths(4, 12), tenths(0, 4)], [tenths(1, 3)]]
  expect divide(tenths(0, 10), layers) == [Piece { span: tenths(0, 10), layer: 1 }]
}

test "fractions that a float can't tell apart are still in order" {
  large = 1 << 60
  lower = Fraction { numerator: large - 1, denominator: large }
  higher = Fraction { numerator: large, denominator: large + 1 }
  expect lower.is_before(higher) and not higher.is_before(lower) and not lower.is_before(lower)
}
