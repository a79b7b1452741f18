// Places along a line, as exact fractions of the way from its start to its end.

// Two fractions can be the same number and have different fields, so compare them by `is_before`.
pub data Fraction { numerator: Int, denominator: Int } where denominator > 0

pub const zero = Fraction { numerator: 0, denominator: 1 }
pub const one = Fraction { numerator: 1, denominator: 1 }

pub spec fn precedes(a: Fraction, b: Fraction) -> Bool {
  opaque
  a.numerator * b.denominator < b.numerator * a.denominator
}

pub fn Fraction.is_before(self, other: Fraction) -> Bool {
  claim result == precedes(self, other)

  i128(@numerator) * other.denominator < i128(other.numerator) * @denominator
}

// Whether the place is between the line's ends, or is one of them.
pub spec fn Fraction.is_on_line(self) -> Bool { 0 <= @numerator <= @denominator }

pub fn Fraction.to_float(self) -> F64 { F64(@numerator) / F64(@denominator) }

// The places from `from` up to `to`, but not `to` itself. So spans that meet share no place, and
// one that ends where it starts is empty.
pub data Span { from: Fraction, to: Fraction }

pub const whole = Span { from: zero, to: one }

pub spec fn Span.is_on_line(self) -> Bool { @from.is_on_line() and @to.is_on_line() }

pub spec fn Span.is_part_of_line(self) -> Bool { @is_on_line() and precedes(@from, @to) }

pub spec fn holds(span: Span, place: Fraction) -> Bool {
  not precedes(place, span.from) and precedes(place, span.to)
}

pub proof fn held_places_are_on_line(span: Span, place: Fraction) {
  about holds(span, place)
  claim if span.is_on_line() and holds(span, place) { place.is_on_line() }
}

// Whether the parts run end to end, from the span's start to its end, and none is empty.
pub spec fn fills(parts: [Span], span: Span) -> Bool {
  not parts.is_empty()
    and parts[0].from == span.from
    and parts[parts.size - 1].to == span.to
    and parts.all(part => precedes(part.from, part.to))
    and every i in 1..parts.size { parts[i - 1].to == parts[i].from }
}

// The spans of a line that something covers, such as a field of ice. They may overlap.
pub type Layer = List<Span>

pub spec fn covers(layer: [Span], place: Fraction) -> Bool {
  any span in layer { holds(span, place) }
}

// How many of the places are at or before another.
pub spec fn count_up_to(places: [Fraction], place: Fraction) -> Int {
  places.count(other => not precedes(place, other))
}

// Adds the spans of a line that goes in and comes out by turns, at places given in any order.
pub fn add_by_turns(edit layer: Layer, take places: List<Fraction>) {
  proved require places.size % 2 == 0
  claim every place: Fraction {
    covers(layer, place) == (covers(old layer, place) or count_up_to(old places, place) % 2 == 1)
  }

  proof order_laws()
  places.sort_with((a, b) => a.is_before(b))
  prove every place: Fraction {
    every i, other in places { precedes(place, other) == (count_up_to(places, place) <= i) }
  } by {
    counts_a_prefix(places, place)
  }

  for pair in 0..places.size / 2 {
    invariant every place: Fraction {
      covers(layer, place)
        == (covers(old layer, place)
          or (count_up_to(places, place) % 2 == 1 and count_up_to(places, place) < 2 * pair))
    }

    layer.push(Span { from: places[2 * pair], to: places[2 * pair + 1] })
  }
}

proof fn counts_a_prefix(places: [Fraction], place: Fraction) {
  require every i in 1..places.size { not precedes(places[i], places[i - 1]) }
  claim every i, other in places { precedes(place, other) == (count_up_to(places, place) <= i) }

  if places.size > 0 { counts_a_prefix(places[..places.size - 1], place) }
}

// Whether `top` is the first layer that covers the place, or is none and no layer does.
pub spec fn is_top(layers: [Layer], place: Fraction, top: Size?) -> Bool {
  match top {
    some(index) => index < layers.size
      and covers(layers[index], place)
      and every above in 0..index { not covers(layers[above], place) }
    none => every index in 0..layers.size { not covers(layers[index], place) }
  }
}

pub data Piece { span: Span, layer: Size? }

// Cuts a span wherever the first layer that covers it changes.
pub fn divide(span: Span, layers: [Layer]) -> List<Piece> {
  // Nothing is lost or repeated: the pieces run end to end, from the span's start to its end.
  claim result.is_empty() == not precedes(span.from, span.to)
  claim if not result.is_empty() {
    result[0].span.from == span.from and result[result.size - 1].span.to == span.to
  }

  claim every i in 1..result.size { result[i - 1].span.to == result[i].span.from }
  claim every piece in result { precedes(piece.span.from, piece.span.to) }
  claim every piece in result {
    not precedes(piece.span.from, span.from) and not precedes(span.to, piece.span.to)
  }

  claim if span.is_on_line() {
    every piece in result { piece.span.is_on_line() }
  }

  // No cut is missed or misplaced, and there are no others.
  claim every piece in result { is_uniform(layers, piece) }
  claim every i in 1..result.size { result[i - 1].layer != result[i].layer }

  var pieces = List<Piece>(), at = span.from
  while at.is_before(span.to) {
    invariant if pieces.is_empty() {
      at == span.from
    } else {
      pieces[0].span.from == span.from
        and pieces[pieces.size - 1].span.to == at
        and precedes(span.from, span.to)
        and (at == span.to or precedes(at, span.to))
    }

    var piece = first_piece(Span { from: at, to: span.to }, layers)
    at = piece.span.to
    proof order_laws()
    if pieces.last() is some(before) and before.layer == piece.layer {
      piece.span.from = before.span.from
      _ = pieces.pop()
    }

    pieces.push(piece)
  }

  pieces
}

// Returns the places of a span that `wanted` covers and `unwanted` doesn't. No two of its spans
// meet.
pub fn difference(span: Span, take wanted: Layer, take unwanted: Layer) -> Layer {
  claim every place: Fraction {
    if holds(span, place) {
      covers(result, place) == (covers(old wanted, place) and not covers(old unwanted, place))
    }
  }

  var layer = Layer()
  add_difference(edit layer, span, wanted, unwanted)
  layer
}

// Adds the places of a span that `wanted` covers and `unwanted` doesn't.
pub fn add_difference(edit layer: Layer, span: Span, take wanted: Layer, take unwanted: Layer) {
  claim every place: Fraction {
    if holds(span, place) {
      covers(layer, place)
        == (covers(old layer, place)
          or (covers(old wanted, place) and not covers(old unwanted, place)))
    }
  }

  layers = [unwanted, wanted]
  pieces = divide(span, layers)
  prove every place: Fraction {
    if holds(span, place) {
      any piece in pieces { holds(piece.span, place) }
    }
  } by {
    order_laws()
    some_piece_holds(pieces, place)
  }

  for index, piece in pieces {
    invariant every place: Fraction {
      covers(layer, place)
        == (covers(old layer, place) or any done in 0..index {
          pieces[done].layer == some(1) and holds(pieces[done].span, place)
        })
    }

    if piece.layer == some(1) { layer.push(piece.span) }
  }
}

proof fn some_piece_holds(pieces: [Piece], place: Fraction) {
  require not pieces.is_empty(),
    every i in 1..pieces.size { pieces[i - 1].span.to == pieces[i].span.from }
  require not precedes(place, pieces[0].span.from), precedes(place, pieces[pieces.size - 1].span.to)
  claim any piece in pieces { holds(piece.span, place) }

  if precedes(place, pieces[pieces.size - 1].span.from) {
    some_piece_holds(pieces[..pieces.size - 1], place)
  }
}

// Whether the piece's layer is the top one at every place in it.
pub spec fn is_uniform(layers: [Layer], piece: Piece) -> Bool {
  every place: Fraction {
    if holds(piece.span, place) { is_top(layers, place, piece.layer) }
  }
}

// Returns the start of a span, up to the next place where any layer begins or ends.
fn first_piece(span: Span, layers: [Layer]) -> Piece {
  proved require precedes(span.from, span.to)
  claim result.span.from == span.from and precedes(span.from, result.span.to)
  claim result.span.to == span.to or precedes(result.span.to, span.to)
  claim is_uniform(layers, result)

  proof order_laws()
  var end = span.to
  for index, layer in layers {
    invariant every done in 0..index {
      has_no_end_within(layers[done], Span { from: span.from, to: end })
    }

    end = next_end(Span { from: span.from, to: end }, layer)
  }

  Piece { span: Span { from: span.from, to: end }, layer: top_layer(layers, span.from) }
}

spec fn has_no_end_within(layer: [Span], span: Span) -> Bool {
  every other in layer {
    not (precedes(span.from, other.from) and precedes(other.from, span.to))
      and not (precedes(span.from, other.to) and precedes(other.to, span.to))
  }
}

// Returns the first place inside the span where the layer begins or ends, or else the span's end.
fn next_end(span: Span, layer: [Span]) -> Fraction {
  proved require precedes(span.from, span.to)
  claim precedes(span.from, result) and (result == span.to or precedes(result, span.to))
  claim has_no_end_within(layer, Span { from: span.from, to: result })

  proof order_laws()
  var end = span.to
  for other in layer {
    if span.from.is_before(other.from) and other.from.is_before(end) { end = other.from }
    if span.from.is_before(other.to) and other.to.is_before(end) { end = other.to }
  }

  end
}

fn top_layer(layers: [Layer], place: Fraction) -> Size? {
  claim is_top(layers, place, result)

  layers.find_where(
    layer => layer.any(span => not place.is_before(span.from) and place.is_before(span.to))
  )
}

// Comparing fractions by their cross products puts them in order.
proof fn order_laws() {
  claim every a: Fraction {
    every b: Fraction { not (precedes(a, b) and precedes(b, a)) }
  }

  claim every a: Fraction {
    every b: Fraction {
      every c: Fraction {
        if precedes(a, c) { precedes(a, b) or precedes(b, c) }
      }
    }
  }
}
