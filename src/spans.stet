// Stretches of a ray, and what's left of one when others are cut out of it.

// The distances from `from` up to, but not including, `to`. A span is never empty.
pub data Span { from: F64, to: F64 } where from < to

pub fn Span.between(from: F64, to: F64) -> Span? {
  if from < to { Span { from, to } } else { none }
}

pub fn Span.length(self) -> F64 { @to - @from }

// The ends of this many equal steps, from one end of the span to the other.
pub fn Span.divided(self, steps: Size) -> List<F64> {
  List.filled_by(steps + 1, step => @from + @length() * F64(step) / F64(steps))
}

pub spec fn Span.has(self, distance: F64) -> Bool { @from <= distance < @to }

pub spec fn covers(spans: [Span], distance: F64) -> Bool {
  any span in spans { span.has(distance) }
}

// The spans run from near to far, and none overlaps another.
pub spec fn in_order(spans: [Span]) -> Bool {
  every i in 0..spans.size {
    every j in 0..i { spans[j].to <= spans[i].from }
  }
}

// Returns the parts of this span that are in none of the holes. The holes may overlap, in any
// order.
pub fn Span.without(self, holes: [Span]) -> List<Span> {
  claim every distance: F64 {
    covers(result, distance) == (@has(distance) and not covers(holes, distance))
  }

  claim in_order(result)

  without([self], holes)
}

// The same for several spans.
pub fn without(take pieces: List<Span>, holes: [Span]) -> List<Span> {
  claim every distance: F64 {
    covers(result, distance) == (covers(old pieces, distance) and not covers(holes, distance))
  }

  claim if in_order(old pieces) { in_order(result) }

  for at, hole in holes {
    // What's left is all that there was, less the holes so far.
    invariant every distance: F64 {
      covers(pieces, distance)
        == (covers(old pieces, distance) and not covers(holes[..at], distance))
    }

    pieces = cut(pieces, hole)
  }

  pieces
}

fn cut(pieces: [Span], hole: Span) -> List<Span> {
  claim every distance: F64 {
    covers(result, distance) == (covers(pieces, distance) and not hole.has(distance))
  }

  claim if in_order(pieces) { in_order(result) }

  var left = List<Span>()
  for at, piece in pieces {
    invariant every distance: F64 {
      covers(left, distance) == (covers(pieces[..at], distance) and not hole.has(distance))
    }

    invariant if in_order(pieces) {
      in_order(left) and every kept in left {
        every j in at..pieces.size { kept.to <= pieces[j].from }
      }
    }

    if piece.from < hole.from {
      left.push(Span { from: piece.from, to: min(piece.to, hole.from) })
    }

    if hole.to < piece.to {
      left.push(Span { from: max(piece.from, hole.to), to: piece.to })
    }
  }

  left
}

test "holes may overlap, touch or miss" {
  whole = Span { from: 0.0, to: 10.0 }
  holes = [(4.0, 6.0), (2.0, 5.0), (6.0, 7.0), (10.0, 12.0)].map(((from, to)) => Span { from, to })
  expect whole.without(holes) == [Span { from: 0.0, to: 2.0 }, Span { from: 7.0, to: 10.0 }]
  expect whole.without([Span { from: 0.0, to: F64.infinity() }]).is_empty()
}
