// What it means for pieces to be a fit of a drawing. Only the claims use this.
part of fit

pub spec fn is_fit(pieces: [Piece], drawing: Drawing, tolerance: Tolerance) -> Bool {
  runs_between(pieces, -1.0, 1.0) and pieces.all(piece => piece.follows(drawing, tolerance))
}

// Whether each piece starts where the one before it ends, all the way from low to high.
pub spec fn runs_between(pieces: [Piece], low: F32, high: F32) -> Bool {
  if pieces.size == 0 { return low == high }
  pieces[0].low == low
    and pieces[pieces.size - 1].high == high
    and every i in 1..pieces.size { pieces[i - 1].high == pieces[i].low }
}

// Whether a piece is within its error of every segment that it meets, and that's in the tolerance.
pub spec fn Piece.follows(self, drawing: Drawing, tolerance: Tolerance) -> Bool {
  -1.0 <= @low < @high <= 1.0
    and 0.0 <= @error <= tolerance
    and drawing.is_within(@error, @cubic, @low, @high)
    and @is_bounded()
}

spec fn runs_outward(pieces: [Piece], direction: Direction, start: F32, end: F32) -> Bool {
  if direction is :left {
    runs_between(pieces, -end, -start)
  } else {
    runs_between(pieces, start, end)
  }
}

spec fn can_grow(direction: Direction, start: F32, end: F32) -> Bool {
  0.0 <= start < end <= 1.0 and (direction != :both or start == 0.0)
}

spec fn Piece.grows(self, direction: Direction, start: F32) -> Bool {
  match direction {
    :left => @high == -start
    :right => @low == start
    :both => @low == -@high
  }
}

// An input where two pieces meet belongs to the one on its right.
pub spec fn Piece.holds(self, x: F32) -> Bool {
  -1.0 <= x <= 1.0 and @low <= x and (x < @high or @high == 1.0)
}

// A piece's output, as audio gets it.
pub spec fn Piece.at(self, x: F32) -> F32 { horner(@cubic, x - F32(@cubic.origin)) }

// No output is really much over 2. This is what's proved, and it's enough to keep every sum finite.
pub const output_limit: F32 = 1e9

pub spec fn Piece.is_bounded(self) -> Bool {
  every x: F32 {
    if @low <= x <= @high { @at(x).abs() <= output_limit }
  }
}

pub proof fn pieces_are_in_order(pieces: [Piece]) {
  require runs_between(pieces, -1.0, 1.0), pieces.all(piece => piece.low < piece.high)
  claim every j in 0..pieces.size {
    every i in 0..j { pieces[i].high <= pieces[j].low }
  }

  claim pieces.all(piece => piece.high <= 1.0)
}

pub proof fn some_piece_holds(pieces: [Piece], x: F32) {
  require runs_between(pieces, -1.0, 1.0), -1.0 <= x <= 1.0
  claim any piece in pieces { piece.holds(x) }

  prove every i in 0..pieces.size {
    pieces[i].low <= x or any j in 0..i { pieces[j].holds(x) }
  }
}
