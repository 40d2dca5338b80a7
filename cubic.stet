// Polynomials of degree three, which both a drawing and its fit are made of.

// Its value at x is c0 + c1 t + c2 t^2 + c3 t^3, where t is x - origin.
pub data Cubic { origin: F64, c0: F64, c1: F64, c2: F64, c3: F64 }

pub inline fn Cubic.at(self, x: F64) -> F64 {
  t = x - @origin
  ((@c3 * t + @c2) * t + @c1) * t + @c0
}

// Returns the same polynomial, written about another origin.
pub inline fn Cubic.about(self, origin: F64) -> Cubic {
  t = origin - @origin
  Cubic {
    origin,
    c0: @at(origin),
    c1: (3.0 * @c3 * t + 2.0 * @c2) * t + @c1,
    c2: 3.0 * @c3 * t + @c2,
    c3: @c3,
  }
}

// Returns the largest distance between two cubics from low to high. That's at an end or where
// their difference turns, so unlike sampling, this can't miss a narrow spike.
pub inline fn Cubic.largest_gap(self, other: Cubic, low: F64, high: F64) -> F64 {
  claim not result < 0.0
  claim not result < (@at(low) - other.at(low)).abs()

  a = @about(low)
  b = other.about(low)
  gap = Cubic { origin: 0.0, c0: a.c0 - b.c0, c1: a.c1 - b.c1, c2: a.c2 - b.c2, c3: a.c3 - b.c3 }
  width = high - low

  // This form of the slope's roots stays accurate when c3 is tiny or zero. A root that doesn't
  // exist comes out as an infinity or a NaN.
  (square, linear) = (3.0 * gap.c3, 2.0 * gap.c2)
  q = -0.5 * (linear + (linear * linear - 4.0 * square * gap.c1).sqrt().copysign(linear))
  at_turns = larger(gap.size_within(q / square, width), gap.size_within(gap.c1 / q, width))

  // `larger` only passes on a NaN that comes second, and any NaN in the gap shows at its far end.
  larger(at_turns, larger(gap.c0.abs(), gap.at(width).abs()))
}

// Returns a cubic's size at t, or zero unless t is between zero and the width. It has no branches,
// so that it can be a lane of a vector.
inline fn Cubic.size_within(self, t: F64, width: F64) -> F64 {
  size = @at(t).abs()
  if (0.0 < t) & (t < width) { size } else { 0.0 }
}

// This is one instruction, where `max` takes several to allow for NaNs and signed zeros.
pub inline fn larger(a: F64, b: F64) -> F64 {
  if a > b { a } else { b }
}
