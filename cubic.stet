// Polynomials of degree three, which both a drawing and its fit are made of.

// Its value at x is c0 + c1 t + c2 t^2 + c3 t^3, where t is x - origin.
pub data Cubic { origin: F64, c0: F64, c1: F64, c2: F64, c3: F64 }

pub fn Cubic.at(self, x: F64) -> F64 {
  t = x - @origin
  ((@c3 * t + @c2) * t + @c1) * t + @c0
}

// Returns the same polynomial, written about another origin.
pub fn Cubic.about(self, origin: F64) -> Cubic {
  t = origin - @origin
  Cubic {
    origin,
    c0: @at(origin),
    c1: (3.0 * @c3 * t + 2.0 * @c2) * t + @c1,
    c2: 3.0 * @c3 * t + @c2,
    c3: @c3,
  }
}

// Returns the largest distance between two cubics from low to high. That's at an end or where
// their difference turns, so unlike sampling, this can't miss a narrow spike.
pub fn Cubic.largest_gap(self, other: Cubic, low: F64, high: F64) -> F64 {
  a = @about(low)
  b = other.about(low)
  gap = Cubic { origin: 0.0, c0: a.c0 - b.c0, c1: a.c1 - b.c1, c2: a.c2 - b.c2, c3: a.c3 - b.c3 }
  width = high - low

  var largest = max(gap.at(0.0).abs(), gap.at(width).abs())
  for t in quadratic_roots(3.0 * gap.c3, 2.0 * gap.c2, gap.c1) {
    if 0.0 < t < width { largest = max(largest, gap.at(t).abs()) }
  }

  largest
}

// Solves a t^2 + b t + c = 0, in the form that stays accurate when a is tiny or zero. A root that
// doesn't exist comes out as an infinity or a NaN.
fn quadratic_roots(a: F64, b: F64, c: F64) -> [F64; 2] {
  q = -0.5 * (b + (b * b - 4.0 * a * c).sqrt().copysign(b))
  [q / a, c / q]
}
