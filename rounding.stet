// What happens to a piece when it's evaluated in F32.
part of fit

// Bounds what evaluating a cubic in F32 can add to its error, up to `reach` from its origin.
//
// A term is rounded at most seven times, by half an epsilon each: once in its coefficient, three
// times in t, and three times by Horner's rule. The bound is infinite if F32 can't hold the cubic.
inline fn rounding_bound(cubic: Cubic, reach: F64) -> F64 {
  claim if reach >= 0.0 { not result < 0.0 }
  claim if 0.0 <= reach <= 1.0 and result <= 1.0 { has_small_terms(cubic, reach) }

  (c0, c1, c2, c3) = (cubic.c0.abs(), cubic.c1.abs(), cubic.c2.abs(), cubic.c3.abs())
  if c0 + c1 + c2 + c3 > F64(F32.max_value()) / 2.0 { return F64.infinity() }
  terms = Cubic { origin: 0.0, c0, c1, c2, c3 }.at(reach)
  4.0 * F64(F32.epsilon()) * terms + least_error
}

// This covers the drawing's own rounding in F64, and underflow in F32.
const least_error = 1e-13

// A short piece may have huge coefficients, but never huge terms.
spec fn has_small_terms(cubic: Cubic, reach: F64) -> Bool {
  (c0, c1, c2, c3) = (cubic.c0.abs(), cubic.c1.abs(), cubic.c2.abs(), cubic.c3.abs())
  c0 <= 1.71e38
    and c1 <= 1.71e38
    and c2 <= 1.71e38
    and c3 <= 1.71e38
    and ((c3 * reach + c2) * reach + c1) * reach + c0 <= 3e6
}

spec fn horner(cubic: Cubic, t: F32) -> F32 {
  F32(cubic.c3).mul_add(t, F32(cubic.c2)).mul_add(t, F32(cubic.c1)).mul_add(t, F32(cubic.c0))
}

// A long piece's coefficients are small. A short one's needn't be, so there each step of Horner's
// rule is compared with the terms' sizes.
proof fn a_piece_is_bounded(piece: Piece, origin: F32, start: F32, end: F32) {
  require 0.0 <= start < end <= 1.0, has_small_terms(piece.cubic, F64(end) - F64(start))
  require identical(piece.cubic.origin, F64(origin))
  require (origin == start and piece.low == start and piece.high == end)
    or (origin == -start and piece.low == -end and piece.high == -start)
    or (origin == 0.0 and start == 0.0 and piece.low == -end and piece.high == end)
  claim piece.is_bounded()

  reach = F64(end) - F64(start)
  prove 0.0 <= reach <= 1.0
  narrowing_undoes_widening(origin)
  prove every x: F32 {
    if piece.low <= x <= piece.high { piece.at(x).abs() <= output_limit }
  } by {
    t = x - F32(piece.cubic.origin)
    if x >= origin {
      prove 0.0 <= t <= end - start
      the_right_is_in_reach(t, start, end)
    } else {
      prove F32(piece.cubic.origin) == -start and -end <= x
      prove t == x - -start
      prove x - -start == start + x
      prove start + -end <= start + x
      prove start - end <= t <= 0.0
      the_left_is_in_reach(t, start, end)
    }

    if reach <= 0.25 {
      a_short_piece_is_bounded(piece.cubic, t, reach)
    } else {
      a_long_piece_is_bounded(piece.cubic, t, reach)
    }
  }
}

proof fn narrowing_undoes_widening(x: F32) {
  require -1.0 <= x <= 1.0
  claim F32(F64(x)) == x
}

proof fn the_right_is_in_reach(t: F32, start: F32, end: F32) {
  require 0.0 <= start <= 1.0, 0.0 <= end <= 1.0, F64(end) - F64(start) >= 0.0
  require 0.0 <= t <= 1.0, t <= end - start
  claim F64(t).abs() <= 1.001 * (F64(end) - F64(start)) + 1e-44
}

proof fn the_left_is_in_reach(t: F32, start: F32, end: F32) {
  require 0.0 <= start <= 1.0, 0.0 <= end <= 1.0, F64(end) - F64(start) >= 0.0
  require -1.0 <= t <= 0.0, start - end <= t
  claim F64(t).abs() <= 1.001 * (F64(end) - F64(start)) + 1e-44
}

proof fn a_long_piece_is_bounded(cubic: Cubic, t: F32, reach: F64) {
  require 0.25 <= reach <= 1.0, -1.0 <= t <= 1.0, has_small_terms(cubic, reach)
  claim horner(cubic, t).abs() <= output_limit

  prove cubic.c0.abs() <= 3e6 and cubic.c1.abs() <= 1.3e7 and cubic.c2.abs() <= 5.3e7
}

proof fn a_short_piece_is_bounded(cubic: Cubic, t: F32, reach: F64) {
  require 0.0 <= reach <= 0.25, -1.0 <= t <= 1.0, has_small_terms(cubic, reach)
  require F64(t).abs() <= 1.001 * reach + 1e-44
  claim horner(cubic, t).abs() <= output_limit

  b3 = cubic.c3.abs()
  b2 = b3 * reach + cubic.c2.abs()
  b1 = b2 * reach + cubic.c1.abs()
  h3 = F32(cubic.c3)
  h2 = h3.mul_add(t, F32(cubic.c2))
  h1 = h2.mul_add(t, F32(cubic.c1))
  a_step_is_bounded(h3, b3, cubic.c2, t, reach, 1)
  a_step_is_bounded(h2, b2, cubic.c1, t, reach, 2)
  a_step_is_bounded(h1, b1, cubic.c0, t, reach, 3)
}

// After so many steps of Horner's rule, a sum is at most a little over the sum of its terms' sizes.
spec fn is_near_terms(sum: F32, terms: F64, steps: Int) -> Bool {
  F64(sum).abs() <= match steps {
    1 => 1.01 * terms + 1.0
    2 => 1.02 * terms + 3.0
    3 => 1.03 * terms + 5.0
    else => 1.04 * terms + 7.0
  }
}

proof fn a_step_is_bounded(sum: F32, terms: F64, c: F64, t: F32, reach: F64, steps: Int) {
  require 0.0 <= terms <= 2.5e38, sum.abs() <= 2.6e38, c.abs() <= 1.71e38, 1 <= steps <= 3
  require 0.0 <= reach <= 0.25, -0.26 <= t <= 0.26, F64(t).abs() <= 1.001 * reach + 1e-44
  require is_near_terms(sum, terms, steps)
  claim is_near_terms(sum.mul_add(t, F32(c)), terms * reach + c.abs(), steps + 1)
}
