// What it means for pieces to be a fit of a drawing. Only the claims use this.
part of fit

pub spec fn is_fit(pieces: [Piece], drawing: Drawing, tolerance: Tolerance) -> Bool {
  runs_between(pieces, -1.0, 1.0) and pieces.all(piece => piece.follows(drawing, tolerance))
}

// Whether each piece starts where the one before it ends, all the way from low to high.
pub spec fn runs_between(pieces: [Piece], low: F32, high: F32) -> Bool {
  if pieces.size == 0 { return low == high }
  pieces[0].low == low
    and pieces[pieces.size - 1].high == high
    and every i in 1..pieces.size { pieces[i - 1].high == pieces[i].low }
}

// Whether a piece is within its error of every segment that it meets, and that's in the tolerance.
pub spec fn Piece.follows(self, drawing: Drawing, tolerance: Tolerance) -> Bool {
  -1.0 <= @low < @high <= 1.0
    and 0.0 <= @error <= tolerance
    and keeps_within(@error, drawing, @cubic, @low, @high, @reach())
    and @is_bounded()
}

// Whether a cubic's gap from the drawing, plus the allowance for its rounding, is within a bound.
spec fn keeps_within(
  bound: F64,
  drawing: Drawing,
  cubic: Cubic,
  low: F64,
  high: F64,
  reach: F64,
) -> Bool {
  opaque

  any gap: F64 {
    gap >= 0.0
      and drawing.is_within(gap, cubic, low, high)
      and gap + rounding_bound(cubic, reach) <= bound
  }
}

// How far a piece's inputs get from the one that's nearest to zero.
spec fn Piece.reach(self) -> F64 {
  if @high <= 0.0 { F64(-@low) - F64(-@high) } else { F64(@high) - F64(max(@low, 0.0)) }
}

spec fn runs_outward(pieces: [Piece], direction: Direction, start: F32, end: F32) -> Bool {
  if direction is :left {
    runs_between(pieces, -end, -start)
  } else {
    runs_between(pieces, start, end)
  }
}

spec fn can_grow(direction: Direction, start: F32, end: F32) -> Bool {
  start < end <= 1.0 and (identical(start, F32(0)) or (start > 0.0 and direction != :both))
}

spec fn Piece.grows(self, direction: Direction, start: F32) -> Bool {
  match direction {
    :left => @high == -start
    :right => @low == start
    :both => @low == -@high
  }
}

// An input where two pieces meet belongs to the one on its right.
pub spec fn Piece.holds(self, x: F32) -> Bool {
  -1.0 <= x <= 1.0 and @low <= x and (x < @high or @high == 1.0)
}

// A piece's output, as audio gets it.
pub spec fn Piece.at(self, x: F32) -> F32 { horner(@cubic, x - F32(@cubic.origin)) }

// No output is really much over 2. This is what's proved, and it's enough to keep every sum finite.
pub const output_limit: F32 = 1e9

pub spec fn Piece.is_bounded(self) -> Bool {
  every x: F32 {
    if @low <= x <= @high { @at(x).abs() <= output_limit }
  }
}

pub proof fn pieces_are_in_order(pieces: [Piece]) {
  require runs_between(pieces, -1.0, 1.0), pieces.all(piece => piece.low < piece.high)
  claim every j in 0..pieces.size {
    every i in 0..j { pieces[i].high <= pieces[j].low }
  }

  claim pieces.all(piece => piece.high <= 1.0)
}

pub proof fn some_piece_holds(pieces: [Piece], x: F32) {
  require runs_between(pieces, -1.0, 1.0), -1.0 <= x <= 1.0
  claim any piece in pieces { piece.holds(x) }

  prove every i in 0..pieces.size {
    pieces[i].low <= x or any j in 0..i { pieces[j].holds(x) }
  }
}

// Whether the cubic that's tried between two distances from zero is good enough. This has no cache,
// grid or padding.
spec fn can_reach(
  drawing: Drawing,
  direction: Direction,
  start: F32,
  end: F32,
  tolerance: Tolerance,
) -> Bool {
  opaque

  if not can_grow(direction, start, end) { return false }
  Span { low, high, .. } = Span(direction, start, end)
  cubic = cubic_for(outputs_at(drawing, probes_between(low, high)), direction, start, end)
  keeps_within(tolerance, drawing, cubic, low, high, F64(end) - F64(start))
}

spec fn outputs_at(drawing: Drawing, inputs: Probes) -> Probes {
  claim every k in 0..probe_count { identical(result[k], drawing.at(inputs[k])) }

  var outputs = [0.0; probe_count]
  for k in 0..probe_count { outputs[k] = drawing.at(inputs[k]) }
  outputs
}

// How many pieces the quick search takes if both its ways of starting are carried through.
pub spec fn quick_count(drawing: Drawing, tolerance: Tolerance) -> Int {
  split = min(quick_count_around(drawing, none, tolerance), too_many)
  middle = piece_by_bisection(drawing, :both, 0.0, tolerance) else return split
  min(split, quick_count_around(drawing, middle, tolerance))
}

spec fn quick_count_around(drawing: Drawing, middle: Piece?, tolerance: Tolerance) -> Int {
  start = middle?.high else 0.0
  quick_count_from(drawing, :left, start, tolerance, 0)
    + Int(middle is not none)
    + quick_count_from(drawing, :right, start, tolerance, 0)
}

// How many pieces the quick search takes for one side, if so many have brought it this far.
spec fn quick_count_from(
  drawing: Drawing,
  direction: Direction,
  start: F32,
  tolerance: Tolerance,
  used: Int,
) -> Int {
  require 0 <= used <= max_pieces
  decreases max_pieces - used
  claim if start < 1.0 { result > used } else { result == used }

  if not start < 1.0 { return used }
  if used == max_pieces or not can_grow(direction, start, 1.0) { return too_many }
  piece = piece_by_bisection(drawing, direction, start, tolerance) else return too_many
  quick_count_from(drawing, direction, piece.distance(direction), tolerance, used + 1)
}

spec fn is_count_of(fitted: List<Piece>?, needed: Int, limit: Int) -> Bool {
  if fitted is some(pieces) { pieces.size == needed } else { needed > limit }
}

// Whether some distances rise from zero to 1.
spec fn are_joints(joints: [F32]) -> Bool {
  joints.size >= 2
    and identical(joints[0], F32(0))
    and joints[joints.size - 1] == 1.0
    and every j in 0..joints.size {
      every i in 0..j { joints[i] < joints[j] }
    }
}

// Whether there's any way for sixteen pieces that meet at joints to cover a drawing.
pub spec fn can_join(drawing: Drawing, joints: [F32], tolerance: Tolerance) -> Bool {
  any i in 0..joints.size { can_join_around(drawing, joints, tolerance, i) }
}

// The middle piece reaches joint i on both sides. At joint 0 there's none.
spec fn can_join_around(drawing: Drawing, joints: [F32], tolerance: Tolerance, i: Int) -> Bool {
  require 0 <= i < joints.size

  sides = slow_count_from(drawing, :left, joints, tolerance, i, i + 1)
    + slow_count_from(drawing, :right, joints, tolerance, i, i + 1)
  if i == 0 { return sides <= max_pieces }
  sides < max_pieces and can_reach(drawing, :both, 0.0, joints[i], tolerance)
}

// What the slower search should find: the fewest pieces from joint i to the edge, if the first ends
// at joint j or beyond.
spec fn slow_count_from(
  drawing: Drawing,
  direction: Direction,
  joints: [F32],
  tolerance: Tolerance,
  i: Int,
  j: Int,
) -> Int {
  require 0 <= i < j <= joints.size
  decreases joints.size - j
  claim 0 <= result <= too_many

  if i == joints.size - 1 { return 0 }
  if j == joints.size { return too_many }

  beyond = slow_count_from(drawing, direction, joints, tolerance, i, j + 1)
  if not can_reach(drawing, direction, joints[i], joints[j], tolerance) { return beyond }
  min(beyond, 1 + slow_count_from(drawing, direction, joints, tolerance, j, j + 1))
}

spec fn is_route(
  pieces: [Piece],
  drawing: Drawing,
  direction: Direction,
  start: F32,
  tolerance: Tolerance,
) -> Bool {
  pieces.all(piece => piece.follows(drawing, tolerance))
    and runs_outward(pieces, direction, start, 1.0)
}

spec fn is_best_route(
  route: List<Piece>?,
  drawing: Drawing,
  direction: Direction,
  joints: [F32],
  tolerance: Tolerance,
  i: Int,
) -> Bool {
  require 0 <= i < joints.size

  is_count_of(route, slow_count_from(drawing, direction, joints, tolerance, i, i + 1), max_pieces)
    and if route is some(pieces) { is_route(pieces, drawing, direction, joints[i], tolerance) }
}

proof fn reach_is_the_distance(piece: Piece, direction: Direction, start: F32, end: F32) {
  require can_grow(direction, start, end)
  require identical(piece.low, Span(direction, start, end).low)
  require identical(piece.high, Span(direction, start, end).high)
  claim identical(piece.reach(), F64(end) - F64(start))
}

proof fn a_sum_bounds_its_part(first: F64, rest: F64, bound: F64) {
  require first >= 0.0, not rest < 0.0, first + rest <= bound
  claim first <= bound
}
