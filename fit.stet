// Replaces a drawing with a few cubic pieces.
//
// Pieces grow outward from input zero, and each goes on until it meets the tolerance. Starting
// there keeps silence exact, and gives a symmetric drawing a symmetric fit, which adds no even
// overtones. Each piece is pinned to the drawing at both ends, so the fit has no steps.
//
// If that takes too many pieces, the slower search in joints.stet has a try.

part fit_rules, joints, rounding

import math { pi }
import ./cubic { Cubic }
import ./drawing { Drawing, Point }
import ./sampler { Probes, Sampler, probe_count }

pub const max_pieces = 16
const too_many = max_pieces + 1

// How far a fit may stray from its drawing, where full scale is 1.
pub type Tolerance = F64 where 0.0 < it <= 1.0

// The error bounds how far the cubic is from the drawing between low and high, even when it's
// evaluated in F32. The cubic's origin is the piece's input that is nearest to zero.
pub data Piece { low: F32, high: F32, cubic: Cubic, error: F64 }

// Returns pieces that cover the inputs from -1 to 1 in order, or none if it takes too many.
pub fn fit_pieces(drawing: Drawing, tolerance: Tolerance) -> List<Piece>? {
  claim never panics
  claim terminates
  claim if result is some(pieces) {
    pieces.size <= max_pieces and is_fit(pieces, drawing, tolerance)
  }

  spec grown = pieces_needed(drawing, tolerance)
  claim if grown <= max_pieces {
    result?.size == grown
  } else {
    (result is not none) == can_join(drawing, joints_of(drawing), tolerance)
  }

  claim if can_reach(drawing, :both, 0.0, 1.0, tolerance) { result?.size == 1 }

  grow_pieces(drawing, tolerance) else join_pieces(drawing, tolerance)
}

// The quick search, which is enough for nearly every drawing.
fn grow_pieces(drawing: Drawing, tolerance: Tolerance) -> List<Piece>? {
  claim never panics
  claim terminates
  claim if result is some(pieces) {
    pieces.size <= max_pieces and is_fit(pieces, drawing, tolerance)
  }

  // Giving up early never loses a fit, or a shorter one.
  claim (result?.size else too_many) == pieces_needed(drawing, tolerance)
  claim if can_reach(drawing, :both, 0.0, 1.0, tolerance) { result?.size == 1 }

  // One piece across zero usually saves a piece, but costs one if the curve has a corner there.
  middle = longest_piece(drawing, :both, 0.0, tolerance)
  joined = if middle is none { none } else { fit_sides(drawing, middle, tolerance, max_pieces) }
  limit = if joined is some(pieces) { pieces.size - 1 } else { max_pieces }
  fit_sides(drawing, none, tolerance, limit) else joined
}

// The way that a piece grows from zero.
type Direction = left | right | both

// Fits what lies on each side of the middle piece, or of zero if there's none. It gives up as soon
// as it's sure to take more pieces than the limit.
fn fit_sides(drawing: Drawing, middle: Piece?, tolerance: Tolerance, limit: Int) -> List<Piece>? {
  proved require 0 <= limit <= max_pieces
  proved require if middle is some(piece) {
    piece.follows(drawing, tolerance) and piece.grows(:both, 0.0) and limit > 0
  }

  claim if result is some(pieces) { pieces.size <= limit and is_fit(pieces, drawing, tolerance) }
  claim is_count_of(result, needed_around(drawing, middle, tolerance), limit)

  start = middle?.high else 0.0
  room = if middle is none { limit } else { limit - 1 }

  // The left side has to leave a piece for the right.
  var pieces = try fit_side(drawing, :left, start, tolerance, max(0, room - 1))
  right = try fit_side(drawing, :right, start, tolerance, room - pieces.size)
  if middle is some(piece) { pieces.push(piece) }
  pieces.append(right)
  pieces
}

// Fits from a distance from zero out to one edge, and returns the pieces from left to right.
fn fit_side(
  drawing: Drawing,
  direction: Direction,
  start: F32,
  tolerance: Tolerance,
  limit: Int,
) -> List<Piece>? {
  proved require direction != :both and 0 <= limit <= max_pieces
  proved require identical(start, F32(0)) or 0.0 < start <= 1.0
  claim if result is some(pieces) {
    pieces.size <= limit
      and pieces.all(piece => piece.follows(drawing, tolerance))
      and runs_outward(pieces, direction, start, 1.0)
  }

  claim is_count_of(result, needed_from(drawing, direction, start, tolerance, 0), limit)

  var pieces = List<Piece>(), covered = start
  while covered < 1.0 {
    invariant pieces.size <= limit and (identical(covered, start) or start < covered <= 1.0)
    invariant runs_outward(pieces, direction, start, covered)
    invariant needed_from(drawing, direction, covered, tolerance, pieces.size)
      == needed_from(drawing, direction, start, tolerance, 0)
    decreases limit - pieces.size

    if pieces.size >= limit { return none }
    piece = try if pieces.size + 1 == limit {
      var sampler = Sampler()
      piece_between(drawing, edit sampler, direction, covered, 1.0, tolerance)
    } else {
      longest_piece(drawing, direction, covered, tolerance)
    }

    covered = piece.distance(direction)
    pieces.insert(if direction is :left { 0 } else { pieces.size }, piece)
  }

  pieces
}

// How far from zero a piece gets.
fn Piece.distance(self, direction: Direction) -> F32 {
  if direction is :left { -@low } else { @high }
}

// Looks for the longest piece that starts at a distance from zero and stays within the tolerance.
// It bisects among the drawn points, and then between two of them, so on a shaky line it may stop
// well short.
fn longest_piece(
  drawing: Drawing,
  direction: Direction,
  start: F32,
  tolerance: Tolerance,
) -> Piece? {
  proved require can_grow(direction, start, 1.0)
  claim never panics
  claim terminates
  claim if result is some(piece) {
    piece.follows(drawing, tolerance) and piece.grows(direction, start)
  }

  claim (result is some(piece) and piece.distance(direction) == 1.0)
    == can_reach(drawing, direction, start, 1.0, tolerance)

  var sampler = Sampler()
  if piece_between(drawing, edit sampler, direction, start, 1.0, tolerance) is some(whole) {
    return whole
  }

  stops = stops_beyond(drawing, direction, start)
  var best: Piece? = none, low = 0, high = stops.size() - 1
  while low < high {
    invariant if best is some(piece) {
      piece.follows(drawing, tolerance)
        and piece.grows(direction, start)
        and piece.distance(direction) < 1.0
    }

    at = (low + high) / 2
    piece = piece_between(drawing, edit sampler, direction, start, stops.at(at).distance, tolerance)
    if piece is none { high = at } else { (best, low) = (piece, at + 1) }
  }

  // A piece that crept past a corner would gain next to nothing, and blunt it.
  if low > 0 and stops.at(low - 1).is_corner { return best }

  var good = if low > 0 { stops.at(low - 1).distance } else { start }, bad = stops.at(low).distance
  for _ in 0..bisections {
    invariant start <= good and bad <= 1.0

    end = (good + bad) / 2.0
    if not good < end < bad { break }
    piece = piece_between(drawing, edit sampler, direction, start, end, tolerance)
    if piece is none { bad = end } else { (best, good) = (piece, end) }
  }

  best
}

// This finds a piece's end to a 65,536th of the distance between two drawn points.
const bisections = 16

// A drawn point, by its distance from input zero.
data Stop { distance: F32, is_corner: Bool }

// The drawn points that a growing piece would meet, on each side of zero.
type Stops { left: [Point], right: [Point] }

fn stops_beyond(drawing: Drawing, direction: Direction, start: F32) -> Stops {
  proved require 0.0 <= start < 1.0
  claim result.size() > 0 and result.are_beyond(start)

  points = drawing.points[..]
  left_end = if direction is :right { 0 } else { points.partition_point(p => p.input < -start) }
  right_start = if direction is :left {
    points.size
  } else {
    points.partition_point(p => p.input <= start)
  }

  Stops { left: points[..left_end], right: points[right_start..] }
}

spec fn Stops.are_beyond(self, start: F32) -> Bool {
  @left.all(point => -1.0 <= point.input < -start)
    and @right.all(point => start < point.input <= 1.0)
}

fn Stops.size(self) -> Int { @left.size + @right.size }

// Returns a stop by its rank, nearest first, and left before right in a tie. The last is at 1.
fn Stops.at(self, rank: Size) -> Stop {
  require rank < @size()
  claim never panics
  claim every start: F32 {
    if start >= 0.0 and @are_beyond(start) { start < result.distance <= 1.0 }
  }

  // Find how many of the stops before it are on the left.
  var low = max(0, rank - @right.size), high = min(rank, @left.size)
  while low < high {
    count = (low + high) / 2
    if @left_stop(count).distance <= @right_stop(rank - count - 1).distance {
      low = count + 1
    } else {
      high = count
    }
  }

  if low == @left.size { return @right_stop(rank - low) }
  if rank - low == @right.size { return @left_stop(low) }
  (left, right) = (@left_stop(low), @right_stop(rank - low))
  if left.distance <= right.distance { left } else { right }
}

fn Stops.left_stop(self, rank: Size) -> Stop { stop_at(@left[@left.size - 1 - rank]) }
fn Stops.right_stop(self, rank: Size) -> Stop { stop_at(@right[rank]) }

fn stop_at(point: Point) -> Stop {
  Stop { distance: point.input.abs(), is_corner: point.is_corner }
}

// Fits one piece between two distances from zero, or returns none if it's beyond the tolerance.
simd fn piece_between(
  drawing: Drawing,
  edit sampler: Sampler,
  direction: Direction,
  start: F32,
  end: F32,
  tolerance: Tolerance,
) -> Piece? {
  proved require can_grow(direction, start, end) and sampler.is_for(drawing)
  claim never panics
  claim terminates
  claim sampler.is_for(drawing)
  claim if result is some(piece) {
    piece.follows(drawing, tolerance)
      and piece.grows(direction, start)
      and piece.distance(direction) == end
  }

  claim (result is not none) == can_reach(drawing, direction, start, end, tolerance)

  Span { low, high, origin } = Span(direction, start, end)
  outputs = sampler.read(drawing, probes_between(low, high))
  prove identical(outputs, outputs_at(drawing, probes_between(low, high)))
  cubic = cubic_for(outputs, direction, start, end)
  reach = F64(end) - F64(start)
  error = try error_of(drawing, cubic, low, high, reach, tolerance)
  piece = Piece { low, high, cubic, error }
  proof reach_is_the_distance(piece, direction, start, end)
  proof a_piece_is_bounded(piece, origin, start, end)
  piece
}

// Returns how far a cubic may be from the drawing, or none if that's beyond the tolerance.
inline fn error_of(
  drawing: Drawing,
  cubic: Cubic,
  low: F64,
  high: F64,
  reach: F64,
  tolerance: Tolerance,
) -> F64? {
  proved require -1.0 <= low <= high <= 1.0 and 0.0 <= reach <= 1.0
  claim never panics
  claim (result is not none) == keeps_within(tolerance, drawing, cubic, low, high, reach)
  claim if result is some(error) {
    0.0 <= error <= tolerance
      and keeps_within(error, drawing, cubic, low, high, reach)
      and has_small_terms(cubic, reach)
  }

  gap = drawing.largest_gap(cubic, low, high, limit: tolerance)
  rounding = rounding_bound(cubic, reach)
  error = gap + rounding
  prove if error <= tolerance { gap <= tolerance and rounding <= 1.0 }
  prove if error <= tolerance { drawing.is_within(gap, cubic, low, high) }
  prove every bound: F64 {
    if bound >= 0.0
        and drawing.is_within(bound, cubic, low, high)
        and bound + rounding <= tolerance {
      error <= tolerance
    }
  } by {
    a_sum_bounds_its_part(bound, rounding, tolerance)
    prove gap <= bound
  }

  if error <= tolerance { error } else { none }
}

// A piece's inputs, and the one of them that's nearest to zero.
data Span { low: F32, high: F32, origin: F32 }

inline fn Span.new(direction: Direction, start: F32, end: F32) -> Span {
  match direction {
    :left => Span { low: -end, high: -start, origin: -start }
    :right => Span { low: start, high: end, origin: start }
    :both => Span { low: -end, high: end, origin: 0.0 }
  }
}

// Returns the cubic to try for a piece, given the drawing's outputs at its probes.
inline fn cubic_for(outputs: Probes, direction: Direction, start: F32, end: F32) -> Cubic {
  claim never panics
  claim identical(result.origin, F64(Span(direction, start, end).origin))

  Span { low, high, origin } = Span(direction, start, end)
  var cubic = pinned_cubic(outputs, low, high, is_middle_pinned: direction is :both).about(origin)

  // This is true already, but only to within rounding.
  cubic.c0 = match direction {
    :left => outputs[high_probe]
    :right => outputs[low_probe]
    :both => outputs[middle_probe]
  }

  // A line that crosses (0, 0) between two points may miss it by rounding, and silence would then
  // come out as a constant.
  if start == 0.0 and cubic.c0.abs() < least_error { cubic.c0 = 0.0 }
  cubic
}

// Chebyshev nodes between 0 and 1. Least squares on these comes close to the least worst error.
const node_count = 16
const nodes: List<F64> = List.filled_by(node_count, i => ((F64(i) + 0.5) * pi / 32.0).cos())
const arches: List<F64> = nodes.map(s => 1.0 - s * s)
const twists: List<F64> = List.filled_by(node_count, i => arches[i] * nodes[i])
const even_weight = arches.sum(arch => arch * arch)
const odd_weight = List.filled_by(node_count, i => twists[i] * arches[i] * nodes[i]).sum()

// A piece is probed at the nodes left of its middle, at those to the right, and then at these.
const low_probe = 2 * node_count
const high_probe = low_probe + 1
const middle_probe = low_probe + 2

inline fn probes_between(low: F64, high: F64) -> Probes {
  (middle, radius) = ((low + high) / 2.0, (high - low) / 2.0)
  var inputs = [0.0; probe_count]
  for i in 0..node_count { inputs[i] = middle - nodes[i] * radius }
  for i in 0..node_count { inputs[node_count + i] = middle + nodes[i] * radius }

  // The last row is chosen lane by lane, since storing its three numbers would stall its load.
  for k in 0..probe_count - low_probe {
    inputs[low_probe + k] = if k == 0 {
      low
    } else if k == 1 {
      high
    } else if k == 2 {
      middle
    } else {
      0.0
    }
  }

  inputs
}

// Returns the cubic that meets the drawing at low and high, and follows it best in between.
//
// With s running from -1 to 1, that's the chord plus (1 - s^2) (bow + twist s). The bow only
// affects the even part of the error, and the twist the odd part, so each is solved for alone.
inline fn pinned_cubic(outputs: Probes, low: F64, high: F64, is_middle_pinned: Bool) -> Cubic {
  (middle, radius) = ((low + high) / 2.0, (high - low) / 2.0)
  level = (outputs[high_probe] + outputs[low_probe]) / 2.0
  tilt = (outputs[high_probe] - outputs[low_probe]) / 2.0

  var even = [0.0; node_count], odd = [0.0; node_count]
  for i in 0..node_count {
    (left, right) = (outputs[i], outputs[node_count + i])
    even[i] = arches[i] * ((right + left) / 2.0 - level)
    odd[i] = twists[i] * ((right - left) / 2.0 - tilt * nodes[i])
  }

  var even_sum = 0.0, odd_sum = 0.0
  for i in 0..node_count {
    even_sum += even[i]
    odd_sum += odd[i]
  }

  bow = if is_middle_pinned { outputs[middle_probe] - level } else { even_sum / even_weight }
  twist = odd_sum / odd_weight
  Cubic {
    origin: middle,
    c0: level + bow,
    c1: (tilt + twist) / radius,
    c2: -bow / radius.powi(2),
    c3: -twist / radius.powi(3),
  }
}
