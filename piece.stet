// Fits and measures one piece, for either search.
part of fit

// The error bounds how far the cubic is from the drawing between low and high, even when it's
// evaluated in F32. The cubic's origin is the piece's input that is nearest to zero.
pub data Piece { low: F32, high: F32, cubic: Cubic, error: F64 }

// The way that a piece grows from zero.
type Direction = left | right | both

// How far from zero a piece gets.
fn Piece.distance(self, direction: Direction) -> F32 {
  if direction is :left { -@low } else { @high }
}

// Fits one piece between two distances from zero, or returns none if it's beyond the tolerance.
simd fn piece_between(
  drawing: Drawing,
  edit sampler: Sampler,
  direction: Direction,
  start: F32,
  end: F32,
  tolerance: Tolerance,
) -> Piece? {
  proved require can_grow(direction, start, end) and sampler.is_for(drawing)
  claim never panics
  claim terminates
  claim sampler.is_for(drawing)
  claim if result is some(piece) {
    piece.follows(drawing, tolerance)
      and piece.grows(direction, start)
      and piece.distance(direction) == end
  }

  claim (result is not none) == can_reach(drawing, direction, start, end, tolerance)

  Span { low, high, origin } = Span(direction, start, end)
  outputs = sampler.read(drawing, probes_between(low, high))
  prove identical(outputs, outputs_at(drawing, probes_between(low, high)))
  cubic = cubic_for(outputs, direction, start, end)
  reach = F64(end) - F64(start)
  error = try error_of(drawing, cubic, low, high, reach, tolerance)
  piece = Piece { low, high, cubic, error }
  proof reach_is_the_distance(piece, direction, start, end)
  proof a_piece_is_bounded(piece, origin, start, end)
  piece
}

// Returns how far a cubic may be from the drawing, or none if that's beyond the tolerance.
inline fn error_of(
  drawing: Drawing,
  cubic: Cubic,
  low: F64,
  high: F64,
  reach: F64,
  tolerance: Tolerance,
) -> F64? {
  proved require -1.0 <= low <= high <= 1.0 and 0.0 <= reach <= 1.0
  claim never panics
  claim (result is not none) == keeps_within(tolerance, drawing, cubic, low, high, reach)
  claim if result is some(error) {
    0.0 <= error <= tolerance
      and keeps_within(error, drawing, cubic, low, high, reach)
      and has_small_terms(cubic, reach)
  }

  gap = drawing.largest_gap(cubic, low, high, limit: tolerance)
  rounding = rounding_bound(cubic, reach)
  error = gap + rounding
  prove if error <= tolerance { gap <= tolerance and rounding <= 1.0 }
  prove if error <= tolerance { drawing.is_within(gap, cubic, low, high) }
  prove every bound: F64 {
    if bound >= 0.0
        and drawing.is_within(bound, cubic, low, high)
        and bound + rounding <= tolerance {
      error <= tolerance
    }
  } by {
    a_sum_bounds_its_part(bound, rounding, tolerance)
    prove gap <= bound
  }

  if error <= tolerance { error } else { none }
}

// A piece's inputs, and the one of them that's nearest to zero.
data Span { low: F32, high: F32, origin: F32 }

inline fn Span.new(direction: Direction, start: F32, end: F32) -> Span {
  match direction {
    :left => Span { low: -end, high: -start, origin: -start }
    :right => Span { low: start, high: end, origin: start }
    :both => Span { low: -end, high: end, origin: 0.0 }
  }
}

// Returns the cubic to try for a piece, given the drawing's outputs at its probes.
inline fn cubic_for(outputs: Probes, direction: Direction, start: F32, end: F32) -> Cubic {
  claim never panics
  claim identical(result.origin, F64(Span(direction, start, end).origin))

  Span { low, high, origin } = Span(direction, start, end)
  var cubic = pinned_cubic(outputs, low, high, is_middle_pinned: direction is :both).about(origin)

  // This is true already, but only to within rounding.
  cubic.c0 = match direction {
    :left => outputs[high_probe]
    :right => outputs[low_probe]
    :both => outputs[middle_probe]
  }

  // A line that crosses (0, 0) between two points may miss it by rounding, and silence would then
  // come out as a constant.
  if start == 0.0 and cubic.c0.abs() < least_error { cubic.c0 = 0.0 }
  cubic
}

// Chebyshev nodes between 0 and 1. Least squares on these comes close to the least worst error.
const node_count = 16
const nodes: List<F64> = List.filled_by(node_count, i => ((F64(i) + 0.5) * pi / 32.0).cos())
const arches: List<F64> = nodes.map(s => 1.0 - s * s)
const twists: List<F64> = List.filled_by(node_count, i => arches[i] * nodes[i])
const even_weight = arches.sum(arch => arch * arch)
const odd_weight = List.filled_by(node_count, i => twists[i] * arches[i] * nodes[i]).sum()

// A piece is probed at the nodes left of its middle, at those to the right, and then at these.
const low_probe = 2 * node_count
const high_probe = low_probe + 1
const middle_probe = low_probe + 2

inline fn probes_between(low: F64, high: F64) -> Probes {
  (middle, radius) = ((low + high) / 2.0, (high - low) / 2.0)
  var inputs = [0.0; probe_count]
  for i in 0..node_count { inputs[i] = middle - nodes[i] * radius }
  for i in 0..node_count { inputs[node_count + i] = middle + nodes[i] * radius }

  // The last row is chosen lane by lane, since storing its three numbers would stall its load.
  for k in 0..probe_count - low_probe {
    inputs[low_probe + k] = if k == 0 {
      low
    } else if k == 1 {
      high
    } else if k == 2 {
      middle
    } else {
      0.0
    }
  }

  inputs
}

// Returns the cubic that meets the drawing at low and high, and follows it best in between.
//
// With s running from -1 to 1, that's the chord plus (1 - s^2) (bow + twist s). The bow only
// affects the even part of the error, and the twist the odd part, so each is solved for alone.
inline fn pinned_cubic(outputs: Probes, low: F64, high: F64, is_middle_pinned: Bool) -> Cubic {
  (middle, radius) = ((low + high) / 2.0, (high - low) / 2.0)
  level = (outputs[high_probe] + outputs[low_probe]) / 2.0
  tilt = (outputs[high_probe] - outputs[low_probe]) / 2.0

  var even = [0.0; node_count], odd = [0.0; node_count]
  for i in 0..node_count {
    (left, right) = (outputs[i], outputs[node_count + i])
    even[i] = arches[i] * ((right + left) / 2.0 - level)
    odd[i] = twists[i] * ((right - left) / 2.0 - tilt * nodes[i])
  }

  var even_sum = 0.0, odd_sum = 0.0
  for i in 0..node_count {
    even_sum += even[i]
    odd_sum += odd[i]
  }

  bow = if is_middle_pinned { outputs[middle_probe] - level } else { even_sum / even_weight }
  twist = odd_sum / odd_weight
  Cubic {
    origin: middle,
    c0: level + bow,
    c1: (tilt + twist) / radius,
    c2: -bow / radius.powi(2),
    c3: -twist / radius.powi(3),
  }
}
