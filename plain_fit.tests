// The plain version of the fit, which works out every candidate piece in full, a number at a time.
import math { pi }
import ./cubic { Cubic }
import ./drawing { Drawing }
import ./fit { Piece, max_pieces }

// Returns pieces that cover the inputs from -1 to 1 in order, or none if it takes too many.
pub fn plain_fit(drawing: Drawing, tolerance: F64) -> List<Piece>? {
  grown(drawing, tolerance) else joined_up(drawing, tolerance)
}

fn grown(drawing: Drawing, tolerance: F64) -> List<Piece>? {
  // One piece across zero usually saves a piece, but costs one if the curve has a corner there.
  split = fit_sides(drawing, none, tolerance)
  middle = piece_by_bisection(drawing, :both, 0.0, tolerance) else return split
  joined = fit_sides(drawing, middle, tolerance) else return split
  if split is some(pieces) and pieces.size < joined.size { pieces } else { joined }
}

// Tries each joint as the end of the middle piece. In a tie, the nearest wins.
fn joined_up(drawing: Drawing, tolerance: F64) -> List<Piece>? {
  joints = joints_of(drawing)
  lefts = routes_outward(drawing, :left, joints, tolerance)
  rights = routes_outward(drawing, :right, joints, tolerance)
  var fits = List<List<Piece>>()
  for i, joint in joints {
    var pieces = lefts[i] else continue
    if i > 0 { pieces.push(piece_between(drawing, :both, 0.0, joint)) }
    pieces.extend(rights[i] else continue)
    if pieces.size <= max_pieces and pieces.all(piece => piece.error <= tolerance) {
      fits.push(pieces)
    }
  }

  fits.min_by(pieces => pieces.size)
}

fn joints_of(drawing: Drawing) -> List<F32> {
  stops = stops_beyond(drawing, :both, 0.0)
  corners = drawing.points.filter(point => point.is_corner).map(point => point.input.abs())
  var joints = List.filled_by(128, i => stops[i * stops.size / 128].distance) + [F32(0), F32(1)]
  if corners.size <= 128 { joints.append(corners) }
  joints.sort()
  joints.dedup()
  joints
}

// The fewest pieces from each joint to one edge. In a tie, the farthest next joint wins.
fn routes_outward(
  drawing: Drawing,
  direction: Direction,
  joints: [F32],
  tolerance: F64,
) -> List<List<Piece>?> {
  var routes = List<List<Piece>?>.filled(joints.size, none)
  routes[joints.size - 1] = []
  for i in reverse 0..joints.size - 1 {
    var ways = List<List<Piece>>()
    for j in reverse i + 1..joints.size {
      rest = routes[j] else continue
      piece = piece_between(drawing, direction, joints[i], joints[j])
      if piece.error <= tolerance { ways.push((rest + [piece]).sorted_by(part => part.low)) }
    }

    routes[i] = ways.min_by(pieces => pieces.size)
  }

  routes
}

// The way that a piece grows from zero.
type Direction = left | right | both

// Fits what lies on each side of the middle piece, or of zero if there's none.
fn fit_sides(drawing: Drawing, middle: Piece?, tolerance: F64) -> List<Piece>? {
  var pieces = List<Piece>()
  if middle is some(piece) { pieces.push(piece) }

  for direction in [Direction.left, :right] {
    var covered: F32 = middle?.high else 0.0
    while covered < 1.0 {
      decreases max_pieces - pieces.size

      if pieces.size == max_pieces { return none }
      piece = try piece_by_bisection(drawing, direction, covered, tolerance)
      covered = max(-piece.low, piece.high)
      pieces.insert(if direction is :left { 0 } else { pieces.size }, piece)
    }
  }

  pieces
}

// Looks for a long piece that starts at a distance from zero and stays within the tolerance.
// It bisects among the drawn points, and then between two of them.
fn piece_by_bisection(
  drawing: Drawing,
  direction: Direction,
  start: F32,
  tolerance: F64,
) -> Piece? {
  whole = piece_between(drawing, direction, start, 1.0)
  if whole.error <= tolerance { return whole }

  stops = stops_beyond(drawing, direction, start)
  var best: Piece? = none, low = 0, high = stops.size - 1
  while low < high {
    at = (low + high) / 2
    piece = piece_between(drawing, direction, start, stops[at].distance)
    if piece.error <= tolerance { (best, low) = (piece, at + 1) } else { high = at }
  }

  // A piece that crept past a corner would gain next to nothing, and blunt it.
  if low > 0 and stops[low - 1].is_corner { return best }

  var good = if low > 0 { stops[low - 1].distance } else { start }, bad = stops[low].distance
  for _ in 0..bisections {
    end = (good + bad) / 2.0
    if not good < end < bad { break }
    piece = piece_between(drawing, direction, start, end)
    if piece.error <= tolerance { (best, good) = (piece, end) } else { bad = end }
  }

  best
}

// This finds a piece's end to a 65,536th of the distance between two drawn points.
const bisections = 16

// A drawn point, by its distance from input zero.
data Stop { distance: F32, is_corner: Bool }

// Returns the drawn points that a growing piece would meet, nearest first. The last is at 1.
fn stops_beyond(drawing: Drawing, direction: Direction, start: F32) -> List<Stop> {
  var stops = List<Stop>()
  for point in drawing.points {
    distance = match direction {
      :left => -point.input
      :right => point.input
      :both => point.input.abs()
    }

    if distance > start { stops.push(Stop { distance, is_corner: point.is_corner }) }
  }

  stops.sort_by(stop => stop.distance)
  stops
}

// Fits one piece between two distances from zero.
fn piece_between(drawing: Drawing, direction: Direction, start: F32, end: F32) -> Piece {
  (low, high, origin) = match direction {
    :left => (-end, -start, -start)
    :right => (start, end, start)
    :both => (-end, end, F32(0))
  }

  var cubic = pinned_cubic(drawing, low, high, is_middle_pinned: direction is :both).about(origin)
  cubic.c0 = drawing.at(origin)  // This is true already, but only to within rounding.
  if origin == 0.0 and cubic.c0.abs() < least_error { cubic.c0 = 0.0 }
  error = plain_gap(drawing, cubic, low, high) + rounding_bound(cubic, F64(end) - F64(start))
  Piece { low, high, cubic, error }
}

// Chebyshev nodes between 0 and 1. Least squares on these comes close to the least worst error.
const nodes: List<F64> = List.filled_by(16, i => ((F64(i) + 0.5) * pi / 32.0).cos())

// Returns the cubic that meets the drawing at low and high, and follows it best in between.
//
// With s running from -1 to 1, that's the chord plus (1 - s^2) (bow + twist s). The bow only
// affects the even part of the error, and the twist the odd part, so each is solved for alone.
fn pinned_cubic(drawing: Drawing, low: F64, high: F64, is_middle_pinned: Bool) -> Cubic {
  (middle, radius) = ((low + high) / 2.0, (high - low) / 2.0)
  level = (drawing.at(high) + drawing.at(low)) / 2.0
  tilt = (drawing.at(high) - drawing.at(low)) / 2.0

  var even_sum = 0.0, even_weight = 0.0, odd_sum = 0.0, odd_weight = 0.0
  for s in nodes {
    (left, right) = (drawing.at(middle - s * radius), drawing.at(middle + s * radius))
    arch = 1.0 - s * s
    even_sum += arch * ((right + left) / 2.0 - level)
    even_weight += arch * arch
    odd_sum += arch * s * ((right - left) / 2.0 - tilt * s)
    odd_weight += arch * s * arch * s
  }

  bow = if is_middle_pinned { drawing.at(middle) - level } else { even_sum / even_weight }
  twist = odd_sum / odd_weight
  Cubic {
    origin: middle,
    c0: level + bow,
    c1: (tilt + twist) / radius,
    c2: -bow / radius.powi(2),
    c3: -twist / radius.powi(3),
  }
}

// Bounds what evaluating a cubic in F32 can add to its error, up to `reach` from its origin.
//
// A term is rounded at most seven times, by half an epsilon each: once in its coefficient, three
// times in t, and three times by Horner's rule. The bound is infinite if F32 can't hold the cubic.
fn rounding_bound(cubic: Cubic, reach: F64) -> F64 {
  (c0, c1, c2, c3) = (cubic.c0.abs(), cubic.c1.abs(), cubic.c2.abs(), cubic.c3.abs())
  if c0 + c1 + c2 + c3 > F64(F32.max_value()) / 2.0 { return F64.infinity() }
  terms = Cubic { origin: 0.0, c0, c1, c2, c3 }.at(reach)
  4.0 * F64(F32.epsilon()) * terms + least_error
}

// This covers the drawing's own rounding in F64, and underflow in F32.
const least_error = 1e-13

// Returns the farthest that a cubic strays from the drawing, anywhere from low to high.
fn plain_gap(drawing: Drawing, cubic: Cubic, low: F64, high: F64) -> F64 {
  var largest = 0.0
  for i in drawing.segment_index(low)..=drawing.segment_index(high) {
    from = max(low, F64(drawing.points[i].input))
    to = min(high, F64(drawing.points[i + 1].input))
    largest =
      max(largest, gap_between(cubic.about(from), drawing.segment(i).about(from), to - from))
  }

  largest
}

fn gap_between(p: Cubic, q: Cubic, width: F64) -> F64 {
  gap = Cubic { origin: 0.0, c0: p.c0 - q.c0, c1: p.c1 - q.c1, c2: p.c2 - q.c2, c3: p.c3 - q.c3 }
  (a, b, c) = (3.0 * gap.c3, 2.0 * gap.c2, gap.c1)
  half = -0.5 * (b + (b * b - 4.0 * a * c).sqrt().copysign(b))

  var largest = max(gap.at(0.0).abs(), gap.at(width).abs())
  for t in [half / a, c / half] {
    if 0.0 < t < width { largest = max(largest, gap.at(t).abs()) }
  }

  largest
}
