// The quick search, which is enough for nearly every drawing. It's greedy: each piece goes on until
// it meets the tolerance, and the next starts there.
part of fit

// Returns pieces that have been grown from zero, or none if it takes too many.
fn grow_pieces(drawing: Drawing, tolerance: Tolerance) -> List<Piece>? {
  claim never panics
  claim terminates
  claim if result is some(pieces) {
    pieces.size <= max_pieces and is_fit(pieces, drawing, tolerance)
  }

  // Giving up early never loses a fit, or a shorter one.
  claim (result?.size else too_many) == quick_count(drawing, tolerance)
  claim if can_reach(drawing, :both, 0.0, 1.0, tolerance) { result?.size == 1 }

  // One piece across zero usually saves a piece, but costs one if the curve has a corner there.
  middle = piece_by_bisection(drawing, :both, 0.0, tolerance)
  joined = if middle is none { none } else { fit_sides(drawing, middle, tolerance, max_pieces) }
  limit = if joined is some(pieces) { pieces.size - 1 } else { max_pieces }
  fit_sides(drawing, none, tolerance, limit) else joined
}

// Fits what lies on each side of the middle piece, or of zero if there's none. It gives up as soon
// as it's sure to take more pieces than the limit.
fn fit_sides(drawing: Drawing, middle: Piece?, tolerance: Tolerance, limit: Int) -> List<Piece>? {
  proved require 0 <= limit <= max_pieces
  proved require if middle is some(piece) {
    piece.follows(drawing, tolerance) and piece.grows(:both, 0.0) and limit > 0
  }

  claim if result is some(pieces) { pieces.size <= limit and is_fit(pieces, drawing, tolerance) }
  claim is_count_of(result, quick_count_around(drawing, middle, tolerance), limit)

  start = middle?.high else 0.0
  room = if middle is none { limit } else { limit - 1 }

  // The left side has to leave a piece for the right.
  var pieces = try fit_side(drawing, :left, start, tolerance, max(0, room - 1))
  right = try fit_side(drawing, :right, start, tolerance, room - pieces.size)
  if middle is some(piece) { pieces.push(piece) }
  pieces.append(right)
  pieces
}

// Fits from a distance from zero out to one edge, and returns the pieces from left to right.
fn fit_side(
  drawing: Drawing,
  direction: Direction,
  start: F32,
  tolerance: Tolerance,
  limit: Int,
) -> List<Piece>? {
  proved require direction != :both and 0 <= limit <= max_pieces
  proved require identical(start, F32(0)) or 0.0 < start <= 1.0
  claim if result is some(pieces) {
    pieces.size <= limit
      and pieces.all(piece => piece.follows(drawing, tolerance))
      and runs_outward(pieces, direction, start, 1.0)
  }

  claim is_count_of(result, quick_count_from(drawing, direction, start, tolerance, 0), limit)

  var pieces = List<Piece>(), covered = start
  while covered < 1.0 {
    invariant pieces.size <= limit and (identical(covered, start) or start < covered <= 1.0)
    invariant runs_outward(pieces, direction, start, covered)
    invariant quick_count_from(drawing, direction, covered, tolerance, pieces.size)
      == quick_count_from(drawing, direction, start, tolerance, 0)
    decreases limit - pieces.size

    if pieces.size >= limit { return none }
    piece = try if pieces.size + 1 == limit {
      var sampler = Sampler()
      piece_between(drawing, edit sampler, direction, covered, 1.0, tolerance)
    } else {
      piece_by_bisection(drawing, direction, covered, tolerance)
    }

    covered = piece.distance(direction)
    pieces.insert(if direction is :left { 0 } else { pieces.size }, piece)
  }

  pieces
}

// Looks for a long piece that starts at a distance from zero and stays within the tolerance.
// It bisects among the drawn points, and then between two of them, so on a shaky line it may stop
// well short of the longest.
fn piece_by_bisection(
  drawing: Drawing,
  direction: Direction,
  start: F32,
  tolerance: Tolerance,
) -> Piece? {
  proved require can_grow(direction, start, 1.0)
  claim never panics
  claim terminates
  claim if result is some(piece) {
    piece.follows(drawing, tolerance) and piece.grows(direction, start)
  }

  claim (result is some(piece) and piece.distance(direction) == 1.0)
    == can_reach(drawing, direction, start, 1.0, tolerance)

  var sampler = Sampler()
  if piece_between(drawing, edit sampler, direction, start, 1.0, tolerance) is some(whole) {
    return whole
  }

  stops = stops_beyond(drawing, direction, start)
  var best: Piece? = none, low = 0, high = stops.size() - 1
  while low < high {
    invariant if best is some(piece) {
      piece.follows(drawing, tolerance)
        and piece.grows(direction, start)
        and piece.distance(direction) < 1.0
    }

    at = (low + high) / 2
    piece = piece_between(drawing, edit sampler, direction, start, stops.at(at).distance, tolerance)
    if piece is none { high = at } else { (best, low) = (piece, at + 1) }
  }

  // A piece that crept past a corner would gain next to nothing, and blunt it.
  if low > 0 and stops.at(low - 1).is_corner { return best }

  var good = if low > 0 { stops.at(low - 1).distance } else { start }, bad = stops.at(low).distance
  for _ in 0..bisections {
    invariant start <= good and bad <= 1.0

    end = (good + bad) / 2.0
    if not good < end < bad { break }
    piece = piece_between(drawing, edit sampler, direction, start, end, tolerance)
    if piece is none { bad = end } else { (best, good) = (piece, end) }
  }

  best
}

// This finds a piece's end to a 65,536th of the distance between two drawn points.
const bisections = 16
