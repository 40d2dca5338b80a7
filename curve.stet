// A fitted curve, laid out so that vector code can look up a different piece in each lane.
part of waveshaper

// How far a fit may stray from its drawing, where full scale is 1.
pub type Tolerance = F64 where 0.0 < it <= 1.0

// A drawing that has been fitted with cubic pieces. It owns no memory, so an audio callback can
// copy or drop one.
pub type Curve {
  pub readonly piece_count: Size,
  // The fit is never farther than this from the drawing.
  pub readonly error: F64,
  // Where each piece starts, or infinity for one that isn't used.
  starts: [F32; max_pieces],
  // The starts that the last two steps of a binary search choose among.
  pair_starts: Half,
  odd_starts: Half,
  origin: Column,
  c0: Column,
  c1: Column,
  c2: Column,
  c3: Column,
}

// One number for each piece. AVX2 looks up eight floats in one instruction, so it's kept in halves.
type Column { low: Half, high: Half }
type Half = [F32; 8]

// Fits a curve through points that run from left to right. The default tolerance is one pixel on a
// canvas of 400, since a tighter one spends its pieces on the jitter of the hand.
pub fn Curve.fit(points: [Point], tolerance: Tolerance = 0.005) -> Curve fails Refusal {
  claim if succeeds { result.piece_count <= 16 }

  pieces = fit_pieces(Drawing(points), tolerance) else fail :beyond_tolerance

  var starts = [F32.infinity(); max_pieces], error = 0.0
  for i, piece in pieces {
    starts[i] = piece.low
    error = max(error, piece.error)
  }

  var pair_starts = [F32(0); 8], odd_starts = [F32(0); 8]
  for i in 0..4 { pair_starts[i] = starts[4 * i + 2] }
  for i in 0..8 { odd_starts[i] = starts[2 * i + 1] }

  Curve {
    piece_count: pieces.size,
    error,
    starts,
    pair_starts,
    odd_starts,
    origin: column_of(pieces, piece => piece.cubic.origin),
    c0: column_of(pieces, piece => piece.cubic.c0),
    c1: column_of(pieces, piece => piece.cubic.c1),
    c2: column_of(pieces, piece => piece.cubic.c2),
    c3: column_of(pieces, piece => piece.cubic.c3),
  }
}

fn column_of(pieces: [Piece], number: fn(Piece) -> F64) -> Column {
  require pieces.size <= max_pieces

  var low = [F32(0); 8], high = [F32(0); 8]
  for i, piece in pieces {
    if i < 8 { low[i] = F32(number(piece)) } else { high[i - 8] = F32(number(piece)) }
  }

  Column { low, high }
}

// Returns the fitted curve's output for one input, as for plotting it. It's level beyond -1 and 1.
pub fn Curve.at(self, input: F32) -> F32 { @bend([input; lanes])[0] }

// A row is one AVX-512 vector, or two AVX2 vectors whose work overlaps.
const lanes = 16
type Row = [F32; lanes]

inline fn Curve.bend(self, inputs: Row) -> Row {
  var x = [F32(0); lanes]
  for k in 0..lanes { x[k] = inputs[k].clamp(-1.0, 1.0) }

  // Most curves fit in the low halves, and skipping the high ones saves a third of the time.
  if @piece_count <= 8 { @evaluate(x, has_high: false) } else { @evaluate(x, has_high: true) }
}

// Picks each lane's piece by a binary search, and evaluates it by Horner's rule.
inline fn Curve.evaluate(self, x: Row, has_high: Bool) -> Row {
  var piece = [u32(0); lanes], y = [F32(0); lanes]

  // The first two steps compare with fixed starts, so that they needn't wait for a lookup.
  for k in 0..lanes { piece[k] = u32(x[k] >= @starts[4]) }
  if has_high {
    for k in 0..lanes {
      piece[k] += u32(x[k] >= @starts[8]) + u32(x[k] >= @starts[12])
    }
  }

  // A lookup reads just the low three bits of its index, and the masks say so.
  for k in 0..lanes {
    piece[k] = (piece[k] <<% 1) | u32(x[k] >= @pair_starts[piece[k] & 7])
  }

  for k in 0..lanes {
    piece[k] = (piece[k] <<% 1) | u32(x[k] >= @odd_starts[piece[k] & 7])
  }

  for k in 0..lanes {
    is_high = has_high and x[k] >= @starts[8]
    t = x[k] - @origin.pick(is_high, piece[k])
    y[k] = @c3.pick(is_high, piece[k])
      .mul_add(t, @c2.pick(is_high, piece[k]))
      .mul_add(t, @c1.pick(is_high, piece[k]))
      .mul_add(t, @c0.pick(is_high, piece[k]))
  }

  y
}

inline fn Column.pick(self, is_high: Bool, piece: u32) -> F32 {
  low = @low[piece & 7]
  high = @high[piece & 7]
  if is_high { high } else { low }
}
