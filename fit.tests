import random
import ./drawing { Point }
import ./plain_fit { plain_fit }
import ./sketches {
  Sketch, Specks, corners, hard_clip, points_of, rectifier, shaky_clip, soft_clip, speckled,
  straight, traced, zigzag,
}

fn count(points: [Point], tolerance: F64 = 0.001) -> Int? {
  (try fit_pieces(Drawing(points), tolerance)).size
}

test "simple shapes take the fewest pieces possible" {
  expect count(straight()) == 1
  expect count(traced(101, x => 1.5 * x - 0.5 * x * x * x)) == 1
  expect count(rectifier()) == 2
  expect count(hard_clip()) == 3
}

test "a looser tolerance takes fewer pieces" {
  // With fewer points, the drawing itself would ripple by about the tightest tolerance.
  dense = traced(401, x => (3.0 * x).tanh())
  expect [0.3, 0.01, 0.001, 0.0001].map(tolerance => count(dense, tolerance)) == [1, 3, 5, 9]
}

test "sixteen pieces are allowed, and seventeen aren't" {
  expect count(zigzag(15)) == 15
  expect count(zigzag(16)) == 16
  expect count(zigzag(17)) is none
}

test "what F32 can't do is refused" {
  expect count(straight(), 1e-9) is none
  expect count(corners([(0.0, 0.0), (1e-44, 1.0)])) is none
}

test "a shaky hand costs no pieces while it's within the tolerance" {
  var rng = random.new(1)
  shaky = traced(300, x => 0.9 * (3.0 * x).tanh() + 0.004 * (rng.float() - 0.5))
  expect count(shaky, 0.01) == count(traced(300, x => 0.9 * (3.0 * x).tanh()), 0.01)
  expect count(shaky, 0.001) is none
}

// Tightens the tolerance until the drawing is refused, and then a little further.
fn expect_no_needless_refusal(points: [Point]) {
  var tolerance = 0.007
  while count(points, tolerance) is not none { tolerance *= 0.98 }
  for factor in [0.98, 0.95] { expect count(points, tolerance * factor) is none }
}

// The seeds are fixed, since the search isn't perfect, and a rare drawing may break this.
test "a shaky soft clip isn't refused where a tighter tolerance fits it" {
  set_time_limit(120s)
  seed = each(1..=30)
  expect_no_needless_refusal(shaky_clip(wobble: seed))

  var rng = random.new(seed)
  (size, steepness) = (100 + rng.below(300), 1.0 + 4.0 * rng.float())
  jittery = traced(size, x => 0.9 * (steepness * x).tanh() + 0.008 * (rng.float() - 0.5))
  expect_no_needless_refusal(jittery)
}

test "a sharp step among many points gets joints of its own" {
  var points = traced(2001, x => 0.5 * x + if x > 0.3025 { 0.3 } else { 0.0 })
  for i in [1302, 1303] { points[i].is_corner = true }
  expect join_pieces(Drawing(points), 0.001)?.size == 4
}

test "a symmetric drawing gets symmetric pieces, from either search" {
  (points, tolerance) = each((soft_clip(), 0.001), (shaky_clip(34), 0.005))
  pieces = fit_pieces(Drawing(points), tolerance) else panic("it fits")
  for i, piece in pieces { expect piece.low == -pieces[pieces.size - 1 - i].high }
}

test "pieces cover every input, join up, and keep to the tolerance" (sketch: Sketch) {
  tolerance = each(0.0001, 0.01, 0.3)
  drawing = Drawing(points_of(sketch))
  fitted = fit_pieces(drawing, tolerance)

  // Each segment is a cubic already, and only the one across zero may take two pieces.
  expect fitted is not none or drawing.points.size > max_pieces
  pieces = fitted else return
  expect pieces.size <= drawing.points.size
  expect_covered(drawing, pieces, tolerance)
}

test "the slower search's pieces are a fit, and it never takes more at a looser tolerance" (
  sketch: Sketch,
) {
  drawing = Drawing(points_of(sketch))
  fits = [0.3, 0.01, 0.0001].map(tolerance => (join_pieces(drawing, tolerance), tolerance))
  expect fits.map(((fitted, _)) => count_of(fitted)).is_sorted()
  for (fitted, tolerance) in fits {
    expect count_of(fitted) <= drawing.points.size
    if fitted is some(pieces) { expect_covered(drawing, pieces, tolerance) }
  }
}

fn expect_covered(drawing: Drawing, pieces: [Piece], tolerance: F64) {
  var reached = F32(-1)
  for piece in pieces {
    expect reached == piece.low < piece.high and piece.error <= tolerance
    reached = piece.high
    for step in 0..=32 {
      x = F64(piece.low) + (F64(piece.high) - F64(piece.low)) * F64(step) / 32.0
      expect piece.cubic.at(x)
        .is_near(drawing.at(x), if step % 32 == 0 { 1e-9 } else { piece.error })
    }
  }

  expect reached == 1.0
}

test "the error allows for rounding in the drawing, where a piece is almost zero" {
  drawing = Drawing([
    Point { input: -30_001.0 / 32_768.0, output: -20_248.0 / 32_768.0 },
    Point { input: -30_000.0 / 32_768.0, output: -20_000.0 / 32_768.0 },
    Point { input: 2.0 / 32_768.0, output: 0.0, is_corner: true },
    Point { input: 3.0 / 32_768.0, output: -18.0 / 32_768.0 },
    Point { input: 25_000.0 / 32_768.0, output: 30_000.0 / 32_768.0 },
  ])

  pieces = fit_pieces(drawing, 0.0001) else panic("it fits")
  for piece in pieces {
    for step in 0..=32 {
      x = F64(piece.low) + (F64(piece.high) - F64(piece.low)) * F64(step) / 32.0
      expect piece.cubic.at(x).is_near(drawing.at(x), piece.error)
    }
  }
}

fn bits_of(fitted: List<Piece>?) -> List<[u64; 8]>? {
  (try fitted).map(piece => {
    Cubic { origin, c0, c1, c2, c3 } = piece.cubic
    [
      F64(piece.low).bits(),
      F64(piece.high).bits(),
      piece.error.bits(),
      origin.bits(),
      c0.bits(),
      c1.bits(),
      c2.bits(),
      c3.bits(),
    ]
  })
}

fn expect_plain_pieces(points: [Point], tolerance: F64) {
  drawing = Drawing(points)
  expect bits_of(fit_pieces(drawing, tolerance)) == bits_of(plain_fit(drawing, tolerance))
}

test "any sketch gets the plain version's pieces" (sketch: Sketch) {
  expect_plain_pieces(points_of(sketch), each(0.00001, 0.005, 0.3))
}

test "simple shapes get the plain version's pieces" {
  shape = each(straight(), hard_clip(), rectifier(), soft_clip(), zigzag(16), zigzag(17))
  expect_plain_pieces(shape, each(1e-9, 0.00001, 0.005, 1.0))
}

test "shaky soft clips get the plain version's pieces" {
  expect_plain_pieces(shaky_clip(each(34, 205, 224)), each(0.003, 0.005))
}

// The points are evenly spaced, so the two sides tie, but their corners differ.
test "long strokes get the plain version's pieces" (seed: u32, extra_points: u8, turns: u8) {
  var rng = random.new(seed)
  var points = traced(
    3 + Int(extra_points),
    x => 0.9 * (F64(turns) / 16.0 * x + 0.3).sin() + 0.002 * rng.float(),
  )
  for edit point in points { point.is_corner = rng.below(8) == 0 }
  expect_plain_pieces(points, each(0.002, 0.03))
}

test "points as close as floats can be get the plain version's pieces" (specks: Specks) {
  expect_plain_pieces(speckled(specks), each(0.0001, 1.0))
}
