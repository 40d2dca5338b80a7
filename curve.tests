import ./plain { plain_signal }
import ./sketches {
  Sketch, Specks, corners, hard_clip, points_of, shaky_clip, soft_clip, speckled, straight, through,
  traced, zigzag,
}

// The plain version of Curve.at, which reads the fit's own list of pieces.
fn plain_at(pieces: [Piece], input: F32) -> F32 {
  x = input.clamp(-1.0, 1.0)
  cubic = (pieces.last_where(piece => piece.low <= x) else panic("the first starts at -1")).cubic
  t = x - F32(cubic.origin)
  F32(cubic.c3).mul_add(t, F32(cubic.c2)).mul_add(t, F32(cubic.c1)).mul_add(t, F32(cubic.c0))
}

// Tries a sweep, and both sides of each boundary between pieces.
fn expect_faithful(points: [Point], tolerance: Tolerance) {
  drawing = Drawing(points)
  pieces = fit_pieces(drawing, tolerance) else {
    expect Curve.fit(points, tolerance) fails :beyond_tolerance
    return
  }

  curve = Curve.fit(points, tolerance)
  expect curve.piece_count == pieces.size and curve.error <= tolerance

  var inputs = List.filled_by(101, i => F32(i - 50) / 47.0)
  for piece in pieces {
    inputs.extend([piece.low.nextafter(-2.0), piece.low, piece.low.nextafter(2.0)])
  }

  for point in points { inputs.push(point.input) }
  for x in inputs {
    expect curve.at(x).bits() == plain_at(pieces, x).bits()
    expect F64(curve.at(x)).is_near(drawing.at(F64(x).clamp(-1.0, 1.0)), curve.error)
  }

  tone = Tone { curve }
  var block = copy inputs
  tone.process(edit block)
  expect block.map(y => y.bits()) == inputs.map(x => plain_signal(tone, x).bits())
}

test "each piece is found, however many there are" { expect_faithful(zigzag(each(1..=17)), 0.001) }

test "any drawing's curve stays within its error" (sketch: Sketch) {
  expect_faithful(points_of(sketch), each(0.00001, 0.001, 1.0))
}

test "a wavefolder follows the function that it was traced from" {
  curve = Curve.fit(traced(500, x => (7.0 * x).sin()), 0.001)
  expect curve.piece_count > 8
  for i in -1000..=1000 {
    x = F64(i) / 1000.0
    expect F64(curve.at(F32(x))).is_near((7.0 * x).sin(), 0.0011)
  }
}

test "a refusal says why" {
  expect Curve.fit([]) fails :too_few_points
  expect Curve.fit(zigzag(17)) fails :beyond_tolerance
  expect "{Refusal.out_of_order(2)}" == "point 2 isn't to the right of the one before it"
}

fn refusal_of(pairs: [(F32, F32)]) -> Text? {
  _ = Curve.fit(through(pairs)) catch reason { return "{reason}" }
  none
}

test "one point alone is refused in plain words" {
  expect refusal_of([(0.0, 0.0)]) == "a curve needs at least two points"
}

test "a refusal names the first bad point, and its range counts before its order" {
  expect Curve.fit(through([(0.5, 0.0), (0.0, 0.0), (2.0, 0.0)])) fails :out_of_order(1)
  expect refusal_of([(0.5, 0.0), (-2.0, 0.0)]) == "point 1 isn't between -1 and 1"
}

test "a lopsided clip takes four pieces" {
  curve = Curve.fit(corners([(-0.3, -0.3), (0.6, 0.6)]))
  expect curve.piece_count == 4
  for point in through([(-1.0, -0.3), (0.0, 0.0), (0.25, 0.25), (1.0, 0.6)]) {
    expect curve.at(point.input).is_near(point.output, 1e-5)
  }
}

test "a narrow dead zone is fitted away by default, and kept at a tighter tolerance" {
  var points = through([(-1.0, -1.0), (-0.004, 0.0), (0.004, 0.0), (1.0, 1.0)])
  for i in [1, 2] { points[i].is_corner = true }
  (loose, tight) = (Curve.fit(points), Curve.fit(points, 0.0001))
  expect loose.piece_count == 1 and loose.at(0.003).is_near(0.003, 0.0001)
  expect tight.piece_count == 3 and tight.at(0.003) == 0.0
}

test "straight strokes are exact" {
  x = each(F32(-7), F32(-0.7), F32(-0.3), F32(1e-20), F32(0.5), F32.infinity())
  expect Curve.fit(straight()).at(x) == x.clamp(-1.0, 1.0)
  expect Curve.fit(hard_clip()).at(x) == x.clamp(-0.5, 0.5)
}

test "a curve that's drawn through zero keeps silence silent" {
  lopsided = through([(-1.0, -0.4), (-0.3, -0.3), (0.0, 0.0), (0.2, 0.5), (1.0, 0.9)])
  expect Curve.fit(each(lopsided, soft_clip()), each(0.001, 0.05, 1.0)).at(0.0) == 0.0
}

test "the default tolerance accepts a stroke that was snapped to pixels" {
  stroke = traced(each(20, 30, 50, 257), x => ((5.0 * x).sin() * 128.0).round() / 128.0)
  expect Curve.fit(stroke).error <= 0.005
}

test "points as close as floats can be are fitted faithfully, or refused" (specks: Specks) {
  expect_faithful(speckled(specks), each(0.0001, 1.0))
}

test "a shaky soft clip is accepted, and is symmetric, silent at zero and within the tolerance" {
  (wobble, tolerance) = each((34, 0.00498), (34, 0.00499), (34, 0.005), (205, 0.005), (224, 0.005))
  (curve, drawing) = (Curve.fit(shaky_clip(wobble), tolerance), Drawing(shaky_clip(wobble)))
  expect curve.error <= tolerance and curve.at(0.0) == 0.0
  for step in -2000..=2000 {
    x = F32(step) / 2000.0
    expect F64(curve.at(x)).is_near(drawing.at(x), curve.error)
    expect curve.at(-x).is_near(-curve.at(x), 2e-7)
  }
}

test "a shaky soft clip that the quick search can fit keeps that search's pieces" {
  (wobble, tolerance, count) =
    each((34, 0.0049, 11), (34, 0.0051, 9), (205, 0.0049, 13), (224, 0.0049, 15))
  expect Curve.fit(shaky_clip(wobble), tolerance).piece_count == count
}

test "a zigzag of forty strokes is refused" {
  points = zigzag(40).map(point => Point { ..point, output: point.output / -2.0 })
  expect Curve.fit(points) fails :beyond_tolerance
}
