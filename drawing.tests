import ./sketches { Sketch, Specks, corners, points_of, speckled, through }

test "points that aren't a curve are refused" {
  expect Drawing([]) fails :too_few_points
  expect Drawing(through([(0.0, 0.0)])) fails :too_few_points
  expect Drawing(through([(0.0, 0.0), (0.5, 0.1), (0.5, 0.2)])) fails :out_of_order(2)
  expect Drawing(through([(0.5, 0.0), (0.0, 0.1)])) fails :out_of_order(1)

  bad = each(F32(1.001), F32(-1.001), F32.nan(), F32.infinity())
  expect Drawing(through([(bad, 0.0), (0.5, 0.0)])) fails :out_of_range(0)
  expect Drawing(through([(0.0, 0.0), (0.5, bad)])) fails :out_of_range(1)
}

test "two points make a straight line that's level beyond them" {
  drawing = Drawing(through([(-0.5, -1.0), (0.5, 1.0)]))
  expect [-1.0, -0.75, -0.25, 0.0, 0.375, 0.75, 1.0].map(x => drawing.at(x))
    == [-1.0, -1.0, -0.5, 0.0, 0.75, 1.0, 1.0]
}

test "a peak is rounded unless it's a corner" {
  peak: List<(F32, F32)> = [(-1.0, 0.0), (0.0, 1.0), (1.0, 0.0)]
  expect Drawing(through(peak)).at(0.5) == 0.75
  expect Drawing(corners(peak)).at(0.5) == 0.5
}

// By hand, the chords have slopes 1 and 1/3, so the curve's slopes are 7/6, 6/11 and 0. Halfway
// along a segment, a cubic is above its chord by an eighth of its width times its loss of slope.
test "uneven points get PCHIP's slopes" {
  drawing = Drawing(through([(-1.0, 0.0), (-0.5, 0.5), (1.0, 1.0)]))
  expect drawing.at(-0.75).is_near(0.25 + 0.5 * (7.0 / 6.0 - 6.0 / 11.0) / 8.0, 1e-12)
  expect drawing.at(0.25).is_near(0.75 + 1.5 * (6.0 / 11.0) / 8.0, 1e-12)
}

test "the line passes through each point, and never overshoots" (sketch: Sketch) {
  points = points_of(sketch)
  drawing = Drawing(points)
  for i in 1..points.size {
    (from, to) = (points[i - 1], points[i])
    direction = F64(to.output - from.output).sign()
    var last = F64(from.output)
    for step in 0..=16 {
      y = drawing.at(F64(from.input) + F64(to.input - from.input) * F64(step) / 16.0)
      expect (y - last) * direction >= -1e-12
      if step == 0 or direction == 0.0 { expect y.is_near(from.output, 1e-12) }
      last = y
    }

    expect last.is_near(to.output, 1e-12)
  }
}

test "a gap is found however narrow it is" {
  drawing = Drawing(corners([(0.3, 0.0), (0.300001, 0.5), (0.300002, 0.0)]))
  level = Cubic { origin: 0.0, c0: 0.0, c1: 0.0, c2: 0.0, c3: 0.0 }
  expect drawing.largest_gap(level, -1.0, 1.0).is_near(0.5, 1e-9)
  expect drawing.largest_gap(level, -1.0, 0.25) == 0.0
}

test "a gap is found in any segment, and is infinite beyond the limit" {
  var points = List.filled_by(21, i => Point { input: F32(i - 10) / 10.0, output: 0.0 })
  points[each(0..21)].output = 0.5
  level = Cubic { origin: 0.0, c0: 0.0, c1: 0.0, c2: 0.0, c3: 0.0 }
  expect Drawing(points).largest_gap(level, -1.0, 1.0, limit: 0.6).is_near(0.5, 1e-9)
  expect Drawing(points).largest_gap(level, -1.0, 1.0, limit: 0.4) == F64.infinity()
}

test "a gap that isn't a number is beyond any limit" {
  broken = Cubic { origin: 0.0, c0: F64.nan(), c1: 0.0, c2: 0.0, c3: 0.0 }
  drawing = Drawing(through([(-1.0, 0.0), (1.0, 0.0)]))
  expect drawing.largest_gap(broken, -1.0, 1.0, limit: 1.0) == F64.infinity()
}

test "an input's segment is found, however the points are bunched" (
  sketch: Sketch,
  specks: Specks,
) {
  drawing = Drawing(each(points_of(sketch), speckled(specks)))
  inner = drawing.points[1..drawing.points.size - 1]
  for point in drawing.points {
    at = F64(point.input)
    for x in [at.nextafter(-2.0), at, at.nextafter(2.0), at / 2.0] {
      expect drawing.segment_index(x) == inner.count(other => F64(other.input) <= x)
    }
  }
}
