// The line that a designer's points stand for, which is what a fit is judged against.
part grid

import ./cubic { Cubic, larger }

// A point on a curve. Both numbers run from -1 to 1, which is full scale. The curve passes smoothly
// through a point unless it's a corner, and runs straight from one corner to the next.
pub data Point { input: F32, output: F32, is_corner: Bool = false }

// Why a curve was refused. A number is the index of the point at fault.
pub type Refusal = too_few_points | out_of_range(Size) | out_of_order(Size) | beyond_tolerance

pub Refusal is Shown {
  fn text(self) -> Text {
    match self {
      :too_few_points => "a curve needs at least two points"
      :out_of_range(i) => "point {i} isn't between -1 and 1"
      :out_of_order(i) => "point {i} isn't to the right of the one before it"
      :beyond_tolerance => "sixteen pieces can't follow the curve within the tolerance"
    }
  }
}

// The points run from input -1 to input 1, and segment i joins point i to the next. The segments'
// cubics are kept by columns, so that a row of them can be loaded at once from any segment on. A
// row of padding follows them, whose origins are infinite.
pub type Drawing {
  pub readonly points: List<Point>,
  origins: List<F64>,
  c0: List<F64>,
  c1: List<F64>,
  c2: List<F64>,
  c3: List<F64>,
  grid: Grid,
}
  where points.size >= 2
    and origins.size == points.size - 1 + lanes
    and c0.size == origins.size
    and c1.size == origins.size
    and c2.size == origins.size
    and c3.size == origins.size
  claim is_curve(@points) and @points[0].input == -1.0 and @points[@points.size - 1].input == 1.0
  claim every i in 0..@origins.size {
    identical(
      @origins[i],
      if i < @points.size - 1 { F64(@points[i].input) } else { F64.infinity() },
    )
  }
  claim is_rising(@origins[..@points.size - 1])
  claim @grid.suits(@origins[..@points.size - 1])

// Whether points make a curve: there are at least two, all in range, and from left to right.
pub spec fn is_curve(points: [Point]) -> Bool {
  points.size >= 2 and every j, point in points {
    -1.0 <= point.input <= 1.0
      and -1.0 <= point.output <= 1.0
      and every i in 0..j { points[i].input < point.input }
  }
}

const lanes = 8

// Joins the points by monotone cubic interpolation (PCHIP), so that the line never overshoots them.
// It stays level before the first point and after the last.
pub fn Drawing.new(drawn: [Point]) -> Drawing fails Refusal {
  claim never panics
  claim succeeds == is_curve(drawn)
  claim never fails :beyond_tolerance

  [first, .., last] = drawn else fail :too_few_points
  for i, point in drawn {
    invariant i < 2 or is_curve(drawn[..i])
    invariant i == 0 or (-1.0 <= first.input <= 1.0 and -1.0 <= first.output <= 1.0)

    if not (point.input.abs() <= 1.0 and point.output.abs() <= 1.0) { fail :out_of_range(i) }
    if i > 0 and point.input <= drawn[i - 1].input { fail :out_of_order(i) }
  }

  var points = copy drawn
  points[0].is_corner = true
  points[drawn.size - 1].is_corner = true
  if first.input > -1.0 {
    points.insert(0, Point { ..first, input: -1.0, is_corner: true })
  }

  if last.input < 1.0 { points.push(Point { ..last, input: 1.0, is_corner: true }) }

  prove is_curve(points)
  size = points.size - 1 + lanes
  var origins = List.filled(size, F64.infinity())
  var c0 = List.filled(size, 0.0), c1 = List.filled(size, 0.0)
  var c2 = List.filled(size, 0.0), c3 = List.filled(size, 0.0)
  for i in 0..points.size - 1 {
    invariant every j in 0..size {
      identical(origins[j], if j < i { F64(points[j].input) } else { F64.infinity() })
    }

    cubic = segment(points, i)
    (origins[i], c0[i], c1[i], c2[i], c3[i]) =
      (cubic.origin, cubic.c0, cubic.c1, cubic.c2, cubic.c3)
  }

  prove every j in 0..points.size - 1 {
    every i in 0..j { origins[i] < origins[j] }
  } by {
    widening_keeps_order(points[i].input, points[j].input)
  }

  Drawing { points, origins, c0, c1, c2, c3, grid: Grid(origins[..points.size - 1]) }
}

pub fn Drawing.at(self, x: F64) -> F64 { @segment(@segment_index(x)).at(x) }

pub inline fn Drawing.segment(self, i: Size) -> Cubic {
  require i < @origins.size

  Cubic { origin: @origins[i], c0: @c0[i], c1: @c1[i], c2: @c2[i], c3: @c3[i] }
}

// Counts the inner points that x has reached. The search has no branch to mispredict.
pub inline fn Drawing.segment_index(self, x: F64) -> Size {
  claim never panics
  claim result < @points.size - 1
  claim if x.is_finite() { @is_segment_of(result, x) }

  var first: Size = @grid.first_near(x), count: Size = @grid.span
  prove if x.is_finite() and first > 0 { @origins[first] <= x } by {
    if x <= @origins[first] { cells_are_in_order(x, @origins[first], @grid.firsts.size) }
  }

  prove if x.is_finite() { x < @origins[first + count] } by {
    if @origins[first + count] <= x {
      cells_are_in_order(@origins[first + count], x, @grid.firsts.size)
    }
  }

  while count > 1 {
    invariant count >= 1 and first + count < @points.size
    invariant if x.is_finite() {
      (first == 0 or @origins[first] <= x) and x < @origins[first + count]
    }

    half = count / 2
    first += half * Int(@origins[first + half] <= x)
    count -= half
  }

  first
}

// The first segment and the last also take any inputs beyond -1 and 1.
pub spec fn Drawing.is_segment_of(self, i: Int, x: F64) -> Bool {
  0 <= i < @points.size - 1 and (i == 0 or @origins[i] <= x) and x < @origins[i + 1]
}

// Returns the farthest that a cubic strays from the drawing, anywhere from low to high. It returns
// infinity as soon as that's beyond the limit, or isn't a number.
pub simd fn Drawing.largest_gap(
  self,
  cubic: Cubic,
  low: F64,
  high: F64,
  limit: F64 = F64.infinity(),
) -> F64 {
  require -1.0 <= low <= high <= 1.0
  claim never panics
  claim terminates
  claim result >= 0.0
  claim every bound: F64 {
    if 0.0 <= bound <= limit and bound.is_finite() {
      (result <= bound) == @is_within(bound, cubic, low, high)
    }
  }

  var at = @segment_index(low), largest = [0.0; lanes]
  spec first = at
  prove every i in 0..first { @gap_in(i, cubic, low, high) == 0.0 }
  while @origins[at] <= high {
    invariant every k in 0..lanes { largest[k] >= 0.0 }
    invariant every bound: F64 {
      if bound >= 0.0 {
        are_within(largest, bound) == every i in 0..at { @gap_in(i, cubic, low, high) <= bound }
      }
    }

    decreases @origins.size - at

    gaps = @row_of_gaps(at, cubic, low, high)
    if is_any_beyond(gaps, limit) { return F64.infinity() }
    largest = larger_of_each(largest, gaps)
    at += lanes
  }

  prove every i in at..@points.size - 1 { @gap_in(i, cubic, low, high) == 0.0 }
  largest_of(largest)
}

type Gaps = [F64; lanes]

// Measures a row of segments. A lane that's past the piece's end, or in the padding, gets zero.
inline fn Drawing.row_of_gaps(self, at: Size, cubic: Cubic, low: F64, high: F64) -> Gaps {
  require at + lanes < @origins.size
  proved require high <= 1.0 and low < @origins[at + 1]
  claim every k in 0..lanes { identical(result[k], @gap_in(at + k, cubic, low, high)) }
  claim every k in 0..lanes { not result[k] < 0.0 }

  origins = @origins[at..at + lanes + 1]
  (c0, c1, c2, c3) =
    (@c0[at..at + lanes], @c1[at..at + lanes], @c2[at..at + lanes], @c3[at..at + lanes])
  var gaps = [0.0; lanes]
  for k in 0..lanes {
    invariant every j in 0..k { identical(gaps[j], @gap_in(at + j, cubic, low, high)) }

    drawn = Cubic { origin: origins[k], c0: c0[k], c1: c1[k], c2: c2[k], c3: c3[k] }
    end = if origins[k + 1] < high { origins[k + 1] } else { high }
    gap = cubic.largest_gap(drawn, larger(origins[k], low), end)
    prove low < origins[k + 1]
    prove identical(drawn, @segment(at + k))
    gaps[k] = if origins[k] <= high { gap } else { 0.0 }
  }

  gaps
}

spec fn are_within(gaps: Gaps, bound: F64) -> Bool {
  every k in 0..lanes { gaps[k] <= bound }
}

inline fn is_any_beyond(gaps: Gaps, limit: F64) -> Bool {
  claim result == not are_within(gaps, limit)

  var beyond: u32 = 0
  for k in 0..lanes {
    beyond |= if gaps[k] <= limit { 0 } else { u32(1) << k }
  }

  beyond != 0
}

inline fn larger_of_each(a: Gaps, b: Gaps) -> Gaps {
  claim every k in 0..lanes { identical(result[k], larger(a[k], b[k])) }

  var row = [0.0; lanes]
  for k in 0..lanes { row[k] = larger(a[k], b[k]) }
  row
}

inline fn largest_of(gaps: Gaps) -> F64 {
  proved require every k in 0..lanes { gaps[k] >= 0.0 }
  claim result >= 0.0
  claim every bound: F64 { (result <= bound) == are_within(gaps, bound) }

  larger(
    larger(larger(gaps[0], gaps[4]), larger(gaps[2], gaps[6])),
    larger(larger(gaps[1], gaps[5]), larger(gaps[3], gaps[7])),
  )
}

// Whether a cubic keeps that close to every segment, in the part of it from low to high.
pub spec fn Drawing.is_within(self, bound: F64, cubic: Cubic, low: F64, high: F64) -> Bool {
  every i in 0..@points.size - 1 { @gap_in(i, cubic, low, high) <= bound }
}

pub spec fn Drawing.gap_in(self, i: Int, cubic: Cubic, low: F64, high: F64) -> F64 {
  opaque

  claim not result < 0.0

  if not 0 <= i < @points.size - 1 { return 0.0 }
  (from, to) = (@origins[i], @origins[i + 1])
  if to <= low or from > high { return 0.0 }
  cubic.largest_gap(@segment(i), larger(from, low), if to < high { to } else { high })
}

// Returns the cubic that leaves point i and arrives at the next, each with the right slope.
fn segment(points: [Point], i: Size) -> Cubic {
  claim identical(result.origin, F64(points[i].input))

  own = chord(points, i)
  before = if points[i].is_corner { none } else { some(chord(points, i - 1)) }
  after = if points[i + 1].is_corner { none } else { some(chord(points, i + 1)) }
  leaving = slope_at_end(own, before, after)
  arriving = slope_at_end(own, after, before)

  // These are exactly zero for a straight line.
  excess_leaving = (leaving - own.slope) / own.width
  excess_arriving = (arriving - own.slope) / own.width
  Cubic {
    origin: points[i].input,
    c0: points[i].output,
    c1: leaving,
    c2: -2.0 * excess_leaving - excess_arriving,
    c3: (excess_leaving + excess_arriving) / own.width,
  }
}

// The straight line from one point to the next.
data Chord { width: F64, slope: F64 }

fn chord(points: [Point], i: Size) -> Chord {
  width = F64(points[i + 1].input) - F64(points[i].input)
  Chord { width, slope: (F64(points[i + 1].output) - F64(points[i].output)) / width }
}

// Returns the curve's slope at one end of a chord, given the chords that adjoin it at that end and
// at the other. One that's across a corner is none.
fn slope_at_end(own: Chord, near: Chord?, far: Chord?) -> F64 {
  if near is some(next) { return slope_between(own, next) }
  if far is some(next) { slope_at_corner(own, next) } else { own.slope }
}

// A weighted harmonic mean, which is level at a peak and beside a level stretch.
fn slope_between(a: Chord, b: Chord) -> F64 {
  if a.slope * b.slope <= 0.0 { return 0.0 }
  weight_a = a.width + 2.0 * b.width
  weight_b = b.width + 2.0 * a.width
  (weight_a + weight_b) / (weight_a / a.slope + weight_b / b.slope)
}

// The slope of the parabola through three points. It's kept between zero and three times the
// chord's, since a cubic would overshoot outside that range.
fn slope_at_corner(own: Chord, next: Chord) -> F64 {
  slope = own.slope + (own.slope - next.slope) * own.width / (own.width + next.width)
  slope.clamp(min(0.0, 3.0 * own.slope), max(0.0, 3.0 * own.slope))
}

proof fn widening_keeps_order(a: F32, b: F32) {
  require -1.0 <= a < b <= 1.0
  claim F64(a) < F64(b)
}
