// Drawings that the other tests share.
import math { tau }
import random
import ./drawing { Point }

pub fn through(pairs: [(F32, F32)]) -> List<Point> {
  pairs.map(((input, output)) => Point { input, output })
}

pub fn corners(pairs: [(F32, F32)]) -> List<Point> {
  pairs.map(((input, output)) => Point { input, output, is_corner: true })
}

// Any valid drawing of up to 16 points. They may be 1/32,768 apart, and needn't reach the edges.
pub data Mark { input: i16, output: i16, is_corner: Bool }
pub type Sketch = List<Mark> where it.size <= 14

pub fn points_of(sketch: Sketch) -> List<Point> {
  var marks = copy sketch
  marks.push(Mark { input: -30_000, output: -20_000, is_corner: false })
  marks.push(Mark { input: 25_000, output: 30_000, is_corner: false })
  marks.sort_by(mark => mark.input)
  marks.dedup_by(mark => mark.input)
  marks.map(mark => Point {
    input: F32(mark.input) / 32_768.0,
    output: F32(mark.output) / 32_768.0,
    is_corner: mark.is_corner,
  })
}

pub fn straight() -> List<Point> { through([(-1.0, -1.0), (1.0, 1.0)]) }
pub fn hard_clip() -> List<Point> { corners([(-0.5, -0.5), (0.5, 0.5)]) }
pub fn rectifier() -> List<Point> { corners([(-1.0, 1.0), (0.0, 0.0), (1.0, 1.0)]) }

pub fn wavefolder() -> List<Point> {
  through([
    (-1.0, -0.5),
    (-0.7, 0.6),
    (-0.3, -0.9),
    (0.0, 0.0),
    (0.3, 0.9),
    (0.7, -0.6),
    (1.0, 0.5),
  ])
}

// Traces a function from -1 to 1 with evenly spaced points.
pub fn traced(count: Size, f: fn(F64) -> F64) -> List<Point> {
  List.filled_by(count, i => {
    x = F64(2 * i - (count - 1)) / F64(count - 1)
    Point { input: F32(x), output: F32(f(x)) }
  })
}

pub fn soft_clip() -> List<Point> { traced(41, x => (3.0 * x).tanh()) }

// A soft clip on a canvas of 400 pixels, by a hand that wobbles by 0.6 of a pixel. The wobble moves
// on by so many radians at each point.
pub fn shaky_clip(wobble: Int) -> List<Point> {
  List.filled_by(201, at => {
    i = F64(at - 100)
    pixels = 180.0 * (i / 50.0).tanh() + 0.6 * (F64(wobble) * i).sin()
    Point { input: F32(i / 100.0), output: F32(pixels.round() / 200.0) }
  })
}

// Straight strokes between the top and the bottom, each of which needs a piece of its own.
pub fn zigzag(strokes: Size) -> List<Point> {
  List.filled_by(strokes + 1, i => Point {
    input: F32(2 * i - strokes) / F32(strokes),
    output: if i % 2 == 0 { -1.0 } else { 1.0 },
    is_corner: true,
  })
}

// Noise that goes half as far again as full scale.
pub fn noise(size: Size, seed: Int = 1) -> List<F32> {
  var rng = random.new(seed)
  List.filled_by(size, _ => F32(3.0 * rng.float() - 1.5))
}

// A note of peak 0.5 that starts at zero, at 48 kHz.
pub fn sine(hertz: Int, size: Size) -> List<F32> {
  List.filled_by(size, i => F32(0.5 * (tau * F64(hertz * i) / 48_000.0).sin()))
}

pub fn every_i16() -> List<i16> { List.filled_by(65_536, i => i16(i - 32_768)) }

// Its input is one of the first few floats above a power of two, however small.
pub data Speck { exponent: u8, steps: u8, is_negative: Bool, output: i8, is_corner: Bool }
pub type Specks = List<Speck> where it.size <= 8

pub fn speckled(specks: Specks) -> List<Point> {
  var points = straight()
  for speck in specks {
    size = F32.from_bits((u32(126 - speck.exponent % 127) << 23) + u32(speck.steps))
    input = if speck.is_negative { -size } else { size }
    points.push(Point { input, output: F32(speck.output) / 128.0, is_corner: speck.is_corner })
  }

  points.sort_by(point => point.input)
  points.dedup_by(point => point.input)
  points
}
