// Drawings that the other tests share.
import ./drawing { Point }

pub fn through(pairs: [(F32, F32)]) -> List<Point> {
  pairs.map(((input, output)) => Point { input, output })
}

pub fn corners(pairs: [(F32, F32)]) -> List<Point> {
  pairs.map(((input, output)) => Point { input, output, is_corner: true })
}

// Any valid drawing of up to 16 points. They may be 1/32,768 apart, and needn't reach the edges.
pub data Mark { input: i16, output: i16, is_corner: Bool }
pub type Sketch = List<Mark> where it.size <= 14

pub fn points_of(sketch: Sketch) -> List<Point> {
  var marks = copy sketch
  marks.push(Mark { input: -30_000, output: -20_000, is_corner: false })
  marks.push(Mark { input: 25_000, output: 30_000, is_corner: false })
  marks.sort_by(mark => mark.input)
  marks.dedup_by(mark => mark.input)
  marks.map(mark => Point {
    input: F32(mark.input) / 32_768.0,
    output: F32(mark.output) / 32_768.0,
    is_corner: mark.is_corner,
  })
}
