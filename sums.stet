// Sums over long signals, which loudness and overtones are measured with.
part of waveshaper

// Audio is measured a batch at a time, so that it stays in the cache and needs no heap.
const batch_size = 1024
type Batch = [F32; batch_size]

// Sums are kept in F64, one for each lane.
const wide_lanes = 8
type WideRow = [F64; wide_lanes]
const zeros: WideRow = [0.0; wide_lanes]

// How many rows are worked on together, so that none waits for its last step.
const strands = 4

inline fn widened(signal: [F32], at: Size) -> WideRow {
  require at + wide_lanes <= signal.size

  var row = zeros
  for k in 0..wide_lanes { row[k] = F64(signal[at + k]) }
  row
}

// A sample of the test note may stand for its mirror image too.
type Repeats = Int where 1 <= it <= 2

// A signal's mean and variance so far. Samples are summed by their distance from the first, so a
// constant has no variance at all, and its rounding can't pass for a faint sound.
data Spread {
  count: F64 = 0.0,
  first: F64 = 0.0,
  // The sum of the distances from the first sample.
  excess: F64 = 0.0,
  // The sum of the squared distances from the mean.
  squares: F64 = 0.0,
}

fn Spread.mean(self) -> F64 { (@first * @count + @excess) / @count }

// The RMS level, without any constant offset, since that can't be heard.
fn Spread.loudness(self) -> F64 {
  if @count == 0.0 { 0.0 } else { (@squares / @count).sqrt() }
}

// Measures a batch about its own first sample, and merges it in by Chan's formula. About a sample
// from long before, such as a click, a faint batch's variance would be lost in rounding.
inline fn Spread.add(edit self, signal: [F32], times: Repeats) {
  require signal.size > 0

  origin = F64(signal[0])
  (sum, squares) = sums_about(signal, origin)
  (size, count) = (F64(signal.size), F64(times * signal.size))
  if @count == 0.0 { @first = origin }

  excess = F64(times) * sum + count * (origin - @first)
  shift = if @count == 0.0 { 0.0 } else { excess / count - @excess / @count }
  @squares += F64(times) * (squares - sum * sum / size)
    + shift * shift * @count * count / (@count + count)
  @excess += excess
  @count += count
}

// Returns the sum of the samples' distances from an origin, and the sum of their squares.
inline fn sums_about(signal: [F32], origin: F64) -> (F64, F64) {
  var sums = [zeros; strands], squares = [zeros; strands], at: Size = 0
  while at + strands * wide_lanes <= signal.size {
    for i in 0..strands {
      row = widened(signal, at + i * wide_lanes)
      for k in 0..wide_lanes {
        distance = row[k] - origin
        sums[i][k] += distance
        squares[i][k] = distance.mul_add(distance, squares[i][k])
      }
    }

    at += strands * wide_lanes
  }

  var sum = total_of(sums), square = total_of(squares)
  for x in signal[at..] {
    sum += F64(x) - origin
    square += (F64(x) - origin).powi(2)
  }

  (sum, square)
}

inline fn total_of(rows: [WideRow; strands]) -> F64 {
  var total = rows[0]
  for i in 1..strands {
    for k in 0..wide_lanes { total[k] += rows[i][k] }
  }

  ((total[0] + total[4]) + (total[2] + total[6])) + ((total[1] + total[5]) + (total[3] + total[7]))
}
