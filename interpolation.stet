// Works out what a signal does between its samples.
//
// The filter is a sinc that's cut off at half the sample rate, in a Kaiser window. Its taps are
// kept as one set for each eighth of a sample, so the same table serves every factor.
import math { pi }

// With these two, the filter is level up to 0.45 of the rate, and 86 dB down from 0.55.
pub const tap_count = 56
const window_shape = 8.7

// How far a point is past a sample.
pub type Eighths = Int where 1 <= it <= 7

pub type Tap = F32 where -1.0 <= it <= 1.0
pub type Taps = [Tap; tap_count]

pub const tap_sets: [Taps; 7] = design_taps() else panic("a sinc peaks at 1")

// Each set is for a point so far past the earlier of its two middle samples. It adds up to 1, so
// that a constant stays level.
fn design_taps() -> [Taps; 7]? {
  var sets: [Taps; 7] = [[0.0; tap_count]; 7]
  for eighths in 1..=7 {
    first = F64(1 - tap_count / 2) - F64(eighths) / 8.0
    weights = List.filled_by(tap_count, i => windowed_sinc(first + F64(i)))
    total = weights.sum()
    for i, weight in weights { sets[eighths - 1][i] = try Tap.of(F32(weight / total)) }
  }

  sets
}

fn windowed_sinc(distance: F64) -> F64 {
  to_edge = distance / F64(tap_count / 2)
  (pi * distance).sin() / (pi * distance) * bessel(window_shape * (1.0 - to_edge * to_edge).sqrt())
}

// The modified Bessel function I0, by its power series.
fn bessel(x: F64) -> F64 {
  var sum = 1.0, root = 1.0
  for k in 1..30 {
    root *= x / F64(2 * k)
    sum += root * root
  }

  sum
}

// The point in the middle of tap_count samples, or with fewer samples, the start of its sum.
pub spec fn point_among(samples: [F32], eighths: Eighths) -> F32 {
  require samples.size <= tap_count

  last = samples.last() else return 0.0
  rest = samples[..samples.size - 1]
  last.mul_add(tap_sets[eighths - 1][rest.size], point_among(rest, eighths))
}

// A strip's rows are summed side by side, so that none waits for its last step.
const lanes = 16
const strip_rows = 4
pub const strip_size = strip_rows * lanes

// Sets each point to what the signal is so many eighths past the earlier middle sample of the
// tap_count that start at the point's own index.
pub simd fn interpolate(signal: [F32], eighths: Eighths, edit points: [F32]) {
  require points.size % strip_size == 0, signal.size >= points.size + tap_count - 1
  claim every j in 0..points.size {
    identical(points[j], point_among(signal[j..j + tap_count], eighths))
  }

  taps = tap_sets[eighths - 1]
  for strip in 0..points.size / strip_size {
    invariant every j in 0..strip * strip_size {
      identical(points[j], point_among(signal[j..j + tap_count], eighths))
    }

    at = strip * strip_size
    var sums = [[F32(0); lanes]; strip_rows]
    for i in 0..tap_count {
      invariant every row in 0..strip_rows {
        every k in 0..lanes {
          j = at + row * lanes + k
          identical(sums[row][k], point_among(signal[j..j + i], eighths))
        }
      }

      for row in 0..strip_rows {
        sums[row] = add_weighted(sums[row], signal, at + row * lanes + i, taps[i])
      }
    }

    for row in 0..strip_rows {
      for k in 0..lanes { points[at + row * lanes + k] = sums[row][k] }
    }
  }
}

inline fn add_weighted(sums: [F32; lanes], signal: [F32], at: Size, tap: Tap) -> [F32; lanes] {
  require at + lanes <= signal.size
  claim every k in 0..lanes { identical(result[k], signal[at + k].mul_add(tap, sums[k])) }

  var next = [F32(0); lanes]
  for k in 0..lanes { next[k] = signal[at + k].mul_add(tap, sums[k]) }
  next
}

// No sample that's filtered is larger than this. It's just over the largest F32, 3.4e38, divided by
// the oversampler's headroom of 64. A sum of tap_count of them is 3.1e38 at most, so it's finite.
pub const loudest_filtered: F32 = 5.4e36

// No tap is over 1, so a point is bounded by its samples.
pub proof fn a_point_is_bounded(samples: [F32], eighths: Eighths, peak: F32) {
  require samples.size <= tap_count,
    1.0 <= peak <= loudest_filtered,
    samples.all(x => x.abs() <= peak)
  decreases samples.size
  claim F64(point_among(samples, eighths)).abs() <= F64(samples.size) * 1.01 * F64(peak)

  if samples.last() is some(last) {
    rest = samples[..samples.size - 1]
    tap = tap_sets[eighths - 1][rest.size]
    a_point_is_bounded(rest, eighths, peak)
    a_sum_is_bounded(point_among(rest, eighths), rest.size, last, tap, peak)
  }
}

proof fn a_sum_is_bounded(sum: F32, count: Int, sample: F32, tap: Tap, peak: F32) {
  require 0 <= count < tap_count,
    -1.0 <= tap <= 1.0,
    1.0 <= peak <= loudest_filtered,
    sample.abs() <= peak
  require F64(sum).abs() <= F64(count) * 1.01 * F64(peak)
  claim F64(sample.mul_add(tap, sum)).abs() <= F64(count + 1) * 1.01 * F64(peak)
}
