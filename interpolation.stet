// Works out what a signal does between its samples.
//
// The filter is a sinc that's cut off at half the sample rate, in a Kaiser window. Its taps are
// kept as one set for each eighth of a sample, so the same table serves every factor.
import arrays
import math { pi }

// With these two, the filter is level up to 0.45 of the rate, and 86 dB down from 0.55.
pub const tap_count = 56
const window_shape = 8.7

// How far a point is past a sample.
pub type Eighths = Int where 1 <= it <= 7

pub type Tap = F32 where -1.0 <= it <= 1.0
pub type Taps = [Tap; tap_count]

pub const tap_sets: [Taps; 7] = arrays.filled_by(i => taps_at(F64(i + 1) / 8.0))

// Returns the taps for a point so far past the earlier of their two middle samples. They add up to
// 1, so that a constant stays level.
fn taps_at(fraction: F64) -> Taps {
  weights: [F64; tap_count] =
    arrays.filled_by(i => windowed_sinc(F64(i + 1 - tap_count / 2) - fraction))

  total = weights.sum()
  arrays.map(weights, weight => Tap.of(F32(weight / total)) else panic("a sinc peaks at 1"))
}

fn windowed_sinc(distance: F64) -> F64 {
  to_edge = distance / F64(tap_count / 2)
  (pi * distance).sin() / (pi * distance) * bessel(window_shape * (1.0 - to_edge * to_edge).sqrt())
}

// The modified Bessel function I0, by its power series.
fn bessel(x: F64) -> F64 {
  var sum = 1.0, root = 1.0
  for k in 1..30 {
    root *= x / F64(2 * k)
    sum += root * root
  }

  sum
}

// The point in the middle of tap_count samples, or with fewer samples, the start of its sum.
pub spec fn point_among(samples: [F32], eighths: Eighths) -> F32 {
  require samples.size <= tap_count

  last = samples.last() else return 0.0
  rest = samples[..samples.size - 1]
  last.mul_add(tap_sets[eighths - 1][rest.size], point_among(rest, eighths))
}

// A strip's rows are summed side by side, so that none waits for its last step.
const lanes = 16
const strip_rows = 4
pub const strip_size = strip_rows * lanes

// Sets each point to what the signal is so many eighths past the earlier middle sample of the
// tap_count that start at the point's own index.
pub simd fn interpolate(signal: [F32], eighths: Eighths, edit points: [F32]) {
  require points.size % strip_size == 0, signal.size >= points.size + tap_count - 1

  taps = tap_sets[eighths - 1]
  for strip in 0..points.size / strip_size {
    at = strip * strip_size
    var sums = [[F32(0); lanes]; strip_rows]
    for i in 0..tap_count {
      for row in 0..strip_rows {
        for k in 0..lanes {
          sums[row][k] = signal[at + row * lanes + k + i].mul_add(taps[i], sums[row][k])
        }
      }
    }

    for row in 0..strip_rows {
      for k in 0..lanes { points[at + row * lanes + k] = sums[row][k] }
    }
  }
}
