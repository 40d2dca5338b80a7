import math { tau }

// The whole filter's gain in decibels, at a frequency that's a multiple of the original rate. Its
// middle tap is 1, and those at the other whole samples are 0.
fn decibels_at(frequency: F64, factor: Int) -> F64 {
  var sum = 1.0
  for phase in 1..factor {
    eighths = 8 * phase / factor
    for i, tap in tap_sets[eighths - 1] {
      distance = F64(i + 1 - tap_count / 2) - F64(eighths) / 8.0
      sum += F64(tap) * (tau * frequency * distance).cos()
    }
  }

  20.0 * (sum.abs() / F64(factor)).log10()
}

test "the filter is symmetric, so it delays every pitch alike" {
  for i, taps in tap_sets { expect taps.reversed() == tap_sets[6 - i][..] }
}

test "both ways together are level to within 0.002 dB up to 0.45 of the rate" {
  factor = each(2, 4, 8)
  for step in 0..=450 {
    expect 2.0 * decibels_at(F64(step) / 1000.0, factor).abs() <= 0.002
  }
}

test "each way takes 86 dB off everything above 0.55 of the rate" {
  factor = each(2, 4, 8)
  for step in 550..=500 * factor { expect decibels_at(F64(step) / 1000.0, factor) <= -86.0 }
}

test "the points between a note's samples lie on the note" {
  (frequency, eighths) = (each(0.0, 0.01, 0.2, 0.45), each(1..=7))
  note = List.filled_by(2 * strip_size + tap_count - 1, i => F32((tau * frequency * F64(i)).cos()))
  var points = [F32(0); 2 * strip_size]
  interpolate(note, eighths, edit points)
  for i, point in points {
    time = F64(i + tap_count / 2 - 1) + F64(eighths) / 8.0
    expect F64(point).is_near((tau * frequency * time).cos(), 0.0002)
  }
}
