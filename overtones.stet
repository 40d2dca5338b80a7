// Measures what a tone adds to a test note.
part of waveshaper

// This takes a 20 Hz note past the top of hearing. Higher ones would get too few samples a cycle.
pub type OvertoneCount = Int where 0 <= it <= cycle / 32

// What a test note comes out as. Each number is a peak amplitude, where full scale is 1.
pub data Spectrum {
  // What's left at the note's own frequency. It's zero if rounding alone could have left it.
  fundamental: F64,
  // The first is at twice the note's frequency, the next at three times, and so on.
  overtones: List<F64>,
  // All the overtones, listed or not, as the one sine that has their power.
  all_overtones: F64,
  // The constant that a lopsided curve adds. It has a sign.
  offset: F64,
}

// Returns the total harmonic distortion, where 1 is 100%, or none if the note is gone altogether.
pub fn Spectrum.distortion(self) -> F64? {
  if @fundamental > 0.0 { @all_overtones / @fundamental } else { none }
}

// Plays a test note through the tone, with its gains and mix, and measures what comes out.
pub fn Tone.spectrum(self, level: Level = 0.5, count: OvertoneCount = 15) -> Spectrum {
  claim result.overtones.size == count

  var landmarks = note_landmarks(level)
  @process(edit landmarks)
  (peak, trough) = (F64(landmarks[0]), F64(landmarks[1]))
  (falling, rising) = (F64(landmarks[2]), F64(landmarks[3]))
  trend = Trend { offset: (peak + trough) / 2.0, amplitude: (peak - trough) / 2.0 }

  var sums = Sums { harmonics: List.filled(count / 4 + 1, [zeros; 4]) }
  var batch = [F32(0); batch_size]
  for start in 0..quarter by batch_pairs {
    cosines = cosine[start..start + batch_pairs]
    write_note(cosines, level, edit batch)
    @process(edit batch)
    sums.add(batch, cosines, trend)
  }

  // Each sample of the batches sounds twice in a cycle, and each zero crossing once. The peak and
  // the trough lie on the trend, so they add nothing, however often they're counted.
  crossings = (falling - trend.offset) + (rising - trend.offset)
  crossing_squares = (falling - trend.offset).powi(2) + (rising - trend.offset).powi(2)
  extra_offset = (2.0 * sums.total.sum() + crossings) / F64(cycle)
  power = (sums.squares.sum() + crossing_squares) / F64(cycle)
  offset = trend.offset + extra_offset

  crossing_share = (falling - offset) * falling_cosine + (rising - offset) * rising_cosine
  extra_amplitude = sums.amplitude(1, crossing_share)
  rest_power = power - extra_offset.powi(2) - extra_amplitude.powi(2) / 2.0
  fundamental = (trend.amplitude + extra_amplitude).abs()
  all_overtones = (2.0 * rest_power).sqrt()

  // A sample is rounded in proportion to its size, or to the dry signal's if the wet one cancels
  // it.
  rounding = 2.0 * F64(F32.epsilon()) * (offset.abs() + all_overtones + F64(level * (1.0 - @mix)))
  Spectrum {
    fundamental: if fundamental > rounding { fundamental } else { 0.0 },
    overtones: List.filled_by(
      count,
      i => sums.amplitude(i + 2, crossings * cosine_at_crossings[(i + 2) % 4]).abs(),
    ),
    all_overtones,
    offset,
  }
}

// What a harmonic is worth where the note crosses zero, by its number modulo four.
const cosine_at_crossings = [1.0, 0.0, -1.0, 0.0]

// The offset and the cosine that meet the output at the note's peak and trough. Only what's left
// without them is summed, or faint overtones would be lost in the rounding of a loud note's power.
data Trend { offset: F64, amplitude: F64 }

// Sums over half a cycle, of what's left without the trend. A cosine is its own mirror image in
// time, and so is what any curve makes of it, so there are no sines to measure.
data Sums {
  total: WideRow = zeros,
  // This one is over a whole cycle.
  squares: WideRow = zeros,
  // The products with each harmonic's cosine, in fours, starting with the fundamental's.
  harmonics: List<[WideRow; 4]>,
}

// Returns the signed amplitude at a multiple of the note's frequency.
fn Sums.amplitude(self, multiple: Size, crossing_share: F64) -> F64 {
  require 1 <= multiple <= 4 * @harmonics.size

  half_cycle = @harmonics[(multiple - 1) / 4][(multiple - 1) % 4].sum()
  2.0 * (2.0 * half_cycle + crossing_share) / F64(cycle)
}

// Adds what a tone made of a batch of the note. The sum of a pair's samples has all of its even
// harmonics, and their difference has all of the odd ones.
simd fn Sums.add(edit self, batch: Batch, cosines: [F64], trend: Trend) {
  require cosines.size == batch_pairs
  claim @harmonics.size == old @harmonics.size

  var total = @total, squares = @squares
  for start in 0..batch_pairs by strands * wide_lanes {
    var steps = no_terms, odd = no_terms, even = no_terms
    var other_odd = no_terms, other_even = no_terms
    for i in 0..strands {
      at = start + i * wide_lanes
      (up, down) = (widened(batch, at), widened(batch, batch_pairs + at))
      for k in 0..wide_lanes {
        c = cosines[at + k]
        sum = (up[k] + down[k]) - 2.0 * trend.offset
        difference = c.mul_add(-2.0 * trend.amplitude, up[k] - down[k])
        total[k] += sum
        squares[k] += sum.mul_add(sum, difference * difference)

        second = (c + c).mul_add(c, -1.0)
        steps[i][k] = second + second
        (other_odd[i][k], odd[i][k]) = (difference * c, difference * c)
        (other_even[i][k], even[i][k]) = (sum, sum * second)
      }
    }

    for edit four in @harmonics {
      four[0] = add_and_step(four[0], odd, edit other_odd, steps)
      four[1] = add_and_step(four[1], even, edit other_even, steps)
      four[2] = add_and_step(four[2], other_odd, edit odd, steps)
      four[3] = add_and_step(four[3], other_even, edit even, steps)
    }
  }

  (@total, @squares) = (total, squares)
}

// Some pairs' products with one harmonic's cosine.
type Terms = [WideRow; strands]
const no_terms: Terms = [zeros; strands]

// Adds a harmonic's terms to its sum, and replaces those of the harmonic two below by those two
// above. With steps of 2 cos 2x, that needs no table: cos (m + 2) x = step cos mx - cos (m - 2) x.
inline fn add_and_step(sum: WideRow, terms: Terms, edit others: Terms, steps: Terms) -> WideRow {
  var total = sum
  for i in 0..strands {
    for k in 0..wide_lanes { total[k] += terms[i][k] }
    for k in 0..wide_lanes {
      others[i][k] = steps[i][k].mul_add(terms[i][k], -others[i][k])
    }
  }

  total
}
