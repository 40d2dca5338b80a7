// The test note, which is exactly one cycle of a cosine, so that each overtone is measured without
// leakage. Its second half mirrors its first, and its second quarter is its first upside down, so
// only a quarter is kept, and only half is played.
part of waveshaper

// A test note's peak, where full scale is 1. A tone has no memory, so the pitch doesn't matter.
pub type Level = F32 where 0.0 < it <= 1.0

const cycle = 32_768
const quarter = cycle / 4

fn cosine_of(sample: Int) -> F64 { (tau * F64(sample) / F64(cycle)).cos() }

const cosine: List<F64> = List.filled_by(quarter, cosine_of)

// These aren't quite zero, and a curve with a step there tells them apart.
const falling_cosine = cosine_of(quarter)
const rising_cosine = cosine_of(3 * quarter)

// A batch of the note pairs each sample with the same one upside down.
const batch_pairs = batch_size / 2

// Returns the samples that sound only once in a cycle: the peak, the trough, and the falling and
// rising zero crossings.
fn note_landmarks(level: Level) -> [F32; 4] {
  [level, -level, F32(falling_cosine * F64(level)), F32(rising_cosine * F64(level))]
}

// Writes part of the first quarter in a batch's first half, and the same upside down in its second.
simd fn write_note(cosines: [F64], level: Level, edit batch: Batch) {
  require cosines.size == batch_pairs

  for at in 0..batch_pairs by lanes {
    var row = [F32(0); lanes]
    for k in 0..lanes { row[k] = F32(cosines[at + k] * F64(level)) }
    for k in 0..lanes { batch[at + k] = row[k] }
    for k in 0..lanes { batch[batch_pairs + at + k] = -row[k] }
  }
}

// Passes on the whole cycle in parts, each with how many times it sounds.
inline fn play_note(level: Level, hear: fn(edit [F32], Repeats)) {
  var landmarks = note_landmarks(level), batch = [F32(0); batch_size]
  hear(edit landmarks, 1)
  for start in 0..quarter by batch_pairs {
    write_note(cosine[start..start + batch_pairs], level, edit batch)
    if start == 0 {
      // The peak and the trough have been counted already.
      hear(edit batch[1..batch_pairs], 2)
      hear(edit batch[batch_pairs + 1..], 2)
    } else {
      hear(edit batch, 2)
    }
  }
}
