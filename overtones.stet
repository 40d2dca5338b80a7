// Measures what a tone adds to a test note.
part of waveshaper

// A test note's peak, where full scale is 1. A tone has no memory, so the pitch doesn't matter.
pub type Level = F32 where 0.0 < it <= 1.0

// The test note is exactly one cycle of a cosine, so each overtone is measured without leakage.
const cycle = 32_768
const cosine: List<F64> = List.filled_by(cycle, i => (tau * F64(i) / F64(cycle)).cos())

// This takes a 20 Hz note past the top of hearing. Higher ones would get too few samples a cycle.
pub type OvertoneCount = Int where 0 <= it <= cycle / 32

// What a test note comes out as. Each number is a peak amplitude, where full scale is 1.
pub data Spectrum {
  // What's left at the note's own frequency.
  fundamental: F64,
  // The first is at twice the note's frequency, the next at three times, and so on.
  overtones: List<F64>,
  // All the overtones, listed or not, as the one sine that has their power.
  all_overtones: F64,
  // The constant that a lopsided curve adds. It has a sign.
  offset: F64,
}

// Returns the total harmonic distortion, where 1 is 100%, or none if the note is gone altogether.
pub fn Spectrum.distortion(self) -> F64? {
  if @fundamental > 0.0 { @all_overtones / @fundamental } else { none }
}

// Plays a test note through the tone, with its gains and mix, and measures what comes out.
pub fn Tone.spectrum(self, level: Level = 0.5, count: OvertoneCount = 15) -> Spectrum {
  var note = test_note(level)
  @process(edit note)

  offset = mean(note)
  wave = note.map(sample => F64(sample) - offset)
  first = partial(wave, 1)
  rest_power = math.sum_of_pairs(wave, cosine, (x, c) => (x - first * c).powi(2)) / F64(cycle)
  Spectrum {
    fundamental: first.abs(),
    overtones: List.filled_by(count, i => partial(wave, i + 2).abs()),
    all_overtones: (2.0 * rest_power).sqrt(),
    offset,
  }
}

fn test_note(level: Level) -> List<F32> { cosine.map(x => F32(x * F64(level))) }

fn mean(signal: [F32]) -> F64 { math.sum_of(signal, x => F64(x)) / F64(signal.size) }

// Returns the signed amplitude of a wave at a multiple of the test note's frequency. A cosine is
// its own mirror image in time, and so is what any curve makes of it, so there are no sines to
// measure.
fn partial(wave: [F64], multiple: Size) -> F64 {
  var sum = 0.0
  for i, x in wave { sum += x * cosine[(multiple * i) % cycle] }
  2.0 * sum / F64(cycle)
}
