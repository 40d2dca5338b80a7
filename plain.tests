// Slow and obvious versions of the package's calculations, which the tests compare it with.
import math { tau }
import ./interpolation { tap_count, tap_sets }
import ./samples { Sample }
import ./waveshaper { Gain, Oversampling, Spectrum, Tone, Unmatchable }

// The plain version of a tone, for one sample. curve.tests ties Curve.at to the fit's own pieces.
pub fn plain_signal<S: Sample + Plain>(tone: Tone, sample: S) -> F32 {
  dry = sample.to_signal()
  mixed = tone.curve.at(dry * tone.drive).mul_add(tone.mix * tone.makeup, dry * (1.0 - tone.mix))
  F32(plain_held(tone, F64(mixed)))
}

// A sample that's beyond the ceiling comes out at the ceiling on its own side, unless the mix is
// zero.
fn plain_held(tone: Tone, sample: F64) -> F64 {
  ceiling = F64(tone.ceiling else return sample)
  if tone.mix > 0.0 and sample.abs() > ceiling { ceiling.copysign(sample) } else { sample }
}

// Oversamples as a textbook does: it puts zeros between the samples, filters, applies the curve,
// filters again and keeps one point in every few. Silence comes before the audio.
pub fn plain_oversampled(tone: Tone, factor: Size, audio: [F32]) -> List<F64> {
  (filter, latency) = (whole_filter(factor), 55)
  dry = List.filled(3 * latency, F32(0)) + audio.map(x => x.to_signal()) + [F32(0)]
  spaced = dry.flat_map(x => [x] + List.filled(factor - 1, F32(0)))

  // This rounds as the package does, since a steep curve would magnify any difference.
  bent = List.filled_by(spaced.size - filter.size + 1, at => {
    var sum = F32(0)
    for i, tap in filter { sum = spaced[at + i].mul_add(tap, sum) }
    tone.curve.at(sum * tone.drive)
  })

  List.filled_by(audio.size, i => {
    now = 2 * latency + i
    at = now * factor - (filter.size - 1)
    sum = math.sum_of_pairs(bent[at..at + filter.size], filter, (x, tap) => F64(x) * F64(tap))
    wet = F64(tone.mix * tone.makeup) * sum / F64(factor)
    plain_held(tone, F64(1.0 - tone.mix) * F64(dry[now]) + wet)
  })
}

// The filter's taps in order, at the higher rate.
fn whole_filter(factor: Size) -> List<F32> {
  var filter = List<F32>()
  for i in 0..tap_count {
    if i > 0 {
      filter.push(if 2 * i == tap_count { 1.0 } else { 0.0 })
    }

    for phase in reverse 1..factor { filter.push(tap_sets[8 * phase / factor - 1][i]) }
  }

  filter
}

const cycle = 32_768
const cosine: List<F64> = List.filled_by(cycle, i => (tau * F64(i) / F64(cycle)).cos())

pub fn plain_note(level: F32) -> List<F32> { cosine.map(x => F32(x * F64(level))) }

// Plays the whole cycle, and sums it once for each harmonic.
pub fn plain_spectrum(tone: Tone, level: F32, count: Size) -> Spectrum {
  var note = plain_note(level)
  tone.process(edit note)

  offset = mean(note)
  wave = note.map(sample => F64(sample) - offset)
  first = partial(wave, 1)
  rest_power = math.sum_of_pairs(wave, cosine, (x, c) => (x - first * c).powi(2)) / F64(cycle)
  all_overtones = (2.0 * rest_power).sqrt()
  parts = offset.abs() + all_overtones + F64(level) * (1.0 - F64(tone.mix))
  Spectrum {
    fundamental: if first.abs() > parts / F64(1 << 22) { first.abs() } else { 0.0 },
    overtones: List.filled_by(count, i => partial(wave, i + 2).abs()),
    all_overtones,
    offset,
  }
}

fn mean(signal: [F32]) -> F64 { math.sum_of(signal, x => F64(x)) / F64(signal.size) }

fn partial(wave: [F64], multiple: Size) -> F64 {
  var sum = 0.0
  for i, x in wave { sum += x * cosine[(multiple * i) % cycle] }
  2.0 * sum / F64(cycle)
}

// Audio that's too quiet at a factor of 1 is refused for that at every factor.
pub fn plain_makeup<S: Sample + Plain>(
  tone: Tone,
  audio: [S],
  factor: Oversampling = 1,
  offset_limit: F64 = 1.0,
) -> Gain fails Unmatchable {
  _ = makeup_at(tone, audio, 1, offset_limit) catch reason {
    if reason is :output_too_quiet { fail reason }
  }

  makeup_at(tone, audio, factor, offset_limit)
}

// Distorts a copy of all the audio, and measures it in two passes.
fn makeup_at<S: Sample + Plain>(
  tone: Tone,
  audio: [S],
  factor: Oversampling,
  offset_limit: F64,
) -> Gain fails Unmatchable {
  var signal = audio.map(sample => sample.to_signal())
  before = loudness(signal)
  if before == 0.0 { fail :silent_input }

  driven = loudness(signal.map(x => (x * tone.drive).clamp(-1.0, 1.0)))
  Tone { curve: tone.curve, drive: tone.drive }.process_clip(edit signal, factor)
  after = loudness(signal)
  if after <= tone.curve.error and after < driven / 10.0 { fail :output_too_quiet }

  gain = Gain.of(F32(before / after)) else fail :output_too_quiet
  if mean(signal).abs() * F64(gain) > offset_limit { fail :offset_too_large }

  var clipped = signal.map(x => x * gain)
  if tone.ceiling is some(ceiling) { clipped = clipped.map(x => x.clamp(-ceiling, ceiling)) }
  if S.from_signal(2.0).to_signal() < 2.0 {
    clipped = clipped.map(x => x.clamp(-1.0, 32_767.0 / 32_768.0))
  }

  if loudness(clipped) < 0.95 * before { fail :would_clip }
  gain
}

pub fn loudness(signal: [F32]) -> F64 {
  if signal.all(x => x == signal[0]) { return 0.0 }

  offset = mean(signal)
  (math.sum_of(signal, x => (F64(x) - offset).powi(2)) / F64(signal.size)).sqrt()
}
