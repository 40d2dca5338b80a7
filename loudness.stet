// Suggests the makeup gain that leaves a distorted sound as loud as the original.
part of waveshaper

// Why no gain can even out the loudness.
pub type Unmatchable = silent_input | output_too_quiet | offset_too_large | would_clip

pub Unmatchable is Shown {
  fn text(self) -> Text {
    match self {
      :silent_input => "the audio is silent, so it has no loudness to match"
      :output_too_quiet => "the curve leaves too little of the sound for any gain to restore"
      :offset_too_large => "the gain would push the curve's constant offset beyond full scale"
      :would_clip => "the ceiling or the 16-bit limit would clip too much to restore the loudness"
    }
  }
}

// Suggests a makeup gain for a test note. How much a curve squashes a sound depends on its level,
// so choose one that's like the music's, or use suggest_makeup_for. The note is played in floats,
// so this allows for the tone's ceiling, but not for 16-bit audio's clipping.
pub fn Tone.suggest_makeup(self, level: Level = 0.5) -> Gain fails Unmatchable {
  var meter = Meter.new(Tone { curve: @curve, drive: @drive })
  meter.add_note(level)
  makeup = meter.makeup()
  if @ceiling is none { return makeup }

  var clipped = Meter.new(Tone { ..self, makeup, mix: 1.0 })
  clipped.add_note(level)
  if clipped.wet.loudness() < least_after_clipping * meter.dry.loudness() { fail :would_clip }
  makeup
}

// Returns the makeup gain that gives the distorted audio the original's RMS level. The audio is
// distorted as process_clip would at that factor. But if the curve leaves too little of it without
// oversampling, it's refused at every factor.
//
// The tone's own makeup and mix are ignored. A gain that suited a low mix could be deafening once
// the mix was turned up, but with this one, no mix is louder than the original. A ceiling never
// changes the gain, but it's refused if the ceiling would undo it.
pub fn Tone.suggest_makeup_for<S: Sample + Plain>(
  self,
  audio: [S],
  oversampling: Oversampling = 1,
) -> Gain fails Unmatchable {
  var meter = Meter.new(Tone { curve: @curve, drive: @drive })
  meter.add(audio, times: 1)
  if oversampling > 1 {
    // The filters overshoot at a clip's cut ends, which may open a gate that the sound never does.
    _ = meter.matching_gain()
    meter.wet = spread_after(meter.tone, audio, oversampling, is_clipped: false)
  }

  makeup = meter.makeup()
  if S.has_headroom() and @ceiling is none { return makeup }

  // More gain might make up for the lost peaks, but then a partial mix could be too loud.
  clipped = spread_after(Tone { ..self, makeup, mix: 1.0 }, audio, oversampling, is_clipped: true)
  if clipped.loudness() < least_after_clipping * meter.dry.loudness() { fail :would_clip }
  makeup
}

// This is a loss of under half a decibel, which is hard to hear.
const least_after_clipping = 0.95

// Measures what a tone makes of some audio. If it's clipped, its peaks are cut off at full scale.
simd fn spread_after<S: Sample + Plain>(
  tone: Tone,
  audio: [S],
  oversampling: Oversampling,
  is_clipped: Bool,
) -> Spread {
  highest = S.from_signal(1.0).to_signal()
  var spread = Spread {}, batch = [F32(0); batch_size]
  for at in 0..audio.size by batch_size {
    samples = audio[at..].first_items(batch_size)
    edit signal = batch[..samples.size]
    for i, sample in samples { signal[i] = sample.to_signal() }
    tone.process_batch(edit signal, audio, at, oversampling)
    if is_clipped {
      for edit x in signal { x = min(max(x, -1.0), highest) }
    }

    spread.add(signal, times: 1)
  }

  spread
}

// Distorts the signal of a batch that's so far into a clip, as it would be with the whole clip.
inline fn Tone.process_batch<S: Sample + Plain>(
  self,
  edit signal: [F32],
  clip: [S],
  at: Size,
  oversampling: Oversampling,
) {
  require signal.size <= batch_size, at + signal.size <= clip.size

  if oversampling == 1 {
    @process(edit signal)
    return
  }

  // These are all the samples that the filters reach.
  lead_in = min(at, filter_latency)
  nearby = clip[at - lead_in..min(at + signal.size + filter_latency, clip.size)]
  var excerpt = [F32(0); batch_size + memory]
  for i, sample in nearby { excerpt[i] = sample.to_signal() }
  @process_clip(edit excerpt[..nearby.size], oversampling)
  signal.copy_from(excerpt[lead_in..lead_in + signal.size])
}

// Some audio's level as it comes in, once it's driven and held to full scale, and after the tone.
type Meter { tone: Tone, dry: Spread, driven: Spread, wet: Spread, signal: Batch, held: Batch }

inline fn Meter.new(tone: Tone) -> Meter {
  Meter {
    tone,
    dry: Spread {},
    driven: Spread {},
    wet: Spread {},
    signal: [0.0; batch_size],
    held: [0.0; batch_size],
  }
}

fn Meter.makeup(self) -> Gain fails Unmatchable {
  gain = @matching_gain()

  // The gain raises the offset too, and one beyond full scale would pin the output at its limit.
  if @wet.mean().abs() * F64(gain) > 1.0 { fail :offset_too_large }
  gain
}

// Fails if there's no sound to match, or the curve leaves too little of it.
fn Meter.matching_gain(self) -> Gain fails Unmatchable {
  (before, after) = (@dry.loudness(), @wet.loudness())
  if before == 0.0 { fail :silent_input }

  // Where a drawing is level, as in a gate, its fit may still ripple. A gain that raised the ripple
  // to full loudness would be huge. Audio that's faint only because it came in faint is fine.
  if after <= @tone.curve.error and after < @driven.loudness() / 10.0 { fail :output_too_quiet }

  Gain.of(F32(before / after)) else fail :output_too_quiet
}

inline fn Meter.add_note(edit self, level: Level) {
  var batch = [F32(0); batch_size]
  @add(note_landmarks(level), times: 1)
  for start in 0..quarter by batch_pairs {
    write_note(cosine[start..start + batch_pairs], level, edit batch)
    if start == 0 {
      // The peak and the trough have been counted already.
      @add(batch[1..batch_pairs], times: 2)
      @add(batch[batch_pairs + 1..], times: 2)
    } else {
      @add(batch, times: 2)
    }
  }
}

// Measures a clip whose samples each sound so many times.
simd fn Meter.add<S: Sample + Plain>(edit self, audio: [S], times: Repeats) {
  for at in 0..audio.size by batch_size {
    samples = audio[at..].first_items(batch_size)
    edit signal = @signal[..samples.size]
    for i, sample in samples { signal[i] = sample.to_signal() }
    @dry.add(signal, times)

    edit held = @held[..samples.size]
    drive = @tone.drive
    for i, x in signal { held[i] = (x * drive).clamp(-1.0, 1.0) }
    @driven.add(held, times)

    @tone.process(edit signal)
    @wet.add(signal, times)
  }
}
