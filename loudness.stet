// Suggests the makeup gain that leaves a distorted sound as loud as the original.
part of waveshaper

// Why no gain can even out the loudness.
pub type Unmatchable = silent_input | output_too_quiet | offset_too_large

pub Unmatchable is Shown {
  fn text(self) -> Text {
    match self {
      :silent_input => "the audio is silent, so it has no loudness to match"
      :output_too_quiet => "the curve leaves too little of the sound for any gain to restore"
      :offset_too_large => "the gain would push the curve's constant offset beyond full scale"
    }
  }
}

// Suggests a makeup gain for a test note. How much a curve squashes a sound depends on its level,
// so choose one that's like the music's, or use suggest_makeup_for.
pub fn Tone.suggest_makeup(self, level: Level = 0.5) -> Gain fails Unmatchable {
  @suggest_makeup_for(test_note(level))
}

// Returns the makeup gain that gives the distorted audio the original's RMS level.
//
// The tone's own makeup and mix are ignored. A gain that suited a low mix could be deafening once
// the mix was turned up, but with this one, no mix is louder than the original.
pub fn Tone.suggest_makeup_for<S: Sample + Plain>(self, audio: [S]) -> Gain fails Unmatchable {
  var signal = audio.map(sample => sample.to_signal())
  before = loudness(signal)
  if before == 0.0 { fail :silent_input }

  Tone { curve: @curve, drive: @drive }.process(edit signal)
  after = loudness(signal)

  // Where a drawing is level, as in a gate, its fit may still ripple. A gain that raised the ripple
  // to full loudness would be huge. Audio that's faint only because it came in faint is fine.
  if after <= @curve.error and after < before * F64(@drive) / 10.0 { fail :output_too_quiet }
  gain = Gain.of(F32(before / after)) else fail :output_too_quiet

  // The gain raises the offset too, and one beyond full scale would pin the output at its limit.
  if mean(signal).abs() * F64(gain) > 1.0 { fail :offset_too_large }
  gain
}

// The RMS level, without any constant offset, since that can't be heard.
fn loudness(signal: [F32]) -> F64 {
  // A constant's mean may be off by a rounding, which mustn't pass for a faint sound.
  if signal.all(x => x == signal[0]) { return 0.0 }

  offset = mean(signal)
  (math.sum_of(signal, x => (F64(x) - offset).powi(2)) / F64(signal.size)).sqrt()
}
