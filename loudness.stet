// Suggests the makeup gain that leaves a distorted sound as loud as the original.
part of waveshaper

// Why no gain can even out the loudness.
pub type Unmatchable = silent_input | output_too_quiet | offset_too_large | would_clip

pub Unmatchable is Shown {
  fn text(self) -> Text {
    match self {
      :silent_input => "the audio is silent, so it has no loudness to match"
      :output_too_quiet => "the curve leaves too little of the sound for any gain to restore"
      :offset_too_large => "the gain would push the curve's constant offset beyond full scale"
      :would_clip => "the ceiling or the 16-bit limit would clip too much to restore the loudness"
    }
  }
}

// Suggests a makeup gain for a test note. How much a curve squashes a sound depends on its level,
// so choose one that's like the music's, or use suggest_makeup_for. The note is played in floats,
// so this allows for the tone's ceiling, but not for 16-bit audio's clipping.
pub fn Tone.suggest_makeup(self, level: Level = 0.5) -> Gain fails Unmatchable {
  var meter = Meter(self)
  play_note(level, (edit samples, times) => meter.add(samples, times))
  @choose_makeup(
    meter,
    can_clip: @ceiling is not none,
    measure_wet: () => meter.wet,
    measure_output: tone => tone.measure_note(level),
  )
}

// Returns the makeup gain that gives the distorted audio the original's RMS level. The audio is
// distorted as process_clip would at that factor. But if the curve leaves too little of it without
// oversampling, it's refused at every factor.
//
// The tone's own makeup and mix are ignored. A gain that suited a low mix could be deafening once
// the mix was turned up, but with this one, no mix is louder than the original. A ceiling never
// changes the gain, but it's refused if the ceiling would undo it.
pub fn Tone.suggest_makeup_for<S: Sample + Plain>(
  self,
  audio: [S],
  oversampling: Oversampling = 1,
) -> Gain fails Unmatchable {
  var meter = Meter(self)
  meter.add(audio, times: 1)
  @choose_makeup(
    meter,
    can_clip: @ceiling is not none or not S.has_headroom(),
    measure_wet: () => {
      if oversampling == 1 {
        meter.wet
      } else {
        meter.tone.measure_clip(audio, oversampling, limit: x => x)
      }
    },
    measure_output: tone => tone.measure_clip(audio, oversampling, limit: x => clipped<S>(x)),
  )
}

// Cuts a signal off at a format's full scale.
inline fn clipped<S: Sample + Plain>(signal: F32) -> F32 {
  min(max(signal, -1.0), S.from_signal(1.0).to_signal())
}

// Returns the gain for a sound, or the first reason to refuse one. Every refusal is made here.
//
// The meter has heard the sound without oversampling. measure_wet measures the curve's output at
// the factor that will be played, and measure_output what a whole tone would write. Each may take a
// pass over the sound, so they're only called when they're needed.
inline fn Tone.choose_makeup(
  self,
  meter: Meter,
  can_clip: Bool,
  measure_wet: fn() -> Spread,
  measure_output: fn(Tone) -> Spread,
) -> Gain fails Unmatchable {
  wanted = meter.dry.loudness()
  if wanted == 0.0 { fail :silent_input }

  // There has to be enough sound without oversampling, as well as with it. The filters overshoot at
  // a clip's cut ends, which may open a gate that the sound never does.
  if meter.gain_to_restore(meter.wet) is none { fail :output_too_quiet }
  wet = measure_wet()
  makeup = meter.gain_to_restore(wet) else fail :output_too_quiet

  // The gain raises the offset too, and one beyond full scale would pin the output at its limit.
  if wet.mean().abs() * F64(makeup) > 1.0 { fail :offset_too_large }

  // More gain might make up for the lost peaks, but then a partial mix could be too loud.
  if can_clip {
    output = measure_output(Tone { ..self, makeup, mix: 1.0 })
    if output.loudness() < least_after_clipping * wanted { fail :would_clip }
  }

  makeup
}

// This is a loss of under half a decibel, which is hard to hear.
const least_after_clipping = 0.95

// Returns the gain that makes the curve's output as loud as the original, or none if the curve
// leaves too little of the sound.
inline fn Meter.gain_to_restore(self, wet: Spread) -> Gain? {
  (before, after) = (@dry.loudness(), wet.loudness())

  // Where a drawing is level, as in a gate, its fit may still ripple. A gain that raised the ripple
  // to full loudness would be huge. Audio that's faint only because it came in faint is fine.
  if after <= @tone.curve.error and after < @driven.loudness() / 10.0 { return none }

  Gain.of(F32(before / after))
}
