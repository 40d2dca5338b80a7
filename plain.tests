// Slow and obvious versions of the package's calculations, which the tests compare it with.
import ./samples { Sample }
import ./waveshaper { Tone }

// The plain version of a tone, for one sample. curve.tests ties Curve.at to the fit's own pieces.
pub fn plain_signal<S: Sample + Plain>(tone: Tone, sample: S) -> F32 {
  dry = sample.to_signal()
  tone.curve.at(dry * tone.drive).mul_add(tone.mix * tone.makeup, dry * (1.0 - tone.mix))
}
