// This file is only here for its proofs, and the package's users can't import it.
import ./waveshaper { FadeLength, Shaper, Tone }

// A generic function is proved for the types that it's called with, so this calls both formats.
pub fn mixed_to_zero(
  first: Tone,
  second: Tone,
  over: FadeLength,
  edit floats: [F32],
  edit integers: [i16],
) {
  claim never panics
  claim if first.mix == 0.0 and second.mix == 0.0 {
    identical(floats, old floats) and integers == old integers
  }

  var shaper = Shaper(first)
  shaper.process(edit floats)
  shaper.change_to(second, over)
  shaper.process(edit integers)
  shaper.process(edit floats)
}
