// This file is only here for its proofs, and the package's users can't import it.
import ./samples { Sample }
import ./waveshaper { FadeLength, Shaper, Tone, waits_add_up }

// A generic function is proved for the types that it's called with, so this calls both formats.
pub fn mixed_to_zero(
  first: Tone,
  second: Tone,
  over: FadeLength,
  edit floats: [F32],
  edit integers: [i16],
) {
  claim never panics
  claim if first.mix == 0.0 and second.mix == 0.0 {
    identical(floats, old floats) and integers == old integers
  }

  var shaper = Shaper(first)
  shaper.process(edit floats)
  shaper.change_to(second, over)
  shaper.process(edit integers)
  shaper.process(edit floats)
}

// Cutting a block in two changes no sample, and leaves the shaper in the same state. Each half is a
// block that can be cut again, so that covers any sizes.
fn cut_anywhere<S: Sample + Plain>(shaper: Shaper, audio: [S], cut: Size) -> ProofOnly<Bool> {
  require cut <= audio.size
  claim result

  var whole = copy audio, whole_shaper = copy shaper
  whole_shaper.process(edit whole)

  var halves = copy audio, halves_shaper = copy shaper
  halves_shaper.process(edit halves[..cut])
  halves_shaper.process(edit halves[cut..])

  proof waits_add_up(shaper, cut, audio.size - cut)
  prove every i in 0..audio.size { identical(halves[i], whole[i]) } by {
    if i >= cut { waits_add_up(shaper, cut, i - cut) }
  }

  proof_only(identical(halves, whole) and identical(halves_shaper, whole_shaper))
}

pub fn block_sizes_never_matter(shaper: Shaper, floats: [F32], integers: [i16], cut: Size) {
  if cut <= floats.size { _ = cut_anywhere(shaper, floats, cut) }
  if cut <= integers.size { _ = cut_anywhere(shaper, integers, cut) }
}
