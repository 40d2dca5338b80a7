// This file is only here for its proofs, and the package's users can't import it.
import ./samples { Sample }
import ./waveshaper {
  FadeLength, Shaper, Tone, a_shaper_is_safe, are_different, are_the_same, at_most_doubled,
  loudest_proved, shares_keep_to_their_limit, waits_add_up,
}

// A generic function is proved for the types that it's called with, so this calls both formats.
pub fn mixed_to_zero(
  first: Tone,
  second: Tone,
  over: FadeLength,
  edit floats: [F32],
  edit integers: [i16],
) {
  claim never panics
  claim if first.mix == 0.0 and second.mix == 0.0 {
    identical(floats, old floats) and integers == old integers
  }

  var shaper = Shaper(first)
  shaper.process(edit floats)
  shaper.change_to(second, over)
  shaper.process(edit integers)
  shaper.process(edit floats)
}

// Cutting a block in two changes no sample, and leaves the shaper in the same state. Each half is a
// block that can be cut again, so that covers any sizes.
fn cut_anywhere<S: Sample + Plain>(shaper: Shaper, audio: [S], cut: Size) -> ProofOnly<Bool> {
  require cut <= audio.size
  claim result

  var whole = copy audio, whole_shaper = copy shaper
  whole_shaper.process(edit whole)

  var halves = copy audio, halves_shaper = copy shaper
  halves_shaper.process(edit halves[..cut])
  halves_shaper.process(edit halves[cut..])

  proof waits_add_up(shaper, cut, audio.size - cut)
  prove every i in cut..audio.size { identical(halves[i], whole[i]) } by {
    waits_add_up(shaper, cut, i - cut)
  }

  proof_only(identical(halves, whole) and identical(halves_shaper, whole_shaper))
}

pub fn block_sizes_never_matter(shaper: Shaper, floats: [F32], integers: [i16], cut: Size) {
  if cut <= floats.size { _ = cut_anywhere(shaper, floats, cut) }
  if cut <= integers.size { _ = cut_anywhere(shaper, integers, cut) }
}

// Whatever a shaper was doing, a change ends within twice its length. From that very sample on, the
// output is the new tone's, and at a mix of zero that's exactly the input. A fade that was called
// off ends on the tone that it was leaving, which counts as the same.
fn play_a_change<S: Sample + Plain>(
  edit shaper: Shaper,
  target: Tone,
  over: FadeLength,
  edit block: [S],
) {
  claim identical(shaper.destination(), target)
    or ((old shaper).is_leaving(target) and are_the_same(target, shaper.destination()))
  claim every i in 2 * over..block.size {
    identical(block[i], shaper.destination().output((old block)[i]))
  }

  claim if target.mix == 0.0 {
    every i in 2 * over..block.size { identical(block[i], (old block)[i]) }
  }

  claim if block.size >= 2 * over { not shaper.is_changing() }
  claim if target.mix == 0.0 and not shaper.is_changing() { shaper.is_dry() }

  shaper.change_to(target, over)
  shaper.process(edit block)
}

pub fn every_change_ends(
  edit shaper: Shaper,
  target: Tone,
  over: FadeLength,
  edit floats: [F32],
  edit integers: [i16],
) {
  play_a_change(edit shaper, target, over, edit floats)
  play_a_change(edit shaper, target, over, edit integers)
}

// However long it then plays, a change back never brings up any other tone. And a change either
// leaves the fade as it was, or at most doubles any other tone's share.
pub fn unwanted_tones_stay_down(
  edit shaper: Shaper,
  target: Tone,
  over: FadeLength,
  other: Tone,
  later: Size,
) {
  spec now = (old shaper).share_of(other)
  claim if are_different(target, other) and (old shaper).is_leaving(target) {
    shaper.after(later).share_of(other) <= now
  }

  claim if are_different(target, other) and not shaper.has_fade_of(old shaper) {
    shaper.after(later).share_of(other) <= 2.0 * now + 2e-6
  } by {
    at_most_doubled(shaper.after(later).share_of(other), now)
  }

  shaper.change_to(target, over)
  proof shares_keep_to_their_limit(shaper, other)
}

// A 16-bit sample only changes sides where a curve that's sounding says so, and a signal at or
// beyond full scale is written as the limit on its own side.
pub fn never_wraps(edit shaper: Shaper, edit block: [i16]) {
  claim every i, sample in old block {
    (now, dry) = ((old shaper).after(i), sample.to_signal())
    now.signal(dry).is_finite()
      and (if sample >= 0 and now.goes_up(dry) { block[i] >= 0 })
      and (if sample <= 0 and now.goes_down(dry) { block[i] <= 0 })
      and (if not now.is_passing_through() and now.signal(dry) >= 1.0 { block[i] == 32_767 })
      and (if not now.is_passing_through() and now.signal(dry) <= -1.0 { block[i] == -32_768 })
  } by {
    a_shaper_is_safe((old shaper).after(i), sample.to_signal())
  }

  shaper.process(edit block)
}

// No float up to that level comes out as an infinity or a NaN.
pub fn stays_finite(edit shaper: Shaper, edit block: [F32]) {
  claim every i, sample in old block {
    if sample.abs() <= loudest_proved { block[i].is_finite() }
  } by {
    a_shaper_is_safe((old shaper).after(i), sample.to_signal())
  }

  shaper.process(edit block)
}

// The package's `must not panic` only covers the formats that something measures.
pub fn measures_both_formats(tone: Tone, floats: [F32], integers: [i16]) {
  claim never panics

  _ = tone.suggest_makeup_for(floats) catch _ { 0.0 }
  _ = tone.suggest_makeup_for(integers) catch _ { 0.0 }
}
