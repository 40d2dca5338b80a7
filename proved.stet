// This file is only here for its proofs, and the package's users can't import it.
import ./samples { Sample }
import ./waveshaper {
  Ceiling, FadeLength, Oversampling, Shaper, Tone, a_ceiling_holds, a_shaper_stays_held,
  is_all_but_within, a_shaper_is_safe, are_different, are_the_same, at_most_doubled, blocks_add_up,
  loudest_proved, one_tone_is_simple, the_original_is_late, shares_keep_to_their_limit,
}

// A generic function is proved for the types that it's called with, so this calls both formats.
pub fn mixed_to_zero(
  first: Tone,
  second: Tone,
  over: FadeLength,
  edit floats: [F32],
  edit integers: [i16],
) {
  claim never panics
  claim if first.mix == 0.0 and second.mix == 0.0 {
    identical(floats, old floats) and integers == old integers
  }

  var shaper = Shaper(first)
  shaper.process(edit floats)
  shaper.change_to(second, over)
  shaper.process(edit integers)
  shaper.process(edit floats)
}

// Mixed to zero, a new shaper gives the latency's worth of silence, and then the very same floats.
// That a 16-bit sample survives being stored as a float is only tested, on every one of them.
pub fn mixed_to_zero_at_any_factor(tone: Tone, factor: Oversampling, edit floats: [F32]) -> Size {
  claim if tone.mix == 0.0 {
    every i in 0..floats.size {
      identical(floats[i], if i < result { F32(0) } else { (old floats)[i - result] })
    }
  }

  var shaper = Shaper(tone, factor)
  latency = shaper.latency()
  shaper.process(edit floats)
  latency
}

// Cutting a block in two changes no sample, and leaves the shaper in the same state. Each half is a
// block that can be cut again, so that covers any sizes.
fn cut_anywhere<S: Sample + Plain>(shaper: Shaper, audio: [S], cut: Size) -> ProofOnly<Bool> {
  require cut <= audio.size
  claim result

  var whole = copy audio, whole_shaper = copy shaper
  whole_shaper.process(edit whole)

  var halves = copy audio, halves_shaper = copy shaper
  halves_shaper.process(edit halves[..cut])
  halves_shaper.process(edit halves[cut..])

  proof blocks_add_up(shaper, audio, cut, audio.size)
  prove every i in cut..audio.size { identical(halves[i], whole[i]) } by {
    blocks_add_up(shaper, audio, cut, i)
  }

  proof_only(identical(halves, whole) and identical(halves_shaper, whole_shaper))
}

pub fn block_sizes_never_matter(shaper: Shaper, floats: [F32], integers: [i16], cut: Size) {
  if cut <= floats.size { _ = cut_anywhere(shaper, floats, cut) }
  if cut <= integers.size { _ = cut_anywhere(shaper, integers, cut) }
}

// Whatever a shaper was doing, a change ends within twice its length. From that very sample on, the
// shaper sounds as if it had always had the new tone, and at a mix of zero that's exactly the
// input. A fade that was called off ends on the tone that it was leaving, which counts as the same.
fn play_a_change<S: Sample + Plain>(
  edit shaper: Shaper,
  target: Tone,
  over: FadeLength,
  edit block: [S],
) {
  claim identical(shaper.destination(), target)
    or ((old shaper).is_leaving(target) and are_the_same(target, shaper.destination()))
  claim every i in 2 * over..block.size {
    tone = shaper.destination()
    identical(block[i], (old shaper).always_on(tone).output_at(old block, i))
      and (if shaper.latency() == 0 { identical(block[i], tone.output((old block)[i])) })
      and (if target.mix == 0.0 { identical(block[i], (old shaper).late_sample(old block, i)) })
  } by {
    one_tone_is_simple(old shaper, shaper.destination(), old block, i)
  }

  claim if block.size >= 2 * over { not shaper.is_changing() }
  claim if target.mix == 0.0 and not shaper.is_changing() { shaper.is_dry() }

  shaper.change_to(target, over)
  shaper.process(edit block)
}

pub fn every_change_ends(
  edit shaper: Shaper,
  target: Tone,
  over: FadeLength,
  edit floats: [F32],
  edit integers: [i16],
) {
  play_a_change(edit shaper, target, over, edit floats)
  play_a_change(edit shaper, target, over, edit integers)
}

// However long it then plays, a change back never brings up any other tone. And a change either
// leaves the fade as it was, or at most doubles any other tone's share.
pub fn unwanted_tones_stay_down(
  edit shaper: Shaper,
  target: Tone,
  over: FadeLength,
  other: Tone,
  later: Size,
) {
  spec now = (old shaper).share_of(other)
  claim if are_different(target, other) and (old shaper).is_leaving(target) {
    shaper.after(later).share_of(other) <= now
  }

  claim if are_different(target, other) and not shaper.has_fade_of(old shaper) {
    shaper.after(later).share_of(other) <= 2.0 * now + 2e-6
  } by {
    at_most_doubled(shaper.after(later).share_of(other), now)
  }

  shaper.change_to(target, over)
  proof shares_keep_to_their_limit(shaper, other)
}

// A 16-bit sample only changes sides where a curve that's sounding says so, and a signal at or
// beyond full scale is written as the limit on its own side. The samples that come out before the
// latency is up are an earlier block's, which may have held floats.
pub fn never_wraps(edit shaper: Shaper, edit block: [i16]) {
  claim every i in shaper.latency()..block.size {
    (now, next) = ((old shaper).having_played((old block)[..i]), (old block)[i].to_signal())
    sample = (old block)[i - shaper.latency()]
    now.signal(next).is_finite()
      and (if sample >= 0 and now.goes_up(next) { block[i] >= 0 })
      and (if sample <= 0 and now.goes_down(next) { block[i] <= 0 })
  } by {
    the_original_is_late(old shaper, old block, i)
    a_shaper_is_safe((old shaper).having_played((old block)[..i]), (old block)[i].to_signal())
  }

  claim every i, sample in old block {
    (now, next) = ((old shaper).having_played((old block)[..i]), sample.to_signal())
    (if not now.is_passing_through() and now.signal(next) >= 1.0 { block[i] == 32_767 })
      and (if not now.is_passing_through() and now.signal(next) <= -1.0 { block[i] == -32_768 })
  }

  shaper.process(edit block)
}

// No float up to that level comes out as an infinity or a NaN, whatever its neighbors are.
pub fn stays_finite(edit shaper: Shaper, edit block: [F32]) {
  claim every i, sample in old block {
    if (old shaper).late_sample(old block, i).abs() <= loudest_proved { block[i].is_finite() }
  } by {
    a_shaper_is_safe((old shaper).having_played((old block)[..i]), sample.to_signal())
  }

  shaper.process(edit block)
}

// While every tone's ceiling is within a level, so is every float that comes out, during fades too.
pub fn floats_keep_to_the_ceiling(edit shaper: Shaper, level: Ceiling, edit block: [F32]) {
  proved require shaper.is_held_to(level)
  claim shaper.is_held_to(level)
  claim every i in 0..block.size {
    is_all_but_within(block[i], level)
      and (if not (old shaper).after(i).is_changing() { -level <= block[i] <= level })
  } by {
    a_ceiling_holds(old shaper, level, old block, i)
  }

  proof a_shaper_stays_held(shaper, level, block.size)
  shaper.process(edit block)
}

// That rounding adds only half a step is tested.
pub fn integers_keep_to_the_ceiling(edit shaper: Shaper, level: Ceiling, edit block: [i16]) {
  proved require shaper.is_held_to(level)
  claim shaper.is_held_to(level)
  claim every i in 0..block.size { F64(block[i]).abs() <= 32_768.0 * F64(level) + 2.1 } by {
    a_ceiling_holds(old shaper, level, old block, i)
  }

  proof a_shaper_stays_held(shaper, level, block.size)
  shaper.process(edit block)
}

// Whatever a shaper has heard, a ceiling leaves a float that's within it just as it would have
// been, and puts any other at exactly the ceiling on its own side.
pub fn only_peaks_change(
  shaper: Shaper,
  tone: Tone,
  ceiling: Ceiling,
  audio: [F32],
) -> (List<F32>, List<F32>) {
  require tone.mix != 0.0
  claim every i in 0..audio.size {
    (free, held) = (result.0[i], result.1[i])
    (if -ceiling <= free <= ceiling { identical(held, free) })
      and (if free > ceiling { held == ceiling })
      and (if free < -ceiling { held == -ceiling })
  }

  var free = copy audio, free_shaper = copy shaper
  free_shaper.change_to(Tone { ..tone, ceiling: none }, over: 0)
  free_shaper.process(edit free)

  var held = copy audio, held_shaper = copy shaper
  held_shaper.change_to(Tone { ..tone, ceiling }, over: 0)
  held_shaper.process(edit held)
  (free, held)
}

// Oversampling never gets a gain for audio that, without it, the curve leaves too little of.
fn stays_too_quiet<S: Sample + Plain>(tone: Tone, audio: [S], factor: Oversampling) -> Bool {
  claim result

  not is_too_quiet(tone, audio, 1) or is_too_quiet(tone, audio, factor)
}

fn is_too_quiet<S: Sample + Plain>(tone: Tone, audio: [S], factor: Oversampling) -> Bool {
  _ = tone.suggest_makeup_for(audio, factor) catch reason { return reason is :output_too_quiet }
  false
}

pub fn too_quiet_at_every_factor(tone: Tone, floats: [F32], integers: [i16], factor: Oversampling) {
  _ = stays_too_quiet(tone, floats, factor)
  _ = stays_too_quiet(tone, integers, factor)
}

// The package's `must not panic` only covers the formats that something measures.
pub fn measures_both_formats(tone: Tone, floats: [F32], integers: [i16], factor: Oversampling) {
  claim never panics

  _ = tone.suggest_makeup_for(floats, factor) catch _ { 0.0 }
  _ = tone.suggest_makeup_for(integers, factor) catch _ { 0.0 }
}

pub fn distorts_both_formats(
  tone: Tone,
  edit floats: [F32],
  edit integers: [i16],
  factor: Oversampling,
) {
  tone.process_clip(edit floats, factor)
  tone.process_clip(edit integers, factor)
}
