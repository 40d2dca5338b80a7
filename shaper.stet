// An effect that fades from one tone to the next as audio plays.
part of waveshaper

// Its only clock is the count of samples, so the sizes of the blocks can't affect it.
pub type Shaper {
  tone: Tone,
  fade: Fade?,
  // This begins when the fade ends, so no more than two tones ever sound at once.
  waiting: Change?,
  // The most samples that the next fade to begin may take. A turn by README.md's rule 2 sets it.
  next_fade_cap: FadeLength = longest_fade,
  oversampler: Oversampler = Oversampler {},
}
  claim if @fade is some(fade) { fade.can_follow(@tone) } else { @waiting is none }
  claim 0 < @next_fade_cap and @last_length() <= @next_fade_cap
  // There's only a cap while some fade has yet to begin.
  claim @next_fade_cap == longest_fade or @waiting is not none or @fade?.done == 0

// Starts as if it had always been playing silence.
pub fn Shaper.new(tone: Tone, oversampling: Oversampling = 1) -> Shaper {
  claim result.is_dry() == (tone.mix == 0.0)
  claim every level: Ceiling { result.is_held_to(level) == tone.is_held_to(level) }
  claim result.next_fade_cap == longest_fade
  claim result.latency() == if oversampling == 1 { 0 } else { 55 }

  Shaper { tone, fade: none, waiting: none, oversampler: Oversampler { factor: oversampling } }
}

// How many samples late the audio comes out.
pub fn Shaper.latency(self) -> Size {
  if @oversampler.factor == 1 { 0 } else { filter_latency }
}

// Whether some of the samples to come will still be part of a fade.
pub fn Shaper.is_changing(self) -> Bool {
  claim result == (@samples_left() > 0)

  @fade is not none
}

// Distorts the next block of F32 or i16 samples in place.
pub fn Shaper.process<S: Sample + Plain>(edit self, edit block: [S]) {
  claim never panics
  claim never allocates
  claim never frees
  claim terminates
  claim if (old self).is_dry() { @is_dry() }
  claim if (old self).is_dry() and @latency() == 0 { identical(block, old block) }
  claim @latency() == (old self).latency()
  claim every i in 0..block.size { identical(block[i], (old self).output_at(old block, i)) }
  claim every i in 0..block.size {
    if (old self).is_dry() { identical(block[i], (old self).late_sample(old block, i)) }
  }

  claim identical(self, (old self).having_played(old block))
  claim every length: Int {
    if (old self).fades_last(length) { @fades_last(length) }
  }

  // A cap ends with the first sample of the fade that it's for.
  claim @next_fade_cap == (old self).length_limit_after(block.size) by {
    a_cap_ends(old self, block.size)
  }

  // Every change is over on time, and then the output is the last tone's alone.
  claim identical(@destination(), (old self).destination())
  claim @samples_left() == max(0, (old self).samples_left() - block.size)
  claim every i in (old self).samples_left()..block.size {
    identical(block[i], (old self).always_on(@destination()).output_at(old block, i))
  } by {
    fades_leave_no_trace(old self, old block, i)
  }

  prove every i in 0..=block.size {
    if @is_dry() { @after(i).is_dry() }
  }

  prove every i in 0..=block.size {
    identical(@after(i).destination(), @destination())
      and @after(i).samples_left() == max(0, @samples_left() - i)
  }

  var at: Size = 0
  while at < block.size {
    invariant at <= block.size and identical(self, (old self).having_played((old block)[..at]))

    // What's done is what the model makes of it.
    invariant every i in 0..at { identical(block[i], (old self).output_at(old block, i)) }

    // The rest hasn't been touched.
    invariant every i in at..block.size { identical(block[i], (old block)[i]) }

    var count = block.size - at
    if @fade is some(fade) { count = min(count, fade.remaining()) }
    if @oversampler.factor > 1 { count = min(count, stretch_size) }
    @play(edit block[at..at + count])
    proof blocks_add_up(old self, old block, at, at + count)
    prove every i in at..at + count { identical(block[i], (old self).output_at(old block, i)) } by {
      blocks_add_up(old self, old block, at, i)
    }

    at += count
  }
}

// Plays samples that don't go past the end of a fade.
inline fn Shaper.play<S: Sample + Plain>(edit self, edit block: [S]) {
  proved require block.size > 0
  require if @fade is some(fade) { block.size <= fade.remaining() }
  require @oversampler.factor == 1 or block.size <= stretch_size
  claim identical(self, (old self).having_played(old block))
  claim every i in 0..block.size { identical(block[i], (old self).output_at(old block, i)) }

  prove every i in 0..block.size {
    next_fade_cap = if i > 0 and @waiting is none { longest_fade } else { @next_fade_cap }
    identical(@after(i), Shaper { ..self, fade: @fade.map(now => now.after(i)), next_fade_cap })
  }

  if @oversampler.factor > 1 {
    @oversampler.play(@tone, @fade, edit block)
  } else if not is_bypassed(@tone, @fade) {
    if @fade is some(fade) { crossfade(@tone, fade, edit block) } else { @tone.process(edit block) }
  }

  edit fade = @fade else return

  // With nothing waiting, any cap was for this fade, which has now begun.
  if @waiting is none { @next_fade_cap = longest_fade }
  if block.size < fade.remaining() { fade.done += block.size } else { @finish_fade(fade.target) }
}

// Whether all that's sounding is mixed to zero.
inline fn is_bypassed(tone: Tone, fade: Fade?) -> Bool {
  tone.mix == 0.0 and (if fade is some(now) { now.target.mix == 0.0 } else { true })
}

fn Shaper.finish_fade(edit self, target: Tone) {
  proved require @waiting is not none or @next_fade_cap == longest_fade

  @tone = target
  @fade = if @waiting.take() is some(change) { Fade(target, change) } else { none }
}
