// What each sample should come out as, one at a time and with no vectors. None of this is built:
// the code that processes audio is proved to give exactly these answers.
part of waveshaper

// What a curve makes of a dry signal.
pub spec fn Tone.wet(self, dry: F32) -> F32 { @curve.at(dry * @drive) }

pub spec fn Tone.mixed(self, dry: F32, wet: F32) -> F32 {
  wet.mul_add(@mix * @makeup, dry * (1.0 - @mix))
}

// A signal that's beyond the ceiling stops at it, on its own side, unless the mix is zero.
pub spec fn Tone.held(self, signal: F32) -> F32 {
  ceiling = @ceiling else return signal
  if @mix == 0.0 { return signal }
  if signal > ceiling { ceiling } else if signal < -ceiling { -ceiling } else { signal }
}

pub spec fn Tone.signal(self, dry: F32) -> F32 { @held(@mixed(dry, @wet(dry))) }

pub spec fn Tone.output<S: Sample + Plain>(self, sample: S) -> S {
  if @mix == 0.0 { sample } else { S.from_signal(@signal(sample.to_signal())) }
}

// What the curve makes of a point that was filtered with headroom.
spec fn Tone.bent(self, point: F32) -> F32 { @curve.at(point * (headroom * @drive)) }

// What the points at so many eighths of a sample give for the middle of a window.
spec fn Tone.wet_at(self, window: [F32], eighths: Eighths) -> F32 {
  require window.size == memory + 1

  point_among(@bent_points(window, eighths), 8 - eighths)
}

spec fn Tone.bent_points(self, window: [F32], eighths: Eighths) -> [F32] {
  require window.size == memory + 1

  range_list(0, tap_count).map(i => @bent(point_among(window[i..i + tap_count], eighths)))
}

// The sum of that over a factor's first few phases. Phase 0 is the samples themselves.
spec fn Tone.wet_sum(self, window: [F32], factor: Oversampling, phases: Int) -> F32 {
  require window.size == memory + 1, 1 <= phases <= factor

  if phases == 1 { return @bent(window[filter_latency]) }
  @wet_sum(window, factor, phases - 1) + @wet_at(window, 8 * (phases - 1) / factor)
}

// The original and the distorted signal that come out as the next signal goes in. The original is
// the very middle of the window that the filters see.
spec fn Oversampler.dry(self, next: F32) -> F32 {
  if @factor == 1 { next } else { @recent[filter_latency].to_signal() }
}

spec fn Oversampler.wet(self, tone: Tone, next: F32) -> F32 {
  opaque

  claim if @factor == 1 { identical(result, tone.wet(next)) }

  if @factor == 1 { return tone.wet(next) }
  tone.wet_sum(@window(next), @factor, @factor) / F32(@factor)
}

spec fn Oversampler.window(self, next: F32) -> [F32] { quieted(@recent) + [next / headroom] }

spec fn quieted(samples: [F32]) -> [F32] { samples.map(stored => stored.to_signal() / headroom) }

spec fn Oversampler.signal(self, tone: Tone, next: F32) -> F32 {
  tone.held(tone.mixed(@dry(next), @wet(tone, next)))
}

spec fn Oversampler.delayed<S: Sample + Plain>(self, next: S) -> S {
  if @factor == 1 { next } else { S.from_stored(@recent[filter_latency]) }
}

spec fn Oversampler.having_heard<S: Sample + Plain>(self, audio: [S]) -> Oversampler {
  claim result.factor == @factor
  claim if @factor > 1 {
    every i in 0..memory {
      identical(result.recent[i], @stored_at(audio, audio.size + i))
    }
  }

  if @factor == 1 { return self }

  var recent = @recent
  for i in 0..memory { recent[i] = @stored_at(audio, audio.size + i) }
  Oversampler { ..self, recent }
}

// Counts through the recent samples, and on into some audio.
spec fn Oversampler.stored_at<S: Sample + Plain>(self, audio: [S], i: Int) -> F32 {
  require 0 <= i < memory + audio.size

  if i < memory { @recent[i] } else { audio[i - memory].to_stored() }
}

// The target's share of a fade's next sample, or the other tone's if the fade is turned.
spec fn Fade.share(self) -> F32 {
  claim 0.0 <= result <= last_share
  claim if @done == 0 and @first_share <= last_share { result == @first_share }

  position = F32(i32(@done))
  if @is_turned {
    return position.mul_add(-@first_share / F32(@length), @first_share).clamp(0.0, last_share)
  }

  share = position.mul_add((1.0 - @first_share) / F32(@length), @first_share)
  if share < last_share { share } else { last_share }
}

spec fn Fade.signal(self, from: Tone, dry: F32) -> F32 {
  @blended(from.signal(dry), @target.signal(dry))
}

spec fn Fade.blended(self, before: F32, after: F32) -> F32 {
  if @is_turned {
    (before - after).mul_add(@share(), after)
  } else {
    (after - before).mul_add(@share(), before)
  }
}

spec fn Oversampler.blended(self, tone: Tone, fade: Fade?, next: F32) -> F32 {
  now = fade else return @signal(tone, next)
  now.blended(@signal(tone, next), @signal(now.target, next))
}

spec fn Oversampler.output<S: Sample + Plain>(self, tone: Tone, fade: Fade?, next: S) -> S {
  if tone.mix == 0.0 and (fade?.target.mix else 0.0) == 0.0 { return @delayed(next) }
  S.from_signal(@blended(tone, fade, next.to_signal()))
}

// The original that's mixed into a shaper's next sample.
pub spec fn Shaper.dry(self, next: F32) -> F32 { @oversampler.dry(next) }

// The sample that went in just the latency before one of a shaper's next block.
pub spec fn Shaper.late_sample<S: Sample + Plain>(self, block: [S], i: Int) -> S {
  require 0 <= i < block.size

  if @latency() == 0 { return block[i] }
  S.from_stored(@oversampler.stored_at(block, memory + i - @latency()))
}

// The signal that a shaper's next sample is written from.
pub spec fn Shaper.signal(self, next: F32) -> F32 { @oversampler.blended(@tone, @fade, next) }

// What comes out of a shaper as its next sample goes in.
pub spec fn Shaper.output<S: Sample + Plain>(self, sample: S) -> S {
  @oversampler.output(@tone, @fade, sample)
}

pub spec fn Shaper.is_passing_through(self) -> Bool {
  @tone.mix == 0.0 and if @fade is some(fade) { fade.target.mix == 0.0 }
}

// A shaper whose fades are one sample further on.
spec fn Shaper.next(self) -> Shaper {
  fade = @fade else return self
  next_fade_cap = if @waiting is none { longest_fade } else { @next_fade_cap }
  if fade.done + 1 < fade.length { return Shaper { ..self, fade: fade.after(1), next_fade_cap } }

  change = @waiting else return @always_on(fade.target)
  Shaper { ..self, tone: fade.target, fade: Fade(fade.target, change), waiting: none }
}

spec fn Fade.after(self, samples: Int) -> Fade {
  require 0 <= samples < @length - @done

  Fade { ..self, done: @done + samples }
}

pub spec fn Shaper.after(self, samples: Int) -> Shaper {
  decreases samples
  claim result.has_past_of(self) and if @fade is none { identical(result, self) }

  if samples <= 0 { self } else { @after(samples - 1).next() }
}

pub spec fn Shaper.having_played<S: Sample + Plain>(self, audio: [S]) -> Shaper {
  Shaper { ..@after(audio.size), oversampler: @oversampler.having_heard(audio) }
}

// What a shaper turns one sample of its next block into.
pub spec fn Shaper.output_at<S: Sample + Plain>(self, block: [S], i: Int) -> S {
  require 0 <= i < block.size

  @having_played(block[..i]).output(block[i])
}
