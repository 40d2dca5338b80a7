// An effect that fades from one tone to the next as audio plays.
part of waveshaper

// A number of samples. A vector lane counts them in 32 bits, and this is six hours at 48 kHz.
pub type FadeLength = Int where 0 <= it <= longest_fade
const longest_fade = 1 << 30

// Its only clock is the count of samples, so the sizes of the blocks can't affect it.
pub type Shaper {
  tone: Tone,
  fade: Fade?,
  // This begins when the fade ends, so no more than two tones ever sound at once.
  waiting: Change?,
  oversampler: Oversampler = Oversampler {},
}
  claim if @fade is some(fade) { fade.can_follow(@tone) } else { @waiting is none }

// The limit also holds for any change that takes this one's place.
data Change { target: Tone, length: FadeLength, limit: FadeLength = longest_fade }
  where 0 < length <= limit

// The fade's share is the target's, which rises in a straight line from first_share to 1.
data Fade {
  target: Tone,
  first_share: Mix,
  // After a turn, the share stays with the same tone, which is now being left, and falls to 0.
  // Taking it from 1 instead would round a tiny share up, and that's a click if the tone is loud.
  is_turned: Bool = false,
  length: FadeLength,
  done: FadeLength,
  // Its change's limit, which holds until its first sample has played.
  limit: FadeLength = longest_fade,
  // Whether only the mix or the makeup is changing, so that one pass through the curve serves both.
  shares_curve: Bool = false,
} where done < length <= limit

fn Fade.new(from: Tone, change: Change) -> Fade {
  claim result.can_follow(from)

  target = change.target
  shares_curve = target.drive.bits() == from.drive.bits() and target.curve.is_copy_of(from.curve)
  Fade {
    target,
    first_share: 0.0,
    length: change.length,
    done: 0,
    limit: change.limit,
    shares_curve,
  }
}

spec fn Fade.can_follow(self, from: Tone) -> Bool {
  not @shares_curve
    or (identical(@target.drive, from.drive) and identical(@target.curve, from.curve))
}

// Starts as if it had always been playing silence.
pub fn Shaper.new(tone: Tone, oversampling: Oversampling = 1) -> Shaper {
  claim result.is_dry() == (tone.mix == 0.0)
  claim every level: Ceiling { result.is_held_to(level) == tone.is_held_to(level) }
  claim result.length_limit() == longest_fade
  claim result.latency() == if oversampling == 1 { 0 } else { 55 }

  Shaper { tone, fade: none, waiting: none, oversampler: Oversampler { factor: oversampling } }
}

// How many samples late the audio comes out.
pub fn Shaper.latency(self) -> Size {
  if @oversampler.factor == 1 { 0 } else { filter_latency }
}

// Fades to another tone over a number of samples, by default 20 ms at 48 kHz. Zero switches at
// once.
//
// If a fade is under way and this is the tone that it's leaving, it just turns back. Otherwise it's
// hurried to end within that many samples, and the new one follows it. But it turns back instead of
// hurrying to an unwanted tone that has less than half of the blend. The next fade to begin is then
// no longer than this change, even if a slower one takes its place.
//
// Only the latest change waits, so it's fine to call this for each movement of a knob.
pub fn Shaper.change_to(edit self, target: Tone, over: FadeLength = 960) {
  claim never panics
  claim never allocates
  claim never frees
  claim terminates
  claim if target.mix == 0.0 and (over == 0 or (old self).is_dry()) { @is_dry() }
  claim every level: Ceiling {
    if target.is_held_to(level) and (over == 0 or (old self).is_held_to(level)) {
      @is_held_to(level)
    }
  }

  claim @has_past_of(old self)
  claim min(over, (old self).length_limit()) <= @samples_left() <= 2 * over
  claim identical(
    @destination(),
    if over > 0 and (old self).is_leaving(target) { old @tone } else { target },
  )

  // Only a turn that a change waits for sets a limit, and only that limit shortens a change.
  claim if over == 0 or (old self).is_leaving(target) {
    @length_limit() == longest_fade
  } else {
    @last_length() == min(over, @length_limit())
      and @length_limit() == if @has_turned(old self) { over } else { (old self).length_limit() }
  }

  // No fade is ever made shorter than some change asked for.
  claim every length in 1..=over {
    if (old self).fades_last(length) { @fades_last(length) }
  }

  // Unless it's told to switch at once, the sound carries on from just where it was.
  claim every next: F32 {
    if over > 0 and @is_in_proved_range(next) { @signal(next) == (old self).signal(next) }
  } by {
    heard_alike(old self, self, next)
  }

  // Calling off a fade takes just the one change, and never brings up an unwanted tone.
  claim if (old self).is_leaving(target) { @samples_left() == over }
  claim every other: Tone {
    if (old self).is_leaving(target) and are_different(target, other) {
      @limit_of(other) <= (old self).share_of(other)
    }
  } by {
    shares_are_alike(old self, self, other)
  }

  // Any other change that disturbs a fade only brings up one that already has half of the blend.
  claim every other: Tone {
    if not @has_fade_of(old self) and are_different(target, other) {
      @limit_of(other) <= (old self).share_of(other) or (old self).share_of(other) >= 0.499_999_3
    }
  } by {
    shares_are_alike(old self, self, other)
    prove @limit_of(other) == @share_of(other)
      or (@fade is some(now) and identical(now.target, other))
  }

  var limit = @length_limit()
  if over == 0 {
    (@tone, @fade, @waiting) = (target, none, none)
  } else if edit @fade is some(fade) and fade.has_begun() {
    is_called_off = target.is_same_as(@tone)
    must_hurry = fade.remaining() > over
    if is_called_off
        or (must_hurry and fade.is_under_half() and not target.is_same_as(fade.target)) {
      swap(edit @tone, edit fade.target)
      fade = Fade { ..fade.restarted(over), is_turned: not fade.is_turned }

      // If a slower fade could follow, a knob like this one could turn back every fade.
      limit = over
    } else if must_hurry {
      fade = fade.restarted(over)
    }

    @waiting = if is_called_off { none } else { Change { target, length: min(over, limit), limit } }
  } else {
    (@fade, @waiting) = (Fade(@tone, Change { target, length: min(over, limit), limit }), none)
  }
}

// The longest that a new change may take to fade in.
fn Shaper.length_limit(self) -> FadeLength {
  if @waiting is some(change) { return change.limit }
  if @fade is some(fade) and fade.done == 0 { fade.limit } else { longest_fade }
}

// Whether some of the samples to come will still be part of a fade.
pub fn Shaper.is_changing(self) -> Bool {
  claim result == (@samples_left() > 0)

  @fade is not none
}

// Distorts the next block of F32 or i16 samples in place.
pub fn Shaper.process<S: Sample + Plain>(edit self, edit block: [S]) {
  claim never panics
  claim never allocates
  claim never frees
  claim terminates
  claim if (old self).is_dry() { @is_dry() }
  claim if (old self).is_dry() and @latency() == 0 { identical(block, old block) }
  claim @latency() == (old self).latency()
  claim every i in 0..block.size { identical(block[i], (old self).output_at(old block, i)) }
  claim every i in 0..block.size {
    if (old self).is_dry() { identical(block[i], (old self).late_sample(old block, i)) }
  }

  claim identical(self, (old self).having_played(old block))
  claim every length: Int {
    if (old self).fades_last(length) { @fades_last(length) }
  }

  // A limit ends with the first sample of the fade that it's for.
  claim @length_limit() == (old self).length_limit_after(block.size) by {
    a_length_limit_ends(old self, block.size)
  }

  // Every change is over on time, and then the output is the last tone's alone.
  claim identical(@destination(), (old self).destination())
  claim @samples_left() == max(0, (old self).samples_left() - block.size)
  claim every i in (old self).samples_left()..block.size {
    identical(block[i], (old self).always_on(@destination()).output_at(old block, i))
  } by {
    fades_leave_no_trace(old self, old block, i)
  }

  prove every i in 0..=block.size {
    if @is_dry() { @after(i).is_dry() }
  }

  prove every i in 0..=block.size {
    identical(@after(i).destination(), @destination())
      and @after(i).samples_left() == max(0, @samples_left() - i)
  }

  var at: Size = 0
  while at < block.size {
    invariant at <= block.size and identical(self, (old self).having_played((old block)[..at]))

    // What's done is what the model makes of it.
    invariant every i in 0..at { identical(block[i], (old self).output_at(old block, i)) }

    // The rest hasn't been touched.
    invariant every i in at..block.size { identical(block[i], (old block)[i]) }

    var count = block.size - at
    if @fade is some(fade) { count = min(count, fade.remaining()) }
    if @oversampler.factor > 1 { count = min(count, stretch_size) }
    prove identical(block[at..at + count], (old block)[at..at + count])
    @play(edit block[at..at + count])
    proof blocks_add_up(old self, old block, at, at + count)
    prove every i in at..at + count { identical(block[i], (old self).output_at(old block, i)) } by {
      blocks_add_up(old self, old block, at, i)
    }

    at += count
  }
}

// Plays samples that don't go past the end of a fade.
inline fn Shaper.play<S: Sample + Plain>(edit self, edit block: [S]) {
  require if @fade is some(fade) { block.size <= fade.remaining() }
  require @oversampler.factor == 1 or block.size <= stretch_size
  claim identical(self, (old self).having_played(old block))
  claim every i in 0..block.size { identical(block[i], (old self).output_at(old block, i)) }

  prove every i in 0..block.size {
    identical(@after(i), Shaper { ..self, fade: @fade.map(now => now.after(i)) })
  }

  if @oversampler.factor > 1 {
    @oversampler.play(@tone, @fade, edit block)
  } else if not is_bypassed(@tone, @fade) {
    if @fade is some(fade) { crossfade(@tone, fade, edit block) } else { @tone.process(edit block) }
  }

  edit fade = @fade else return
  if block.size < fade.remaining() { fade.done += block.size } else { @finish_fade(fade.target) }
}

// Whether all that's sounding is mixed to zero.
inline fn is_bypassed(tone: Tone, fade: Fade?) -> Bool {
  tone.mix == 0.0 and (if fade is some(now) { now.target.mix == 0.0 } else { true })
}

fn Shaper.finish_fade(edit self, target: Tone) {
  @tone = target
  @fade = if @waiting.take() is some(change) { Fade(target, change) } else { none }
}

fn Fade.remaining(self) -> FadeLength { @length - @done }

fn Fade.has_begun(self) -> Bool { @is_turned or @share_after(0) > 0.0 }

// Whether the target has less than half of the blend. Rounding mustn't tip a fade that's exactly
// halfway, such as one 41 samples into 82, whose share comes out as 0.49999997.
fn Fade.is_under_half(self) -> Bool {
  claim (if result == @is_turned { F64(@share()) } else { 1.0 - F64(@share()) }) >= 0.499_999_3

  if @is_turned { return @share_after(0) > 0.5 + share_rounding }
  if @first_share == 0.0 { 2 * @done < @length } else { @share_after(0) < 0.5 - share_rounding }
}

// How far a share may stray once its fade has been hurried or turned.
const share_rounding: F32 = 2e-7

// Returns a fade that starts from the blend that's sounding, and has a new length.
fn Fade.restarted(self, length: FadeLength) -> Fade {
  require length > 0
  claim result.share() == @share()
    and Fade { ..result, is_turned: not @is_turned }.share() == @share()

  Fade { ..self, first_share: @share_after(0), length, done: 0, limit: longest_fade }
}

// Returns the fade's share so many samples from now. It's worked out from the position, since a
// running sum would round differently in blocks of different sizes. Only a lane that's past the end
// of the fade, and so is never written, could wrap.
inline fn Fade.share_after(self, samples: i32) -> F32 {
  position = F32(i32(@done) +% samples)
  if @is_turned {
    share = position.mul_add(-@first_share / F32(@length), @first_share)
    return share.clamp(0.0, last_share)
  }

  share = position.mul_add((1.0 - @first_share) / F32(@length), @first_share)
  if share < last_share { share } else { last_share }
}

// The float just below 1. With any more, rounding could carry a fade past its target, and so past
// zero or the largest float.
const last_share: F32 = 0.999_999_94

simd fn crossfade<S: Sample + Plain>(from: Tone, fade: Fade, edit block: [S]) {
  require block.size <= fade.remaining()
  claim if fade.can_follow(from) {
    every i in 0..block.size {
      identical(block[i], S.from_signal(fade.after(i).signal(from, (old block)[i].to_signal())))
    }
  }

  // Fades with a ceiling share one loop, so that the other loops needn't test for one.
  if from.ceiling is not none or fade.target.ceiling is not none {
    fade_rows(from, fade, edit block, 4, may_hold: true)
    return
  }

  // Turned fades are rare, and share one loop so that the other loops needn't allow for them.
  if fade.is_turned {
    fade_rows(from, fade, edit block, 4, may_hold: false)
    return
  }

  match depth_for(max(from.curve.piece_count, fade.target.curve.piece_count)) {
    2 => fade_rows(from, fade, edit block, 2, may_hold: false)
    3 => fade_rows(from, fade, edit block, 3, may_hold: false)
    else => fade_rows(from, fade, edit block, 4, may_hold: false)
  }
}

inline fn fade_rows<S: Sample + Plain>(
  from: Tone,
  fade: Fade,
  edit block: [S],
  depth: Depth,
  may_hold: Bool,
) {
  require block.size <= fade.remaining()
  proved require depth >= depth_for(from.curve.piece_count)
  proved require depth >= depth_for(fade.target.curve.piece_count)
  proved require may_hold or (from.ceiling is none and fade.target.ceiling is none)
  claim if fade.can_follow(from) {
    every i in 0..block.size {
      identical(block[i], S.from_signal(fade.after(i).signal(from, (old block)[i].to_signal())))
    }
  }

  // The share is the second tone's.
  first = if fade.is_turned { fade.target } else { from }
  second = if fade.is_turned { from } else { fade.target }
  if fade.shares_curve {
    map_rows(
      edit block,
      dry => from.locate(dry, depth),
      (at, dry, located) => {
        wet = from.curve.evaluate(located, depth)
        fade.between(at, first.blend(dry, wet, may_hold), second.blend(dry, wet, may_hold))
      },
    )
  } else {
    map_rows(
      edit block,
      dry => (first.locate(dry, depth), second.locate(dry, depth)),
      (at, dry, located) => {
        before = first.blend(dry, first.curve.evaluate(located.0, depth), may_hold)
        after = second.blend(dry, second.curve.evaluate(located.1, depth), may_hold)
        fade.between(at, before, after)
      },
    )
  }
}

// Blends two tones' rows, which start so many samples from now.
inline fn Fade.between(self, at: Size, before: Row, after: Row) -> Row {
  claim every k in 0..lanes {
    if at + k < @remaining() {
      identical(result[k], (after[k] - before[k]).mul_add(@after(at + k).share(), before[k]))
    }
  }

  var blend = [F32(0); lanes]
  for k in 0..lanes {
    blend[k] = (after[k] - before[k]).mul_add(@share_after(i32.wrap(at) +% i32(k)), before[k])
  }

  blend
}

// Whether every tone that is sounding, or is due to, is mixed to zero.
pub spec fn Shaper.is_dry(self) -> Bool {
  @tone.mix == 0.0
    and (if @fade is some(fade) { fade.target.mix == 0.0 } else { true })
    and (if @waiting is some(change) { change.target.mix == 0.0 } else { true })
}
