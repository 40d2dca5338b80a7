// An effect that fades from one tone to the next as audio plays.
part of waveshaper

// A number of samples. A vector lane counts them in 32 bits, and this is six hours at 48 kHz.
pub type FadeLength = Int where 0 <= it <= 1 << 30

// Its only clock is the count of samples, so the sizes of the blocks can't affect it.
pub type Shaper {
  tone: Tone,
  fade: Fade?,
  // This begins when the fade ends, so no more than two tones ever sound at once.
  waiting: Change?,
}

data Change { target: Tone, length: FadeLength } where length > 0

// The target's share of the output rises in a straight line, from first_share to 1.
data Fade {
  target: Tone,
  first_share: F32,
  length: FadeLength,
  done: FadeLength,
  // Whether only the mix or the makeup is changing, so that one pass through the curve serves both.
  shares_curve: Bool = false,
} where done < length

pub fn Shaper.new(tone: Tone) -> Shaper {
  claim result.is_dry() == (tone.mix == 0.0)

  Shaper { tone, fade: none, waiting: none }
}

// Fades to another tone over a number of samples, by default 20 ms at 48 kHz. Zero switches at
// once.
//
// If a fade is under way, it's hurried to end within that many samples, and the new one follows it.
// Only the latest change waits, so it's fine to call this for each movement of a knob.
pub fn Shaper.change_to(edit self, target: Tone, over: FadeLength = 960) {
  claim never panics
  claim never allocates
  claim never frees
  claim terminates
  claim if target.mix == 0.0 and (over == 0 or (old self).is_dry()) { @is_dry() }

  if over == 0 {
    self = Shaper(target)
  } else if edit @fade is some(fade) and fade.share_after(0) > 0.0 {
    if fade.remaining() > over {
      fade = Fade { ..fade, first_share: fade.share_after(0), length: over, done: 0 }
    }

    @waiting = Change { target, length: over }
  } else {
    @begin(Change { target, length: over })
  }
}

// Whether some of the samples to come will still be part of a fade.
pub fn Shaper.is_changing(self) -> Bool { @fade is not none }

// Distorts the next block of F32 or i16 samples in place.
pub fn Shaper.process<S: Sample + Plain>(edit self, edit block: [S]) {
  claim never panics
  claim never allocates
  claim never frees
  claim terminates
  claim if (old self).is_dry() { identical(block, old block) and @is_dry() }

  var at: Size = 0
  while at < block.size {
    edit fade = @fade else break
    count = min(fade.remaining(), block.size - at)
    if @tone.mix != 0.0 or fade.target.mix != 0.0 {
      crossfade(@tone, fade, edit block[at..at + count])
    }

    at += count
    if count < fade.remaining() { fade.done += count } else { @finish_fade(fade.target) }
  }

  if at < block.size { @tone.process(edit block[at..]) }
}

fn Shaper.begin(edit self, change: Change) {
  target = change.target
  shares_curve = target.drive == @tone.drive and target.curve == @tone.curve
  @fade = Fade { target, first_share: 0.0, length: change.length, done: 0, shares_curve }
}

fn Shaper.finish_fade(edit self, target: Tone) {
  @tone = target
  @fade = none
  if @waiting.take() is some(change) { @begin(change) }
}

fn Fade.remaining(self) -> FadeLength { @length - @done }

// Returns the target's share so many samples from now. It's worked out from the position, since a
// running sum would round differently in blocks of different sizes.
inline fn Fade.share_after(self, samples: i32) -> F32 {
  share = F32(i32(@done) + samples).mul_add((1.0 - @first_share) / F32(@length), @first_share)
  if share < last_share { share } else { last_share }
}

// The float just below 1. With any more, rounding could carry a fade past its target, and so past
// zero or the largest float.
const last_share: F32 = 0.999_999_94

simd fn crossfade<S: Sample + Plain>(from: Tone, fade: Fade, edit block: [S]) {
  require block.size <= fade.remaining()

  match depth_for(max(from.curve.piece_count, fade.target.curve.piece_count)) {
    2 => fade_rows(from, fade, edit block, 2)
    3 => fade_rows(from, fade, edit block, 3)
    else => fade_rows(from, fade, edit block, 4)
  }
}

inline fn fade_rows<S: Sample + Plain>(from: Tone, fade: Fade, edit block: [S], depth: Depth) {
  require block.size <= fade.remaining()

  if fade.shares_curve {
    map_rows(
      edit block,
      dry => from.locate(dry, depth),
      (at, dry, located) => {
        wet = from.curve.evaluate(located, depth)
        fade.between(at, from.blend(dry, wet), fade.target.blend(dry, wet))
      },
    )
  } else {
    map_rows(
      edit block,
      dry => (from.locate(dry, depth), fade.target.locate(dry, depth)),
      (at, dry, located) => {
        before = from.blend(dry, from.curve.evaluate(located.0, depth))
        after = fade.target.blend(dry, fade.target.curve.evaluate(located.1, depth))
        fade.between(at, before, after)
      },
    )
  }
}

// Blends two tones' rows, which start so many samples from now.
inline fn Fade.between(self, at: Size, before: Row, after: Row) -> Row {
  var blend = [F32(0); lanes]
  for k in 0..lanes {
    blend[k] = (after[k] - before[k]).mul_add(@share_after(i32(at) + i32(k)), before[k])
  }

  blend
}

// Whether every tone that is sounding, or is due to, is mixed to zero.
pub spec fn Shaper.is_dry(self) -> Bool {
  @tone.mix == 0.0
    and (if @fade is some(fade) { fade.target.mix == 0.0 } else { true })
    and (if @waiting is some(change) { change.target.mix == 0.0 } else { true })
}
