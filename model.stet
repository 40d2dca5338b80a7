// What each sample should come out as, one at a time and with no vectors. None of this is built:
// the code that processes audio is proved to give exactly these answers.
part of waveshaper

// What a curve makes of a dry signal.
pub spec fn Tone.wet(self, dry: F32) -> F32 { @curve.at(dry * @drive) }

pub spec fn Tone.mixed(self, dry: F32, wet: F32) -> F32 {
  wet.mul_add(@mix * @makeup, dry * (1.0 - @mix))
}

pub spec fn Tone.signal(self, dry: F32) -> F32 { @mixed(dry, @wet(dry)) }

pub spec fn Tone.output<S: Sample + Plain>(self, sample: S) -> S {
  if @mix == 0.0 { sample } else { S.from_signal(@signal(sample.to_signal())) }
}

// The target's share of a fade's next sample, or the other tone's if the fade is turned.
spec fn Fade.share(self) -> F32 {
  claim 0.0 <= result <= last_share
  claim if @done == 0 and @first_share <= last_share { result == @first_share }

  position = F32(i32(@done))
  if @is_turned {
    return position.mul_add(-@first_share / F32(@length), @first_share).clamp(0.0, last_share)
  }

  share = position.mul_add((1.0 - @first_share) / F32(@length), @first_share)
  if share < last_share { share } else { last_share }
}

spec fn Fade.signal(self, from: Tone, dry: F32) -> F32 {
  (before, after) = (from.signal(dry), @target.signal(dry))
  if @is_turned {
    (before - after).mul_add(@share(), after)
  } else {
    (after - before).mul_add(@share(), before)
  }
}

// The signal that a shaper's next sample is written from.
pub spec fn Shaper.signal(self, dry: F32) -> F32 {
  if @fade is some(fade) { fade.signal(@tone, dry) } else { @tone.signal(dry) }
}

// What a shaper makes of its next sample.
pub spec fn Shaper.output<S: Sample + Plain>(self, sample: S) -> S {
  if @is_passing_through() { sample } else { S.from_signal(@signal(sample.to_signal())) }
}

pub spec fn Shaper.is_passing_through(self) -> Bool {
  @tone.mix == 0.0 and if @fade is some(fade) { fade.target.mix == 0.0 }
}

// A shaper, one sample later.
spec fn Shaper.next(self) -> Shaper {
  fade = @fade else return self
  if fade.done + 1 < fade.length { return Shaper { ..self, fade: fade.after(1) } }

  change = @waiting else return Shaper { tone: fade.target, fade: none, waiting: none }
  Shaper { tone: fade.target, fade: Fade(fade.target, change), waiting: none }
}

spec fn Fade.after(self, samples: Int) -> Fade {
  require 0 <= samples < @length - @done

  Fade { ..self, done: @done + samples }
}

pub spec fn Shaper.after(self, samples: Int) -> Shaper {
  decreases samples

  if samples <= 0 { self } else { @after(samples - 1).next() }
}

pub proof fn waits_add_up(shaper: Shaper, first: Int, second: Int) {
  require first >= 0, second >= 0
  claim identical(shaper.after(first).after(second), shaper.after(first + second))
}

// Whether a change to either tone counts as a change to the other.
pub spec fn are_the_same(a: Tone, b: Tone) -> Bool {
  (a.curve == b.curve and a.drive == b.drive and a.makeup == b.makeup and a.mix == b.mix)
    or (a.mix == 0.0 and b.mix == 0.0)
}

// Whether a fade is being heard, which is away from the same tone as this.
pub spec fn Shaper.is_leaving(self, tone: Tone) -> Bool {
  @fade is some(fade) and (fade.is_turned or fade.share() > 0.0) and are_the_same(tone, @tone)
}

// The tone that's left once every fade has ended.
pub spec fn Shaper.destination(self) -> Tone {
  fade = @fade else return @tone
  if @waiting is some(change) { change.target } else { fade.target }
}

// How long that will take.
pub spec fn Shaper.samples_left(self) -> Int {
  fade = @fade else return 0
  fade.length - fade.done + (@waiting?.length else 0)
}

// Whether the fade that's under way, and the one that's waiting, are each at least so long.
pub spec fn Shaper.fades_last(self, length: Int) -> Bool {
  (if @fade is some(fade) { fade.length >= length } else { true })
    and (if @waiting is some(change) { change.length >= length } else { true })
}
