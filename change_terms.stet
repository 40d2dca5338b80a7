// The terms in which the claims describe a change of tone. shares.stet has those for how much of
// each tone is heard.
part of waveshaper

// Whether a change to either tone counts as a change to the other.
pub spec fn are_the_same(a: Tone, b: Tone) -> Bool {
  (a.curve == b.curve
      and a.drive == b.drive
      and a.makeup == b.makeup
      and a.mix == b.mix
      and a.ceiling == b.ceiling)
    or (a.mix == 0.0 and b.mix == 0.0)
}

// A curve that held a NaN wouldn't be equal to itself, and no claim says that none does.
pub spec fn are_different(a: Tone, b: Tone) -> Bool {
  not are_the_same(a, b) and not identical(a, b)
}

// Whether a fade is being heard, which is away from the same tone as this.
pub spec fn Shaper.is_leaving(self, tone: Tone) -> Bool {
  @fade is some(fade) and (fade.is_turned or fade.share() > 0.0) and are_the_same(tone, @tone)
}

// The tone that's left once every fade has ended.
pub spec fn Shaper.destination(self) -> Tone {
  fade = @fade else return @tone
  if @waiting is some(change) { change.target } else { fade.target }
}

// Whether every tone that is sounding, or is due to, is mixed to zero.
pub spec fn Shaper.is_dry(self) -> Bool {
  @tone.mix == 0.0
    and (if @fade is some(fade) { fade.target.mix == 0.0 } else { true })
    and (if @waiting is some(change) { change.target.mix == 0.0 } else { true })
}

// Whether two shapers are at the same point of the same fade, whatever is waiting.
pub spec fn Shaper.has_fade_of(self, other: Shaper) -> Bool {
  identical(@tone, other.tone) and identical(@fade, other.fade)
}

// Whether two shapers have the same factor, and remember the same audio.
pub spec fn Shaper.has_past_of(self, other: Shaper) -> Bool {
  identical(@oversampler, other.oversampler)
}

// A shaper that has heard the same audio, and has always had one tone.
pub spec fn Shaper.always_on(self, tone: Tone) -> Shaper {
  Shaper { ..self, tone, fade: none, waiting: none, next_fade_cap: longest_fade }
}

// How long the fades will take.
pub spec fn Shaper.samples_left(self) -> Int {
  fade = @fade else return 0
  fade.length - fade.done + (@waiting?.length else 0)
}

// The length of the fade that leads to the destination.
pub spec fn Shaper.last_length(self) -> Int { @waiting?.length else @fade?.length else 0 }

// Whether an earlier shaper's fade now runs the other way.
pub spec fn Shaper.has_turned(self, earlier: Shaper) -> Bool {
  @fade is some(now) and earlier.fade is some(then) and now.is_turned != then.is_turned
}

// The cap on the next fade's length, once so many samples have played.
pub spec fn Shaper.length_limit_after(self, samples: Int) -> Int {
  if samples <= @samples_left() - @last_length() { @next_fade_cap } else { longest_fade }
}

proof fn a_cap_ends(shaper: Shaper, samples: Int) {
  require samples >= 0
  decreases samples
  claim shaper.after(samples).next_fade_cap == shaper.length_limit_after(samples)

  if samples > 0 {
    a_cap_ends(shaper.after(1), samples - 1)
    waits_add_up(shaper, 1, samples - 1)
  }
}

// Whether the fade that's under way, and the one that's waiting, are each at least so long.
pub spec fn Shaper.fades_last(self, length: Int) -> Bool {
  (if @fade is some(fade) { fade.length >= length } else { true })
    and (if @waiting is some(change) { change.length >= length } else { true })
}
