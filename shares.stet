// How much of each tone is heard, now and from now on.
part of waveshaper

// What's sounding. The second tone has the share, and the first has the rest.
spec data Blend { first: Tone, second: Tone, share: F32 }

spec fn Shaper.blend(self) -> Blend {
  fade = @fade else return Blend { first: @tone, second: @tone, share: 0.0 }
  if fade.is_turned {
    Blend { first: fade.target, second: @tone, share: fade.share() }
  } else {
    Blend { first: @tone, second: fade.target, share: fade.share() }
  }
}

// Whether two blends have the same tones sounding, in the same shares.
spec fn Blend.is_heard_as(self, other: Blend) -> Bool {
  @share == other.share
    and identical(@first, other.first)
    and (@share == 0.0 or identical(@second, other.second))
}

// A tone's share of the next sample.
pub spec fn Shaper.share_of(self, tone: Tone) -> F64 {
  claim 0.0 <= result <= 1.0

  blend = @blend()
  part_of(blend.share, identical(blend.first, tone), identical(blend.second, tone))
}

spec fn part_of(share: F32, is_first: Bool, is_second: Bool) -> F64 {
  claim if 0.0 <= share <= 1.0 { 0.0 <= result <= 1.0 }

  match (is_first, is_second) {
    (true, true) => 1.0
    (true, false) => 1.0 - F64(share)
    (false, true) => F64(share)
    (false, false) => 0.0
  }
}

// These are the shares that the audio is really written from, and what's blended is what two
// shapers would give that had each always had one of the tones.
pub proof fn a_fade_plays_its_blend(shaper: Shaper, next: F32) {
  spec blend = shaper.blend()
  spec first = shaper.always_on(blend.first).signal(next)
  spec second = shaper.always_on(blend.second).signal(next)
  claim if shaper.fade is not none {
    identical(shaper.signal(next), (second - first).mul_add(blend.share, first))
  }
}

// The largest share that a tone can have until the next change. One that's still to come gets the
// whole blend. Any other had the most when the fade started.
pub spec fn Shaper.limit_of(self, tone: Tone) -> F64 {
  claim result <= 1.0

  fade = @fade else return @share_of(tone)
  if identical(fade.target, tone) or identical(@destination(), tone) { return 1.0 }

  Shaper { ..self, fade: Fade { ..fade, done: 0 } }.share_of(tone)
}

pub proof fn shares_keep_to_their_limit(shaper: Shaper, tone: Tone) {
  claim every n: Int { shaper.after(n).share_of(tone) <= shaper.limit_of(tone) } by {
    a_limit_never_rises(shaper, tone, n)
    a_share_is_within_its_limit(shaper.after(n), tone)
  }
}

pub proof fn at_most_doubled(later: F64, now: F64) {
  require 0.0 <= now <= 1.0, later <= 1.0, later <= now or now >= least_half
  claim later <= 2.0 * now + 2e-6
}

proof fn a_limit_never_rises(shaper: Shaper, tone: Tone, n: Int) {
  decreases n
  claim shaper.after(n).limit_of(tone) <= shaper.limit_of(tone)

  if n > 0 { a_limit_never_rises(shaper, tone, n - 1) }
}

proof fn a_share_is_within_its_limit(shaper: Shaper, tone: Tone) {
  claim shaper.share_of(tone) <= shaper.limit_of(tone)

  if shaper.fade is some(fade) {
    a_fade_goes_one_way(fade)
    prove shaper.share_of(tone) <= 1.0
  }
}

proof fn a_fade_goes_one_way(fade: Fade) {
  spec first = Fade { ..fade, done: 0 }.share()
  claim if fade.is_turned {
    F64(fade.share()) <= F64(first)
  } else {
    1.0 - F64(fade.share()) <= 1.0 - F64(first)
  }

  prove if fade.is_turned { fade.share() <= first } else { fade.share() >= first }
}

proof fn shares_are_alike(a: Shaper, b: Shaper, tone: Tone) {
  claim if a.blend().is_heard_as(b.blend()) { a.share_of(tone) == b.share_of(tone) }

  (x, y) = (a.blend(), b.blend())
  parts_are_alike(
    x.share,
    y.share,
    identical(x.first, tone),
    identical(x.second, tone),
    identical(y.second, tone),
  )
}

proof fn parts_are_alike(x: F32, y: F32, is_first: Bool, is_in_x: Bool, is_in_y: Bool) {
  require 0.0 <= x <= 1.0
  claim if x == y and (x == 0.0 or is_in_x == is_in_y) {
    part_of(x, is_first, is_in_x) == part_of(y, is_first, is_in_y)
  }
}

proof fn heard_alike(a: Shaper, b: Shaper, next: F32) {
  require a.blend().is_heard_as(b.blend()), a.has_past_of(b), a.is_in_proved_range(next)
  claim a.signal(next) == b.signal(next)

  (x, y, oversampler) = (a.blend(), b.blend(), a.oversampler)
  first = oversampler.signal(x.first, next)
  a_signal_is_safe(oversampler, x.first, next)
  shares_decide(first, oversampler.signal(x.second, next), x.share, y.share)
  shares_decide(first, oversampler.signal(y.second, next), y.share, y.share)
}

proof fn shares_decide(before: F32, after: F32, share: Mix, other: Mix) {
  require before.abs() <= 2.0 * loudest_proved, after.abs() <= 2.0 * loudest_proved, share == other
  claim (after - before).mul_add(share, before) == (after - before).mul_add(other, before)
  claim if share == 0.0 { (after - before).mul_add(share, before) == before }
}

// A fade has no step. Its share never moves by much more than one part in its length, and that
// includes the last move, to the target alone.
pub proof fn a_fade_is_gradual(shaper: Shaper) {
  claim if shaper.fade is some(fade) { fade.next_step().abs() <= 1.0 / F64(fade.length) + 2e-6 }

  if shaper.fade is some(fade) {
    if fade.is_turned { a_fall_is_gradual(fade) } else { a_rise_is_gradual(fade) }
  }
}

proof fn a_rise_is_gradual(fade: Fade) {
  require not fade.is_turned
  claim fade.next_step().abs() <= 1.0 / F64(fade.length) + 2e-6
}

proof fn a_fall_is_gradual(fade: Fade) {
  require fade.is_turned
  claim fade.next_step().abs() <= 1.0 / F64(fade.length) + 2e-6 by {
    cases fade.done + 1 < fade.length
  }
}

spec fn Fade.next_step(self) -> F64 {
  end: F32 = if @is_turned { 0.0 } else { 1.0 }
  F64(if @done + 1 < @length { @after(1).share() } else { end }) - F64(@share())
}
