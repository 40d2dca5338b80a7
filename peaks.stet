// What a ceiling does to the model's signal, and so to the real one.
part of waveshaper

// Whether a tone has a ceiling that's no higher than a level. One that's mixed to zero has none.
pub spec fn Tone.is_held_to(self, level: Ceiling) -> Bool {
  @mix != 0.0 and @ceiling is some(ceiling) and ceiling <= level
}

// Whether every tone that is sounding, or is due to, is held to a level.
pub spec fn Shaper.is_held_to(self, level: Ceiling) -> Bool {
  @tone.is_held_to(level)
    and (if @fade is some(fade) { fade.target.is_held_to(level) } else { true })
    and (if @waiting is some(change) { change.target.is_held_to(level) } else { true })
}

// The prover can't see that subnormal floats are subtracted exactly, so a fade is allowed 1e-30
// more. That's added in F32, where it's too small to change any level from 1e-22 up.
pub spec fn is_all_but_within(signal: F32, level: Ceiling) -> Bool {
  F32(-1e-30).mul_add(1.0, -level) <= signal <= F32(1e-30).mul_add(1.0, level)
}

// However long a shaper then plays, and whatever it's given, its signal stays within that level.
pub proof fn a_ceiling_holds<S: Sample + Plain>(
  shaper: Shaper,
  level: Ceiling,
  block: [S],
  i: Int,
) {
  require shaper.is_held_to(level), 0 <= i < block.size

  spec now = shaper.having_played(block[..i])
  spec signal = now.signal(block[i].to_signal())
  claim now.is_held_to(level) and is_all_but_within(signal, level)
  claim if not now.is_changing() { -level <= signal <= level }

  a_shaper_stays_held(shaper, level, i)
  a_signal_is_held(now, level, block[i].to_signal())
}

pub proof fn a_shaper_stays_held(shaper: Shaper, level: Ceiling, samples: Int) {
  require shaper.is_held_to(level)
  decreases samples
  claim shaper.after(samples).is_held_to(level)

  if samples > 0 { a_shaper_stays_held(shaper, level, samples - 1) }
}

proof fn a_signal_is_held(shaper: Shaper, level: Ceiling, next: F32) {
  require shaper.is_held_to(level), next.is_finite()
  claim is_all_but_within(shaper.signal(next), level)
  claim if not shaper.is_changing() { -level <= shaper.signal(next) <= level }

  before = shaper.oversampler.signal(shaper.tone, next)
  a_tone_is_held(shaper.oversampler, shaper.tone, level, next)
  if shaper.fade is some(fade) {
    after = shaper.oversampler.signal(fade.target, next)
    a_tone_is_held(shaper.oversampler, fade.target, level, next)
    a_blend_is_held(before, after, fade.share(), level)
  }
}

proof fn a_tone_is_held(oversampler: Oversampler, tone: Tone, level: Ceiling, next: F32) {
  require tone.is_held_to(level), next.is_finite()

  spec signal = oversampler.signal(tone, next)
  claim -level <= signal <= level and is_all_but_within(signal, level)

  a_signal_is_safe(oversampler, tone, next)
  the_allowance_only_widens(level)
}

proof fn the_allowance_only_widens(level: Ceiling) {
  claim is_all_but_within(level, level) and is_all_but_within(-level, level)
}

proof fn a_blend_is_held(before: F32, after: F32, share: Mix, level: Ceiling) {
  require -level <= before <= level, -level <= after <= level, share <= last_share

  spec blend = (after - before).mul_add(share, before)
  claim is_all_but_within(blend, level)

  // The difference may round up, but by less than last_share takes off it.
  prove -1.0 <= before <= 1.0 and -1.0 <= after <= 1.0
  prove if after - before >= 1e-30 { blend <= level }
  prove if after - before <= -1e-30 { blend >= -level }
  prove if after - before <= 1e-30 { blend <= F32(1e-30).mul_add(1.0, level) }
  prove if after - before >= -1e-30 { blend >= F32(-1e-30).mul_add(1.0, -level) }
}
