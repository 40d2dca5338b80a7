// What's true of the model's signal, whatever the curve and the gains, and so of the real one.
part of waveshaper

// A fade is proved finite for samples up to this, which is 740 dB over full scale. Nearer to the
// largest float, it's only tested.
pub const loudest_proved: F32 = 1e37

// Whether each curve that's sounding answers this sample with zero or more, or with zero or less.
pub spec fn Shaper.goes_up(self, dry: F32) -> Bool {
  @tone.wet(dry) >= 0.0 and if @fade is some(fade) { fade.target.wet(dry) >= 0.0 }
}

pub spec fn Shaper.goes_down(self, dry: F32) -> Bool {
  @tone.wet(dry) <= 0.0 and if @fade is some(fade) { fade.target.wet(dry) <= 0.0 }
}

pub proof fn a_tone_is_safe(tone: Tone, dry: F32) {
  require dry.is_finite()
  claim tone.signal(dry).is_finite()
  claim if dry.abs() <= loudest_proved { tone.signal(dry).abs() <= 2.0 * loudest_proved }
  claim if dry >= 0.0 and tone.wet(dry) >= 0.0 { tone.signal(dry) >= 0.0 }
  claim if dry <= 0.0 and tone.wet(dry) <= 0.0 { tone.signal(dry) <= 0.0 }

  prove -1.0 <= (dry * tone.drive).clamp(-1.0, 1.0) <= 1.0
  prove tone.wet(dry).abs() <= output_limit
}

// A tone's signal is the README's formula, to within a millionth of its two parts.
pub proof fn a_tone_keeps_to_its_formula(tone: Tone, dry: F32) {
  require dry.abs() <= loudest_proved

  spec dry_part = (1.0 - F64(tone.mix)) * F64(dry)
  spec wet_part = F64(tone.mix) * F64(tone.makeup) * F64(tone.wet(dry))
  claim (F64(tone.signal(dry)) - (dry_part + wet_part)).abs()
    <= 1e-6 * (F64(dry).abs() + wet_part.abs()) + 1e-30

  prove -1.0 <= (dry * tone.drive).clamp(-1.0, 1.0) <= 1.0
  mixing_is_accurate(dry, tone.wet(dry), tone.mix, tone.makeup)
}

proof fn mixing_is_accurate(dry: F32, wet: F32, mix: Mix, makeup: Gain) {
  require dry.abs() <= loudest_proved, wet.abs() <= output_limit

  spec wet_part = F64(mix) * F64(makeup) * F64(wet)
  claim (
    F64(wet.mul_add(mix * makeup, dry * (1.0 - mix))) - ((1.0 - F64(mix)) * F64(dry) + wet_part)
  ).abs() <= 1e-6 * (F64(dry).abs() + wet_part.abs()) + 1e-30 by {
    cases dry >= 0.0
    cases wet >= 0.0
  }
}

pub proof fn a_shaper_is_safe(shaper: Shaper, dry: F32) {
  require dry.abs() <= loudest_proved
  claim shaper.signal(dry).is_finite()
  claim if dry >= 0.0 and shaper.goes_up(dry) { shaper.signal(dry) >= 0.0 }
  claim if dry <= 0.0 and shaper.goes_down(dry) { shaper.signal(dry) <= 0.0 }

  a_tone_is_safe(shaper.tone, dry)
  if shaper.fade is some(fade) {
    a_tone_is_safe(fade.target, dry)
    a_blend_is_safe(shaper.tone.signal(dry), fade.target.signal(dry), fade.share())
    a_blend_is_safe(fade.target.signal(dry), shaper.tone.signal(dry), fade.share())
  }
}

proof fn a_blend_is_safe(before: F32, after: F32, share: Mix) {
  require before.abs() <= 2.0 * loudest_proved, after.abs() <= 2.0 * loudest_proved

  spec blend = (after - before).mul_add(share, before)
  claim blend.is_finite()
  claim if before >= 0.0 and after >= 0.0 { blend >= 0.0 } by { prove after - before >= -before }

  claim if before <= 0.0 and after <= 0.0 { blend <= 0.0 } by { prove after - before <= -before }
}

// A fade has no step. Its share never moves by much more than one part in its length, and that
// includes the last move, to the target alone.
pub proof fn a_fade_is_gradual(shaper: Shaper) {
  claim if shaper.fade is some(fade) { fade.next_step().abs() <= 1.0 / F64(fade.length) + 2e-6 }

  if shaper.fade is some(fade) {
    if fade.is_turned { a_fall_is_gradual(fade) } else { a_rise_is_gradual(fade) }
  }
}

proof fn a_rise_is_gradual(fade: Fade) {
  require not fade.is_turned
  claim fade.next_step().abs() <= 1.0 / F64(fade.length) + 2e-6
}

proof fn a_fall_is_gradual(fade: Fade) {
  require fade.is_turned
  claim fade.next_step().abs() <= 1.0 / F64(fade.length) + 2e-6 by {
    cases fade.done + 1 < fade.length
  }
}

spec fn Fade.next_step(self) -> F64 {
  end: F32 = if @is_turned { 0.0 } else { 1.0 }
  F64(if @done + 1 < @length { @after(1).share() } else { end }) - F64(@share())
}

// What's sounding. The second tone has the share, and the first has the rest.
spec data Blend { first: Tone, second: Tone, share: F32 }

spec fn Shaper.blend(self) -> Blend {
  fade = @fade else return Blend { first: @tone, second: @tone, share: 0.0 }
  if fade.is_turned {
    Blend { first: fade.target, second: @tone, share: fade.share() }
  } else {
    Blend { first: @tone, second: fade.target, share: fade.share() }
  }
}

// Whether two blends have the same tones sounding, in the same shares.
spec fn Blend.is_heard_as(self, other: Blend) -> Bool {
  @share == other.share
    and identical(@first, other.first)
    and (@share == 0.0 or identical(@second, other.second))
}

proof fn heard_alike(a: Shaper, b: Shaper, dry: F32) {
  require a.blend().is_heard_as(b.blend()), dry.abs() <= loudest_proved
  claim a.signal(dry) == b.signal(dry)

  (x, y) = (a.blend(), b.blend())
  a_tone_is_safe(x.first, dry)
  a_tone_is_safe(x.second, dry)
  a_tone_is_safe(y.second, dry)
  shares_decide(x.first.signal(dry), x.second.signal(dry), x.share, y.share)
  shares_decide(x.first.signal(dry), y.second.signal(dry), y.share, y.share)
}

proof fn shares_decide(before: F32, after: F32, share: Mix, other: Mix) {
  require before.abs() <= 2.0 * loudest_proved, after.abs() <= 2.0 * loudest_proved, share == other
  claim (after - before).mul_add(share, before) == (after - before).mul_add(other, before)
  claim if share == 0.0 { (after - before).mul_add(share, before) == before }
}
