// What's true of the model's signal, whatever the curve and the gains, and so of the real one.
part of waveshaper

// A fade is proved finite for samples up to this, which is 740 dB over full scale. Nearer to the
// largest float, it's only tested.
pub const loudest_proved: F32 = 1e37

// Whether each curve that's sounding gives zero or more, or zero or less, after any filters.
pub spec fn Shaper.goes_up(self, next: F32) -> Bool {
  @oversampler.wet(@tone, next) >= 0.0
    and if @fade is some(fade) { @oversampler.wet(fade.target, next) >= 0.0 }
}

pub spec fn Shaper.goes_down(self, next: F32) -> Bool {
  @oversampler.wet(@tone, next) <= 0.0
    and if @fade is some(fade) { @oversampler.wet(fade.target, next) <= 0.0 }
}

// Only the original that's mixed in is limited. The filters may be given any float.
pub spec fn Shaper.is_in_proved_range(self, next: F32) -> Bool {
  next.is_finite() and @dry(next).abs() <= loudest_proved
}

proof fn a_bent_point_is_bounded(tone: Tone, point: F32) {
  require point.is_finite()
  claim tone.bent(point).abs() <= output_limit

  prove -1.0 <= (point * (headroom * tone.drive)).clamp(-1.0, 1.0) <= 1.0
}

proof fn a_phase_is_bounded(tone: Tone, window: [F32], eighths: Eighths) {
  require window.size == memory + 1, window.all(x => x.abs() <= loudest_filtered)
  claim tone.wet_at(window, eighths).abs() <= 6e10

  points = tone.bent_points(window, eighths)
  prove every i in 0..tap_count { points[i].abs() <= output_limit } by {
    a_point_is_bounded(window[i..i + tap_count], eighths, loudest_filtered)
    a_bent_point_is_bounded(tone, point_among(window[i..i + tap_count], eighths))
  }

  a_point_is_bounded(points, 8 - eighths, output_limit)
}

proof fn phases_are_bounded(tone: Tone, window: [F32], factor: Oversampling, phases: Int) {
  require window.size == memory + 1,
    window.all(x => x.abs() <= loudest_filtered),
    1 <= phases <= factor
  decreases phases
  claim F64(tone.wet_sum(window, factor, phases)).abs() <= F64(phases) * 1e11

  if phases == 1 {
    a_bent_point_is_bounded(tone, window[filter_latency])
  } else {
    phases_are_bounded(tone, window, factor, phases - 1)
    a_phase_is_bounded(tone, window, 8 * (phases - 1) / factor)
  }
}

// No float, however large, makes the filters give a NaN or an infinity.
proof fn the_filters_are_safe(oversampler: Oversampler, tone: Tone, next: F32) {
  require next.is_finite()
  claim oversampler.wet(tone, next).abs() <= 1e12

  if oversampler.factor == 1 {
    prove -1.0 <= (next * tone.drive).clamp(-1.0, 1.0) <= 1.0
  } else {
    phases_are_bounded(tone, oversampler.window(next), oversampler.factor, oversampler.factor)
  }
}

proof fn a_signal_is_safe(oversampler: Oversampler, tone: Tone, next: F32) {
  require next.is_finite()
  claim is_safe_mix(
    oversampler.signal(tone, next),
    oversampler.dry(next),
    oversampler.wet(tone, next),
  )

  the_filters_are_safe(oversampler, tone, next)
  mixing_is_safe(tone, oversampler.dry(next), oversampler.wet(tone, next))
}

proof fn mixing_is_safe(tone: Tone, dry: F32, wet: F32) {
  require dry.is_finite(), wet.abs() <= 1e12
  claim is_safe_mix(tone.mixed(dry, wet), dry, wet)
  claim is_safe_mix(tone.held(tone.mixed(dry, wet)), dry, wet)
}

spec fn is_safe_mix(signal: F32, dry: F32, wet: F32) -> Bool {
  signal.is_finite()
    and (if dry.abs() <= loudest_proved { signal.abs() <= 2.0 * loudest_proved })
    and (if dry >= 0.0 and wet >= 0.0 { signal >= 0.0 })
    and (if dry <= 0.0 and wet <= 0.0 { signal <= 0.0 })
}

pub proof fn a_tone_is_safe(tone: Tone, dry: F32) {
  require dry.is_finite()
  claim tone.signal(dry).is_finite()
  claim if dry.abs() <= loudest_proved { tone.signal(dry).abs() <= 2.0 * loudest_proved }
  claim if dry >= 0.0 and tone.wet(dry) >= 0.0 { tone.signal(dry) >= 0.0 }
  claim if dry <= 0.0 and tone.wet(dry) <= 0.0 { tone.signal(dry) <= 0.0 }

  prove -1.0 <= (dry * tone.drive).clamp(-1.0, 1.0) <= 1.0
  prove tone.wet(dry).abs() <= output_limit
}

// Before any ceiling, a tone's signal is the README's formula, to within a millionth of its two
// parts.
pub proof fn a_tone_keeps_to_its_formula(tone: Tone, dry: F32) {
  require dry.abs() <= loudest_proved

  spec dry_part = (1.0 - F64(tone.mix)) * F64(dry)
  spec wet_part = F64(tone.mix) * F64(tone.makeup) * F64(tone.wet(dry))
  claim (F64(Tone { ..tone, ceiling: none }.signal(dry)) - (dry_part + wet_part)).abs()
    <= 1e-6 * (F64(dry).abs() + wet_part.abs()) + 1e-30

  prove -1.0 <= (dry * tone.drive).clamp(-1.0, 1.0) <= 1.0
  mixing_is_accurate(dry, tone.wet(dry), tone.mix, tone.makeup)
}

proof fn mixing_is_accurate(dry: F32, wet: F32, mix: Mix, makeup: Gain) {
  require dry.abs() <= loudest_proved, wet.abs() <= output_limit

  spec wet_part = F64(mix) * F64(makeup) * F64(wet)
  claim (
    F64(wet.mul_add(mix * makeup, dry * (1.0 - mix))) - ((1.0 - F64(mix)) * F64(dry) + wet_part)
  ).abs() <= 1e-6 * (F64(dry).abs() + wet_part.abs()) + 1e-30 by {
    cases dry >= 0.0
    cases wet >= 0.0
  }
}

pub proof fn a_shaper_is_safe(shaper: Shaper, next: F32) {
  require shaper.is_in_proved_range(next) or (next.is_finite() and not shaper.is_changing())
  claim shaper.signal(next).is_finite()
  claim if shaper.dry(next) >= 0.0 and shaper.goes_up(next) { shaper.signal(next) >= 0.0 }
  claim if shaper.dry(next) <= 0.0 and shaper.goes_down(next) { shaper.signal(next) <= 0.0 }

  a_signal_is_safe(shaper.oversampler, shaper.tone, next)
  if shaper.fade is some(fade) {
    before = shaper.oversampler.signal(shaper.tone, next)
    after = shaper.oversampler.signal(fade.target, next)

    // Both tones' signals are safe, and so is any blend of them.
    a_signal_is_safe(shaper.oversampler, fade.target, next)
    a_blend_is_safe(before, after, fade.share())
    a_blend_is_safe(after, before, fade.share())
  }
}

proof fn a_blend_is_safe(before: F32, after: F32, share: Mix) {
  require before.abs() <= 2.0 * loudest_proved, after.abs() <= 2.0 * loudest_proved

  spec blend = (after - before).mul_add(share, before)
  claim blend.is_finite()
  claim if before >= 0.0 and after >= 0.0 { blend >= 0.0 } by { prove after - before >= -before }

  claim if before <= 0.0 and after <= 0.0 { blend <= 0.0 } by { prove after - before <= -before }
}
