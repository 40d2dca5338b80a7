// What's true of the model over time: how late it is, and that blocks and past fades don't matter.
part of waveshaper

// The original in the mix is late by just the latency.
pub proof fn the_original_is_late<S: Sample + Plain>(shaper: Shaper, block: [S], i: Int) {
  require shaper.latency() <= i < block.size
  claim shaper.having_played(block[..i]).dry(block[i].to_signal())
    == block[i - shaper.latency()].to_signal()
}

pub proof fn one_tone_is_simple<S: Sample + Plain>(shaper: Shaper, tone: Tone, block: [S], i: Int) {
  require 0 <= i < block.size

  spec out = shaper.always_on(tone).output_at(block, i)
  claim if shaper.latency() == 0 { identical(out, tone.output(block[i])) }
  claim if tone.mix == 0.0 { identical(out, shaper.late_sample(block, i)) }
}

proof fn fades_leave_no_trace<S: Sample + Plain>(shaper: Shaper, block: [S], i: Int) {
  require 0 <= i < block.size, shaper.after(i).fade is none
  claim identical(
    shaper.output_at(block, i),
    shaper.always_on(shaper.after(i).tone).output_at(block, i),
  )
}

pub proof fn waits_add_up(shaper: Shaper, first: Int, second: Int) {
  require first >= 0, second >= 0
  claim identical(shaper.after(first).after(second), shaper.after(first + second))
}

pub proof fn blocks_add_up<S: Sample + Plain>(shaper: Shaper, audio: [S], cut: Int, end: Int) {
  require 0 <= cut <= end <= audio.size
  claim identical(
    shaper.having_played(audio[..cut]).having_played(audio[cut..end]),
    shaper.having_played(audio[..end]),
  )

  waits_add_up(shaper, cut, end - cut)
  fades_ignore_audio(shaper.after(cut), shaper.oversampler.having_heard(audio[..cut]), end - cut)
  prove identical(
    shaper.oversampler.having_heard(audio[..cut]).having_heard(audio[cut..end]),
    shaper.oversampler.having_heard(audio[..end]),
  )
}

proof fn fades_ignore_audio(shaper: Shaper, oversampler: Oversampler, samples: Int) {
  claim identical(Shaper { ..shaper, oversampler }.after(samples), Shaper {
    ..shaper.after(samples),
    oversampler,
  })
}
