// Measures the level of audio, before and after a tone.
part of waveshaper

// Some audio's level as it comes in, once it's driven and held to full scale, and after the curve.
type Meter { tone: Tone, dry: Spread, driven: Spread, wet: Spread, signal: Batch, held: Batch }

// It takes only the tone's curve and drive.
inline fn Meter.new(tone: Tone) -> Meter {
  Meter {
    tone: Tone { curve: tone.curve, drive: tone.drive },
    dry: Spread {},
    driven: Spread {},
    wet: Spread {},
    signal: [0.0; batch_size],
    held: [0.0; batch_size],
  }
}

// Measures a clip whose samples each sound so many times.
simd fn Meter.add<S: Sample + Plain>(edit self, audio: [S], times: Repeats) {
  for at in 0..audio.size by batch_size {
    samples = audio[at..].first_items(batch_size)
    edit signal = @signal[..samples.size]
    for i, sample in samples { signal[i] = sample.to_signal() }
    @dry.add(signal, times)

    edit held = @held[..samples.size]
    drive = @tone.drive
    for i, x in signal { held[i] = (x * drive).clamp(-1.0, 1.0) }
    @driven.add(held, times)

    @tone.process(edit signal)
    @wet.add(signal, times)
  }
}

// Measures what a tone makes of the test note.
simd fn Tone.measure_note(self, level: Level) -> Spread {
  var spread = Spread {}
  play_note(level, (edit signal, times) => {
    @process(edit signal)
    spread.add(signal, times)
  })

  spread
}

// Measures what a tone makes of a whole clip, with each sample then passed through `limit`.
simd fn Tone.measure_clip<S: Sample + Plain>(
  self,
  audio: [S],
  oversampling: Oversampling,
  limit: fn(F32) -> F32,
) -> Spread {
  var spread = Spread {}, batch = [F32(0); batch_size]
  for at in 0..audio.size by batch_size {
    samples = audio[at..].first_items(batch_size)
    edit signal = batch[..samples.size]
    for i, sample in samples { signal[i] = sample.to_signal() }
    @process_batch(edit signal, audio, at, oversampling)
    for edit x in signal { x = limit(x) }
    spread.add(signal, times: 1)
  }

  spread
}

// Distorts the signal of a batch that's so far into a clip, as it would be with the whole clip.
inline fn Tone.process_batch<S: Sample + Plain>(
  self,
  edit signal: [F32],
  clip: [S],
  at: Size,
  oversampling: Oversampling,
) {
  require signal.size <= batch_size, at + signal.size <= clip.size

  if oversampling == 1 {
    @process(edit signal)
    return
  }

  // These are all the samples that the filters reach.
  lead_in = min(at, filter_latency)
  nearby = clip[at - lead_in..min(at + signal.size + filter_latency, clip.size)]
  var excerpt = [F32(0); batch_size + memory]
  for i, sample in nearby { excerpt[i] = sample.to_signal() }
  @process_clip(edit excerpt[..nearby.size], oversampling)
  signal.copy_from(excerpt[lead_in..lead_in + signal.size])
}
