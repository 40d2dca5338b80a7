// Runs a tone's curve at a multiple of the sample rate, so that high notes don't alias.
part of waveshaper

// How many times the sample rate the drive and the curve work at.
pub type Oversampling = Int where it == 1 or it == 2 or it == 4 or it == 8

// The two filters together reach this far on each side of a sample.
const filter_latency = tap_count - 1
const memory = 2 * filter_latency

// It remembers only the samples that came in, untouched, and nothing that a tone made of them. So a
// tone that takes over sounds as if it had always been playing.
type Oversampler { factor: Oversampling = 1, recent: [F32; memory] = [0.0; memory] }

// Audio is oversampled a stretch at a time, so that it needs no heap.
const stretch_size = 4 * strip_size
type Stretch = [F32; stretch_size]

// The recent samples and then a stretch, with room for the filters to finish their last strip.
const input_size = stretch_size + 2 * strip_size
type Input = [F32; input_size]

// Plays a tone, or part of a fade away from it.
simd fn Oversampler.play<S: Sample + Plain>(edit self, tone: Tone, fade: Fade?, edit block: [S]) {
  require block.size <= stretch_size
  proved require @factor > 1
  proved require if fade is some(now) { block.size <= now.remaining() and now.can_follow(tone) }
  claim identical(self, (old self).having_heard(old block))
  claim every i in 0..block.size {
    identical(
      block[i],
      (old self).having_heard((old block)[..i])
        .output(tone, fade.map(now => now.after(i)), (old block)[i]),
    )
  }

  (input, size) = (@take_in(block), block.size)
  prove every i in 0..size {
    then = (old self).having_heard(block[..i])
    identical(then.recent[filter_latency], input[filter_latency + i])
      and identical(then.window(block[i].to_signal()), quieted(input[i..i + memory + 1]))
  }

  if is_bypassed(tone, fade) {
    for i in 0..size { block[i] = S.from_stored(input[filter_latency + i]) }
    return
  }

  var wet = tone.oversample(input, @factor, size)
  var signal = tone.mix_stretch(input, wet, size)
  if fade is some(now) {
    if not now.shares_curve { wet = now.target.oversample(input, @factor, size) }
    now.blend_stretch(now.target.mix_stretch(input, wet, size)[..size], edit signal[..size])
  }

  for i in 0..size { block[i] = S.from_signal(signal[i]) }
}

inline fn Oversampler.take_in<S: Sample + Plain>(edit self, block: [S]) -> Input {
  require block.size <= stretch_size
  claim every i in 0..memory + block.size { identical(result[i], (old self).stored_at(block, i)) }
  claim if old @factor > 1 { identical(self, (old self).having_heard(block)) }

  var input = [F32(0); input_size]
  input[..memory].copy_from(@recent)
  for i, sample in block { input[memory + i] = sample.to_stored() }
  @recent[..].copy_from(input[block.size..block.size + memory])
  input
}

// Mixes the distorted signal with the original, which is delayed to match but never filtered. Any
// ceiling comes last, so it catches the filters' overshoot.
inline fn Tone.mix_stretch(self, input: Input, wet: Stretch, size: Size) -> Stretch {
  require size <= stretch_size
  claim every i in 0..size {
    identical(result[i], @held(@mixed(input[filter_latency + i].to_signal(), wet[i])))
  }

  var mixed = [F32(0); stretch_size]
  for i in 0..size {
    mixed[i] = @mix_sample(input[filter_latency + i].to_signal(), wet[i])
  }

  @hold(edit mixed[..size])
  mixed
}

// The signal is filtered at this fraction of its size, so that no sum of floats can overflow. The
// drive makes up for it, and a power of two costs no precision.
const headroom: F32 = 64.0

// Returns so many samples of what the curve makes of the input.
//
// The points at one fraction of a sample are a signal at the original rate. Each such signal goes
// through the curve, and is then moved on by the rest of a sample. Their mean is what filtering at
// the higher rate and dropping samples would give.
simd fn Tone.oversample(self, input: Input, factor: Oversampling, size: Size) -> Stretch {
  require size <= stretch_size
  claim every i in 0..size {
    identical(result[i], @wet_sum(quieted(input[i..i + memory + 1]), factor, factor) / F32(factor))
  }

  count = size.round_up(strip_size)
  var quiet = [F32(0); input_size]
  for i in 0..memory + size { quiet[i] = input[i].to_signal() / headroom }
  prove every i in 0..size {
    identical(quiet[i..i + memory + 1], quieted(input[i..i + memory + 1]))
  }

  // The samples themselves are points too, and both filters only delay those.
  var wet = [F32(0); stretch_size]
  wet[..count].copy_from(quiet[filter_latency..filter_latency + count])
  @bend(edit wet[..count])

  var points = [F32(0); stretch_size + strip_size], moved = [F32(0); stretch_size]
  for phase in 1..factor {
    invariant every i in 0..size {
      identical(wet[i], @wet_sum(quiet[i..i + memory + 1], factor, phase))
    }

    eighths = 8 * phase / factor
    interpolate(quiet, eighths, edit points[..count + strip_size])
    @bend(edit points[..count + strip_size])
    interpolate(points, 8 - eighths, edit moved[..count])
    prove every i in 0..size {
      identical(moved[i], @wet_at(quiet[i..i + memory + 1], eighths))
    } by {
      window = quiet[i..i + memory + 1]
      prove identical(points[i..i + tap_count], @bent_points(window, eighths))
    }

    for i in 0..count { wet[i] += moved[i] }
  }

  for i in 0..count { wet[i] /= F32(factor) }
  wet
}

// Drives whole rows of points through the curve. Beside the filters, a shallower search would save
// too little to be worth its own loop.
simd fn Tone.bend(self, edit points: [F32]) {
  require points.size % lanes == 0
  claim every i in 0..points.size { identical(points[i], @bent((old points)[i])) }

  for row in 0..points.size / lanes {
    invariant every i in 0..points.size {
      identical(points[i], if i < row * lanes { @bent((old points)[i]) } else { (old points)[i] })
    }

    at = row * lanes
    var driven = [F32(0); lanes]
    for k in 0..lanes { driven[k] = points[at + k] * (headroom * @drive) }
    bent = @curve.evaluate(@curve.locate(driven, full_depth), full_depth)
    for k in 0..lanes { points[at + k] = bent[k] }
  }
}
