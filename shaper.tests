import ./plain { plain_signal }
import ./playing { Cue, bits, play_steady }
import ./presets { fitted }
import ./sketches { every_i16, hard_clip, noise, rectifier, soft_clip, straight, through, zigzag }

// A tone whose output is the same for every input, so that a fade's shape can be read off.
fn constant(level: F32) -> Tone {
  Tone { curve: Curve.fit(through([(-1.0, level), (1.0, level)])) }
}

test "a fade is a straight line of the length that was asked for" {
  var shaper = Shaper(constant(0.0))
  shaper.change_to(constant(1.0), over: 4)
  expect play_steady(edit shaper, 0.0, 3) == [0.0, 0.25, 0.5] and shaper.is_changing()
  expect play_steady(edit shaper, 0.0, 1) == [0.75] and not shaper.is_changing()
  expect play_steady(edit shaper, 0.0, 2) == [1.0, 1.0]
}

test "a change hurries the fade that's under way, and only the latest follows it" {
  var shaper = Shaper(constant(0.0))
  shaper.change_to(constant(1.0), over: 8)
  expect play_steady(edit shaper, 0.0, 4) == [0.0, 0.125, 0.25, 0.375]
  shaper.change_to(constant(0.5), over: 100)
  shaper.change_to(constant(-1.0), over: 2)
  expect play_steady(edit shaper, 0.0, 6) == [0.5, 0.75, 1.0, 0.0, -1.0, -1.0]
}

test "a change replaces one that hasn't been heard yet" {
  var shaper = Shaper(constant(0.0))
  shaper.change_to(constant(-1.0))
  shaper.change_to(constant(1.0), over: 2)
  expect play_steady(edit shaper, 0.0, 3) == [0.0, 0.5, 1.0]
}

test "a change over zero samples drops every other" {
  var shaper = Shaper(constant(0.0))
  for level in [F32(1), F32(-1)] {
    shaper.change_to(constant(level))
    _ = play_steady(edit shaper, 0.0, 10)
  }

  shaper.change_to(constant(0.5), over: 0)
  expect not shaper.is_changing() and play_steady(edit shaper, 0.0, 2) == [0.5, 0.5]
}

test "the longest fade ends on its target" {
  fade = Fade { target: constant(1.0), first_share: 0.0, length: 1 << 30, done: (1 << 30) - 19 }
  var shaper = Shaper { tone: constant(0.0), fade, waiting: none }
  expect play_steady(edit shaper, 0.0, 40).all(sample => 0.999999 < sample <= 1.0)
  expect not shaper.is_changing()
}

test "the longest fade turns back until the very sample where it's halfway" {
  for (done, ends_on) in [((1 << 29) - 1, F32(0)), (1 << 29, F32(1))] {
    fade = Fade { target: constant(1.0), first_share: 0.0, length: 1 << 30, done }
    var shaper = Shaper { tone: constant(0.0), fade, waiting: none }
    shaper.change_to(constant(-1.0), over: 1)
    expect play_steady(edit shaper, 0.0, 3) == [0.5, ends_on, -1.0]
  }
}

test "audio is untouched after a fade to a mix of zero, even as the curve changes" {
  var shaper = Shaper(Tone { curve: Curve.fit(hard_clip()) })
  shaper.change_to(Tone { curve: Curve.fit(hard_clip()), mix: 0.0 }, over: 10)
  _ = play_steady(edit shaper, 0.0, 10)
  shaper.change_to(Tone { curve: Curve.fit(rectifier()), mix: 0.0 }, over: 100_000)

  audio: List<F32> = [-0.0, 1e-40, F32.nan(), F32.infinity(), 7.0]
  var floats = copy audio, integers = every_i16()
  shaper.process(edit floats)
  shaper.process(edit integers)
  expect bits(floats) == bits(audio) and integers == every_i16()
}

test "the loudest samples stay finite, and keep their sign, through a fade" {
  var shaper = Shaper(Tone { curve: Curve.fit(straight()), mix: 0.0 })
  shaper.change_to(Tone { curve: Curve.fit(straight()), drive: 1e6, makeup: 1e6 }, over: 37)
  var other = copy shaper

  var floats = List.filled_by(50, i => if i % 2 == 0 { F32.max_value() } else { F32.min_value() })
  shaper.process(edit floats)
  for i, sample in floats { expect sample.is_finite() and (sample > 0.0) == (i % 2 == 0) }

  rails = List.filled_by(50, i => if i % 2 == 0 { i16(32_767) } else { i16(-32_768) })
  var integers = copy rails
  other.process(edit integers)
  expect integers == rails
}

// The share rounds up to 1 before the fade ends, and the two tones' difference may round up too.
test "the largest float stays finite at the end of a long fade" {
  curve = Curve.fit(straight())
  length = 1 << 26
  fade = Fade { target: Tone { curve, mix: 0.0 }, first_share: 0.0, length, done: length - 5 }
  var shaper = Shaper { tone: Tone { curve, mix: F32(each(1..20)) / 20.0 }, fade, waiting: none }
  var block = [F32.max_value(); 8]
  shaper.process(edit block)
  expect block.all(sample => sample.is_finite())
}

// A share that rounded to more than 1 would take away more of the loud tone than there is.
test "the end of a long, hurried fade from a huge gain keeps its sign" {
  length = 17_176_113
  fade = Fade { target: constant(0.01), first_share: 0.349, length, done: length - 40 }
  var shaper = Shaper { tone: Tone { ..constant(1.0), makeup: 1e6 }, fade, waiting: none }
  expect play_steady(edit shaper, 0.0, 50).all(sample => sample >= 0.01)
}

test "no fade overshoots, however long, hurried, turned or loud" (
  first_share: Mix,
  is_turned: Bool,
  extra_length: u32,
  makeups: [Gain; 2],
  mixes: [Mix; 2],
  ceilings: [Ceiling?; 2],
  sample: F32,
) {
  from = Tone { ..tones[0], makeup: makeups[0], mix: mixes[0], ceiling: ceilings[0] }
  target = Tone { ..tones[2], makeup: makeups[1], mix: mixes[1], ceiling: ceilings[1] }
  if from.mix == 0.0 and target.mix == 0.0 { return }

  length = 16 + Int(extra_length >> 3)
  fade = Fade { target, first_share, is_turned, length, done: length - 16 }
  var shaper = Shaper { tone: from, fade, waiting: none }, block = [sample; 16]
  shaper.process(edit block)
  (before, after) = (plain_signal(from, sample), plain_signal(target, sample))
  expect block.all(y => min(before, after) <= y <= max(before, after))
}

type ToneIndex = Int where 0 <= it < tones.size
type Cues = List<Cue<ToneIndex, u8>> where it.size <= 8

const tones: List<Tone> = some_tones()

fn some_tones() -> List<Tone> {
  [
    Tone { curve: fitted(soft_clip()), drive: 1.3, makeup: 0.7 },
    Tone { curve: fitted(zigzag(16)), drive: 0.6, mix: 0.8 },
    Tone { curve: fitted(rectifier()), mix: 0.3 },
    Tone { curve: fitted(hard_clip()), mix: 0.0 },
    Tone { curve: fitted(soft_clip()), makeup: 2.0, ceiling: 0.6 },
  ]
}

// Plays the cues, and cuts each one's samples into blocks of the given sizes, and then the rest.
fn perform<S: Sample + Plain>(
  cues: [Cue<ToneIndex, u8>],
  audio: [S],
  block_sizes: [u8],
  factor: Oversampling = 1,
) -> List<S> {
  var shaper = Shaper(tones[0], factor), out = copy audio, at = 0
  for cue in cues {
    shaper.change_to(tones[cue.tone], over: cue.over)
    end = at + cue.samples
    for size in block_sizes {
      cut = min(at + size, end)
      shaper.process(edit out[at..cut])
      at = cut
    }

    shaper.process(edit out[at..end])
    at = end
  }

  shaper.process(edit out[at..])
  out
}

// Long enough for the cues, and for two more fades after them.
fn length_of(cues: [Cue<ToneIndex, u8>]) -> Size { cues.sum(cue => Int(cue.samples)) + 520 }

test "block sizes never change a sample" (cues: Cues, block_sizes: List<u8>) {
  audio = noise(length_of(cues))
  whole = bits(perform(cues, audio, []))
  expect bits(perform(cues, audio, block_sizes)) == whole
  expect bits(perform(cues, audio, [u8(1); 255])) == whole

  integers = audio.map(x => i16.from_signal(x))
  expect perform(cues, integers, block_sizes) == perform(cues, integers, [])
}

test "block sizes never change a sample at any factor" (
  cues: [Cue<ToneIndex, u8>; 3],
  block_sizes: [u8; 4],
  factor: Oversampling,
) {
  audio = noise(length_of(cues))
  expect bits(perform(cues, audio, block_sizes, factor)) == bits(perform(cues, audio, [], factor))

  integers = audio.map(x => i16.from_signal(x))
  expect perform(cues, integers, block_sizes, factor) == perform(cues, integers, [], factor)
}

test "no run of changes makes a jump, and the last one wins" (cues: Cues) {
  smooth = cues.map(cue => Cue { ..cue, over: max(cue.over, 32) })
  out = perform(smooth, List.filled(length_of(cues), F32(-0.4)), [])

  // The tones all give between -1 and 1 here, and no fade is shorter than 32 samples.
  for i in 1..out.size { expect out[i].is_near(out[i - 1], 2.0 / 32.0) }

  var ends = [F32(-0.4), F32(-0.4)]
  tones[0].process(edit ends[..1])
  tones[cues.last()?.tone else 0].process(edit ends[1..])
  expect [out[0], out[out.size - 1]] == ends
}

test "a fade blends what the two tones would each give" (from: ToneIndex, to: ToneIndex, over: u8) {
  var before = noise(300), after = noise(300), faded = noise(300)
  tones[from].process(edit before)
  tones[to].process(edit after)

  var shaper = Shaper(tones[from])
  shaper.change_to(tones[to], over)
  shaper.process(edit faded)
  for i in 0..over {
    share = F32(i) / F32(over)
    expect faded[i].is_near((1.0 - share) * before[i] + share * after[i], 1e-6)
  }

  expect faded[over..] == after[over..]
}

// Fades over 50 samples, and compares each with the plain version's.
fn expect_plain_fade(from: Tone, to: Tone) {
  audio = noise(50)
  var faded = copy audio, shaper = Shaper(from)
  shaper.change_to(to, over: 50)
  shaper.process(edit faded)
  for i, x in audio {
    (before, after) = (plain_signal(from, x), plain_signal(to, x))
    expect faded[i].bits() == (after - before).mul_add(F32(i) * (F32(1) / 50.0), before).bits()
  }
}

test "a fade between curves of any two sizes gives the plain version's bits" {
  expect_plain_fade(
    Tone { curve: fitted(zigzag(each(3, 7, 16))), drive: 0.6, mix: 0.8 },
    Tone { curve: fitted(zigzag(each(4, 5, 9))), makeup: 0.5, mix: 0.3 },
  )
}

test "one pass through the curve serves a fade just when the curve and the drive stay the same" {
  tone = Tone { curve: fitted(zigzag(16)), drive: 0.6 }
  shares_curve = [
    Tone { curve: fitted(zigzag(16)), drive: 0.6, makeup: 2.0, mix: 0.5 },
    Tone { ..tone, drive: 0.7 },
    Tone { ..tone, curve: fitted(zigzag(15)) },
  ].map(target => Fade(tone, Change { target, length: 1 }).shares_curve)
  expect shares_curve == [true, false, false]
}

test "a fade of any one knob gives the plain version's bits" {
  tone = Tone { curve: fitted(zigzag(each(3, 7, 16))), drive: 0.6, mix: 0.8 }
  expect_plain_fade(tone, Tone { ..tone, mix: each(0.0, 0.3) })
  expect_plain_fade(tone, Tone { ..tone, makeup: 2.0 })
  expect_plain_fade(tone, Tone { ..tone, drive: 2.0 })
  expect_plain_fade(tone, Tone { ..tone, curve: fitted(soft_clip()) })
}

test "a fade holds each tone to its own ceiling, and gives the plain version's bits" {
  tone = Tone { curve: fitted(zigzag(each(3, 16))), ceiling: each(none, Ceiling.of(0.7)) }
  ceiling = each(none, Ceiling.of(0.3))
  expect_plain_fade(tone, Tone { ..tone, drive: each(1.0, 2.0), mix: each(0.0, 0.8), ceiling })
}
