// Oversampled effects, as a user of the package hears them.
import math { tau }
import ./plain { loudness }
import ./playing { as_clip, bits, play, play_in_blocks, played, played_on_time }
import ./presets { fitted, line, mild_fuzz }
import ./samples { Sample }
import ./sketches { every_i16, noise, sine, through, wavefolder }
import ./waveshaper { Oversampling, Shaper, Tone }

const bypassed = Tone { ..mild_fuzz, mix: 0.0 }
const lopsided = Tone { curve: fitted(through([(-1.0, -0.5), (1.0, 0.9)]), 0.0001) }
const folder = Tone { curve: fitted(wavefolder(), 0.0001), drive: 2.0 }

const latency = 55

fn silence(size: Size) -> List<F32> { List.filled(size, F32(0)) }

test "there are four factors, and the latency depends on nothing else" {
  factors = List.filled_by(20, i => i - 2).filter_map(n => Oversampling.of(n))
  tone = each(mild_fuzz, bypassed)
  expect factors == [1, 2, 4, 8] and Shaper(tone).latency() == 0
  expect factors.map(factor => Shaper(tone, factor).latency()) == [0, latency, latency, latency]
}

// The peak of the part of some audio that has so many cycles.
fn peak_at(audio: [F32], cycles: Int) -> F64 {
  var across = 0.0, up = 0.0
  for i, sample in audio {
    angle = tau * F64(cycles * i) / F64(audio.size)
    across += F64(sample) * angle.cos()
    up += F64(sample) * angle.sin()
  }

  2.0 * across.hypot(up) / F64(audio.size)
}

// How many decibels a high note's aliases are below its harmonics.
fn alias_margin(tone: Tone, factor: Oversampling) -> F64 {
  out = played(tone, sine(4900, 960), factor)
  var harmonics = 0.0, aliases = 0.0
  for hundreds in 1..=216 {
    power = peak_at(out[480..], hundreds).powi(2)
    if hundreds % 49 == 0 { harmonics += power } else { aliases += power }
  }

  10.0 * (harmonics / aliases).log10()
}

test "each factor takes more off a fuzz's aliases, and leaves its harmonics" {
  expect alias_margin(mild_fuzz, 1).is_near(16.4, 0.05)
  for (factor, least) in [(1, 16.0), (2, 33.0), (4, 42.0), (8, 53.0)] {
    expect alias_margin(mild_fuzz, factor) >= least
    out = played(mild_fuzz, sine(4900, 960), factor)
    expect (peak_at(out[480..], 49) / 1.142).is_near(1.0, 0.01)
    expect (peak_at(out[480..], 3 * 49) / 0.369).is_near(1.0, 0.01)
  }
}

test "a straight line only delays a note, at any pitch and mix" {
  note = sine(each(100, 10_000, 21_000), 700)
  out = played(Tone { ..line, mix: each(1.0, 0.5) }, note, each(2, 4, 8))
  for i in 200..out.size { expect out[i].is_near(note[i - latency], 0.0001) }
}

test "a click rings evenly about the latency, and no longer than twice that" {
  out = played(each(mild_fuzz, folder), [F32(0.1)] + silence(200), each(2, 4, 8))
  for i in 1..=latency { expect out[latency - i].is_near(out[latency + i], 1e-6) }
  expect out[latency] > 0.1 and out[2 * latency + 1..].all(sample => sample == 0.0)
}

const awkward: List<F32> = [0.25, F32.nan(), -0.0, 1e-40, 3e38]

test "mixed to zero, every sample comes back bit for bit, and late" {
  factor = each(2, 4, 8)
  expect bits(played(bypassed, awkward + silence(latency), factor))
    == bits(silence(latency) + awkward)

  rest = List.filled(latency, i16(0))
  expect played(bypassed, every_i16() + rest, factor, block_size: 1000) == rest + every_i16()
}

test "awkward floats come out of a fuzz finite, and leave exact silence" {
  out = played(mild_fuzz, awkward + silence(300), each(2, 4, 8))
  expect out.all(sample => sample.is_finite())
  expect out[5 + 2 * latency..].all(sample => sample == 0.0)
}

test "a new effect has always been playing silence" {
  expect played(lopsided, silence(300), each(2, 4, 8)).all(sample => sample.is_near(0.2, 1e-6))
}

test "samples that are on their way come out in the format of the next block" {
  var shaper = Shaper(bypassed, each(2, 4, 8))
  _ = play(edit shaper, awkward + [-F32.infinity()])
  expect play(edit shaper, [i16(16_384); latency])[latency - 6..] == [8192, 0, 0, 0, 32_767, 0]
  expect play(edit shaper, silence(latency)).all(sample => sample == 0.5)
}

test "a fade turns back as it does without oversampling" {
  var shaper = Shaper(bypassed, each(2, 4, 8))
  note = List.filled(2048, F32(0.1))
  _ = play(edit shaper, note[..500])
  shaper.change_to(mild_fuzz, over: 1024)
  _ = play(edit shaper, note[..768])
  shaper.change_to(bypassed, over: 2048)
  out = play_in_blocks(edit shaper, note, 1000)
  expect out[0].is_near(0.7, 1e-5) and out[1024].is_near(0.4, 1e-5)
  expect not shaper.is_changing() and play_in_blocks(edit shaper, note, 1000) == note
}

test "a fade from clean begins at once, and blends two effects that were always playing" {
  (factor, note) = (each(2, 4, 8), sine(4900, 1200))
  (before, after) = (played(bypassed, note, factor), played(folder, note, factor))
  outs = [1, 37, 1000].map(block_size => {
    var shaper = Shaper(bypassed, factor)
    lead_in = play_in_blocks(edit shaper, note[..1000], block_size)
    shaper.change_to(folder, over: 64)
    lead_in + play_in_blocks(edit shaper, note[1000..], block_size)
  })

  expect outs[0][1016].is_near(0.75 * before[1016] + 0.25 * after[1016], 1e-5)
  expect bits(outs[0][1064..]) == bits(after[1064..])
  expect outs.all(out => bits(out) == bits(outs[0]))
}

test "after a change over zero samples, it's as if the effect had always had the new tone" {
  (factor, target, audio) = (each(2, 4, 8), each(bypassed, lopsided, folder), noise(300))
  var shaper = Shaper(each(bypassed, mild_fuzz), factor)
  _ = play(edit shaper, audio[..150])
  shaper.change_to(target, over: 0)
  expect bits(play(edit shaper, audio[150..])) == bits(played(target, audio, factor)[150..])
}

test "a clip of any size is what a new effect gives, without the delay" {
  (tone, factor) = (each(folder, Tone { ..lopsided, mix: 0.5 }), each(1, 2, 4, 8))
  floats = (awkward + noise(600))[..each(0, 1, 54, 55, 56, 110, 111, 256, 257, 605)]
  expect bits(as_clip(tone, floats, factor)) == bits(played_on_time(tone, floats, factor))

  integers = floats.map(x => i16.from_signal(x.to_signal()))
  expect as_clip(tone, integers, factor) == played_on_time(tone, integers, factor)
}

test "mixed to zero, a clip is untouched" {
  expect bits(as_clip(bypassed, awkward, each(1, 2, 4, 8))) == bits(awkward)
}

test "the shortest clips have silence all around them" {
  factor = each(2, 4, 8)
  expect as_clip(lopsided, silence(1), factor)[0].is_near(0.2, 1e-6)
  expect as_clip(lopsided, silence(0), factor).is_empty()
}

test "floats keep the filters' overshoot, and 16-bit samples stop at their limits" {
  (tone, factor) = (Tone { ..mild_fuzz, makeup: 1.1 }, each(2, 4, 8))
  square = List.filled_by(1000, i => if i % 200 < 100 { i16(32_767) } else { i16(-32_768) })
  floats = as_clip(tone, square.map(sample => F32(sample) / 32_768.0), factor)
  expect floats.any(sample => sample.abs() > 1.1)
  for i, sample in as_clip(tone, square, factor) {
    expect Int(sample).sign() == Int(square[i]).sign()
    expect F32(sample) == (floats[i] * 32_768.0).round_half_even().clamp(-32_768.0, 32_767.0)
  }
}

test "the suggested gain matches a high note's loudness at its own factor" {
  (factor, clip) = (each(1, 2, 4, 8), sine(9100, 48_000))
  (for_fuzz, for_folder) =
    (mild_fuzz.suggest_makeup_for(clip, factor), folder.suggest_makeup_for(clip, factor))
  if factor == 1 {
    expect (for_fuzz / 0.406).is_near(1.0, 0.015) and (for_folder / 0.736).is_near(1.0, 0.015)
  } else {
    expect (for_fuzz / 0.437).is_near(1.0, 0.015) and for_folder > 4.0
  }

  for tone in [Tone { ..mild_fuzz, makeup: for_fuzz }, Tone { ..folder, makeup: for_folder }] {
    expect (loudness(as_clip(tone, clip, factor)) / loudness(clip)).is_near(1.0, 0.001)
  }
}

test "the test note's gain suits a wavefolder's low note, and leaves a high one 19.6 dB down" {
  makeup = folder.suggest_makeup()
  expect makeup.is_near(0.736, 0.001)
  for (hertz, decibels) in [(500, 0.0), (6000, -19.6)] {
    note = sine(hertz, 1440)
    out = as_clip(Tone { ..folder, makeup }, note, 4)
    ratio = loudness(out[240..1200]) / loudness(note[240..1200])
    expect (20.0 * ratio.log10()).is_near(decibels, 0.1)
  }
}
