// Tones with a ceiling, as a user of the package hears them.
import ./playing { Cue, as_clip, bits, play_steady, played_on_time }
import ./presets { line, mild_fuzz }
import ./samples { Sample }
import ./sketches { every_i16, noise }
import ./waveshaper { Ceiling, Gain, Mix, Oversampling, Shaper, Tone }

test "a ceiling is above 0 and at most 1, and by default there's none" {
  expect Ceiling.of(each(0.0, -0.0, -0.5, 1.01, F32.nan(), F32.infinity())) is none
  expect Ceiling.of(each(1.0, 1e-45)) is not none and line.ceiling is none
}

test "a ceiling comes after the makeup, and leaves the samples that are within it" {
  loud = Tone { ..line, makeup: 2.0 }
  audio: List<F32> = [0.1, -0.2, 0.3, -0.9]
  out = as_clip(Tone { ..loud, ceiling: 0.5 }, audio)
  expect out[0].is_near(0.2, 0.001) and out[1].is_near(-0.4, 0.001)
  expect bits(out[..2]) == bits(as_clip(loud, audio)[..2]) and out[2..] == [0.5, -0.5]
}

test "a ceiling comes after the mix, so it holds the original too" {
  out = as_clip<F32>(Tone { ..mild_fuzz, mix: 0.5, ceiling: 0.75 }, [0.2, 0.5, 0.8, -0.8, 100.0])
  expect out[0].is_near(0.55, 0.001) and out[1].is_near(0.7, 0.001)
  expect out[2..] == [0.75, -0.75, 0.75]
}

test "a 16-bit sample is held and then rounded" {
  tone = Tone { ..line, makeup: 2.0, ceiling: 0.9 }
  expect as_clip<i16>(tone, [1000, 20_000, -20_000, 32_767, -32_768])
    == [2000, 29_491, -29_491, 29_491, -29_491]
}

test "every 16-bit sample stops at the step that's nearest to the ceiling" {
  (ceiling, steps) = each((F32(1), 32_768), (F32(0.7), 22_938), (F32(2e-5), 1), (F32(1e-45), 0))
  expect as_clip(Tone { ..line, makeup: 2.0, ceiling }, every_i16())
    == every_i16().map(x => i16((2 * Int(x)).clamp(-steps, min(steps, 32_767))))
}

test "mixed to zero, a tone ignores its ceiling, but at any other mix it's held" {
  audio: List<F32> = [0.9, -3e38, F32.nan(), -0.0]
  clean = Tone { ..mild_fuzz, mix: 0.0, ceiling: 0.5 }
  factor = each(1, 2, 4, 8)
  expect bits(as_clip(clean, audio, factor)) == bits(audio)
  expect bits(played_on_time(clean, audio, factor)) == bits(audio)
  expect as_clip(clean, every_i16(), factor) == every_i16()

  out = as_clip(Tone { ..clean, mix: 1e-45 }, audio, factor)
  expect out[..2] == [0.5, -0.5]
  expect bits(out[2..]) == bits(as_clip(Tone { ..mild_fuzz, mix: 1e-45 }, audio, factor)[2..])
}

test "the test note's overtones are measured with the ceiling" {
  spectrum = Tone { ..line, ceiling: 0.25 }.spectrum(level: 0.5)
  expect spectrum.fundamental.is_near(0.304, 0.001)
  expect spectrum.overtones[0].is_near(0.0, 0.001) and spectrum.overtones[1].is_near(0.069, 0.001)
}

fn expect_held(held: [F32], free: [F32], ceiling: Ceiling) {
  for i, sample in free {
    expected = if sample.abs() <= ceiling { sample } else { ceiling.copysign(sample) }
    expect held[i].bits() == expected.bits()
  }
}

test "a ceiling catches the filters' overshoot, in a clip or in blocks, and adds no latency" {
  (tone, factor) = (Tone { ..mild_fuzz, ceiling: 0.95 }, each(2, 4, 8))
  square = List.filled_by(1000, i => if i % 200 < 100 { F32(1) } else { F32(-1) })
  (free, held) = (as_clip(mild_fuzz, square, factor), as_clip(tone, square, factor))
  expect free.any(sample => sample.abs() > 1.1) and held.map(sample => sample.abs()).max() == 0.95
  expect_held(held, free, 0.95)

  expect Shaper(tone, factor).latency() == 55
  for block_size in [1, 37, 1000] {
    expect bits(played_on_time(tone, square, factor, block_size)) == bits(held)
  }
}

test "any ceiling changes just the samples that are beyond it, at any factor" (
  ceiling: Ceiling,
  makeup: Gain,
  mix: Mix,
  factor: Oversampling,
  floats: List<F32>,
) {
  if mix == 0.0 { return }

  free = Tone { ..mild_fuzz, makeup, mix }
  (tone, audio) = (Tone { ..free, ceiling }, floats + noise(40))
  expect_held(as_clip(tone, audio, factor), as_clip(free, audio, factor), ceiling)

  integers = audio.map(x => i16.from_signal(x.to_signal()))
  unrounded = as_clip(tone, integers.map(x => x.to_signal()), factor)
  for i, sample in as_clip(tone, integers, factor) {
    expect sample == i16.from_signal(unrounded[i])
    expect F64(sample).abs() <= 32_768.0 * F64(ceiling) + 0.5
  }
}

test "a ceiling fades in like any other change" {
  loud = Tone { ..mild_fuzz, makeup: 2.0 }
  var shaper = Shaper(loud, each(1, 2, 4, 8))
  _ = play_steady(edit shaper, 0.5, 200)
  shaper.change_to(Tone { ..loud, ceiling: 0.6 }, over: 100)
  out = play_steady(edit shaper, 0.5, 150)
  expect out[0].is_near(1.8, 0.001) and out[25].is_near(1.5, 0.001) and out[50].is_near(1.2, 0.001)
  expect out[100..].all(sample => sample == 0.6)
}

test "a fade between two ceilings turns back" {
  first = Tone { ..mild_fuzz, ceiling: 0.8 }
  var shaper = Shaper(first, each(1, 2, 4, 8))
  _ = play_steady(edit shaper, 0.5, 200)
  shaper.change_to(Tone { ..mild_fuzz, ceiling: 0.4 }, over: 100)
  _ = play_steady(edit shaper, 0.5, 50)
  shaper.change_to(first, over: 20)
  out = play_steady(edit shaper, 0.5, 20)
  expect out[0].is_near(0.6, 0.001) and out[10].is_near(0.7, 0.001)
  expect not shaper.is_changing() and play_steady(edit shaper, 0.5, 40).all(sample => sample == 0.8)
}

test "a change to a third ceiling doesn't count as a change back" {
  var shaper = Shaper(Tone { ..mild_fuzz, ceiling: 0.8 })
  shaper.change_to(Tone { ..mild_fuzz, ceiling: 0.4 }, over: 100)
  _ = play_steady(edit shaper, 0.5, 75)
  shaper.change_to(Tone { ..mild_fuzz, ceiling: 0.2 }, over: 20)
  out = play_steady(edit shaper, 0.5, 60)
  expect out[0].is_near(0.5, 0.001) and out[20] == 0.4 and out[40..].all(sample => sample == 0.2)
}

test "a loud input doesn't click in a fade from or to a mix of zero that has a ceiling" {
  held = Tone { ..mild_fuzz, ceiling: 0.5 }
  clean = Tone { ..held, mix: 0.0 }
  var shaper = Shaper(clean, each(1, 2, 4, 8))
  _ = play_steady(edit shaper, 0.9, 200)
  for (target, start, step) in [(held, 0.9, -0.004), (clean, 0.5, 0.004)] {
    shaper.change_to(target, over: 100)
    for i, sample in play_steady(edit shaper, 0.9, 101) {
      expect F64(sample).is_near(start + step * F64(i), 1e-6)
    }
  }
}

data HeldTone { ceiling: Ceiling, is_fuzz: Bool }
type Cues = List<Cue<HeldTone, u8>> where it.size <= 6

test "no run of changes goes beyond its highest ceiling" (
  first: Ceiling,
  cues: Cues,
  factor: Oversampling,
) {
  var shaper = Shaper(Tone { ..mild_fuzz, ceiling: first }, factor), highest = first
  for seed, cue in cues {
    HeldTone { ceiling, is_fuzz } = cue.tone
    tone = if is_fuzz { mild_fuzz } else { Tone { ..line, makeup: 1e6, mix: 0.5 } }
    shaper.change_to(Tone { ..tone, ceiling }, cue.over)
    highest = max(highest, ceiling)

    var block = noise(cue.samples, seed)
    shaper.process(edit block)
    expect block.all(sample => sample.abs() <= highest)
  }
}
