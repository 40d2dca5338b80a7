// Tones with a ceiling, as a user of the package hears them.
import ./samples { Sample }
import ./sketches { every_i16, through }
import ./waveshaper { Ceiling, Curve, Oversampling, Tone }

fn fitted(pairs: [(F32, F32)]) -> Curve {
  Curve.fit(through(pairs), 0.0001) catch _ { panic("it fits") }
}

const line = Tone { curve: fitted([(-1.0, -1.0), (1.0, 1.0)]) }
const fuzz = Tone { curve: fitted([(-0.3, -0.9), (0.3, 0.9)]), drive: 4.0 }

fn bits(audio: [F32]) -> List<u32> { audio.map(sample => sample.bits()) }

fn shaped<S: Sample + Plain>(tone: Tone, audio: [S], factor: Oversampling = 1) -> List<S> {
  var clip = copy audio
  tone.process_clip(edit clip, factor)
  clip
}

test "a ceiling is above 0 and at most 1, and by default there's none" {
  expect Ceiling.of(each(0.0, -0.0, -0.5, 1.01, F32.nan(), F32.infinity())) is none
  expect Ceiling.of(each(1.0, 1e-45)) is not none and line.ceiling is none
}

test "a ceiling comes after the makeup, and leaves the samples that are within it" {
  loud = Tone { ..line, makeup: 2.0 }
  audio: List<F32> = [0.1, -0.2, 0.3, -0.9]
  out = shaped(Tone { ..loud, ceiling: 0.5 }, audio)
  expect out[0].is_near(0.2, 0.001) and out[1].is_near(-0.4, 0.001)
  expect bits(out[..2]) == bits(shaped(loud, audio)[..2]) and out[2..] == [0.5, -0.5]
}

test "a ceiling comes after the mix, so it holds the original too" {
  out = shaped<F32>(Tone { ..fuzz, mix: 0.5, ceiling: 0.75 }, [0.2, 0.5, 0.8, -0.8, 100.0])
  expect out[0].is_near(0.55, 0.001) and out[1].is_near(0.7, 0.001)
  expect out[2..] == [0.75, -0.75, 0.75]
}

test "a 16-bit sample is held and then rounded" {
  tone = Tone { ..line, makeup: 2.0, ceiling: 0.9 }
  expect shaped<i16>(tone, [1000, 20_000, -20_000, 32_767, -32_768])
    == [2000, 29_491, -29_491, 29_491, -29_491]
}

test "every 16-bit sample stops at the step that's nearest to the ceiling" {
  (ceiling, steps) = each((F32(1), 32_768), (F32(0.7), 22_938), (F32(2e-5), 1), (F32(1e-45), 0))
  expect shaped(Tone { ..line, makeup: 2.0, ceiling }, every_i16())
    == every_i16().map(x => i16((2 * Int(x)).clamp(-steps, min(steps, 32_767))))
}

test "mixed to zero, a tone ignores its ceiling, but at any other mix it's held" {
  audio: List<F32> = [0.9, -3e38, F32.nan(), -0.0]
  clean = Tone { ..fuzz, mix: 0.0, ceiling: 0.5 }
  expect bits(shaped(clean, audio)) == bits(audio) and shaped(clean, every_i16()) == every_i16()
  expect shaped(Tone { ..clean, mix: 1e-45 }, audio) == [0.5, -0.5, 0.0, 0.0]
}

test "the test note's overtones are measured with the ceiling" {
  spectrum = Tone { ..line, ceiling: 0.25 }.spectrum(level: 0.5)
  expect spectrum.fundamental.is_near(0.304, 0.001)
  expect spectrum.overtones[0].is_near(0.0, 0.001) and spectrum.overtones[1].is_near(0.069, 0.001)
}
