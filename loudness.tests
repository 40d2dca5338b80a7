import math { pi }
import ./sketches {
  Mark, Sketch, hard_clip, noise, points_of, rectifier, soft_clip, straight, through,
}

// The mean square difference between all pairs of samples is twice the variance.
fn plain_rms(audio: [F32]) -> F64 {
  var total = 0.0
  for a in audio {
    for b in audio { total += (F64(a) - F64(b)).powi(2) }
  }

  (total / 2.0).sqrt() / F64(audio.size)
}

test "the gain undoes a clean boost, whatever the tone's makeup and mix" {
  tone = Tone { curve: Curve.fit(straight()), drive: 4.0, makeup: 9.0, mix: each(0.0, 0.5, 1.0) }
  expect tone.suggest_makeup(level: 0.25).is_near(0.25, 1e-6)
  expect tone.suggest_makeup_for<i16>([100, -8000, 3000]).is_near(0.25, 1e-6)
}

test "a square wave is turned down to the note's RMS level" {
  tone = Tone { curve: Curve.fit(straight()), drive: 1e6 }
  expect tone.suggest_makeup().is_near(0.5 / F32(2).sqrt(), 1e-4)
}

test "a rectifier's offset doesn't count as loudness" {
  expected = (0.5 / (0.5 - 4.0 / (pi * pi))).sqrt()
  expect F64(Tone { curve: Curve.fit(rectifier()) }.suggest_makeup()).is_near(expected, 1e-5)
}

test "silence can't be matched" {
  tone = Tone { curve: Curve.fit(hard_clip()) }
  audio: List<F32> = each([], [0.0, 0.0], [0.1, 0.1, 0.1], [F32.nan(), F32.infinity()])
  expect tone.suggest_makeup_for(audio) fails :silent_input
  expect Tone { ..tone, drive: each(0.0, 1e-7) }.suggest_makeup() fails :output_too_quiet
}

test "a fit's ripple isn't taken for sound, but faint audio is" {
  points = through([(-1.0, -1.0), (-0.5, 0.0), (0.5, 0.0), (1.0, 1.0)])
  gate = Tone { curve: Curve.fit(points, each(1e-5, 0.001, 0.01)) }
  expect gate.suggest_makeup(level: each(0.001, 0.4)) fails :output_too_quiet
  expect gate.suggest_makeup(level: 0.9) succeeds

  // The curve's slope at zero is 3.
  expect Tone { curve: Curve.fit(soft_clip()) }.suggest_makeup(level: 1e-6).is_near(0.333, 0.01)
}

test "with the gain, the sound is as loud as before, and no mix is louder" (
  sketch: Sketch,
  drive: u8,
) {
  curve = Curve.fit(points_of(sketch), 0.001) catch :beyond_tolerance { return }
  tone = Tone { curve, drive: 0.7 + F32(drive) / 16.0 }
  audio = noise(40)
  makeup = tone.suggest_makeup_for(audio) catch reason {
    // That's only right if the drawing itself leaves next to nothing, or mostly an offset.
    drawing = Drawing(points_of(sketch))
    drawn = audio.map(x => F32(drawing.at((x * tone.drive).clamp(-1.0, 1.0))))
    offset = F64(drawn.sum()).abs() / 40.0
    expect match reason {
      :silent_input => false
      :output_too_quiet => plain_rms(drawn) <= 2.0 * curve.error + 1e-6
      :offset_too_large =>
        (offset + curve.error) * plain_rms(audio) > plain_rms(drawn) - curve.error
    }

    return
  }

  for mix in [F32(0.1), F32(0.5), F32(1)] {
    var out = copy audio
    Tone { ..tone, makeup, mix }.process(edit out)
    ratio = plain_rms(out) / plain_rms(audio)
    expect ratio <= 1.001
    if mix == 1.0 { expect ratio >= 0.999 }
  }
}

test "a gain that would drown the sound in its offset is refused" {
  nearly_level = points_of([Mark { input: 25_000, output: -20_001, is_corner: false }])
  tone = Tone { curve: Curve.fit(nearly_level), drive: 3.9 }
  expect tone.suggest_makeup_for(noise(40)) fails :offset_too_large
}
