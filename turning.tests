// Changes that come while a fade is under way, as a user of the package hears them.
import ./sketches { through }
import ./waveshaper { Curve, Shaper, Tone }

fn fitted(pairs: [(F32, F32)]) -> Curve {
  Curve.fit(through(pairs)) catch _ { panic("it fits") }
}

// These turn the quiet note, which is 0.1, into 0.9 and 0.1.
const fuzz = Tone { curve: fitted([(-0.3, -0.9), (0.3, 0.9)]), drive: 10.0 }
const clean = Tone { ..fuzz, mix: 0.0 }
const note: F32 = 0.1

fn play(edit shaper: Shaper, count: Size) -> List<F32> {
  var block = List.filled(count, note)
  shaper.process(edit block)
  block
}

fn fading_to_fuzz(over: Size, played: Size) -> Shaper {
  var shaper = Shaper(clean)
  shaper.change_to(fuzz, over)
  _ = play(edit shaper, played)
  shaper
}

fn expect_samples(out: [F32], expected: [(Size, F32)]) {
  for (at, sample) in expected { expect out[at].is_near(sample, 1e-5) }
}

test "calling off a slow fade to a fuzz sinks straight back to clean" {
  var shaper = fading_to_fuzz(over: 240_000, played: 2400)
  shaper.change_to(clean, over: 960)
  out = play(edit shaper, 960)
  expect out.max() == out[0]
  expect_samples(out, [(0, 0.108), (480, 0.104)])
  expect not shaper.is_changing() and play(edit shaper, 40).all(sample => sample == note)
}
