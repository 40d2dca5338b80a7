# waveshaper

A Stet package that turns a hand-drawn input and output curve into an audio distortion effect. It fits the drawing with up to sixteen cubic pieces, applies them with SIMD, fades between curves, measures the overtones and suggests a gain that evens out loudness.

Add it to a program with `stet add PATH/TO/THIS/FOLDER audio/waveshaper`, and then:

```stet
import audio/waveshaper { Curve, Point, Shaper, Tone }

fn main() {
  curve = Curve.fit([
    Point { input: -1.0, output: -0.6 },
    Point { input: 0.0, output: 0.0 },
    Point { input: 0.4, output: 0.65 },
    Point { input: 1.0, output: 0.9 },
  ])

  var tone = Tone { curve, drive: 2.0 }
  tone.makeup = tone.suggest_makeup()
  Console.print("{curve.piece_count} pieces, second harmonic {tone.spectrum().overtones[0].to_fixed(3)}")

  // Start clean, and fade the effect in over a tenth of a second.
  var shaper = Shaper(Tone { ..tone, mix: 0.0 })
  shaper.change_to(tone, over: 4800)

  // This is all that the audio callback does. The samples may be F32 or i16.
  var block: List<F32> = [0.0, 0.25, 0.5, -0.5]
  shaper.process(edit block)
}
```

| Call | What it does |
|-|-|
| `Curve.fit(points, tolerance = 0.005)` | Fits a drawing, or fails with a `Refusal`. The curve has `piece_count`, `error` and `at(input)`. |
| `Tone { curve, drive, makeup, mix }` | Turns x into `(1 - mix) x + mix * makeup * curve(drive * x)`. All three default to 1. Gains run from 0 to a million, and the mix from 0 to 1. Test a number from outside with `Gain.of` or `Mix.of`. |
| `tone.process(edit block)` | Distorts a block in place. |
| `Shaper(tone)`, `process(edit block)` | The same, for a tone that changes as audio plays. Use one for each channel. |
| `shaper.change_to(tone, over = 960)` | Crossfades over that many samples. `is_changing()` says whether it's still going. |
| `tone.spectrum(level = 0.5, count = 15)` | Measures a test note's fundamental, overtones, offset and `distortion()`. |
| `tone.suggest_makeup(level = 0.5)`, `suggest_makeup_for(audio)` | Returns the gain that matches the RMS level of a test note, or of your audio, or fails with an `Unmatchable`. |

Points run from left to right, between -1 and 1. They're joined by a smooth line that never overshoots them, and that stays level beyond the first and the last. Set `is_corner: true` for a sharp bend. The line between two corners is straight.

Fitting and measuring take time and may allocate memory, so do them off the audio thread. There's no oversampling or DC filter: a harsh curve aliases on high notes, and a lopsided one adds an offset.

## Demo and speed
`stet build demo/main.stet -o tmp/demo && tmp/demo tmp/riff.wav` plots three curves with their overtones, and writes a riff that fades through them.

bench/session.stet, built the same way, times a studio session, and bench/main.stet times single calls. These are from one core of a Xeon with AVX-512.

| Work | Time |
|-|-|
| Ten minutes of a 64-channel mix, with a quarter of the channels fading | 1.3 s |
| A sample, in blocks of 512 | 0.4 to 0.6 ns, and up to twice that during a fade |
| Fitting a drawing of 5 to 300 points | 50 µs on average |
| Measuring 15 overtones | 20 µs |
| Suggesting a gain | 15 µs for the test note, and 0.2 ms for five seconds of audio |

The whole session takes 1.5 MB of memory. With only AVX2, the mix takes two to three times as long. Time it there with `stet release`, since a plain build of your program can't choose this package's code by processor.

## How it's checked
**Proved**
- A tone whose mix is zero leaves a block exactly as it was. So does a Shaper that starts at a mix of zero, or is switched there at once, for as long as its changes keep the mix there. That a *fade* to zero ends up there is only tested.
- Writing a 16-bit sample never flips its sign, and a signal at or beyond full scale becomes the limit on its own side. The arithmetic that makes that signal is only tested.
- `process` and `change_to` never panic, loop forever, or allocate or free memory.
- An accepted curve has at most sixteen pieces.
- The one table lookup that's written differently for AVX-512 gives the same numbers on every processor.

**Checked on every fit:** each piece's greatest distance from the drawing is worked out, with an allowance for F32 rounding, and has to be within the tolerance. That calculation is itself only tested.

**Only tested**
- Block sizes never change a sample, during fades too.
- The audio follows the drawing.
- Samples, fits and suggested gains agree with plain versions bit for bit. A spectrum agrees to a trillionth of the output's level, since its sums are taken in another order.
- A fade is a straight blend, and no run of fades makes a jump.
- A drawing of up to sixteen points, counting one at each edge and no closer than a 16-bit step, is accepted at a tolerance of 0.0001, and simple shapes take the fewest pieces possible. In general the fit is greedy, so another method might use fewer.
- Overtones match the textbook's for known waves, and the suggested gain matches the loudness.
- Fitting and measuring don't panic.
