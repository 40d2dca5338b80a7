# waveshaper

A Stet package that turns a hand-drawn input and output curve into an audio distortion effect. It fits the drawing with up to sixteen cubic pieces, applies them with SIMD, fades between curves, measures the overtones and suggests a gain that evens out loudness.

Add it to a program with `stet add PATH/TO/THIS/FOLDER audio/waveshaper`, and then:

```stet
import audio/waveshaper { Curve, Point, Shaper, Tone }

fn main() {
  curve = Curve.fit([
    Point { input: -1.0, output: -0.6 },
    Point { input: 0.0, output: 0.0 },
    Point { input: 0.4, output: 0.65 },
    Point { input: 1.0, output: 0.9 },
  ])

  var tone = Tone { curve, drive: 2.0 }
  tone.makeup = tone.suggest_makeup()
  Console.print("{curve.piece_count} pieces, second harmonic {tone.spectrum().overtones[0].to_fixed(3)}")

  // Start clean, and fade the effect in over a tenth of a second.
  var shaper = Shaper(Tone { ..tone, mix: 0.0 })
  shaper.change_to(tone, over: 4800)

  // This is all that the audio callback does. The samples may be F32 or i16.
  var block: List<F32> = [0.0, 0.25, 0.5, -0.5]
  shaper.process(edit block)
}
```

| Call | What it does |
|-|-|
| `Curve.fit(points, tolerance = 0.005)` | Fits a drawing, or fails with a `Refusal`. The curve has `piece_count`, `error` and `at(input)`. |
| `Tone { curve, drive, makeup, mix }` | Turns x into `(1 - mix) x + mix * makeup * curve(drive * x)`. All three default to 1. Gains run from 0 to a million, and the mix from 0 to 1. Test a number from outside with `Gain.of` or `Mix.of`. |
| `tone.process(edit block)` | Distorts a block in place. |
| `Shaper(tone)`, `process(edit block)` | The same, for a tone that changes as audio plays. Use one for each channel. |
| `shaper.change_to(tone, over = 960)` | Crossfades over that many samples. `is_changing()` says whether it's still going. |
| `tone.spectrum(level = 0.5, count = 15)` | Measures a test note's fundamental, overtones, offset and `distortion()`. |
| `tone.suggest_makeup(level = 0.5)`, `suggest_makeup_for(audio)` | Returns the gain that matches the RMS level of a test note, or of your audio, or fails with an `Unmatchable`. Use the second for 16-bit audio, since it refuses a gain that clipping would undo. |

Points run from left to right, between -1 and 1. They're joined by a smooth line that never overshoots them, and that stays level beyond the first and the last. Set `is_corner: true` for a sharp bend. The line between two corners is straight.

The tolerance is the same at every level, so pass a tighter one for quiet sounds or a narrow dead zone. By default a dead zone of 0.004 is fitted away, and notes below -46 dB may not be shaped as drawn.

Give `suggest_makeup_for` a stretch where the sound plays. Levels are averaged over all the audio, so pauses count toward a refusal: a curve that turns its signal down tenfold may get a gain for one hit, and none for the same hit in a long silence.

Fitting and measuring take time and may allocate memory, so do them off the audio thread. There's no oversampling or DC filter: a harsh curve aliases on high notes, and a lopsided one adds an offset.

## Changing during a fade
A fade can turn back. It then runs in a straight line from the blend that's sounding to the tone that it was leaving, over exactly the new change's length. From then on it's a fade like any other, so it can be hurried or turned again.

When a change comes during a fade that has begun, the first of these that fits applies:

1. The new tone is the one that the fade is leaving. The fade turns back, however far it has got. Nothing follows it, and any change that was waiting is dropped.
2. The fade has more samples left than the new change's length, and its target has less than half of the blend and isn't the new tone. The fade turns back, and the new change waits and follows it.
3. Otherwise the fade goes on, hurried if need be to end within the new change's length, and the new change waits and follows it. So a knob that sends many changes of one length is still heard while it moves.

Only the latest change waits. Two tones are the same if their fitted curves, drives, makeups and mixes are equal, or if both are mixed to zero. A change over 0 samples takes effect at once, and may click.

These rules have a limit: a slow fade that's followed by an equally slow change to a third tone is still heard to its end.

## Demo and speed
`stet build demo/main.stet -o tmp/demo && tmp/demo tmp/riff.wav` plots three curves with their overtones, and writes a riff that fades through them.

bench/session.stet, built the same way, times a studio session, and bench/main.stet times single calls. These are from one core of a Xeon with AVX-512.

| Work | Time |
|-|-|
| Ten minutes of a 64-channel mix, with a quarter of the channels fading | 1.3 s |
| A sample, in blocks of 512 | 0.4 to 0.6 ns, and up to twice that during a fade |
| Fitting a drawing of 5 to 300 points | 50 µs on average |
| Measuring 15 overtones | 20 µs |
| Suggesting a gain | 20 µs for the test note, and 0.3 ms for five seconds of floats |

The whole session takes 1.5 MB of memory. With only AVX2, the mix takes two to three times as long. Time it there with `stet release`, since a plain build of your program can't choose this package's code by processor.

## How it's checked
### Proved
**Audio**, for F32 and 16-bit samples
- The vector code gives every sample just the bits that a plain model does, one sample at a time (model.stet), with or without AVX-512.
- Block sizes never change a sample, during fades too.
- A tone whose mix is zero leaves a block exactly as it was. So does a Shaper, from the very sample where a fade to a mix of zero ends, for as long as its changes keep the mix there.
- The latest change always wins, within twice its length. If it turns a fade back by rule 1, that ends on the tone that was being left, which counts as the same.
- Unless it's over 0 samples, a change starts from just the signal that was sounding. The new tone's share then moves by at most one part in the fade's length each sample, plus two millionths for rounding. No fade, even a hurried or turned one, is shorter than the shortest change that was asked for.
- A change back to the tone that a fade is leaving is over in exactly its own length. From then until the next change, no other tone ever has more of the blend than it had.
- A change either leaves the fade as it was, or never more than doubles the share of any tone but the new one, plus two millionths for rounding.
- A loud 16-bit sample never wraps, at any gains or during a fade. The signal is finite, and it keeps the sample's sign unless a curve that's sounding turns it over. A signal at or beyond full scale is written as the limit on its own side, and any other to within two steps.
- A tone's signal is the formula above, to within a millionth of the sample and of the distorted part, and is finite.
- `process` and `change_to` never loop forever, or allocate or free memory.

What's proved about the formula, and about a fade's start, sign and finiteness, stops at floats of 1e37. That's 740 dB over full scale.

**Fits**
- Points are refused for themselves just when there are fewer than two, or one is out of range or out of order.
- An accepted curve has one to sixteen pieces, which cover -1 to 1 in order. Each input but a NaN gets the output of the piece that holds it, and that's finite.
- Each piece's measured gap from every segment that it meets, plus an allowance for F32 rounding, is within the curve's `error`, which is within the tolerance. The grid and the padding skip no segment.
- A piece is turned down only if that sum is beyond the tolerance. A drawing is refused only if the search, carried through to its end, doesn't get by with sixteen pieces, so giving up early never loses a fit or costs a piece. The sampler's cache is never stale.
- A fit always ends.

The tolerance's proof stops at two calculations, which run on every fit and are only tested: that the gap between two cubics is measured at its greatest, and that the allowance covers F32's rounding.

**Nothing in the package panics,** whatever is drawn or played, short of running out of memory.

### Only tested
- The line through the points passes through each, and never overshoots.
- The audio follows that line, to within the curve's `error`.
- The cubics that the search tries are good ones, and it finds how far each can reach. A drawing of up to sixteen points, counting one at each edge and no closer than a 16-bit step, is accepted at a tolerance of 0.0001, and a line, a cubic, a rectifier and a symmetric hard clip take the fewest pieces possible. In general the fit is greedy and starts from zero, so another method might use fewer, even for a lopsided clip.
- A drawing that's symmetric about (0, 0), or has a point there, keeps silence exact.
- Fits and suggested gains agree with plain versions bit for bit. A spectrum agrees to a trillionth of the output's level, since its sums are taken in another order.
- 16-bit output is rounded to the nearest step. A fade never overshoots its target, even with the very largest floats.
- Any run of changes sounds like a plain version of the three rules, to within two millionths. That covers the choice between rules 2 and 3, and that a turned fade is a straight line.
- Overtones match the textbook's for known waves, and there's no `distortion()` when only rounding is left of the note.
- The suggested gain matches the loudness, and for 16-bit audio it does so to within 5% and half a step. An ordinary soft clip gets one even at the highest drives, and with long pauses.
- The built benchmark gives its old answers on real vector instructions (test/session.sh).
