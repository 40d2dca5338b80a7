# waveshaper

This Stet package turns a hand-drawn curve into an audio distortion effect. You give it a few points, each of which says what one input level should come out as. It fits a curve through them, bends your audio through that curve with SIMD, and suggests a gain that keeps the sound as loud as it was. It can also fade between effects as they play, oversample them, hold them to a ceiling and measure their overtones.

## From drawn points to distorted audio
Make a program, and add the package to it:

```sh
stet new pedal tool empty
cd pedal
stet add PATH/TO/THIS/FOLDER audio/waveshaper
```

Put this in its src/main.stet:

```stet
import audio/waveshaper { Curve, Point, Shaper, Tone }
import math { tau }

fn main() {
  // Fit a curve through the drawn points. This one squashes loud samples.
  curve = Curve.fit([
    Point { input: -1.0, output: -0.9 },
    Point { input: -0.4, output: -0.65 },
    Point { input: 0.4, output: 0.65 },
    Point { input: 1.0, output: 0.9 },
  ])
  Console.print("pieces: {curve.piece_count}")

  // The audio is one second of a 440 Hz note, at 48 kHz. Samples may be F32 or i16.
  var audio = List.filled_by(48_000, i => F32(0.5 * (tau * 440.0 * F64(i) / 48_000.0).sin()))
  describe("before", audio)

  // Drive it hard into the curve, and ask for the gain that makes it as loud as it was.
  var tone = Tone { curve, drive: 4.0 }
  tone.makeup = tone.suggest_makeup_for(audio)
  Console.print("makeup: {tone.makeup.to_fixed(3)}")

  // Distort it in place, a block at a time, as an audio callback would.
  var shaper = Shaper(tone)
  for at in 0..audio.size by 480 { shaper.process(edit audio[at..at + 480]) }
  describe("after", audio)
}

fn describe(name: Str, audio: [F32]) {
  level = (audio.sum(x => F64(x * x)) / F64(audio.size)).sqrt()
  peak = audio.max() else 0.0
  Console.print("{name}: RMS level {level.to_fixed(3)}, peak {peak.to_fixed(3)}")
}
```

Run it with `stet run`, and it prints:

```text
pieces: 3
before: RMS level 0.354, peak 0.500
makeup: 0.423
after: RMS level 0.354, peak 0.381
```

The note's peaks have been flattened, and it's as loud as before.

A `Tone` is a curve with four settings, which apply in this order. Full scale is 1.

- The **drive** multiplies each sample before the curve, so more drive usually means more distortion. The driven signal is held between -1 and 1.
- The **makeup** multiplies what comes out of the curve, which changes its loudness but not its character. The drive and the makeup are factors, not decibels. They run from 0 to a million, and default to 1.
- The **mix** is the distorted signal's share of the output. At 0 you get exactly the original, and at the default of 1 you get none of it. So a sample x becomes `(1 - mix) x + mix * makeup * curve(drive * x)`.
- The **ceiling** is the farthest from zero that a sample may come out. By default there's none, so floats may go beyond full scale, while 16-bit samples stop at their limits.

**Your code panics if it passes a setting that's out of range,** such as a ceiling of 0. Test a number from outside with its type's `of`, such as `Gain.of`, `Mix.of`, `Ceiling.of` or `Oversampling.of`.

Fitting and measuring take time and may allocate memory, so do them off the audio thread. There's no DC filter, so a lopsided curve adds an offset.

## What you can rely on
It's proved that block sizes never change a sample, that a tone whose mix is zero leaves a block untouched, and that a loud 16-bit sample never wraps. It's also proved that the package doesn't panic, and that processing audio never hangs or allocates memory.

It's only tested that the audio follows your drawing to within the tolerance, that oversampling removes aliases, that the overtones are right, and that a suggested gain matches the loudness. [How it's checked](#how-its-checked) has both lists in full.

## The calls
| Call | What it does |
|-|-|
| `Curve.fit(points, tolerance = 0.005)` | It fits a drawing with up to sixteen cubic pieces, or fails with a `Refusal`. The curve has `piece_count`, `error` and `at(input)`. |
| `tone.process(edit block)` | It distorts a block in place. |
| `tone.process_clip(edit clip, oversampling = 1)` | It distorts a whole clip in place, with no delay, as if there were silence around it. |
| `Shaper(tone, oversampling = 1)`, `shaper.process(edit block)` | A Shaper distorts block after block, with oversampling or a tone that changes. Use one for each channel. `latency()` says how many samples late they come out. |
| `shaper.change_to(tone, over = 960)` | It fades to a tone over that many samples. `is_changing()` says whether it's still going. |
| `tone.spectrum(level = 0.5, count = 15)` | It measures a test note's fundamental, overtones, offset and `distortion()`. |
| `tone.suggest_makeup(level = 0.5)` | It returns the makeup that matches a test note's RMS level, or fails with an `Unmatchable`. |
| `tone.suggest_makeup_for(audio, oversampling = 1)` | It does the same for your audio, as a whole clip at that factor. |

## Drawing a curve
Points run from left to right, between -1 and 1. They're joined by a smooth line that never overshoots them, and that stays level beyond the first and the last. Set `is_corner: true` for a sharp bend. The line between two corners is straight.

The tolerance is how far the curve may stray from that line. It's the same at every level, so pass a tighter one for quiet sounds or a narrow dead zone. By default a dead zone of 0.004 is fitted away, and notes below -46 dB may not be shaped as drawn.

The search for pieces isn't perfect. A quick, greedy one goes first, and only if it needs more than sixteen does a slower one try every way of joining pieces at a selection of your points. Both start from zero, so another method might use fewer pieces, even for a lopsided clip. Rarely, a drawing is refused at one tolerance though it fits a tighter one.

## Matching the loudness
Use `suggest_makeup_for` for 16-bit audio, since it refuses a gain that clipping would undo. Give it a stretch where the sound plays. Levels are averaged over all the audio, so pauses count toward a refusal: a curve that turns its signal down tenfold may get a gain for one hit, and none for the same hit in a long silence.

Give it the factor of oversampling that you'll play at, since aliases count as loudness. The test note has no pitch, so its overtones and gain don't depend on the factor. **With oversampling, the test note's gain can leave a wavefolder's high notes 20 dB too quiet,** since their overtones are filtered away.

Audio that the curve leaves too little of at a factor of 1 is refused with `:output_too_quiet` at every factor. So a note that only opens a gate between its samples is refused too. A clip's cut ends, where the filters overshoot, still count toward any gain that's given.

A ceiling doesn't change a suggested gain. But the gain is refused with `:would_clip` if the ceiling, or clipping to 16 bits, would take more than 5% off the level.

## Changing during a fade
A fade blends two tones, moving in a straight line from one to the other. It can also turn back. It then runs in a straight line from the blend that's sounding to the tone that it was leaving, over exactly the new change's length. From then on it's a fade like any other, so it can be hurried or turned again.

When a change comes during a fade that has begun, the first of these that fits applies:

1. The new tone is the one that the fade is leaving. The fade turns back, however far it has got. Nothing follows it, and any change that was waiting is dropped.
2. The fade has more samples left than the new change's length, and its target has less than half of the blend and isn't the new tone. The fade turns back, and the new change waits and follows it.
3. Otherwise the fade goes on, hurried if need be to end within the new change's length, and the new change waits and follows it.

Only the latest change waits. Two tones are the same if their fitted curves, drives, makeups, mixes and ceilings are equal, or if both are mixed to zero. A change over 0 samples takes effect at once, and may click.

**A slow change is made quickly if it comes just after a turn by rule 2.** The next fade to begin is no longer than the change that caused the turn. So a change that takes that one's place, while it waits or before its first sample plays, fades in over the shorter of their two lengths. That keeps knobs heard while they move to new settings, even if their lengths differ. This cap ends once that fade has begun, or with a change that meets rule 1 or is over 0 samples. Which rule a change meets, and any hurrying or turning, still go by its own length.

These rules have a drawback: a slow fade that's followed by an equally slow change to a third tone is still heard to its end.

A 16-bit fade is limited after the blend, so **a fade to a tone that's far over full scale sounds abrupt.** It may reach the limit in a few samples. Giving that tone a ceiling of 1 cures it.

## Oversampling
A harsh curve gives high notes stray, out-of-tune pitches, called aliases. `Shaper(tone, oversampling: 4)` runs the drive and the curve at four times your sample rate, which removes most of them. The factor is 1, 2, 4 or 8, and is fixed for the Shaper's life.

| Factor | Latency | A fuzz's aliases | A wavefolder's | A sample, in blocks of 512 | In blocks of 64 |
|-|-|-|-|-|-|
| 1 | 0 | -16.4 dB | +11.5 dB | 0.5 ns | 0.6 ns |
| 2 | 55 samples | -36.3 dB | -17.3 dB | 4 ns | 6 ns |
| 4 | 55 samples | -44.5 dB | -32.5 dB | 10 ns | 15 ns |
| 8 | 55 samples | -55.6 dB | -52.6 dB | 21 ns | 30 ns |

bench/factors.stet measures these. It compares the aliases' power with the true harmonics', up to 21,600 Hz, for a note of 4,900 Hz and peak 0.5 at 48 kHz. At that rate, 21 ns a sample is a thousandth of a core. A fade of the curve or the drive takes twice as long. Above a factor of 1, a block of under 64 samples takes as long as one of 64.

The two filters together are level to within 0.002 dB up to 0.45 of your rate, and each takes 86 dB off whatever is above 0.55 of it. The original in the mix is delayed to match, and never filtered. No sample affects the output more than twice the latency later. The filters overshoot, so floats may come out beyond the curve's range unless you set a ceiling.

A change isn't late: it begins with the next sample that comes out. Each tone in a fade sounds as if it had always been playing.

## A ceiling
To keep the output within a level, give the tone a ceiling. It's above 0 and at most 1, where 1 is full scale.

```stet
var shaper = Shaper(Tone { curve, drive: 4.0, ceiling: 0.89 }, oversampling: 4)  // -1 dB

// Ceiling.of gives none for a bad number, and a tone would take that to mean no ceiling.
ceiling = Ceiling.of(knob) else return
shaper.change_to(Tone { curve, drive: 4.0, ceiling })
```

The ceiling comes last, after the filters, the makeup and the mix, and adds no latency. A sample that would be beyond it comes out at exactly the ceiling on its own side, and any other is unchanged. A 16-bit sample is held and then rounded, so it may be half a step over. In a fade, each tone is held to its own ceiling, and the two are then blended. The test note's overtones are measured with the ceiling.

**A tone that's mixed to zero ignores its ceiling,** since it gives back exactly the input. So a fade from or to it can go beyond the ceiling, even if both tones have one. To hold a clean signal, use a tiny mix, such as 1e-9.

Holding peaks brings back some aliases, since it's a hard clip at your own sample rate. With a ceiling of 0.9, which cuts off all of its overshoot, the fuzz in the table has aliases of -29 dB at each of the factors 2, 4 and 8. So turn the makeup down until the ceiling only catches stray peaks.

## Demo and speed
`stet build demo/main.stet -o tmp/demo && tmp/demo tmp/riff.wav` plots three curves with their overtones, and writes a riff that fades through them.

bench/session.stet, built the same way, times a studio session, and bench/main.stet times single calls. These are from one core of a Xeon with AVX-512.

| Work | Time |
|-|-|
| Ten minutes of a 64-channel mix, with a quarter of the channels fading | 1.3 s |
| A sample, in blocks of 512 | 0.4 to 0.6 ns, and up to twice that during a fade |
| Fitting a drawing of 5 to 300 points | 50 µs on average |
| Fitting or refusing one of up to 1,000 points that needs the slower search | 2 to 5 ms |
| Measuring 15 overtones | 20 µs |
| Suggesting a gain | 20 µs for the test note, and 0.3 ms for five seconds of floats |

The slower search's worst case is a narrow scribble in a long, straight line, which takes 40 ms at 10,000 points and 5 s at a million.

The whole session takes 1.5 MB of memory. With only AVX2, the mix takes two to three times as long. Time it there with `stet release`, since a plain build of your program can't choose this package's code by processor.

## How it's checked
### Proved
The rules for audio, changes and ceilings hold for floats and 16-bit samples, at every factor, unless they say otherwise.

**Audio**
- Block sizes never change a sample, even during a fade.
- The vector code gives just the same bits as a plain version that works one sample at a time (model.stet), with or without AVX-512.
- Without oversampling, and before any ceiling, a tone follows the formula above, to within a millionth of the sample and of the distorted part. A NaN, an infinity or a float below -600 dB counts as silence. With oversampling, that the distorted signal follows the curve is only tested.
- A tone whose mix is zero leaves a block or a clip exactly as it was. A Shaper only delays it by the latency, from the very sample where a fade to a mix of zero ends. For delayed 16-bit samples that's only tested, on all 65,536.
- The original in the mix is unfiltered and late by exactly the latency, which never changes. That the distorted signal is in step with it is only tested.
- A whole clip comes out exactly as it would from a new Shaper with silence after it, but without the delay.
- A loud 16-bit sample never wraps, at any gains or during a fade. It only changes sign where a curve that's sounding, with any filters, turns it over. At or beyond full scale it stops at the limit on its own side, and otherwise it's rounded by at most two steps.
- No float, however large, makes the filters give a NaN or an infinity. A finite sample comes out finite.
- `process`, `process_clip` and `change_to` never loop forever, or allocate or free memory.

**Changes**
- A fade blends what its two tones would give if each had always been playing. A 16-bit sample is rounded and limited after that.
- The latest change always wins, within twice its length. From then on, the output is exactly what it would be if that tone, or one that counts as the same, had always been playing.
- Unless it's over 0 samples, a change starts from just the signal that was sounding. A tone's share then moves by at most one part in the fade's length each sample, plus two millionths for rounding. No fade, even a hurried or turned one, is shorter than the shortest change that was asked for.
- A change fades in over its own length, or over a turn's cap if that's shorter. The cap is set and ended just as described above.
- A change back to the tone that a fade is leaving is over in exactly its own length. Until the next change, no other tone ever has more of the blend than it had.
- Hurrying or turning a fade never more than doubles the share of any tone but the new one, plus two millionths for rounding. A fade that's left to run still reaches its target in full.

The proofs of the formula, of finite output and of where a change starts stop at floats of 1e37. That's 740 dB over full scale.

**Ceilings,** for tones whose mix is above zero
- With one tone, a float that would come out within the ceiling is unchanged, bit for bit. Any other comes out at exactly the ceiling on its own side. A 16-bit sample is rounded from that float.
- While every tone that's sounding or waiting has a ceiling, no sample comes out beyond the highest of them, but for rounding. The proof allows 1e-30 more for a float in a fade, and 2.1 steps more for any 16-bit sample. The exact limits are only tested.

**Fits**
- A fit always ends. It refuses the points just when there are fewer than two, or one is out of range or out of order.
- Any other drawing is refused just when neither search can cover it with sixteen pieces that are measured as within the tolerance. The quick one's shortcuts never lose it a fit or cost a piece. The slower one misses no fit that runs outward through the joints that it chose, from zero or from a piece centered there. That the joints and the pieces are good ones is only tested.
- An accepted curve has one to sixteen pieces, which cover -1 to 1 in order. Each input but a NaN gets a finite output, from the piece that holds it.
- Each piece is measured against all of the drawn line that it covers. Its gap, plus an allowance for F32 rounding, is within the curve's `error`, which is within the tolerance. That the measurement finds the greatest gap, and that the allowance is enough, are only tested.

**Gains**
- Audio that's refused a gain as too quiet at a factor of 1 is refused for that reason at every factor. Which audio counts as too quiet is only tested.

**Nothing in the package panics,** whatever is drawn or played, short of running out of memory.

### Only tested
- The line through the points passes through each and never overshoots, and the audio follows it to within the curve's `error`.
- A drawing of up to sixteen points, counting one at each edge and no closer than a 16-bit step, is accepted at a tolerance of 0.0001. A line, a cubic, a rectifier and a symmetric hard clip take the fewest pieces possible. None of sixty shaky soft clips is refused just above a tolerance that fits it.
- A drawing that's symmetric about (0, 0), or has a point there, keeps silence exact.
- The filters have the response above, and delay every pitch by exactly the latency. Oversampled audio is within two millionths of a textbook version's, and gets back to exact silence in twice the latency.
- Fits and suggested gains agree with plain versions bit for bit, but for an offset within 1e-15 of full scale, which either may refuse. A spectrum agrees to a trillionth of the output's level, since its sums are taken in another order.
- 16-bit output is rounded once, to the nearest step. Even with the very largest floats, a fade never overshoots its target at a factor of 1, and stays finite with oversampling.
- A fade between two ceilings is never beyond the higher at all, and a 16-bit sample is at most half a step beyond its ceiling.
- Any run of changes sounds like a plain version of the three rules, to within two millionths. That covers the choice between rules 2 and 3, and that a turned fade is a straight line.
- Knobs that keep moving to new settings are heard within a few of the quickest one's fades and blocks, whatever the others' lengths.
- Overtones match the textbook's for known waves, and there's no `distortion()` when only rounding is left of the note.
- The suggested gain matches the loudness, and with a ceiling or 16-bit audio it does so to within 5%, plus half a step for 16 bits. An ordinary soft clip gets one even at the highest drives, and with long pauses.
- The built benchmark gives its old answers on real vector instructions (test/session.sh), each factor gives the aliases that are listed above (test/factors.sh), and the first example prints what's shown (test/readme.sh).
