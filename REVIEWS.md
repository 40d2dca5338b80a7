# Reviews

## 2027-01-07, after the ceiling (8aa7428)
**No bug was found.**

### For the owner to decide
Each of these keeps to NOTES.md or README.md, but could give a user far more level than they expect. "Fuzz" is the curve through (-0.3, -0.9) and (0.3, 0.9) at a drive of 4.

1. **Should a clip's cut ends count toward an oversampled gain?** Draw a gate through (-1, -1) and (1, 1), with corners at (-0.3, 0) and (0.3, 0). Ask for its gain for one second of a 100 Hz cosine of peak 0.28, in floats at 48 kHz. The note never opens the gate, and at a factor of 1 it's refused with `:output_too_quiet`. At 4 the gain is 2,779, since the overshoot at the clip's two ends opens it. With that gain the clip has the right RMS level, but is silent apart from clicks at its ends, which peak at 24. A Shaper plays the steady note as silence, and a note of 0.5 at a peak of 794. It's refused if it's cut at its zero crossings, is in 16 bits, or has a ceiling of 1. README.md tells users to measure a stretch of their audio, which will usually be cut in mid-wave.
2. **Should a ceiling hold at a mix of zero, or at least in a fade from or to it?** This is question 1 of NOTES.md. Play a steady 0.9 through fuzz with a ceiling of 0.5 and a mix of 0, and change the mix to 1 over 100 samples. Samples 0, 50 and 100 are 0.9, 0.7 and 0.5, though both tones have that ceiling. README.md's first example fades in just that way. Turning a mix knob down to zero raises the output from 0.5 to 0.9.
3. **Should a bad ceiling be able to mean no ceiling?** `tone.ceiling = Ceiling.of(knob)` compiles with no warning. With the knob at 0 or 1.01, fuzz with a makeup of 2 turns 0.5 into 1.8, so the knob's lowest setting is its loudest. README.md's example warns of this.

On question 2 of NOTES.md: a straight line with a ceiling of 0.4 is refused a gain for the test note of 0.5, though a makeup of 1.6 matches it to 0.1%. A refusal does no harm.

### What was tried
All of it ran in a built program that imports the package, against references written separately.
- **Fits:** 24,000 drawings, with ties, corners, jitter and points one float apart, at tolerances from a millionth to 1. Each accepted curve was within its `error` wherever it was sampled, and silence and symmetry held. Of 6,000 more, none was refused at a looser tolerance than one that it had met.
- **Fades and ceilings:** 4,000 runs of changes, at every factor, in both formats, with and without AVX-512. They had blocks of 0 to 257, fades of 0 to 2^30, ceilings down to 1e-40, NaNs and infinities. Every sample was within a millionth of README.md's rules, plus half a step for 16 bits, and none was beyond a ceiling that applied. The largest floats and a switch of format in mid-fade were held too.
- **Gains and overtones:** 6,000 clips of 2 to 2,100 samples, with offsets and ceilings. Each gain matched, a partial mix was never louder, and each `:would_clip` was deserved. 300 spectra agreed with a direct sum to 0.05% of the peak, but for four of a rectifier with a ceiling of a millionth. That leaves a notch narrower than one of the test note's samples. So does a drive of a million, where a rectifier's overtones come to 0.011 and a continuous wave's would be 0.001.
- **Size and time:** an hour of 16-bit audio was matched and held at a factor of 8 in 11 s. Signals as faint as 1e-40 took no longer than loud ones, on the one processor that was tried.
- **README.md:** both examples run. The limits that the owner has settled (a narrow dead zone, long pauses, sixteen strokes, a slow change to a third tone) behave as it says.

## 2027-01-07, a second look (dd61f52)
**One bug was found.** It's rare, and it's a refusal, so no audio comes out wrong.

### Bug: a drawing is refused at the default tolerance, but fits a tighter one in eleven pieces
- **Input:** a soft clip on a canvas of 400 pixels, drawn by a hand that wobbles by 0.6 of a pixel. For each i from -100 to 100, it has a point with input `i / 100` and output `round(180 tanh(i / 50) + 0.6 sin(34 i)) / 200`. None is a corner. Call `Curve.fit(points)`.
- **The right answer:** a curve. `Curve.fit(points, 0.0049)` gives one of 11 pieces, which a separate reference confirms is within 0.0049 of the drawn line, and so within the default of 0.005. NOTES.md allows for refusing what this method can't fit, but it can fit this with five pieces to spare.
- **What it did:** it failed with `:beyond_tolerance`, "sixteen pieces can't follow the curve within the tolerance". At 0.0051 it gives 9 pieces. README.md says that the search finds how far each piece can reach, but on this drawing a piece from 0.42 stops at 0.487, though the package's own check accepts one to 0.65.
- **How often:** of 77,000 random drawings that were refused at the default, 34 were accepted at one of seven tighter tolerances. All but two were soft clips with jitter. None of 1,620 soft clips that were only rounded to pixels was refused.

### For the owner to decide
Each of these keeps to the written rules. The three questions above are still open.

4. **Should two knobs with different fade lengths be able to freeze the sound?** Play a steady 0.5 through a straight line in blocks of 256, and take the drive and the makeup from 1 down to 0.1 over ten seconds at 48 kHz. Before each block, send the new drive over 480 samples, and then the new makeup over 960. Give every one of those tones a ceiling of 0.25. The output should sink to 0.005, and does if the lengths are equal or swapped. Instead it stays between 0.43 and 0.5 for all ten seconds, at every factor, and drops by 40 dB once the knobs stop. So neither knob is heard, and the ceiling doesn't take hold. Rule 2 of "Changing during a fade" turns back each fade after one block. README.md only promises that changes of one length are heard, but doesn't warn of this.
5. **Should a 16-bit fade to a very loud tone be allowed to click?** README.md says that it's limited after the blend. Play a steady 3,277, and fade from a mix of zero to fuzz over 960 samples. With a makeup of 100 it's at 32,767 after 10 samples, and with 1,000 after one. With a makeup of 100 and a ceiling of 1, it takes all 960.
6. **Should README.md warn that the test note's gain can be far too low with oversampling?** It says that this gain doesn't depend on the factor. With it, the demo's wavefolder matches a note of peak 0.5 at 440 or 2,000 Hz at every factor. But at a factor of 4, a note of 4,900 Hz comes out 11.5 dB too quiet, and one of 6,000 Hz 19.6 dB, since their overtones are filtered away.

### What was tried
Callers outside the repository added the package with `stet add`.
- **Builds:** a user's program gave the same bits for 400 runs of fits, fades, switches of format and gains in a plain build, with `--dev`, `--min` and `--no-avx512`, and as a release. The rest ran through a C library. Other processors and Wasm weren't tried.
- **Fits:** 14 known shapes at 8 to a million points, and two million points packed around zero, of which none that was timed took over 0.2 s. Lines, rectifiers and hard clips of 20,000 sizes took the fewest pieces. Filling in 5,000 drawings' straight strokes with points never cost a piece. Of 20,000 drawings, none changed its count of pieces when turned upside down, and 14 did when mirrored.
- **Overtones and gains:** Chebyshev curves of orders 1 to 8 gave just their own harmonic, to within the tolerance. 20,000 spectra with extreme gains, levels and counts were finite, and their totals didn't depend on the count. Lines with slopes down to 0.001 got the gain that undoes them, and a note inside a gate got none at a factor of 1.
- **Audio:** a fade of 2^30 samples, played to its end, and a block of over 2^32 were within 0.51 of a 16-bit step wherever they were sampled. A million random bit patterns came back exactly at a mix of zero. Clips of every length under 600 matched a Shaper.
- **The demo:** its WAV opens in another program, and its four passes are equally loud to 0.1%.
