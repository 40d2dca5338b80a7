# Reviews

## 2027-01-07, after the ceiling (8aa7428)
**No bug was found.**

### For the owner to decide
Each of these keeps to NOTES.md or README.md, but could give a user far more level than they expect. "Fuzz" is the curve through (-0.3, -0.9) and (0.3, 0.9) at a drive of 4.

1. **Should a clip's cut ends count toward an oversampled gain?** Draw a gate through (-1, -1) and (1, 1), with corners at (-0.3, 0) and (0.3, 0). Ask for its gain for one second of a 100 Hz cosine of peak 0.28, in floats at 48 kHz. The note never opens the gate, and at a factor of 1 it's refused with `:output_too_quiet`. At 4 the gain is 2,779, since the overshoot at the clip's two ends opens it. With that gain the clip has the right RMS level, but is silent apart from clicks at its ends, which peak at 24. A Shaper plays the steady note as silence, and a note of 0.5 at a peak of 794. It's refused if it's cut at its zero crossings, is in 16 bits, or has a ceiling of 1. README.md tells users to measure a stretch of their audio, which will usually be cut in mid-wave.
2. **Should a ceiling hold at a mix of zero, or at least in a fade from or to it?** This is question 1 of NOTES.md. Play a steady 0.9 through fuzz with a ceiling of 0.5 and a mix of 0, and change the mix to 1 over 100 samples. Samples 0, 50 and 100 are 0.9, 0.7 and 0.5, though both tones have that ceiling. README.md's first example fades in just that way. Turning a mix knob down to zero raises the output from 0.5 to 0.9.
3. **Should a bad ceiling be able to mean no ceiling?** `tone.ceiling = Ceiling.of(knob)` compiles with no warning. With the knob at 0 or 1.01, fuzz with a makeup of 2 turns 0.5 into 1.8, so the knob's lowest setting is its loudest. README.md's example warns of this.

On question 2 of NOTES.md: a straight line with a ceiling of 0.4 is refused a gain for the test note of 0.5, though a makeup of 1.6 matches it to 0.1%. A refusal does no harm.

### What was tried
All of it ran in a built program that imports the package, against references written separately.
- **Fits:** 24,000 drawings, with ties, corners, jitter and points one float apart, at tolerances from a millionth to 1. Each accepted curve was within its `error` wherever it was sampled, and silence and symmetry held. Of 6,000 more, none was refused at a looser tolerance than one that it had met.
- **Fades and ceilings:** 4,000 runs of changes, at every factor, in both formats, with and without AVX-512. They had blocks of 0 to 257, fades of 0 to 2^30, ceilings down to 1e-40, NaNs and infinities. Every sample was within a millionth of README.md's rules, plus half a step for 16 bits, and none was beyond a ceiling that applied. The largest floats and a switch of format in mid-fade were held too.
- **Gains and overtones:** 6,000 clips of 2 to 2,100 samples, with offsets and ceilings. Each gain matched, a partial mix was never louder, and each `:would_clip` was deserved. 300 spectra agreed with a direct sum to 0.05% of the peak, but for four of a rectifier with a ceiling of a millionth. That leaves a notch narrower than one of the test note's samples. So does a drive of a million, where a rectifier's overtones come to 0.011 and a continuous wave's would be 0.001.
- **Size and time:** an hour of 16-bit audio was matched and held at a factor of 8 in 11 s. Signals as faint as 1e-40 took no longer than loud ones, on the one processor that was tried.
- **README.md:** both examples run. The limits that the owner has settled (a narrow dead zone, long pauses, sixteen strokes, a slow change to a third tone) behave as it says.
