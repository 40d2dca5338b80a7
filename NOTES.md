# Notes

## Open questions about the spec
None.

## Rules that must always hold
1. With the effect mixed to zero, I get back my very samples, bit for bit, and only the latency late.
2. A loud sample never wraps around.
3. The curve that I hear is within my tolerance of the whole line through my points, in at most sixteen pieces, or else it's refused.
4. The sizes of my blocks never change a sample, at any factor of oversampling or in any fade.
5. Changing the tone doesn't click, even if a fade turns back. It never overshoots, and it ends at my latest tone within twice that change's length.
6. With the suggested gain, the distorted sound is as loud as the original. Oversampling never gets me a gain for audio that, without it, the curve leaves too little of.
7. Processing audio never crashes, hangs or allocates memory.
8. Hurrying or turning a fade never more than doubles the share of a tone that I no longer want, to within rounding. If I change back to the tone that I was leaving, that share never goes above what it was, until my next change.
9. Knobs that keep moving to new settings are heard while they move, even with different fade lengths.
10. The original and the distorted signal always stay in step, late by exactly the latency that I was told.
11. No sample that comes out is beyond the ceiling that I set, but for half a 16-bit step. In a fade between two ceilings, none is beyond the higher. A tone that's mixed to zero counts as having no ceiling, by rule 1, in its part of a fade too. Any mix above zero is held.
12. A ceiling never changes a sample that was already within it. In a fade, that's each tone's own sample, before the two are blended.

## Other rules
### Fits
- Two points can't share an input. Draw a step as a steep line. One that's narrower than about 1e-12 may be refused.
- Pieces grow outward from zero, so a lopsided clip takes four where three would do, and sixteen straight strokes may be refused if no point is at zero.
- A tolerance that F32 can't meet, at around a millionth, is refused like any other.
- A drawing that's symmetric about (0, 0) gets no even overtones from its fit.

### Samples
- A float that counts as silence does so before any filter.
- Rounding to 16 bits takes halves to even, with no dither. A NaN or an infinity that comes out in 16 bits is silence, even at a mix of zero.
- If a channel switches format, the samples that are still on their way come out in the new one.

### Fades
- A change's length is in my own samples at every factor.
- A fade has begun once one of its samples has played. Until then, a new change replaces it, even if it's to the tone that's playing. A fade that has turned back has always begun.
- A fade that's exactly halfway doesn't have less than half of the blend. Once it has been hurried or turned, a share within 2e-7 of a half counts as a half.

### Overtones and gains
- A fundamental that's 132 dB or more below the rest of the output and the dry signal is only rounding, and is reported as zero.
- Loudness is the RMS level, leaving out any constant offset. It isn't weighted for the ear.
- The suggested gain goes on the distorted signal only, and ignores the tone's mix. A partial mix may be quieter than the original, but never louder.
- No gain is suggested for silent audio, if it would be over a million, if it would push the output's constant offset beyond full scale, or if the curve turns the driven signal down tenfold to no more than the fit's error.
- Clipping to 16 bits never changes the gain, even where more would make up the loss. The test note is played in floats, so only a ceiling clips it.
- With oversampling, and apart from audio that's too quiet without it, the refusals go by the whole clip as that factor distorts it. The original and the driven signal that it's compared with are measured unfiltered, at my own rate.
