# Notes

## Open questions about the spec
None.

## Rules that must always hold
1. With the effect mixed to zero, I get back my very samples, bit for bit, and only the latency late.
2. A loud sample never wraps around.
3. The curve that I hear is within my tolerance of the one that I drew, in at most sixteen pieces, or else it's refused.
4. At every factor of oversampling, the sizes of my blocks never change a sample.
5. Changing the curve doesn't click.
6. With the suggested gain, the distorted sound is as loud as the original.
7. Processing audio never crashes, hangs or allocates memory.
8. When I change back to the tone that I was leaving, I never hear more of the one that I called off than I was already hearing, until my next change.
9. Hurrying or turning a fade never more than doubles the share of a tone that I no longer want, to within rounding.
10. Turning back doesn't click, doesn't depend on my block sizes, and ends at my latest tone within twice that change's length.
11. The original and the distorted signal always stay in step, late by exactly the latency that I was told.
12. No sample that comes out is beyond the ceiling that I set, but for half a 16-bit step. In a fade between two ceilings, none is beyond the higher. A tone that's mixed to zero counts as having no ceiling, by rule 1, in its part of a fade too. Any mix above zero is held.
13. A ceiling never changes a sample that was already within it. In a fade, that's each tone's own sample, before the two are blended.
14. Knobs that keep moving to new settings are heard while they move, even with different fade lengths.
15. Oversampling never gets me a gain for audio that, without it, the curve leaves too little of.

## Other rules
- The tolerance is measured against the whole line through the points, and not just the points.
- A drawing that the quick search can fit keeps that curve, even where the slower one would take fewer pieces.
- It's enough to refuse what this method can't fit. Pieces grow outward from zero, so a lopsided clip takes four where three would do, and sixteen straight strokes may be refused if no point is at zero.
- A drawing that's symmetric about (0, 0), or has a point there, turns silence into exact silence. A symmetric one gets no even overtones from its fit.
- Two points can't share an input. Draw a step as a steep line. One that's narrower than about 1e-12 may be refused.
- A tolerance that F32 can't meet, at around a millionth, is refused like any other.
- The driven signal is held between -1 and 1. Without a ceiling, F32 output isn't limited to full scale, since hosts have headroom.
- Unless the mix is zero, a float that's NaN, infinite or below -600 dB counts as silence, before any filter.
- The filters overshoot. Floats keep that, up to any ceiling, and no float makes the filters give a NaN or an infinity.
- 16-bit output is rounded once, to the nearest step, halves to even, with no dither.
- If a channel switches format, the samples that are still on their way come out in the new one. A NaN or an infinity that comes out in 16 bits is silence, even at a mix of zero.
- A fade never overshoots its target.
- A 16-bit fade is limited after the blend, and not tone by tone.
- `Ceiling.of` gives none for a bad number, and a tone takes that as no ceiling. README.md's warning is the only safeguard.
- A change isn't delayed by the latency, and its length is in my own samples at every factor.
- A change of mix fades like any other, so the output is exact once a fade to zero has ended.
- A fade has begun once one of its samples has played. Until then, a new change replaces it and keeps any turn's limit, even if it's to the tone that's playing. A fade that has turned back has always begun.
- A fade that's exactly halfway doesn't have less than half of the blend. Once it has been hurried or turned, a share within 2e-7 of a half counts as a half.
- A fundamental that's 132 dB or more below the rest of the output and the dry signal is only rounding. It's reported as zero, and `distortion()` gives none.
- Loudness is the RMS level, leaving out any constant offset. It isn't weighted for the ear.
- The suggested gain goes on the distorted signal only, and ignores the tone's mix. A partial mix may be quieter than the original, but never louder.
- No gain is suggested for silent audio, if it would be over a million, if it would push the output's constant offset beyond full scale, or if the curve turns the driven signal down tenfold to no more than the fit's error.
- Nor is one suggested if the tone's ceiling, or clipping to 16 bits, would take more than 5% off the level. Neither ever changes the gain, even where more would make up the loss. Rounding to 16 bits may move the level by half a step more. The test note is played in floats, so only a ceiling clips it.
- The test note's gain ignores the factor.
- With oversampling, and apart from rule 15, the gain and its refusals go by the whole clip as that factor distorts it. The original and the driven signal that it's compared with are measured unfiltered, at my own rate.
