# Notes

## Open questions about the spec
- **What is the tolerance measured against?** A few points don't say what lies between them. They are joined by a smooth line that never overshoots, and the fit has to stay near all of that line, not just the points.
- **Which samples?** The spec names no format. Music software uses floats, and only integers can wrap around, so both F32 and i16 are taken.
- **What is loudness?** It's taken to be RMS level, leaving out any constant offset. It isn't weighted for the ear, which would need a sample rate.
- **Where does the suggested gain go?** On the distorted signal only, before the mix. On the whole output it would break the rule about a mix of zero.
- **What if 16-bit audio can't hold the matched sound?** A gate, an expander or a rectifier may need peaks beyond full scale. The gain is then refused. A larger one could sometimes make up the loss, with more clipping, but a partial mix might then be louder than the original.
- **Should pauses count toward a refusal?** Levels are averaged over all the audio. So a curve that turns its signal down tenfold may get a gain for one hit, and none for the same hit in a long silence. Judging by peaks would give one, but would also raise the ripple of a gate that barely opens.
- **Is it enough to refuse what this method can't fit?** Pieces grow outward from zero, so a lopsided clip takes four where three would do, and sixteen straight strokes may be refused if no point is at zero. Trying a fit from left to right too would save that piece, but it would need another way to keep silence exact.
- **Should the tolerance be tighter for quiet sounds?** It's the same at every level, so by default a dead zone of 0.004 is fitted away, and notes below -46 dB may not be shaped as drawn. It could shrink toward zero, which would cost pieces.

## Rules that must always hold
1. With the effect mixed to zero, I get back exactly the samples that I put in.
2. A loud sample never wraps around.
3. The curve that I hear is within my tolerance of the one that I drew, in at most sixteen pieces, or else it's refused.
4. The sizes of my blocks never change a sample.
5. Changing the curve doesn't click.
6. With the suggested gain, the distorted sound is as loud as the original.
7. Processing audio never crashes, hangs or allocates memory.
8. When I change back to the tone that I was leaving, I never hear more of the one that I called off than I was already hearing.
9. Hurrying or turning a fade never more than doubles the share of a tone that I no longer want, to within rounding.
10. Turning back doesn't click, doesn't depend on my block sizes, and ends at my latest tone within twice that change's length.

## Other rules
- A drawing that's symmetric about (0, 0), or has a point there, turns silence into exact silence. A symmetric one gets no even overtones from its fit.
- Two points can't share an input. Draw a step as a steep line. One that's narrower than about 1e-12 may be refused.
- A tolerance that F32 can't meet, at around a millionth, is refused like any other.
- The driven signal is held between -1 and 1. F32 output isn't limited to full scale, since hosts have headroom.
- Unless the mix is zero, a float that's NaN, infinite or below -600 dB counts as silence.
- 16-bit output is rounded to the nearest step, halves to even, with no dither.
- A fade never overshoots its target.
- A change of mix fades like any other, so the output is exact once a fade to zero has ended.
- A fade has begun once one of its samples has played. Until then, a new change replaces it. A fade that has turned back has always begun.
- A fade that's exactly halfway doesn't have less than half of the blend. Once it has been hurried or turned, a share within 2e-7 of a half counts as a half.
- A fundamental that's 132 dB or more below the rest of the output and the dry signal is only rounding. It's reported as zero, and `distortion()` gives none.
- The suggested gain ignores the tone's mix. A partial mix may be quieter than the original, but never louder.
- No gain is suggested for silent audio, if it would be over a million, if it would push the output's constant offset beyond full scale, or if the curve turns the driven signal down tenfold to no more than the fit's error.
- Nor is one suggested for 16-bit audio if clipping would take more than 5% off its level. Rounding to 16 bits may move the level by half a step more. The test note is played in floats, so its gain doesn't allow for clipping.
