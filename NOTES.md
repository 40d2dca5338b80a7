# Notes

## Open questions about the spec
- **What is the tolerance measured against?** A few points don't say what lies between them. They are joined by a smooth line that never overshoots, and the fit has to stay near all of that line, not just the points.
- **Which samples?** The spec names no format. Music software uses floats, and only integers can wrap around, so both F32 and i16 are taken.
- **What is loudness?** It's taken to be RMS level, leaving out any constant offset. It isn't weighted for the ear, which would need a sample rate.
- **Where does the suggested gain go?** On the distorted signal only, before the mix. On the whole output it would break the rule about a mix of zero.

## Rules that must always hold
1. With the effect mixed to zero, I get back exactly the samples that I put in.
2. A loud sample never wraps around.
3. The curve that I hear is within my tolerance of the one that I drew, in at most sixteen pieces, or else it's refused.
4. The sizes of my blocks never change a sample.
5. Changing the curve doesn't click.
6. With the suggested gain, the distorted sound is as loud as the original.
7. Processing audio never crashes, hangs or allocates memory.
