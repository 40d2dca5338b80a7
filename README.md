# waveshaper

A Stet package that turns hand-drawn curves into audio distortion effects. SPEC.md describes it.
