// Turns hand-drawn curves into audio distortion effects.

pub module
