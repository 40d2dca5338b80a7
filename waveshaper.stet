// Turns hand-drawn curves into audio distortion effects.

pub module

part curve, tone, shaper, model, note, overtones, loudness

import math { tau }
import ./drawing { Drawing }
import ./fit { Piece, fit_pieces, max_pieces }
import ./samples { Sample }

pub type Point = drawing.Point
pub type Refusal = drawing.Refusal
pub type Tolerance = fit.Tolerance
