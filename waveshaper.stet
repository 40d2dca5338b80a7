// Turns hand-drawn curves into audio distortion effects.

pub module

// It takes whatever a user draws or plays, inside someone else's program.
must not panic

// These distort audio.
part curve, tone, oversampler, shaper, changes, fade, crossfade

// These measure it.
part sums, note, overtones, meter, loudness

// Only claims and proofs use these.
part model, timing, signals, peaks, change_terms, shares

import math { tau }
import ./drawing { Drawing, is_curve }
import ./fit {
  Piece, can_join, fit_pieces, is_fit, joints_of, max_pieces, output_limit, pieces_are_in_order,
  quick_count, runs_between, some_piece_holds,
}
import ./interpolation {
  Eighths, a_point_is_bounded, interpolate, loudest_filtered, point_among, strip_size, tap_count,
}
import ./samples { Sample }

pub type Point = drawing.Point
pub type Refusal = drawing.Refusal
pub type Tolerance = fit.Tolerance
