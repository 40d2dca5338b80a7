// Replaces a drawing with a few cubic pieces.
//
// There are two searches for where the pieces should meet. The quick one goes first, and if it
// takes too many pieces, the slower one has a try.
//
// Both work outward from input zero. Starting there keeps silence exact, and gives a symmetric
// drawing a symmetric fit, which adds no even overtones. Each piece is pinned to the drawing at
// both ends, so the fit has no steps.

part quick_search, slow_search, stops, piece, rounding, fit_rules

import math { pi }
import ./cubic { Cubic }
import ./drawing { Drawing, Point }
import ./sampler { Probes, Sampler, probe_count }

pub const max_pieces = 16
const too_many = max_pieces + 1

// How far a fit may stray from its drawing, where full scale is 1.
pub type Tolerance = F64 where 0.0 < it <= 1.0

// Returns pieces that cover the inputs from -1 to 1 in order, or none if it takes too many.
pub fn fit_pieces(drawing: Drawing, tolerance: Tolerance) -> List<Piece>? {
  claim never panics
  claim terminates
  claim if result is some(pieces) {
    pieces.size <= max_pieces and is_fit(pieces, drawing, tolerance)
  }

  spec grown = quick_count(drawing, tolerance)
  claim if grown <= max_pieces {
    result?.size == grown
  } else {
    (result is not none) == can_join(drawing, joints_of(drawing), tolerance)
  }

  claim if can_reach(drawing, :both, 0.0, 1.0, tolerance) { result?.size == 1 }

  grow_pieces(drawing, tolerance) else join_pieces(drawing, tolerance)
}
