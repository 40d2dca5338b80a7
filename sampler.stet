// Reads a drawing at many inputs at once.
import masks
import ./cubic { Cubic }
import ./drawing { Drawing }

pub const probe_count = 40
pub type Probes = [F64; probe_count]
type Probe = Int where 0 <= it < probe_count

// Remembers the segment that each probe last fell in. As a search closes in on a piece's end, the
// probes barely move, so nearly all of them are read with no lookup.
pub type Sampler {
  // A probe's segment covers the inputs from its origin up to its end. At first that's none.
  origins: Probes = [0.0; probe_count],
  ends: Probes = [0.0; probe_count],
  c0: Probes = [0.0; probe_count],
  c1: Probes = [0.0; probe_count],
  c2: Probes = [0.0; probe_count],
  c3: Probes = [0.0; probe_count],
}

pub fn Sampler.new() -> Sampler {
  claim every drawing: Drawing { result.is_for(drawing) }

  Sampler {}
}

// Returns the drawing's output at each input.
pub inline fn Sampler.read(edit self, drawing: Drawing, inputs: Probes) -> Probes {
  proved require @is_for(drawing)
  claim never panics
  claim terminates
  claim @is_for(drawing)
  claim every k in 0..probe_count { identical(result[k], drawing.at(inputs[k])) }

  var moved = @moved_probes(inputs)
  while moved != 0 {
    invariant every k in 0..probe_count {
      has_bit(moved, k) or identical(@segment(k), drawing.segment(drawing.segment_index(inputs[k])))
    }

    @look_up(masks.first_set_bit(moved), drawing, inputs)
    moved = masks.clear_first_set_bit(moved)
  }

  var outputs = [0.0; probe_count]
  for k in 0..probe_count { outputs[k] = @segment(k).at(inputs[k]) }

  outputs
}

// Whether all that it remembers is true of this drawing.
pub spec fn Sampler.is_for(self, drawing: Drawing) -> Bool {
  every k in 0..probe_count {
    every x: F64 {
      if @covers(k, x) {
        identical(@segment(k), drawing.segment(drawing.segment_index(x)))
      }
    }
  }
}

// Returns a bit for each probe that has left its segment.
inline fn Sampler.moved_probes(self, inputs: Probes) -> u64 {
  claim result < 1 << probe_count
  claim every k in 0..probe_count { has_bit(result, k) or @covers(k, inputs[k]) }

  var moved: u64 = 0
  for at in 0..probe_count by 8 {
    var row: u32 = 0
    for k in 0..8 {
      row |= if @covers(at + k, inputs[at + k]) { 0 } else { u32(1) << k }
    }

    moved |= u64(row) << at
  }

  moved
}

inline fn Sampler.look_up(edit self, k: Probe, drawing: Drawing, inputs: Probes) {
  proved require @is_for(drawing)
  claim @is_for(drawing)
  claim identical(@segment(k), drawing.segment(drawing.segment_index(inputs[k])))
  claim every j in 0..probe_count { j == k or identical(@segment(j), (old self).segment(j)) }

  i = drawing.segment_index(inputs[k])
  Cubic { origin, c0, c1, c2, c3 } = drawing.segment(i)
  (@origins[k], @ends[k]) = (origin, drawing.segment(i + 1).origin)
  (@c0[k], @c1[k], @c2[k], @c3[k]) = (c0, c1, c2, c3)
}

inline fn Sampler.covers(self, k: Probe, x: F64) -> Bool { (@origins[k] <= x) & (x < @ends[k]) }

inline fn Sampler.segment(self, k: Probe) -> Cubic {
  Cubic { origin: @origins[k], c0: @c0[k], c1: @c1[k], c2: @c2[k], c3: @c3[k] }
}
