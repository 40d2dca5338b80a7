// Reads a drawing at many inputs at once.
import masks
import ./cubic { Cubic }
import ./drawing { Drawing }

pub const probe_count = 40
pub type Probes = [F64; probe_count]

// Remembers the segment that each probe last fell in. As a search closes in on a piece's end, the
// probes barely move, so nearly all of them are read with no lookup.
pub type Sampler {
  // A probe's segment covers the inputs from its origin up to its end. At first that's none.
  origins: Probes = [0.0; probe_count],
  ends: Probes = [0.0; probe_count],
  c0: Probes = [0.0; probe_count],
  c1: Probes = [0.0; probe_count],
  c2: Probes = [0.0; probe_count],
  c3: Probes = [0.0; probe_count],
}

pub fn Sampler.new() -> Sampler { Sampler {} }

// Returns the drawing's output at each input. A sampler has to be kept to one drawing.
pub inline fn Sampler.read(edit self, drawing: Drawing, inputs: Probes) -> Probes {
  var moved: u64 = 0
  for at in 0..probe_count by 8 {
    var row: u32 = 0
    for k in 0..8 {
      is_inside = (@origins[at + k] <= inputs[at + k]) & (inputs[at + k] < @ends[at + k])
      row |= if is_inside { 0 } else { u32(1) << k }
    }

    moved |= u64(row) << at
  }

  while moved != 0 {
    k = masks.first_set_bit(moved)
    i = drawing.segment_index(inputs[k])
    Cubic { origin, c0, c1, c2, c3 } = drawing.segment(i)
    (@origins[k], @ends[k]) = (origin, drawing.segment(i + 1).origin)
    (@c0[k], @c1[k], @c2[k], @c3[k]) = (c0, c1, c2, c3)
    moved = masks.clear_first_set_bit(moved)
  }

  var outputs = [0.0; probe_count]
  for k in 0..probe_count {
    segment = Cubic { origin: @origins[k], c0: @c0[k], c1: @c1[k], c2: @c2[k], c3: @c3[k] }
    outputs[k] = segment.at(inputs[k])
  }

  outputs
}
