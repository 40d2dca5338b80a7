// A fitted curve, laid out so that vector code can look up a different piece in each lane.
part of waveshaper

// A drawing that has been fitted with cubic pieces. It owns no memory, so an audio callback can
// copy or drop one.
pub type Curve {
  pub readonly piece_count: Size,
  // The fit is never farther than this from the drawing.
  pub readonly error: F64,
  // The pieces' starts, by the level of a binary search that meets them, or infinity where there's
  // no piece. Each level sets the next higher bit of a slot, which saves shifting the others, so a
  // piece's slot is its index with the bits reversed.
  first_split: F32,
  second_splits: [F32; 2],
  third_splits: [F32; 8],
  fourth_splits: [F32; 8],
  origin: Column,
  c0: Column,
  c1: Column,
  c2: Column,
  c3: Column,
}
  claim every x: F32 {
    if -1.0 <= x <= 1.0 { @in_slot(@slot_of(x), x).abs() <= output_limit }
  }
  // The levels that the curve doesn't need send every input the same way.
  claim if @piece_count <= 4 { @third_splits.all(split => split > 1.0) }
  claim if @piece_count <= 8 { @fourth_splits.all(split => split > 1.0) }

// One number for each slot.
type Column = [F32; max_pieces]

// How many levels a search has. At the full depth, it can pick among all sixteen pieces.
type Depth = Int where 2 <= it <= full_depth
const full_depth = 4

fn depth_for(piece_count: Size) -> Depth {
  if piece_count <= 4 { 2 } else if piece_count <= 8 { 3 } else { full_depth }
}

// Fits a curve through points that run from left to right. The default tolerance is one pixel on a
// canvas of 400, since a tighter one spends its pieces on the jitter of the hand.
pub fn Curve.fit(points: [Point], tolerance: Tolerance = 0.005) -> Curve fails Refusal {
  claim never panics
  claim terminates
  claim (succeeds or fails :beyond_tolerance) == is_curve(points)
  claim if is_curve(points) {
    drawing = Drawing(points)
    succeeds
      == (quick_count(drawing, tolerance) <= 16 or can_join(drawing, joints_of(drawing), tolerance))
  }

  claim if succeeds {
    1 <= result.piece_count <= 16 and 0.0 <= result.error <= tolerance
  }

  claim if succeeds {
    drawing = Drawing(points)
    fit_pieces(drawing, tolerance) is some(pieces)
      and is_fit(pieces, drawing, tolerance)
      and result.plays(pieces)
  }

  drawing = Drawing(points)
  pieces = fit_pieces(drawing, tolerance) else fail :beyond_tolerance
  Curve.of_pieces(pieces)
}

fn Curve.of_pieces(pieces: [Piece]) -> Curve {
  require pieces.size <= max_pieces
  proved require runs_between(pieces, -1.0, 1.0)
  proved require pieces.all(
    piece => piece.low < piece.high and piece.error >= 0.0 and piece.is_bounded()
  )
  claim never panics
  claim result.plays(pieces) and pieces.any(piece => piece.error == result.error)

  depth = depth_for(pieces.size)
  var error = 0.0, starts = [F32.infinity(); max_pieces]
  var origin = empty_column, c0 = empty_column, c1 = empty_column
  var c2 = empty_column, c3 = empty_column
  for i, piece in pieces {
    invariant every j in 0..i { pieces[j].error <= error }
    invariant if i == 0 {
      error == 0.0
    } else {
      any j in 0..i { pieces[j].error == error }
    }

    invariant every slot in 0..max_pieces {
      j = index_in(slot, depth)
      if j < i {
        cubic = pieces[j].cubic
        identical(starts[slot], pieces[j].low)
          and identical(origin[slot], F32(cubic.origin))
          and identical(c0[slot], F32(cubic.c0))
          and identical(c1[slot], F32(cubic.c1))
          and identical(c2[slot], F32(cubic.c2))
          and identical(c3[slot], F32(cubic.c3))
      } else {
        starts[slot] > 1.0
      }
    }

    error = max(error, piece.error)
    slot = slot_for(i, depth)
    cubic = piece.cubic
    (starts[slot], origin[slot]) = (piece.low, F32(cubic.origin))
    (c0[slot], c1[slot], c2[slot], c3[slot]) =
      (F32(cubic.c0), F32(cubic.c1), F32(cubic.c2), F32(cubic.c3))
  }

  // The level that sets a slot's highest bit is the one that compares with its start.
  var third_splits = [F32.infinity(); 8], fourth_splits = [F32.infinity(); 8]
  third_splits[..4].copy_from(starts[4..8])
  fourth_splits[..].copy_from(starts[8..])
  curve = Curve {
    piece_count: pieces.size,
    error,
    first_split: starts[1],
    second_splits: [starts[2], starts[3]],
    third_splits,
    fourth_splits,
    origin,
    c0,
    c1,
    c2,
    c3,
  }

  proof pieces_are_in_order(pieces)

  // Each comparison with a start tells whether the piece comes before it, so the search finds it.
  prove every i, piece in pieces {
    every x: F32 {
      if piece.holds(x) { curve.slot_of(x) == slot_for(i, depth) }
    }
  } by {
    prove every slot in 1..max_pieces { (x >= starts[slot]) == (index_in(slot, depth) <= i) }
  }

  prove every x: F32 {
    if -1.0 <= x <= 1.0 { curve.in_slot(curve.slot_of(x), x).abs() <= output_limit }
  } by {
    some_piece_holds(pieces, x)
    if pieces.find_where(piece => piece.holds(x)) is some(i) {
      prove identical(curve.in_slot(curve.slot_of(x), x), pieces[i].at(x))
    }
  }

  curve
}

const empty_column: Column = [0.0; max_pieces]

inline fn slot_for(index: Size, depth: Depth) -> Slot {
  require index < 1 << depth
  claim every slot in 0..max_pieces { (index_in(slot, depth) == index) == (slot == result) }

  Int(u8(index).reverse_bits() >> (8 - depth))
}

// Which piece a slot is for. A slot that's too deep for the search gets an index past the last.
spec fn index_in(slot: Int, depth: Depth) -> Int {
  if slot >= 1 << depth { return max_pieces }
  reversed = 8 * (slot % 2) + 4 * (slot / 2 % 2) + 2 * (slot / 4 % 2) + slot / 8
  match depth {
    2 => reversed / 4
    3 => reversed / 2
    else => reversed
  }
}

// Whether every input gets the output of the piece that holds it.
spec fn Curve.plays(self, pieces: [Piece]) -> Bool {
  @piece_count == pieces.size and every piece in pieces {
    piece.error <= @error and every x: F32 {
      if piece.holds(x) { identical(@at(x), piece.at(x)) }
    }
  }
}

// Returns the fitted curve's output for one input, as for plotting it. It's level beyond -1 and 1.
pub fn Curve.at(self, input: F32) -> F32 {
  x = input.clamp(-1.0, 1.0)
  @in_slot(@slot_of(x), x)
}

type Slot = Int where 0 <= it < max_pieces

inline fn Curve.slot_of(self, x: F32) -> Slot {
  var slot = Int(x >= @first_split)
  slot += 2 * Int(x >= @second_splits[slot])
  slot += 4 * Int(x >= @third_splits[slot])
  slot + 8 * Int(x >= @fourth_splits[slot])
}

inline fn Curve.in_slot(self, slot: Slot, x: F32) -> F32 {
  t = x - @origin[slot]
  @c3[slot].mul_add(t, @c2[slot]).mul_add(t, @c1[slot]).mul_add(t, @c0[slot])
}

// Unlike `==`, this tells the two zeros apart.
fn Curve.is_copy_of(self, other: Curve) -> Bool {
  claim if result { identical(self, other) }

  @piece_count == other.piece_count
    and @error.bits() == other.error.bits()
    and @first_split.bits() == other.first_split.bits()
    and have_same_bits(@second_splits, other.second_splits)
    and have_same_bits(@third_splits, other.third_splits)
    and have_same_bits(@fourth_splits, other.fourth_splits)
    and have_same_bits(@origin, other.origin)
    and have_same_bits(@c0, other.c0)
    and have_same_bits(@c1, other.c1)
    and have_same_bits(@c2, other.c2)
    and have_same_bits(@c3, other.c3)
}

inline fn have_same_bits<n>(a: [F32; n], b: [F32; n]) -> Bool {
  claim if result { identical(a, b) }

  every k in 0..n { a[k].bits() == b[k].bits() }
}

// A row is one AVX-512 vector, or two AVX2 vectors whose work overlaps.
const lanes = 16
type Row = [F32; lanes]
type Slots = [u32; lanes]

// Inputs from -1 to 1, and the slots of their pieces.
data Located { x: Row, slots: Slots }

// Picks each lane's piece by a binary search. One that's deeper than the curve needs finds the same
// pieces.
inline fn Curve.locate(self, inputs: Row, depth: Depth) -> Located {
  claim every k in 0..lanes { identical(result.x[k], inputs[k].clamp(-1.0, 1.0)) }
  claim if depth >= depth_for(@piece_count) { @has_located(result, depth) }

  var x = [F32(0); lanes], split = [F32(0); lanes], slots = [u32(0); lanes]
  for k in 0..lanes { x[k] = inputs[k].clamp(-1.0, 1.0) }

  (lower, upper) = (@second_splits[0], @second_splits[1])
  for k in 0..lanes {
    is_upper = x[k] >= @first_split
    slots[k] = u32(is_upper)
    split[k] = if is_upper { upper } else { lower }
  }

  slots = descend(slots, x, split, 2)
  if depth >= 3 {
    slots = descend(slots, x, pick_of_eight(@third_splits, slots), 4)
  }

  if depth >= full_depth {
    slots = descend(slots, x, pick_of_eight(@fourth_splits, slots), 8)
  }

  Located { x, slots }
}

spec fn Curve.has_located(self, located: Located, depth: Depth) -> Bool {
  every k in 0..lanes {
    located.slots[k] == @slot_of(located.x[k]) and (depth == full_depth or located.slots[k] < 8)
  }
}

inline fn descend(slots: Slots, x: Row, split: Row, bit: u32) -> Slots {
  claim every k in 0..lanes {
    result[k] == if x[k] >= split[k] { slots[k] | bit } else { slots[k] }
  }

  var next = [u32(0); lanes]
  for k in 0..lanes {
    next[k] = if x[k] >= split[k] { slots[k] | bit } else { slots[k] }
  }

  next
}

// Evaluates each lane's piece by Horner's rule.
inline fn Curve.evaluate(self, located: Located, depth: Depth) -> Row {
  claim if @has_located(located, depth) {
    every k in 0..lanes {
      identical(result[k], @in_slot(@slot_of(located.x[k]), located.x[k]))
    }
  }

  slots = located.slots
  origin = pick(@origin, slots, depth)
  var t = [F32(0); lanes]
  for k in 0..lanes { t[k] = located.x[k] - origin[k] }

  var y = pick(@c3, slots, depth)
  y = mul_add(y, t, pick(@c2, slots, depth))
  y = mul_add(y, t, pick(@c1, slots, depth))
  mul_add(y, t, pick(@c0, slots, depth))
}

inline fn mul_add(a: Row, b: Row, c: Row) -> Row {
  var sum = [F32(0); lanes]
  for k in 0..lanes { sum[k] = a[k].mul_add(b[k], c[k]) }
  sum
}

// Looks up each lane's slot. Short of the full depth, only a column's first half is used.
inline fn pick(column: Column, slots: Slots, depth: Depth) -> Row {
  if depth < full_depth { return pick_of_eight(column[..8], slots) }

  var row = [F32(0); lanes]
  for k in 0..lanes { row[k] = column[slots[k] & 15] }
  row
}

// AVX2 takes one instruction to look among eight floats, and five among sixteen. AVX-512 takes two
// among eight and one among sixteen, so there the eight are doubled, once for a whole block.
inline fn pick_of_eight(eight: [F32], slots: Slots) -> Row {
  require eight.size == 8

  // With `claim same as` in place of these, a user's release gives up the choice of processor.
  claim never panics
  claim terminates
  claim identical(result, plain_pick_of_eight(eight, slots))

  var row = [F32(0); lanes]
  if has_vectors() and not has_avx512() {
    for k in 0..lanes { row[k] = eight[slots[k] & 7] }
  } else {
    var doubled = [F32(0); 16]
    for k in 0..16 { doubled[k] = eight[k & 7] }
    for k in 0..lanes { row[k] = doubled[slots[k] & 15] }
  }

  row
}

fn plain_pick_of_eight(eight: [F32], slots: Slots) -> Row {
  require eight.size == 8

  var row = [F32(0); lanes]
  for k in 0..lanes { row[k] = eight[slots[k] & 7] }
  row
}
