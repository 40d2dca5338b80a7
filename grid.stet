// Cuts the inputs into equal cells, so that the search for a segment starts close to it.
part of drawing

type Grid {
  // Every input in a cell is in one of `span` segments, from that cell's first on.
  firsts: List<Size>,
  span: Size,
} where firsts.size > 0

// The segments up to a cell's first start in earlier cells, and those past its span in later ones.
spec fn Grid.suits(self, origins: [F64]) -> Bool {
  @span >= 1 and every cell, first in @firsts {
    first + @span <= origins.size and every i in 1..origins.size {
      (i > first or cell_of(origins[i], @firsts.size) < cell)
        and (i < first + @span or cell_of(origins[i], @firsts.size) > cell)
    }
  }
}

fn Grid.new(origins: [F64]) -> Grid {
  require origins.size > 0
  proved require is_rising(origins)
  claim result.suits(origins)

  inner = origins[1..]
  cell_count = 2 * origins.size
  var firsts = List.filled(cell_count, Size(0))
  for done, x in inner {
    invariant firsts.size == cell_count
    invariant every cell in 0..cell_count {
      firsts[cell] == inner[..done].count(y => cell_of(y, cell_count) == cell)
    }

    firsts[cell_of(x, cell_count)] += 1
  }

  span = (firsts.max() else 0) + 1
  spec counts = firsts
  prove every cell in 0..cell_count {
    counts[cell] < span
      and count_before(inner, cell_count, cell + 1)
        == count_before(inner, cell_count, cell) + counts[cell]
  }

  prove span <= origins.size

  var passed = 0
  for cell, edit first in firsts {
    invariant passed == count_before(inner, cell_count, cell)
    invariant every c in cell..cell_count { firsts[c] == counts[c] }
    invariant every c in 0..cell {
      firsts[c] == min(count_before(inner, cell_count, c), origins.size - span)
    }

    (first, passed) = (min(passed, origins.size - span), passed + first)
  }

  prove every cell in 0..=cell_count {
    every i in 0..inner.size {
      (cell_of(inner[i], cell_count) < cell) == (i < count_before(inner, cell_count, cell))
    }
  } by {
    the_first_come_before(inner, cell_count, cell)
  }

  Grid { firsts, span }
}

inline fn Grid.first_near(self, x: F64) -> Size { @firsts[cell_of(x, @firsts.size)] }

inline fn cell_of(x: F64, cell_count: Size) -> Size {
  require cell_count > 0
  claim result < cell_count

  ((x + 1.0) * (F64(cell_count) / 2.0)).to_int_clamped(0, cell_count - 1)
}

spec fn is_rising(xs: [F64]) -> Bool {
  every j in 0..xs.size {
    every i in 0..j { xs[i] < xs[j] }
  }
}

spec fn count_before(xs: [F64], cell_count: Size, cell: Int) -> Int {
  require cell_count > 0

  xs.count(x => cell_of(x, cell_count) < cell)
}

// Rounding may put an input in the next cell, but it never puts two inputs out of order.
proof fn cells_are_in_order(x: F64, y: F64, cell_count: Size) {
  require x <= y, cell_count > 0
  claim cell_of(x, cell_count) <= cell_of(y, cell_count)

  scale = F64(cell_count) / 2.0
  prove 0.4 <= scale <= 1e18
  prove x + 1.0 <= y + 1.0
  prove (x + 1.0) * scale <= (y + 1.0) * scale
}

proof fn the_first_come_before(xs: [F64], cell_count: Size, cell: Int) {
  require is_rising(xs), cell_count > 0
  decreases xs.size
  claim every i in 0..xs.size {
    (cell_of(xs[i], cell_count) < cell) == (i < count_before(xs, cell_count, cell))
  }

  if xs.size > 0 {
    last = xs.size - 1
    the_first_come_before(xs[..last], cell_count, cell)
    prove every i in 0..last { cell_of(xs[i], cell_count) <= cell_of(xs[last], cell_count) } by {
      cells_are_in_order(xs[i], xs[last], cell_count)
    }
  }
}
