const zero = Cubic { origin: 0.0, c0: 0.0, c1: 0.0, c2: 0.0, c3: 0.0 }

fn cubic_of(n: [i8; 5]) -> Cubic {
  Cubic { origin: F64(n[0]) / 128.0, c0: F64(n[1]), c1: F64(n[2]), c2: F64(n[3]), c3: F64(n[4]) }
}

test "the largest gap may be at an end or at a turn" {
  expect Cubic { ..zero, c1: -2.0 }.largest_gap(zero, 0.0, 1.0) == 2.0
  expect Cubic { ..zero, c0: 1.0, c2: -1.0 }.largest_gap(zero, -1.0, 1.0) == 1.0
  expect Cubic { ..zero, c1: -3.0, c3: 1.0 }.largest_gap(zero, 0.0, 1.5) == 2.0
  expect zero.largest_gap(zero, -1.0, 1.0) == 0.0
}

// The proofs of the tolerance stop at this calculation, so it's tried at every scale that a drawing
// can have, and with each term missing or tiny.
test "the largest gap is found however narrow and lopsided a cubic is" (numbers: [i8; 4]) {
  set_time_limit(120s)
  width = each(1.0, 1e-4, 1e-12, 1e-40)
  (square, cube) = (each(1.0, 1e-9, 0.0), each(1.0, 1e-9, 1e-20, 0.0))
  cubic = Cubic {
    origin: 0.0,
    c0: F64(numbers[0]),
    c1: F64(numbers[1]) / width,
    c2: square * F64(numbers[2]) / width.powi(2),
    c3: cube * F64(numbers[3]) / width.powi(3),
  }

  var sampled = 0.0
  for i in 0..=200 {
    sampled = max(sampled, cubic.at(width * F64(i - 100) / 100.0).abs())
  }

  expect sampled - 1e-9 <= cubic.largest_gap(zero, -width, width) <= sampled + 0.02
}

test "moving the origin changes no value" (numbers: [i8; 5], origin: i8, x: i8) {
  cubic = cubic_of(numbers)
  moved = cubic.about(F64(origin) / 128.0)
  expect moved.at(F64(x) / 128.0).is_near(cubic.at(F64(x) / 128.0), 1e-9)
}

test "the largest gap is the one that dense sampling finds" (first: [i8; 5], second: [i8; 5]) {
  a = cubic_of(first)
  b = cubic_of(second)
  var sampled = 0.0
  for i in 0..=1500 {
    x = F64(i) / 1000.0 - 0.5
    sampled = max(sampled, (a.at(x) - b.at(x)).abs())
  }

  expect sampled - 1e-9 <= a.largest_gap(b, -0.5, 1.0) <= sampled + 1e-3
}
