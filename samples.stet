// The formats that audio may come in. All the arithmetic is done in F32, where full scale is 1.

// This is -600 dB, which leaves room for the gains above the subnormal numbers.
const faintest: F32 = 1e-30

pub trait Sample {
  to_signal(self) -> F32
    claim result.is_finite()

  from_signal(signal: F32) -> Self

  // A sample that's delayed waits as a float, and comes back just as it was.
  to_stored(self) -> F32
    claim identical(result.to_signal(), @to_signal())

  from_stored(stored: F32) -> Self

  // Whether it can hold a signal that's beyond full scale.
  has_headroom() -> Bool
}

pub F32 is Sample {
  // One NaN or infinity would spoil every filter downstream, so they count as silence. So does the
  // far end of a decaying tail, since subnormal numbers would take forty times as long.
  inline fn to_signal(self) -> F32 {
    claim result == if @is_finite() and @abs() >= 1e-30 { self } else { 0.0 }

    if (@abs() >= faintest) & (@abs() <= F32.max_value()) { self } else { 0.0 }
  }

  inline fn from_signal(signal: F32) -> F32 { signal }

  inline fn to_stored(self) -> F32 { self }

  inline fn from_stored(stored: F32) -> F32 { stored }

  inline fn has_headroom() -> Bool { true }
}

pub i16 is Sample {
  inline fn to_signal(self) -> F32 {
    claim -1.0 <= result <= 1.0 and (result > 0.0) == (self > 0) and (result < 0.0) == (self < 0)
    claim (F64(result) * 32_768.0 - F64(self)).abs() <= 0.01

    F32(self) / 32_768.0
  }

  // Rounds to the nearest step. A signal beyond full scale stops at the limit on its own side.
  inline fn from_signal(signal: F32) -> i16 {
    claim if signal >= 1.0 { result == 32_767 }
    claim if signal <= -1.0 { result == -32_768 }
    claim if signal >= 0.0 { result >= 0 }
    claim if not signal > 0.0 { result <= 0 }
    claim if -1.0 <= signal <= 1.0 { (F64(result) - F64(signal) * 32_768.0).abs() <= 2.0 }
    tested claim if not signal.is_nan() {
      (F64(result) - (F64(signal) * 32_768.0).clamp(-32_768.0, 32_767.0)).abs() <= 0.5
    }

    i16((signal * 32_768.0).round_half_even().to_int_clamped(-32_768, 32_767))
  }

  inline fn to_stored(self) -> F32 { @to_signal() }

  // It may have come in as a float.
  inline fn from_stored(stored: F32) -> i16 { i16.from_signal(stored.to_signal()) }

  inline fn has_headroom() -> Bool { false }
}
