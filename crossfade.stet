// The vector loops that play a fade.
part of waveshaper

simd fn crossfade<S: Sample + Plain>(from: Tone, fade: Fade, edit block: [S]) {
  require block.size <= fade.remaining()
  claim if fade.can_follow(from) {
    every i in 0..block.size {
      identical(block[i], S.from_signal(fade.after(i).signal(from, (old block)[i].to_signal())))
    }
  }

  // Fades with a ceiling share one loop, so that the other loops needn't test for one.
  if from.ceiling is not none or fade.target.ceiling is not none {
    fade_rows(from, fade, edit block, full_depth, may_hold: true)
    return
  }

  // Turned fades are rare, and share one loop so that the other loops needn't allow for them.
  if fade.is_turned {
    fade_rows(from, fade, edit block, full_depth, may_hold: false)
    return
  }

  match depth_for(max(from.curve.piece_count, fade.target.curve.piece_count)) {
    2 => fade_rows(from, fade, edit block, 2, may_hold: false)
    3 => fade_rows(from, fade, edit block, 3, may_hold: false)
    else => fade_rows(from, fade, edit block, full_depth, may_hold: false)
  }
}

inline fn fade_rows<S: Sample + Plain>(
  from: Tone,
  fade: Fade,
  edit block: [S],
  depth: Depth,
  may_hold: Bool,
) {
  require block.size <= fade.remaining()
  proved require depth >= depth_for(from.curve.piece_count)
  proved require depth >= depth_for(fade.target.curve.piece_count)
  proved require may_hold or (from.ceiling is none and fade.target.ceiling is none)
  claim if fade.can_follow(from) {
    every i in 0..block.size {
      identical(block[i], S.from_signal(fade.after(i).signal(from, (old block)[i].to_signal())))
    }
  }

  (first, second) = fade.in_order(from, fade.target)
  if fade.shares_curve {
    map_rows(
      edit block,
      dry => from.locate(dry, depth),
      (at, dry, located) => {
        wet = from.curve.evaluate(located, depth)
        fade.blend_rows(at, first.mix_row(dry, wet, may_hold), second.mix_row(dry, wet, may_hold))
      },
    )
  } else {
    map_rows(
      edit block,
      dry => (first.locate(dry, depth), second.locate(dry, depth)),
      (at, dry, located) => {
        before = first.mix_row(dry, first.curve.evaluate(located.0, depth), may_hold)
        after = second.mix_row(dry, second.curve.evaluate(located.1, depth), may_hold)
        fade.blend_rows(at, before, after)
      },
    )
  }
}

// Blends two tones' rows, which start so many samples from now. The share is the second's.
inline fn Fade.blend_rows(self, at: Size, first: Row, second: Row) -> Row {
  claim every k in 0..lanes {
    if at + k < @remaining() {
      identical(result[k], (second[k] - first[k]).mul_add(@after(at + k).share(), first[k]))
    }
  }

  var blend = [F32(0); lanes]
  for k in 0..lanes {
    blend[k] = @blend_sample(i32.wrap(at) +% i32(k), first[k], second[k])
  }

  blend
}

// Blends an oversampled stretch of the tone that's being left with the target's. That comes after
// the filters, so a change isn't late.
inline fn Fade.blend_stretch(self, target: [F32], edit signal: [F32]) {
  require target.size == signal.size <= stretch_size
  proved require signal.size <= @remaining()
  claim every i in 0..signal.size {
    identical(signal[i], @after(i).blended((old signal)[i], target[i]))
  }

  for i in 0..signal.size {
    (first, second) = @in_order(signal[i], target[i])
    signal[i] = @blend_sample(i32(i), first, second)
  }
}
