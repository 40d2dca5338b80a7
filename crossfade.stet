// The vector loops that play a fade.
part of waveshaper

simd fn crossfade<S: Sample + Plain>(from: Tone, fade: Fade, edit block: [S]) {
  require block.size <= fade.remaining()
  claim if fade.can_follow(from) {
    every i in 0..block.size {
      identical(block[i], S.from_signal(fade.after(i).signal(from, (old block)[i].to_signal())))
    }
  }

  // Fades with a ceiling share one loop, so that the other loops needn't test for one.
  if from.ceiling is not none or fade.target.ceiling is not none {
    fade_rows(from, fade, edit block, full_depth, may_hold: true)
    return
  }

  // Turned fades are rare, and share one loop so that the other loops needn't allow for them.
  if fade.is_turned {
    fade_rows(from, fade, edit block, full_depth, may_hold: false)
    return
  }

  match depth_for(max(from.curve.piece_count, fade.target.curve.piece_count)) {
    2 => fade_rows(from, fade, edit block, 2, may_hold: false)
    3 => fade_rows(from, fade, edit block, 3, may_hold: false)
    else => fade_rows(from, fade, edit block, full_depth, may_hold: false)
  }
}

inline fn fade_rows<S: Sample + Plain>(
  from: Tone,
  fade: Fade,
  edit block: [S],
  depth: Depth,
  may_hold: Bool,
) {
  require block.size <= fade.remaining()
  proved require depth >= depth_for(from.curve.piece_count)
  proved require depth >= depth_for(fade.target.curve.piece_count)
  proved require may_hold or (from.ceiling is none and fade.target.ceiling is none)
  claim if fade.can_follow(from) {
    every i in 0..block.size {
      identical(block[i], S.from_signal(fade.after(i).signal(from, (old block)[i].to_signal())))
    }
  }

  // The share is the second tone's.
  first = if fade.is_turned { fade.target } else { from }
  second = if fade.is_turned { from } else { fade.target }
  if fade.shares_curve {
    map_rows(
      edit block,
      dry => from.locate(dry, depth),
      (at, dry, located) => {
        wet = from.curve.evaluate(located, depth)
        fade.between(at, first.blend(dry, wet, may_hold), second.blend(dry, wet, may_hold))
      },
    )
  } else {
    map_rows(
      edit block,
      dry => (first.locate(dry, depth), second.locate(dry, depth)),
      (at, dry, located) => {
        before = first.blend(dry, first.curve.evaluate(located.0, depth), may_hold)
        after = second.blend(dry, second.curve.evaluate(located.1, depth), may_hold)
        fade.between(at, before, after)
      },
    )
  }
}

// Blends two tones' rows, which start so many samples from now.
inline fn Fade.between(self, at: Size, before: Row, after: Row) -> Row {
  claim every k in 0..lanes {
    if at + k < @remaining() {
      identical(result[k], (after[k] - before[k]).mul_add(@after(at + k).share(), before[k]))
    }
  }

  var blend = [F32(0); lanes]
  for k in 0..lanes {
    blend[k] = (after[k] - before[k]).mul_add(@share_after(i32.wrap(at) +% i32(k)), before[k])
  }

  blend
}
