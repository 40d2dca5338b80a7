import ./plain { plain_signal }
import ./playing { as_block, bits }
import ./sketches { Sketch, every_i16, hard_clip, noise, points_of, soft_clip, straight, zigzag }

const odd_floats: List<F32> = [
  -0.0,
  1e-45,
  3.0,
  F32.max_value(),
  F32.min_value(),
  F32.infinity(),
  -F32.infinity(),
  F32.nan(),
]

test "drive comes before the curve, and makeup before the mix" {
  tone = Tone { curve: Curve.fit(hard_clip()), drive: 2.0, makeup: 0.5, mix: 0.25 }
  expect as_block<F32>(tone, [0.0, 0.125, 0.5, -2.0]) == [0.0, 0.125, 0.4375, -1.5625]
  expect as_block<i16>(tone, [0, 4096, 16_384, -32_768]) == [0, 4096, 14_336, -26_624]
}

test "audio follows the drawing" (sketch: Sketch, drive: u8, makeup: u8, mix: u8, size: u8) {
  points = points_of(sketch)
  tone = Tone {
    curve: Curve.fit(points, 0.001) catch :beyond_tolerance { return },
    drive: F32(drive) / 16.0,
    makeup: F32(makeup) / 64.0,
    mix: F32(mix) / 255.0,
  }

  drawing = Drawing(points)
  audio = noise(size)
  for i, sample in as_block(tone, audio) {
    wet = F64(tone.makeup) * drawing.at((audio[i] * tone.drive).clamp(-1.0, 1.0))
    expected = F64(audio[i]) + F64(tone.mix) * (wet - F64(audio[i]))
    expect F64(sample).is_near(expected, F64(tone.mix * tone.makeup) * tone.curve.error + 1e-6)
  }
}

test "a mix of zero changes no bit" {
  tone = Tone { curve: Curve.fit(zigzag(16)), drive: 1e6, makeup: 1e6, mix: 0.0 }
  audio = odd_floats + noise(50)
  expect bits(as_block(tone, audio)) == bits(audio)
  expect as_block(tone, every_i16()) == every_i16()
}

test "no 16-bit sample wraps around, however large the gains" {
  gain = each(1, 2, 1000)
  tone = Tone { curve: Curve.fit(straight()), drive: F32(gain), makeup: F32(gain * gain) }
  expect as_block(tone, every_i16())
    == every_i16().map(sample => i16((Int(sample) * gain.pow(3)).clamp(-32_768, 32_767)))
}

test "turning the lowest sample upside down gives the highest" {
  inverter = Tone {
    curve: Curve.fit([Point { input: -1.0, output: 1.0 }, Point { input: 1.0, output: -1.0 }]),
  }

  expect as_block<i16>(inverter, [-32_768, 32_767, 0]) == [32_767, -32_767, 0]
}

test "16-bit samples round to the nearest step, and halves to the even one" {
  tone = Tone { curve: Curve.fit(straight()), makeup: 0.25 }
  expect as_block<i16>(tone, [1, 2, 3, 6, -1, -2, -3, -6]) == [0, 0, 1, 2, 0, 0, -1, -2]
}

test "every float comes out finite, and a broken one as silence" {
  gain = each(F32(0), F32(1), F32(1e6))
  tone = Tone {
    curve: Curve.fit(soft_clip()),
    drive: gain,
    makeup: gain,
    mix: each(1e-9, 0.5, 1.0),
  }

  for i, sample in as_block(tone, odd_floats) {
    expect sample.is_finite()
    if odd_floats[i].is_finite() {
      expect sample * odd_floats[i] >= 0.0
    } else {
      expect sample == 0.0
    }
  }
}

test "a sample comes out the same wherever in a block it falls" {
  tone = Tone { curve: Curve.fit(each(soft_clip(), zigzag(16))), drive: 0.9, mix: 0.7 }
  audio = noise(each(0..50))
  expect bits(as_block(tone, audio)) == audio.map(x => as_block(tone, [x])[0].bits())
}

test "a sample below -600 dB counts as silence" {
  expect as_block<F32>(Tone { curve: Curve.fit(straight()) }, [1e-30, 9e-31, -1e-40])
    == [1e-30, 0.0, 0.0]
}

test "each depth of search gives the plain version's bits, in blocks of any size" {
  curve = Curve.fit(zigzag(each(1, 4, 5, 8, 9, 16)))
  tone = Tone { curve, drive: 0.9, mix: 0.7, ceiling: each(none, Ceiling.of(0.4)) }
  floats = (odd_floats + noise(60))[..each(0, 1, 15, 16, 17, 32, 37, 68)]
  expect bits(as_block(tone, floats)) == floats.map(x => plain_signal(tone, x).bits())

  integers = floats.map(x => i16.from_signal(x.to_signal()))
  expect as_block(tone, integers) == integers.map(x => i16.from_signal(plain_signal(tone, x)))
}

test "any tone gives the plain version's bits" (
  sketch: Sketch,
  drive: Gain,
  makeup: Gain,
  mix: Mix,
  ceiling: Ceiling?,
  audio: List<F32>,
) {
  curve = Curve.fit(points_of(sketch)) catch :beyond_tolerance { return }
  tone = Tone { curve, drive, makeup, mix, ceiling }
  expected = if mix == 0.0 { audio } else { audio.map(x => plain_signal(tone, x)) }
  expect bits(as_block(tone, audio)) == bits(expected)
}

test "a hard clip that's drawn with two points keeps silence silent" {
  points = [Point { input: -0.3, output: -0.75 }, Point { input: 0.3, output: 0.75 }]
  expect as_block<F32>(Tone { curve: Curve.fit(points) }, [0.0]) == [0.0]
}

test "any drawing that's symmetric, or has a point at zero, keeps silence silent" (sketch: Sketch) {
  (left, right) = (
    points_of(sketch).filter(point => point.input < 0.0),
    points_of(sketch).filter(point => point.input > 0.0),
  )
  mirrored = right.reversed().map(p => Point { ..p, input: -p.input, output: -p.output })
  points = each(mirrored + right, left + [Point { input: 0.0, output: 0.0 }] + right)
  curve = Curve.fit(points, each(0.0001, 0.005, 0.3)) catch :beyond_tolerance { return }
  expect as_block<F32>(Tone { curve, makeup: 1e6 }, [0.0, -0.0]) == [0.0, 0.0]
}
