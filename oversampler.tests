import ./interpolation { tap_sets }
import ./plain { plain_oversampled }
import ./playing { played }
import ./sketches { Sketch, noise, points_of, soft_clip, straight }

test "any tone sounds like the plain version" (sketch: Sketch, drive: u8, mix: u8, size: u8) {
  curve = Curve.fit(points_of(sketch)) catch :beyond_tolerance { return }
  (tone, factor) = (Tone { curve, drive: F32(drive) / 64.0, mix: F32(mix) / 255.0 }, each(2, 4, 8))
  audio = noise(size + Int(20))
  expected = plain_oversampled(tone, factor, audio)
  for i, sample in played(tone, audio, factor) { expect F64(sample).is_near(expected[i], 2e-6) }
}

// Each sample has the sign of its tap, which makes the point in the middle as large as it can be.
fn worst_case(peak: F32) -> List<F32> {
  tap_sets[3].map(tap => if tap < 0.0 { -peak } else { peak }) + List.filled(memory, F32(0))
}

test "the largest floats come out finite, at any gains" {
  tone = Tone {
    curve: Curve.fit(soft_clip()),
    drive: each(0.0, 1.0, 1e6),
    makeup: 1e6,
    mix: each(1e-9, 1.0),
  }

  expect played(tone, worst_case(F32.max_value()), each(2, 8)).all(sample => sample.is_finite())
}

test "the largest floats are filtered like any others" {
  (curve, factor, huge) = (Curve.fit(straight()), each(2, 4, 8), F32(2).powi(127))
  expect played(Tone { curve, drive: 0.25 / huge }, worst_case(huge), factor)
    == played(Tone { curve, drive: 0.25 }, worst_case(1.0), factor)
}

test "what counts as silence never reaches the filters, and the faintest sound does" {
  (tone, factor) = (Tone { curve: Curve.fit(straight()), drive: 1e6 }, each(2, 4, 8))
  silent = worst_case(each(F32.nan(), F32.infinity(), 9e-31, 1e-40))
  expect played(tone, silent, factor).all(sample => sample == 0.0)
  expect played(tone, [F32(1e-30); memory + 1], factor)[memory].is_near(1e-24, 1e-29)
}

test "the largest floats stay finite through a fade, either way" {
  loud = Tone { curve: Curve.fit(straight()), drive: 1e6, makeup: 1e6, mix: each(0.05, 1.0) }
  clean = Tone { curve: Curve.fit(soft_clip()), drive: 0.0, mix: 0.0 }
  var shaper = Shaper(clean, each(2, 8))
  for target in [loud, clean, loud] {
    var block = worst_case(F32.max_value())
    shaper.change_to(target, over: 200)
    shaper.process(edit block)
    expect block.all(sample => sample.is_finite())
  }
}
