import math { pi }
import ./plain { plain_spectrum }
import ./sketches { Sketch, corners, points_of, rectifier, soft_clip, straight, through, traced }

test "a straight line adds nothing" {
  spectrum = Tone { curve: Curve.fit(straight()) }.spectrum()
  expect spectrum.fundamental.is_near(0.5, 1e-7) and spectrum.offset.is_near(0.0, 1e-7)
  expect spectrum.overtones.size == 15 and spectrum.overtones.all(amplitude => amplitude < 1e-7)
  expect spectrum.distortion() is some(distortion) and distortion < 1e-6
}

// Chebyshev's third polynomial turns a full-scale note into its third harmonic alone.
test "overtones are measured with the tone's mix" {
  tone = Tone { curve: Curve.fit(traced(401, x => 4.0 * x * x * x - 3.0 * x)), mix: 0.2 }
  spectrum = tone.spectrum(level: 1.0, count: 4)
  expect spectrum.fundamental.is_near(0.8, 1e-4)
  for i, expected in [0.0, 0.2, 0.0, 0.0] { expect spectrum.overtones[i].is_near(expected, 1e-4) }
  expect spectrum.distortion() is some(distortion) and distortion.is_near(0.25, 1e-4)
}

test "a square wave has the textbook's odd overtones, up to the highest that can be asked for" {
  spectrum = Tone { curve: Curve.fit(straight()), drive: 1e6 }.spectrum(count: 1024)
  expect spectrum.fundamental.is_near(4.0 / pi, 1e-6)
  expect spectrum.distortion() is some(distortion) and distortion.is_near(0.4834, 1e-3)
  for i, amplitude in spectrum.overtones {
    expected = if i % 2 == 1 { 4.0 / pi / F64(i + 2) } else { 0.0 }
    expect amplitude.is_near(expected, 0.01 * expected + 1e-9)
  }
}

test "a rectifier has the textbook's even overtones and offset" {
  spectrum = Tone { curve: Curve.fit(rectifier()) }.spectrum(level: 1.0)
  expect spectrum.offset.is_near(2.0 / pi, 1e-6) and spectrum.fundamental < 1e-9
  for i, amplitude in spectrum.overtones {
    expected = if i % 2 == 0 { 4.0 / pi / F64((i + 2).pow(2) - 1) } else { 0.0 }
    expect amplitude.is_near(expected, 1e-6)
  }
}

test "fitting adds no even overtones to a symmetric drawing, however loose it is" {
  spectrum = Tone { curve: Curve.fit(soft_clip(), each(0.001, 0.05)) }.spectrum(level: 1.0)
  for i in 0..15 by 2 { expect spectrum.overtones[i] < 1e-7 }
  expect spectrum.overtones[1] > 0.1
}

test "a level curve leaves only its offset" {
  spectrum = Tone { curve: Curve.fit(through([(-1.0, -0.25), (1.0, -0.25)])) }.spectrum(count: 0)
  expect spectrum == Spectrum { fundamental: 0.0, overtones: [], all_overtones: 0.0, offset: -0.25 }
  expect spectrum.distortion() is none
}

test "a curve that's the same on both sides leaves no note to compare the overtones with" {
  curve = Curve.fit(each(rectifier(), traced(41, x => x * x), traced(60, x => (7.0 * x).cos())))
  tone = Tone { curve, drive: each(0.7, 1.0, 30.0), makeup: each(1e-9, 1.0, 1e6) }
  spectrum = tone.spectrum(level: each(0.1, 0.5, 1.0))
  expect spectrum.distortion() is none and spectrum.all_overtones > 0.0
}

test "an upside-down copy that cancels the original leaves no note to compare with" {
  inverter = Curve.fit(through([(-1.0, 1.0), (1.0, -1.0)]))
  expect Tone { curve: inverter, makeup: 3.0, mix: 0.25 }.spectrum().distortion() is none
}

test "a note that's only faint still has its distortion" {
  // A hundred-thousandth of the note gets past the rectifier, whose overtones come to 0.435 of it.
  leaky = Tone { curve: Curve.fit(rectifier()), mix: 0.99999 }
  expect leaky.spectrum().distortion() is some(leak) and leak.is_near(43_500.0, 500.0)

  quiet = Tone { curve: Curve.fit(straight()), drive: 1e6, makeup: 1e-20 }
  expect quiet.spectrum().distortion() is some(square) and square.is_near(0.4834, 1e-3)
}

// This is Parseval's theorem, on a note of another phase and length than the package's own.
test "the parts add up to the power of the output" {
  lopsided = through([(-1.0, -0.4), (-0.3, -0.3), (0.0, 0.0), (0.2, 0.5), (1.0, 0.9)])
  tone = Tone { curve: Curve.fit(lopsided), drive: 1.5, makeup: 0.8, mix: 0.9 }
  var note = List.filled_by(5000, i => F32(0.6 * (1.0 + 2.0 * pi * F64(i) / 5000.0).sin()))
  tone.process(edit note)

  spectrum = tone.spectrum(level: 0.6, count: 100)
  power =
    spectrum.offset.powi(2) + (spectrum.fundamental.powi(2) + spectrum.all_overtones.powi(2)) / 2.0
  expect power.is_near(note.sum(x => F64(x).powi(2)) / 5000.0, 1e-6)
  expect spectrum.overtones.sum(x => x * x).sqrt().is_near(spectrum.all_overtones, 1e-6)
}

// The sums are taken in another order, so they may differ by F64's rounding.
fn expect_plain_spectrum(tone: Tone, level: Level, count: OvertoneCount) {
  (fast, plain) = (tone.spectrum(level, count), plain_spectrum(tone, level, count))
  margin = 1e-12 * (plain.fundamental + plain.all_overtones + plain.offset.abs())
  expect fast.fundamental.is_near(plain.fundamental, margin)
  expect fast.all_overtones.is_near(plain.all_overtones, margin)
  expect fast.offset.is_near(plain.offset, margin)
  expect (fast.distortion() is none) == (plain.distortion() is none)
  expect fast.overtones.size == count
  for i, amplitude in plain.overtones { expect fast.overtones[i].is_near(amplitude, margin) }
}

test "any tone has the plain version's spectrum" (sketch: Sketch, drive: u8, mix: u8, level: u8) {
  curve = Curve.fit(points_of(sketch)) catch :beyond_tolerance { return }
  tone = Tone { curve, drive: F32(drive) / 16.0, mix: F32(mix) / 255.0 }
  expect_plain_spectrum(tone, (F32(level) + 1.0) / 256.0, count: 3)
}

test "any number of overtones are the plain version's" {
  lopsided = through([(-1.0, -0.4), (-0.3, -0.3), (0.0, 0.0), (0.2, 0.5), (1.0, 0.9)])
  expect_plain_spectrum(Tone { curve: Curve.fit(lopsided), drive: 3.0 }, 0.5, each(0, 15, 16, 100))
}

test "odd curves and faint notes have the plain version's spectrum" {
  step = corners([(0.0, -1.0), (1e-12, 1.0)])
  spike = corners([(-1e-12, 0.0), (0.0, 1.0), (1e-12, 0.0)])
  curve = Curve.fit(each(straight(), rectifier(), step, spike))
  expect_plain_spectrum(Tone { curve, drive: each(1.0, 1e6) }, each(1.0, 1e-29, 1e-45), count: 4)
}
