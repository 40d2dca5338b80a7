import math { pi }
import ./plain { loudness, plain_makeup, plain_note }
import ./playing { as_block, as_clip }
import ./sketches {
  Mark, Sketch, corners, hard_clip, noise, points_of, rectifier, sine, soft_clip, straight, through,
  traced,
}

// The mean square difference between all pairs of samples is twice the variance.
fn plain_rms(audio: [F32]) -> F64 {
  var total = 0.0
  for a in audio {
    for b in audio { total += (F64(a) - F64(b)).powi(2) }
  }

  (total / 2.0).sqrt() / F64(audio.size)
}

test "the gain undoes a clean boost, whatever the tone's makeup and mix" {
  tone = Tone { curve: Curve.fit(straight()), drive: 4.0, makeup: 9.0, mix: each(0.0, 0.5, 1.0) }
  expect tone.suggest_makeup(level: 0.25).is_near(0.25, 1e-6)
  expect tone.suggest_makeup_for<i16>([100, -8000, 3000]).is_near(0.25, 1e-6)
}

test "a square wave is turned down to the note's RMS level" {
  tone = Tone { curve: Curve.fit(straight()), drive: 1e6 }
  expect tone.suggest_makeup().is_near(0.5 / F32(2).sqrt(), 1e-4)
}

test "a rectifier's offset doesn't count as loudness" {
  expected = (0.5 / (0.5 - 4.0 / (pi * pi))).sqrt()
  expect F64(Tone { curve: Curve.fit(rectifier()) }.suggest_makeup()).is_near(expected, 1e-5)
}

test "silence can't be matched" {
  tone = Tone { curve: Curve.fit(hard_clip()) }
  audio: List<F32> = each([], [0.0, 0.0], [0.1, 0.1, 0.1], [F32.nan(), F32.infinity()])
  expect tone.suggest_makeup_for(audio) fails :silent_input
  expect Tone { ..tone, drive: each(0.0, 1e-7) }.suggest_makeup() fails :output_too_quiet
}

test "a fit's ripple isn't taken for sound, but faint audio is" {
  points = through([(-1.0, -1.0), (-0.5, 0.0), (0.5, 0.0), (1.0, 1.0)])
  gate = Tone { curve: Curve.fit(points, each(1e-5, 0.001, 0.01)) }
  expect gate.suggest_makeup(level: each(0.001, 0.4)) fails :output_too_quiet
  expect gate.suggest_makeup(level: 0.9) succeeds

  // The curve's slope at zero is 3.
  expect Tone { curve: Curve.fit(soft_clip()) }.suggest_makeup(level: 1e-6).is_near(0.333, 0.01)
}

test "with the gain, the sound is as loud as before, and no mix is louder" (
  sketch: Sketch,
  drive: u8,
) {
  expect_matched(sketch, 0.7 + F32(drive) / 16.0)
}

// Generated sketches are seldom refused a gain.
test "a level or nearly level drawing is only refused a gain for good reason" {
  expect_matched([Mark { input: 25_000, output: each(-20_000, -20_001), is_corner: false }], 3.9)
}

fn expect_matched(sketch: Sketch, drive: Gain) {
  curve = Curve.fit(points_of(sketch), 0.001) catch :beyond_tolerance { return }
  tone = Tone { curve, drive }
  audio = noise(40)
  makeup = tone.suggest_makeup_for(audio) catch reason {
    // That's only right if the drawing itself leaves next to nothing, or mostly an offset.
    drawing = Drawing(points_of(sketch))
    drawn = audio.map(x => F32(drawing.at((x * tone.drive).clamp(-1.0, 1.0))))
    offset = F64(drawn.sum()).abs() / 40.0
    expect match reason {
      :silent_input | :would_clip => false
      :output_too_quiet => plain_rms(drawn) <= 2.0 * curve.error + 1e-6
      :offset_too_large =>
        (offset + curve.error) * plain_rms(audio) > plain_rms(drawn) - curve.error
    }

    return
  }

  for mix in [F32(0.1), F32(0.5), F32(1)] {
    out = as_block(Tone { ..tone, makeup, mix }, audio)
    ratio = plain_rms(out) / plain_rms(audio)
    expect ratio <= 1.001
    if mix == 1.0 { expect ratio >= 0.999 }
  }
}

test "a gain that would drown the sound in its offset is refused" {
  nearly_level = points_of([Mark { input: 25_000, output: -20_001, is_corner: false }])
  tone = Tone { curve: Curve.fit(nearly_level), drive: 3.9 }
  expect tone.suggest_makeup_for(noise(40)) fails :offset_too_large
}

type Advice = gain(Gain) | refused(Unmatchable)

fn advice(suggest: fn() -> Gain fails Unmatchable) -> Advice {
  Advice.gain(suggest()) catch reason { :refused(reason) }
}

// The two versions sum in different orders, so an offset that's at full scale to within F64's
// rounding may fall on either side of it.
fn expect_plain_gain<S: Sample + Plain>(tone: Tone, audio: [S], factor: Oversampling = 1) {
  actual = advice(() => tone.suggest_makeup_for(audio, factor))
  expect actual == advice(() => plain_makeup(tone, audio, factor, offset_limit: 1.0 - 1e-15))
    or actual == advice(() => plain_makeup(tone, audio, factor, offset_limit: 1.0 + 1e-15))
}

fn expect_plain_for_note(tone: Tone, level: Level) {
  expect advice(() => tone.suggest_makeup(level))
    == advice(() => plain_makeup(tone, plain_note(level)))
}

test "any tone gets the plain version's gain" (sketch: Sketch, drive: u8, level: u8, size: u16) {
  curve = Curve.fit(points_of(sketch)) catch :beyond_tolerance { return }
  tone = Tone { curve, drive: F32(drive) / 16.0, makeup: 3.0, mix: 0.5 }
  expect_plain_for_note(tone, (F32(level) + 1.0) / 256.0)
  expect_plain_gain(tone, noise(size % 4000))
}

test "any audio gets the plain version's gain" (floats: List<F32>, integers: List<i16>) {
  tone = Tone { curve: Curve.fit(each(soft_clip(), rectifier())), drive: 2.0 }
  expect_plain_gain(tone, floats)
  expect_plain_gain(tone, integers)
}

test "an offset may reach full scale, to within rounding, but no further" {
  tone = Tone { curve: Curve.fit(rectifier()), drive: 2.0 }
  audio: List<F32> = [2.0, each(0.0, -6.305_459e-17)]
  expect_plain_gain(tone, audio)
  expect tone.suggest_makeup_for(audio) == 2.0
  expect tone.suggest_makeup_for<F32>([2.0, 1e-15]) fails :offset_too_large
}

test "steps and faint notes get the plain version's gain" {
  curve = Curve.fit(each(straight(), rectifier(), corners([(0.0, -1.0), (1e-12, 1.0)])))
  expect_plain_for_note(Tone { curve, drive: each(1.0, 1e6) }, each(1.0, 1e-29, 1e-45))
}

test "a click or an offset doesn't hide a faint sound, and a long constant is silent" {
  tone = Tone { curve: Curve.fit(soft_clip()) }
  faint = noise(each(1023, 1024, 1025, 20_000)).map(x => x * 1e-5)
  expect_plain_gain(tone, [F32(1)] + faint)
  expect_plain_gain(tone, faint.map(x => x + 0.001))
  expect tone.suggest_makeup_for(faint.map(_ => F32(0.1))) fails :silent_input
}

// Four plucks of a string, which peak just under full scale.
fn plucks() -> List<i16> {
  List.filled_by(2000, i => {
    i16.from_signal(F32(0.9 * (-F64(i % 500) / 125.0).exp() * (F64(i) * 0.3).sin()))
  })
}

// How loud the audio is once the tone has written it.
fn loudness_after<S: Sample + Plain>(tone: Tone, audio: [S]) -> F64 {
  loudness(as_block(tone, audio).map(sample => sample.to_signal()))
}

test "a gain that counts on peaks beyond full scale is given for floats, but not for 16 bits" {
  tone = Tone { curve: Curve.fit(through([(-1.0, -1.0), (-0.5, 0.0), (0.5, 0.0), (1.0, 1.0)])) }
  expect tone.suggest_makeup_for(plucks()) fails :would_clip

  floats = plucks().map(sample => sample.to_signal())
  makeup = tone.suggest_makeup_for(floats)
  expect loudness_after(Tone { ..tone, makeup }, floats).is_near(loudness(floats), 1e-6)
}

test "16-bit audio is as loud with the gain, and is refused one only if the floats' won't do" (
  sketch: Sketch,
  drive: u8,
  level: u8,
  seed: u16,
) {
  curve = Curve.fit(points_of(sketch)) catch :beyond_tolerance { return }
  tone = Tone { curve, drive: F32(drive) / 16.0 }
  audio = noise(100, seed).map(x => i16.from_signal(x * F32(level) / 255.0))
  floats = audio.map(sample => sample.to_signal())
  for_floats = advice(() => tone.suggest_makeup_for(floats))
  for_integers = advice(() => tone.suggest_makeup_for(audio))
  :gain(makeup) = for_floats else {
    expect for_integers == for_floats
    return
  }

  (before, after) = (loudness(floats), loudness_after(Tone { ..tone, makeup }, audio))
  half_step = 0.5 / 32_768.0
  if for_integers == for_floats {
    expect 0.95 * before - half_step <= after <= 1.001 * before + half_step
  } else {
    expect for_integers == :refused(:would_clip) and after < 0.95 * before + half_step
  }
}

test "a fuzz gets the same gain for a hit, however much silence follows it" {
  tone = Tone { curve: Curve.fit(soft_clip()), drive: 30.0 }
  hit: List<F32> = [0.8, -0.8]
  expect tone.suggest_makeup_for(hit + List.filled(100_000, F32(0))) == tone.suggest_makeup_for(hit)
}

// These curves keep at least a quarter of whatever they're driven with, up to full scale.
test "a saturating curve is never refused a gain, at any drive, tolerance or length of pause" (
  steepness: u8,
  ceiling: u8,
  looseness: u8,
  decibels: u8,
  pause: u16,
) {
  (slope, top) = (1.0 + F64(steepness) / 16.0, 0.4 + 0.6 * F64(ceiling) / 255.0)
  points = traced(41, x => top * (slope * x).tanh())
  curve = Curve.fit(points, 0.005 + F64(looseness) / 1000.0)
  tone = Tone { curve, drive: F32((10.0).pow(F64(decibels % 120) / 20.0)) }
  expect tone.suggest_makeup() succeeds

  audio = noise(4) + List.filled(pause, F32(0))
  makeup = tone.suggest_makeup_for(audio)
  expect (loudness_after(Tone { ..tone, makeup }, audio) / loudness(audio)).is_near(1.0, 1e-5)
}

test "any audio gets the plain version's gain at any factor" (
  floats: List<F32>,
  integers: List<i16>,
  factor: Oversampling,
) {
  tone = Tone { curve: Curve.fit(rectifier()), drive: 2.0 }
  expect_plain_gain(tone, floats, factor)
  expect_plain_gain(tone, integers, factor)
}

test "the filters reach across the batches that audio is measured in" {
  (tone, factor) = (Tone { curve: Curve.fit(soft_clip()), makeup: 3.0, mix: 0.0 }, each(2, 4, 8))
  floats = noise(each(1023, 1024, 1025, 1078, 1080, 3000))
  expect_plain_gain(tone, floats, factor)
  expect_plain_gain(tone, floats.map(x => i16.from_signal(x / 4.0)), factor)
}

test "each reason to refuse a gain holds with oversampling" {
  factor = each(2, 4, 8)
  gate = Tone { curve: Curve.fit(through([(-1.0, -1.0), (-0.5, 0.0), (0.5, 0.0), (1.0, 1.0)])) }
  nearly_level = Tone { curve: Curve.fit(through([(-1.0, 0.5), (1.0, 0.6)])) }
  expect gate.suggest_makeup_for([F32(0.9); 200], factor) fails :silent_input
  expect gate.suggest_makeup_for(sine(440, 2000).map(x => x / 2.0), factor) fails :output_too_quiet
  expect nearly_level.suggest_makeup_for(sine(440, 2000), factor) fails :offset_too_large
  expect gate.suggest_makeup_for(plucks(), factor) fails :would_clip
}

// It's shut up to a threshold, and runs straight from there to each edge.
fn gate_at(threshold: F32, offset: F32 = 0.0) -> Curve {
  Curve.fit(corners([(-1.0, -1.0), (-threshold, offset), (threshold, offset), (1.0, 1.0)]))
}

// A note that's cut at its peak, where the filters overshoot.
fn cut_note(peak: F64, period: Size, size: Size) -> List<F32> {
  List.filled_by(size, i => F32(peak * (tau * F64(i) / F64(period)).cos()))
}

test "a shut gate gets no gain for a note that's cut in mid-wave" {
  (gate, factor) = (Tone { curve: gate_at(0.3) }, each(1, 2, 4, 8))
  floats = cut_note(0.28, period: 480, size: 48_000)
  integers = floats.map(x => i16.from_signal(x))
  expect gate.suggest_makeup_for(floats, factor) fails :output_too_quiet
  expect gate.suggest_makeup_for(integers, factor) fails :output_too_quiet
}

test "a cut note that opens the gate gets a gain, which its ends count toward" {
  (gate, audio) = (Tone { curve: gate_at(0.3) }, cut_note(0.5, period: 480, size: 48_000))
  expect [1, 2, 4, 8].map(factor => gate.suggest_makeup_for(audio, factor))
    == [2.228_77, 2.228_776_2, 2.228_774_5, 2.228_775]
}

// The note's peak is within an eighth of the threshold, on either side. A gate that's shut at a
// level other than zero, or a ceiling, gives another reason to refuse the gain.
test "audio that a gate leaves too little of is refused for that at every factor" (
  threshold: u8,
  excess: i8,
  period: u8,
  size: u8,
  offset: i8,
  ceiling: Ceiling?,
) {
  opens_at = 0.05 + F32(threshold) / 400.0
  gate = Tone { curve: gate_at(opens_at, offset: F32(offset) / 1000.0), ceiling }
  peak = F64(opens_at) * (1.0 + F64(excess) / 1024.0)
  floats = cut_note(peak, 3 + Int(period), 2 + Int(size))
  expect_still_too_quiet(gate, floats)
  expect_still_too_quiet(gate, floats.map(x => i16.from_signal(x)))
}

fn expect_still_too_quiet<S: Sample + Plain>(tone: Tone, audio: [S]) {
  if advice(() => tone.suggest_makeup_for(audio)) != :refused(:output_too_quiet) { return }
  for factor in [2, 4, 8] {
    expect tone.suggest_makeup_for(audio, factor) fails :output_too_quiet
  }
}

test "a note that only opens a gate between its samples is refused a gain" {
  audio = List.filled_by(400, i => if i % 4 < 2 { F32(0.29) } else { F32(-0.29) })
  gate = Tone { curve: gate_at(0.3) }
  expect gate.suggest_makeup_for(audio, each(1, 2, 4, 8)) fails :output_too_quiet
}

test "a refusal for the offset still goes by the factor that was asked for" {
  audio = List.filled_by(400, i => if i % 4 < 2 { F32(0.301) } else { F32(-0.301) })
  gate = Tone { curve: gate_at(0.3, offset: 0.01) }
  expect gate.suggest_makeup_for(audio) fails :offset_too_large
  expect gate.suggest_makeup_for(audio, each(2, 4, 8)) succeeds
}

test "16-bit audio is refused a gain if it's only the filters' overshoot that would clip" {
  tone = Tone { curve: Curve.fit(hard_clip()), drive: 100.0 }
  audio = noise(2000).map(x => if x < 0.0 { i16(-32_000) } else { i16(32_000) })
  expect tone.suggest_makeup_for(audio) succeeds
  expect tone.suggest_makeup_for(audio, each(2, 4, 8)) fails :would_clip
}

test "a ceiling leaves the gain as it was, or refuses it if it would take too much off" {
  tone = Tone { curve: Curve.fit(straight()), drive: 2.0, makeup: 9.0, mix: each(0.0, 0.5, 1.0) }
  (floats, factor) = (sine(440, 1200), each(1, 4))
  integers = floats.map(x => i16.from_signal(x))

  // This takes 4.2% off the note, and the next 5.4%.
  high = Tone { ..tone, ceiling: each(1.0, 0.445) }
  expect high.suggest_makeup() == tone.suggest_makeup()
  expect high.suggest_makeup_for(floats, factor) == tone.suggest_makeup_for(floats, factor)
  expect high.suggest_makeup_for(integers, factor) == tone.suggest_makeup_for(integers, factor)

  low = Tone { ..tone, ceiling: each(0.435, 1e-45) }
  expect low.suggest_makeup() fails :would_clip
  expect low.suggest_makeup_for(floats, factor) fails :would_clip
  expect low.suggest_makeup_for(integers, factor) fails :would_clip
}

test "with a ceiling, the gain is the plain version's, and no mix is louder" (
  sketch: Sketch,
  drive: u8,
  ceiling: u8,
  factor: Oversampling,
) {
  curve = Curve.fit(points_of(sketch)) catch :beyond_tolerance { return }
  tone = Tone { curve, drive: F32(drive) / 16.0, ceiling: 1.0 - F32(ceiling) / 300.0 }
  audio = noise(100).map(x => x / 3.0)
  expect_plain_for_note(tone, 0.5)
  expect_plain_gain(tone, audio, factor)
  expect_plain_gain(tone, audio.map(x => i16.from_signal(x)), factor)

  makeup = tone.suggest_makeup_for(audio, factor) catch _ { return }
  for mix in [F32(0.1), F32(0.5), F32(1)] {
    out = as_clip(Tone { ..tone, makeup, mix }, audio, factor)
    ratio = loudness(out) / loudness(audio)
    expect ratio <= 1.001
    if mix == 1.0 { expect ratio >= 0.95 }
  }
}
