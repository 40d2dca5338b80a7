// Times the effect on ten minutes of 48 kHz audio, and the fit of a very detailed drawing.
import random
import waveshaper { Curve, Point, Shaper, Tone }

const total_samples = 10 * 60 * 48_000

fn folder(point_count: Size, turns: F64) -> List<Point> {
  List.filled_by(point_count, i => {
    x = 2.0 * F64(i) / F64(point_count - 1) - 1.0
    Point { input: F32(x), output: F32((turns * x).sin()) }
  })
}

// The time includes copying each block in, as a host would.
fn time_blocks<S: Plain>(name: Str, source: [S], process: fn(edit [S])) {
  var block = copy source
  start = Clock.monotonic()
  for _ in 0..total_samples / source.size {
    block[..].copy_from(source)
    process(edit block)
  }

  nanoseconds = (Clock.monotonic() - start).float_seconds() * 1e9 / F64(total_samples)
  Console.print("  {name}: {nanoseconds.to_fixed(2)} ns a sample")
}

fn main() {
  var rng = random.new(1)
  integers = List.filled_by(512, _ => i16(rng.below(65_536) - 32_768))
  floats = integers.map(sample => F32(sample) / 32_768.0)

  for turns in [2.0, 9.0] {
    tone = Tone { curve: Curve.fit(folder(200, turns)), mix: 0.7 }
    var shaper = Shaper(tone)
    Console.print("{tone.curve.piece_count} pieces, in blocks of 512")
    time_blocks("F32", floats, (edit block) => shaper.process(edit block))
    time_blocks("i16", integers, (edit block) => shaper.process(edit block))
    time_blocks(
      "F32, subnormal",
      floats.map(x => x * 1e-39),
      (edit block) => shaper.process(edit block),
    )
    time_blocks("F32, in blocks of 37", floats[..37], (edit block) => shaper.process(edit block))

    // A knob never comes back to the setting that it's leaving, which would turn the fade.
    var knob = 0
    time_blocks("F32, always fading", floats, (edit block) => {
      knob = (knob + 1) % 100
      shaper.change_to(Tone { ..tone, mix: 0.5 + F32(knob) / 200.0 })
      shaper.process(edit block)
    })

    shaper = Shaper(tone)
    time_blocks("F32, always turning back", floats, (edit block) => {
      shaper.change_to(tone)
      shaper.process(edit block)
    })
  }

  for point_count in [20, 1000, 1_000_000] {
    points = folder(point_count, 5.0)
    start = Clock.monotonic()
    curve = Curve.fit(points)
    Console.print("{point_count} points: {curve.piece_count} pieces in {Clock.monotonic() - start}")
  }

  // These have too many folds, so both searches run to their ends.
  for point_count in [200, 1000, 1_000_000] {
    points = folder(point_count, 40.0)
    start = Clock.monotonic()
    _ = Curve.fit(points) catch :beyond_tolerance {
      Console.print("{point_count} points: refused in {Clock.monotonic() - start}")
    }
  }

  tone = Tone { curve: Curve.fit(folder(200, 9.0)) }
  start = Clock.monotonic()
  spectrum = tone.spectrum(count: 1024)
  Console.print("{spectrum.overtones.size} overtones in {Clock.monotonic() - start}")
}
