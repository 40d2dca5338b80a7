// Measures each factor of oversampling, for the README's table.
//
// The answers go to standard output and the times to standard error.
import math { tau }
import waveshaper { Curve, Oversampling, Point, Shaper, Tone }

const sample_rate = 48_000
const minute = 60 * sample_rate
const factors: List<Oversampling> = [1, 2, 4, 8]

fn main() {
  fuzz = Tone { curve: symmetric([(0.3, 0.9)]), drive: 4.0 }
  folder = Tone { curve: symmetric([(0.0, 0.0), (0.3, 0.9), (0.7, -0.6), (1.0, 0.5)]), drive: 2.0 }
  held = Tone { ..fuzz, ceiling: 0.9 }
  audio = note(minute)
  for factor in factors {
    Console.print("factor {factor}: latency {Shaper(fuzz, factor).latency()}")
    for (name, tone) in [("fuzz", fuzz), ("folder", folder), ("held fuzz", held)] {
      Console.print("  {name}'s aliases {aliases(tone, factor).to_fixed(1)} dB")
    }

    for size in [512, 64] {
      var shaper = Shaper(fuzz, factor)
      measure("blocks of {size}", audio, size, (edit block) => shaper.process(edit block))
    }

    var shaper = Shaper(fuzz, factor)
    shaper.change_to(folder, over: minute)
    measure("fading", audio, 512, (edit block) => shaper.process(edit block))
    shaper = Shaper(held, factor)
    measure("held", audio, 512, (edit block) => shaper.process(edit block))
    shaper.change_to(Tone { ..folder, ceiling: 0.5 }, over: minute)
    measure("held and fading", audio, 512, (edit block) => shaper.process(edit block))
    measure("a matched clip", audio, minute, (edit clip) => {
      makeup = folder.suggest_makeup_for(clip, factor) catch reason { panic("{reason}") }
      Tone { ..folder, makeup }.process_clip(edit clip, factor)
    })
  }
}

fn symmetric(right: [(F32, F32)]) -> Curve {
  left = right.reversed().filter(((x, _)) => x > 0.0).map(((x, y)) => (-x, -y))
  Curve.fit((left + right).map(((input, output)) => Point { input, output }), 0.0001)
}

// At 4,900 Hz, every alias is a multiple of 100 Hz.
fn note(size: Size) -> List<F32> {
  List.filled_by(size, i => F32(0.5 * (tau * F64(49 * i % 480) / 480.0).sin()))
}

// Compares the aliases' power with the harmonics', up to 0.45 of the rate, in decibels.
fn aliases(tone: Tone, factor: Oversampling) -> F64 {
  var shaper = Shaper(tone, factor), out = note(960), harmonics = 0.0, others = 0.0
  shaper.process(edit out)
  for hundreds in 1..=216 {
    var across = 0.0, up = 0.0
    for i, sample in out[480..] {
      angle = tau * F64(hundreds * i) / 480.0
      across += F64(sample) * angle.cos()
      up += F64(sample) * angle.sin()
    }

    power = across * across + up * up
    if hundreds % 49 == 0 { harmonics += power } else { others += power }
  }

  10.0 * (others / harmonics).log10()
}

fn measure(name: Str, audio: [F32], block_size: Size, process: fn(edit [F32])) {
  require block_size > 0

  var out = copy audio, digest: u32 = 0
  start = Clock.monotonic()
  for at in 0..out.size by block_size { process(edit out[at..at + block_size]) }
  nanoseconds = (Clock.monotonic() - start).float_seconds() * 1e9 / F64(out.size)

  for sample in out { digest = (digest *% 31).rotate_left(5) +% sample.bits() }
  Console.print("  {name} {digest.hex(8)}")
  Log.line("{name}: {nanoseconds.to_fixed(1)} ns a sample")
}
