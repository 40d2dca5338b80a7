// Times a studio session: ten minutes of a 64-channel mix, and 3,000 redraws of a curve.
//
// The answers go to standard output and the times to standard error, so that `stet profile` can
// compare two builds. Pass `mix` or `redraws` to run just that half.
import math { tau }
import random { Rng }
import waveshaper { Curve, Gain, Mix, Point, Shaper, Tone }

const sample_rate = 48_000
const channel_count = 64
const block_sizes = [64, 64, 128, 128, 128, 256, 256, 256, 512, 512, 37, 441]

fn main() {
  args = Env.args()
  floats = music(5 * sample_rate)
  if args.is_empty() or args[0] == "mix" { mix(floats[..sample_rate]) }
  if args.is_empty() or args[0] == "redraws" { redraw(floats) }
}

// Plucked chords over a little hiss.
fn music(size: Size) -> List<F32> {
  var rng = random.new(1)
  List.filled_by(size, i => {
    time = F64(i % 12_000) / F64(sample_rate)
    phase = tau * F64(110 + 27 * (i / 12_000 % 5)) * time
    chord = phase.sin() + 0.6 * (1.5 * phase).sin()
    F32(0.5 * (1.0 - 3.0 * time) * chord + 0.1 * (rng.float() - 0.5))
  })
}

// A soft clip with some folds in it, by a hand that doesn't space its points evenly.
fn stroke(edit rng: Rng, point_count: Size) -> List<Point> {
  (steepness, turns) = (1.0 + 5.0 * rng.float(), 2.0 + 12.0 * rng.float())
  (depth, shift) = (0.3 * rng.float(), rng.float())
  List.filled_by(point_count, i => {
    x = 2.0 * (F64(i) + 0.1 + 0.8 * rng.float()) / F64(point_count) - 1.0
    y = 0.6 * (steepness * x).tanh() + depth * (turns * x + shift).sin()
    Point { input: F32(x), output: F32(y), is_corner: rng.below(4 * point_count) == 0 }
  })
}

fn drawn_curve(edit rng: Rng, piece_count: Size) -> Curve {
  loop {
    point_count = 3 + rng.below(4 * piece_count)
    curve = Curve.fit(stroke(edit rng, point_count)) catch _ { continue }
    if curve.piece_count == piece_count { return curve }
  }
}

fn any_drive(edit rng: Rng) -> Gain { F32(0.5 + 4.0 * rng.float()) }
fn any_mix(edit rng: Rng) -> Mix { F32(0.2 + 0.8 * rng.float()) }

fn mix(floats: [F32]) {
  var rng = random.new(2)
  integers = floats.map(x => i16((x * 32_768.0).to_int_clamped(-32_768, 32_767)))
  var tones = List.filled_by(channel_count, i => Tone {
    curve: drawn_curve(edit rng, 3 + i % 14),
    drive: any_drive(edit rng),
    mix: any_mix(edit rng),
  })

  var shapers = tones.map(tone => Shaper(tone))
  var float_block = List.filled(512, F32(0)), integer_block = List.filled(512, i16(0))
  var played = 0, digest: u32 = 0
  start = Clock.monotonic()
  while played < 600 * sample_rate {
    size = block_sizes[rng.below(block_sizes.size)]
    (second, probe) = (played / sample_rate, rng.below(size))
    for i, edit shaper in shapers {
      // Each second, another quarter of the channels have a knob turned.
      if i / 16 == second % 4 and not shaper.is_changing() {
        edit tone = tones[i]
        if second % 3 == 0 {
          tone.mix = any_mix(edit rng)
        } else {
          tone.drive = any_drive(edit rng)
        }

        shaper.change_to(tone, over: 4800)
      }

      at = (played + 700 * i) % (sample_rate - 512)
      if i % 4 < 3 {
        float_block[..size].copy_from(floats[at..at + size])
        shaper.process(edit float_block[..size])
        digest = (digest *% 31) +% float_block[probe].bits()
      } else {
        integer_block[..size].copy_from(integers[at..at + size])
        shaper.process(edit integer_block[..size])
        digest = (digest *% 31) +% u32.wrap(integer_block[probe])
      }
    }

    played += size
  }

  Log.line("mix: {(Clock.monotonic() - start).ms()} ms")
  Console.print("samples {digest.hex(8)}")
}

// Thirty drawings each have one point dragged through a hundred positions.
fn redraw(audio: [F32]) {
  var rng = random.new(3)
  var fitting = 0s, measuring = 0s, matching = 0s, matching_audio = 0s
  var pieces = 0, refusals = 0, errors = 0.0, overtones = 0.0, gains = 0.0
  for drawing in 0..30 {
    var points = stroke(edit rng, 5 + 295 * drawing * drawing / (29 * 29))
    (dragged, drive) = (rng.below(points.size), any_drive(edit rng))
    for step in 0..100 {
      points[dragged].output += 0.0005
      start = Clock.monotonic()
      curve = Curve.fit(points) catch _ {
        fitting += Clock.monotonic() - start
        refusals += 1
        continue
      }

      fitted = Clock.monotonic()
      tone = Tone { curve, drive }
      spectrum = tone.spectrum()
      measured = Clock.monotonic()
      is_for_audio = step % 10 == 0
      gain = (if is_for_audio {
        tone.suggest_makeup_for(audio)
      } else {
        tone.suggest_makeup()
      }) catch _ {
        0.0
      }

      elapsed = Clock.monotonic() - measured

      if is_for_audio { matching_audio += elapsed } else { matching += elapsed }
      fitting += fitted - start
      measuring += measured - fitted
      pieces += curve.piece_count
      errors += curve.error
      overtones += spectrum.overtones.sum() + spectrum.all_overtones
      gains += F64(gain)
    }
  }

  Log.line("fits: {fitting.ms()} ms, overtones: {measuring.ms()} ms")
  Log.line("gains for the note: {matching.ms()} ms, for audio: {matching_audio.ms()} ms")
  Console.print("{pieces} pieces, {refusals} refusals, errors {errors}")
  Console.print("overtones {overtones.to_fixed(9)}, gains {gains}")
}
