// Fits three drawings, and prints each one's shape and overtones. Given a file name, it also writes
// a WAV of a riff that starts clean and fades through them at an even loudness.
import io
import math { tau }
import waveshaper { Curve, Point, Shaper, Tone }

const sample_rate = 48_000

data Preset { name: Text, points: List<Point>, drive: F32 }

fn smooth(input: F32, output: F32) -> Point { Point { input, output } }

const presets: List<Preset> = [
  Preset {
    name: "Warm tube",
    points: [
      smooth(-1.0, -0.6),
      smooth(-0.4, -0.45),
      smooth(0.0, 0.0),
      smooth(0.4, 0.65),
      smooth(1.0, 0.9),
    ],
    drive: 1.5,
  },
  // Two points make a straight line, and a curve is level beyond its ends.
  Preset { name: "Hard fuzz", points: [smooth(-0.3, -0.9), smooth(0.3, 0.9)], drive: 4.0 },
  Preset {
    name: "Wavefolder",
    points: [
      smooth(-1.0, -0.5),
      smooth(-0.7, 0.6),
      smooth(-0.3, -0.9),
      smooth(0.0, 0.0),
      smooth(0.3, 0.9),
      smooth(0.7, -0.6),
      smooth(1.0, 0.5),
    ],
    drive: 2.0,
  },
]

fn main() {
  riff = plucked_riff()
  tones = matched_tones(riff)
  for i, tone in tones { describe(presets[i].name, tone) }

  [name] = Env.args() else return
  io.save("{name}", wav(perform(riff, tones)))
}

fn matched_tones(riff: [i16]) -> List<Tone> {
  presets.map(preset => {
    tone = Tone { curve: Curve.fit(preset.points), drive: preset.drive }
    Tone { ..tone, makeup: tone.suggest_makeup_for(riff) }
  })
}

// Plays the riff clean, and then once with each tone, in blocks as an audio callback would.
fn perform(riff: [i16], tones: [Tone]) -> List<i16> {
  var shaper = Shaper(Tone { ..tones[0], mix: 0.0 }), audio = List<i16>()
  for pass in 0..=tones.size {
    if pass > 0 { shaper.change_to(tones[pass - 1], over: sample_rate / 4) }
    for samples in riff.chunks(256) {
      var block = copy samples
      shaper.process(edit block)
      audio.append(block)
    }
  }

  audio
}

fn describe(name: Str, tone: Tone) {
  curve = tone.curve
  Console.print(
    "{name}: {curve.piece_count} pieces, within {curve.error.to_fixed(5)} of the drawing"
  )
  for row in reverse -6..=6 {
    var line = "  "
    for column in -24..=24 {
      is_on_curve = (curve.at(F32(column) / 24.0) * 6.0).round() == F32(row)
      line.push(
        if is_on_curve { '*' } else if column == 0 { '|' } else if row == 0 { '-' } else { ' ' }
      )
    }

    Console.print(line.trim_end())
  }

  spectrum = tone.spectrum(count: 6)
  for i, amplitude in spectrum.overtones {
    decibels = 20.0 * (amplitude / spectrum.fundamental).log10()
    bar = "#".repeat((40.0 + decibels / 2.0).to_int_clamped(0, 50))
    Console.print(
      "  harmonic {i + 2} {if decibels < -80.0 { "none" } else { "{bar} {decibels.to_fixed(0)} dB" }}"
    )
  }

  Console.print("  makeup gain {tone.makeup.to_fixed(3)}\n")
}

// Eight plucked power chords, a quarter of a second each.
fn plucked_riff() -> List<i16> {
  length = sample_rate / 4
  var riff = List<i16>()
  for semitones in [0.0, 0.0, 3.0, 5.0, 0.0, 0.0, 6.0, 5.0] {
    pitch = 110.0 * (semitones / 12.0).exp2()
    for i in 0..length {
      time = F64(i) / F64(sample_rate)
      envelope = min(1.0, F64(min(i, length - i)) / 200.0) * (-5.0 * time).exp()
      chord = (tau * pitch * time).sin() + 0.6 * (tau * 1.5 * pitch * time).sin()
      riff.push(i16((10_000.0 * envelope * chord).to_int() else panic("it's finite")))
    }
  }

  riff
}

// One channel of 16-bit PCM.
fn wav(audio: [i16]) -> List<u8> {
  var file = copy "RIFF".bytes
  file.put_le32(u32(36 + 2 * audio.size))
  file.extend("WAVEfmt ")
  file.put_le32(16)
  file.put_le16(1)  // PCM
  file.put_le16(1)  // Channels
  file.put_le32(sample_rate)
  file.put_le32(2 * sample_rate)
  file.put_le16(2)   // Bytes a sample
  file.put_le16(16)  // Bits a sample
  file.extend("data")
  file.put_le32(u32(2 * audio.size))
  for sample in audio { file.put_le16(u16.wrap(sample)) }
  file
}
