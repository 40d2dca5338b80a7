// Changes that come while a fade is under way, as a user of the package hears them.
import ./sketches { through }
import ./waveshaper { Curve, Shaper, Tone }

fn fitted(pairs: [(F32, F32)]) -> Curve {
  Curve.fit(through(pairs)) catch _ { panic("it fits") }
}

// These turn the quiet note, which is 0.1, into 0.9 and 0.1.
const fuzz = Tone { curve: fitted([(-0.3, -0.9), (0.3, 0.9)]), drive: 10.0 }
const clean = Tone { ..fuzz, mix: 0.0 }
const note: F32 = 0.1

fn play(edit shaper: Shaper, count: Size) -> List<F32> {
  var block = List.filled(count, note)
  shaper.process(edit block)
  block
}

fn fading_to_fuzz(over: Size, played: Size) -> Shaper {
  var shaper = Shaper(clean)
  shaper.change_to(fuzz, over)
  _ = play(edit shaper, played)
  shaper
}

fn expect_samples(out: [F32], expected: [(Size, F32)]) {
  for (at, sample) in expected { expect out[at].is_near(sample, 1e-5) }
}

test "calling off a slow fade to a fuzz sinks straight back to clean" {
  var shaper = fading_to_fuzz(over: 240_000, played: 2400)
  shaper.change_to(clean, over: 960)
  out = play(edit shaper, 960)
  expect out.max() == out[0]
  expect_samples(out, [(0, 0.108), (480, 0.104)])
  expect not shaper.is_changing() and play(edit shaper, 40).all(sample => sample == note)
}

// Each cue asks for one of three tones, and then plays some samples.
type ToneIndex = Int where 0 <= it < 3
data Cue { tone: ToneIndex, over: u8, samples: u8 }
type Cues = List<Cue> where it.size <= 6

// Long enough for any two fades.
const horizon = 520

const silent = fitted([(-1.0, 0.0), (1.0, 0.0)])
const full = fitted([(-1.0, 1.0), (1.0, 1.0)])

// Starts on tone 0, and returns one tone's share of each sample that follows the cues. That tone
// gives 1 and the others give 0, and only their drives tell those apart.
fn shares_of(heard: ToneIndex, cues: [Cue]) -> List<F32> {
  tones =
    List.filled_by(3, i => Tone { curve: if i == heard { full } else { silent }, drive: F32(i) })

  var shaper = Shaper(tones[0])
  for cue in cues {
    shaper.change_to(tones[cue.tone], cue.over)
    _ = play(edit shaper, cue.samples)
  }

  play(edit shaper, horizon)
}

test "changing back to a tone that's fading out never brings up another" (cues: Cues, over: u8) {
  for tone in 0..3 {
    wanted = shares_of(tone, cues)
    if wanted[1] >= wanted[0] { continue }

    changed = cues + [Cue { tone, over, samples: 0 }]
    for other in 0..3 {
      if other == tone { continue }
      now = shares_of(other, cues)[0]
      expect shares_of(other, changed).all(share => share <= now)
    }
  }
}

// A tone may only rise further than that if it does just what it would have done anyway.
test "no change more than doubles the share of a tone that isn't wanted" (
  cues: Cues,
  tone: ToneIndex,
  over: u8,
) {
  for other in 0..3 {
    if other == tone { continue }
    undisturbed = shares_of(other, cues)
    shares = shares_of(other, cues + [Cue { tone, over, samples: 0 }])
    peak = shares.find_max_by(share => share) else panic("it isn't empty")
    expect shares[peak] <= 2.0 * undisturbed[0] + 1e-6 or shares[..=peak] == undisturbed[..=peak]
  }
}
