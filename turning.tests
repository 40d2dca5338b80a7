// Fades, and changes that come while one is under way, as a user of the package hears them.
import ./playing { Cue, play, play_steady }
import ./presets { boost, clean, fitted, fuzz }
import ./sketches { straight, through }
import ./waveshaper { Shaper, Tone }

// This turns the quiet note into 0.5.
const lift = Tone { ..boost, makeup: 5.0 }
const note: F32 = 0.1

fn fading_to_fuzz(over: Size, played: Size) -> Shaper {
  var shaper = Shaper(clean)
  shaper.change_to(fuzz, over)
  _ = play_steady(edit shaper, note, played)
  shaper
}

fn expect_samples(out: [F32], expected: [(Size, F32)]) {
  for (at, sample) in expected { expect out[at].is_near(sample, 1e-5) }
}

test "a change takes 960 samples unless it's given a length" {
  var shaper = Shaper(clean)
  shaper.change_to(boost)
  expect_samples(play_steady(edit shaper, note, 959), [(0, 0.1), (480, 0.15)])
  expect shaper.is_changing()
  _ = play_steady(edit shaper, note, 1)
  expect not shaper.is_changing()
  expect_samples(play_steady(edit shaper, note, 1), [(0, 0.2)])
}

test "an empty block doesn't begin a fade, and a block of one sample does" {
  var shaper = fading_to_fuzz(over: 100, played: 0)
  shaper.change_to(boost, over: 100)
  expect_samples(play_steady(edit shaper, note, 101), [(0, 0.1), (50, 0.15), (100, 0.2)])

  shaper = fading_to_fuzz(over: 100, played: 1)
  shaper.change_to(boost, over: 100)
  expect_samples(play_steady(edit shaper, note, 200), [(0, 0.108), (99, 0.9), (199, 0.2)])
}

test "a fade carries on across a switch of format" {
  var shaper = Shaper(clean)
  shaper.change_to(fuzz, over: 100)
  expect_samples(play_steady(edit shaper, note, 25), [(24, 0.292)])
  integers = play(edit shaper, [i16(3277); 50])
  expect integers[0] == 9831 and integers[25] == 16_384
  expect_samples(play_steady(edit shaper, note, 26), [(0, 0.7), (25, 0.9)])
}

test "a 16-bit fade to a tone that's far over full scale reaches the limit in ten samples" {
  var shaper = Shaper(clean)
  shaper.change_to(Tone { ..fuzz, makeup: 100.0 }, over: 960)
  out = play(edit shaper, [i16(3277); 1000])
  expect [out[0], out[1], out[9]] == [3277, 6346, 30_894]
  expect out[10..].all(sample => sample == 32_767)
}

test "a ceiling of 1 gives a 16-bit fade to a very loud tone its whole length" {
  var shaper = Shaper(clean)
  shaper.change_to(Tone { ..fuzz, makeup: 100.0, ceiling: 1.0 }, over: 960)
  out = play(edit shaper, [i16(3277); 1000])
  expect [out[10], out[240], out[959], out[960]] == [3584, 10_650, 32_737, 32_767]
}

test "calling off a slow fade to a fuzz sinks straight back to clean" {
  var shaper = fading_to_fuzz(over: 240_000, played: 2400)
  shaper.change_to(clean, over: 960)
  out = play_steady(edit shaper, note, 960)
  expect out.max() == out[0]
  expect_samples(out, [(0, 0.108), (480, 0.104)])
  expect not shaper.is_changing()
    and play_steady(edit shaper, note, 40).all(sample => sample == note)
}

test "any tone that's mixed to zero turns a fade back to clean, however far it has got" {
  var shaper = fading_to_fuzz(over: 1024, played: 768)
  shaper.change_to(Tone { ..boost, mix: 0.0 }, over: 2048)
  expect_samples(play_steady(edit shaper, note, 2048), [(0, 0.7), (1024, 0.4)])
  expect not shaper.is_changing()
    and play_steady(edit shaper, note, 40).all(sample => sample == note)
}

test "a fade that's under halfway turns back before a quicker change to a third tone" {
  var shaper = fading_to_fuzz(over: 1024, played: 256)
  shaper.change_to(boost, over: 64)
  expect_samples(play_steady(edit shaper, note, 129), [
    (0, 0.3),
    (32, 0.2),
    (64, 0.1),
    (96, 0.15),
    (128, 0.2),
  ])
}

test "a fade that's exactly halfway is hurried on" {
  half = each(512, 41, 110, 480, 2205)
  var shaper = fading_to_fuzz(over: 2 * half, played: half)
  over = if half > 64 { 64 } else { 32 }
  shaper.change_to(boost, over)
  out = play_steady(edit shaper, note, 2 * over + 1)
  for i, sample in [F32(0.5), 0.7, 0.9, 0.55, 0.2] { expect_samples(out, [(i * over / 2, sample)]) }
}

test "a fade is hurried on by a quicker change to its own target" {
  var shaper = fading_to_fuzz(over: 1024, played: 256)
  shaper.change_to(fuzz, over: 64)
  expect_samples(play_steady(edit shaper, note, 129), [
    (0, 0.3),
    (32, 0.6),
    (64, 0.9),
    (96, 0.9),
    (128, 0.9),
  ])
}

test "a fade that needn't be hurried is heard to its end" {
  var shaper = fading_to_fuzz(over: 1024, played: 64)
  shaper.change_to(boost, over: 1024)
  expect_samples(play_steady(edit shaper, note, 1985), [
    (0, 0.15),
    (960, 0.9),
    (1472, 0.55),
    (1984, 0.2),
  ])
}

test "a fade can turn again, which drops the change that was waiting" {
  var shaper = fading_to_fuzz(over: 1024, played: 256)
  shaper.change_to(boost, over: 64)
  _ = play_steady(edit shaper, note, 32)
  shaper.change_to(fuzz, over: 100)
  expect_samples(play_steady(edit shaper, note, 100), [(0, 0.2), (50, 0.55)])
  expect not shaper.is_changing()
    and play_steady(edit shaper, note, 200).all(x => x.is_near(0.9, 1e-5))
}

test "a fade turns back in 16 bits, in blocks of any size" {
  var shaper = Shaper(clean), lead_in = List.filled(2400, i16(3277))
  shaper.change_to(fuzz, over: 240_000)
  shaper.process(edit lead_in)
  shaper.change_to(clean, over: 960)

  var other = copy shaper, whole = List.filled(1110, i16(3277)), cut = copy whole
  shaper.process(edit whole)
  for at in 0..cut.size by 37 { other.process(edit cut[at..at + 37]) }
  expect whole[0] == 3539 and whole[480] == 3408 and whole[960..].all(sample => sample == 3277)
  expect cut == whole
}

test "calling off the slowest fade to the loudest tone doesn't round its share up" {
  var shaper = Shaper(clean)
  shaper.change_to(Tone { ..fuzz, makeup: 1e6 }, over: 1 << 30)
  _ = play_steady(edit shaper, note, 1)
  var undisturbed = copy shaper
  shaper.change_to(clean)
  out = play_steady(edit shaper, note, 1000)
  expect out[0] == play_steady(edit undisturbed, note, 1)[0] and out.reversed().is_sorted()
}

test "a tone is the same if it's equal, and not if any one knob differs" {
  tones = [
    Tone { curve: fitted(straight()), drive: 0.0, makeup: 2.0 },
    Tone { ..boost, drive: -0.0 },
    Tone { ..fuzz, drive: 0.0, makeup: 2.0 },
    Tone { ..boost, drive: 0.1 },
    Tone { ..boost, drive: 0.0, makeup: 2.1 },
    Tone { ..boost, drive: 0.0, mix: 0.9 },
    Tone { ..boost, drive: 0.0, ceiling: 1.0 },
  ]

  turns_back = tones.map(tone => {
    var shaper = Shaper(Tone { ..boost, drive: 0.0 })
    shaper.change_to(fuzz, over: 8)
    _ = play_steady(edit shaper, note, 6)
    shaper.change_to(tone, over: 8)
    _ = play_steady(edit shaper, note, 8)
    not shaper.is_changing()
  })

  expect turns_back == [true, true, false, false, false, false, false]
}

test "two knobs with different fade lengths are heard while they move" {
  (size, drive_period, factor) = each((256, 1, 1), (240, 1, 1), (256, 3, 1), (256, 1, 4))
  var tone = Tone { curve: boost.curve }, shaper = Shaper(tone, factor)
  for at in 0..480_000 by size {
    knob = F32(1.0 - 0.9 * F64(at) / 480_000.0)
    if at / size % drive_period == 0 {
      tone.drive = knob
      shaper.change_to(tone, over: 480)
    }

    tone.makeup = knob
    shaper.change_to(tone, over: 960)

    var block = List.filled(size, F32(0.5))
    shaper.process(edit block)
    expect block[max(0, 200 - at)..].all(sample => sample.is_near(0.5 * knob * knob, 0.005))
  }
}

// The fade to fuzz turns back over 64 samples, and one to boost is due to follow it.
fn turning_for_boost(played: Size) -> Shaper {
  var shaper = fading_to_fuzz(over: 1024, played: 256)
  shaper.change_to(boost, over: 64)
  _ = play_steady(edit shaper, note, played)
  shaper
}

test "a slow change is as quick as the one that turned a fade, if it takes its place" {
  var shaper = turning_for_boost(played: 32)
  shaper.change_to(lift, over: 1000)
  expect_samples(play_steady(edit shaper, note, 96), [(0, 0.2), (32, 0.1), (64, 0.3)])
  expect not shaper.is_changing()
  expect_samples(play_steady(edit shaper, note, 1), [(0, 0.5)])
}

test "a turn's cap lasts until the next fade's first sample has played" {
  var shaper = turning_for_boost(played: 64)
  shaper.change_to(lift, over: 1000)
  expect_samples(play_steady(edit shaper, note, 65), [(0, 0.1), (32, 0.3), (64, 0.5)])

  shaper = turning_for_boost(played: 65)
  shaper.change_to(lift, over: 1000)
  expect_samples(play_steady(edit shaper, note, 1064), [(63, 0.2), (563, 0.35), (1063, 0.5)])
}

test "calling off a fade sets no cap on the next" {
  var shaper = fading_to_fuzz(over: 1024, played: 256)
  shaper.change_to(clean, over: 64)
  shaper.change_to(lift, over: 1000)
  expect_samples(play_steady(edit shaper, note, 1065), [
    (0, 0.3),
    (64, 0.1),
    (564, 0.3),
    (1064, 0.5),
  ])
}

type ToneIndex = Int where 0 <= it < 3
type Cues = List<Cue<ToneIndex, u8>> where it.size <= 6

// Long enough for any two fades.
const horizon = 520

const silent = fitted(through([(-1.0, 0.0), (1.0, 0.0)]))
const full = fitted(through([(-1.0, 1.0), (1.0, 1.0)]))

// Starts on tone 0, and returns one tone's share of each sample that follows the cues. That tone
// gives 1 and the others give 0, and only their drives tell those apart.
fn shares_of(heard: ToneIndex, cues: [Cue<ToneIndex, u8>]) -> List<F32> {
  tones =
    List.filled_by(3, i => Tone { curve: if i == heard { full } else { silent }, drive: F32(i) })

  var shaper = Shaper(tones[0])
  for cue in cues {
    shaper.change_to(tones[cue.tone], cue.over)
    _ = play_steady(edit shaper, note, cue.samples)
  }

  play_steady(edit shaper, note, horizon)
}

test "changing back to a tone that's fading out never brings up another" (cues: Cues, over: u8) {
  for tone in 0..3 {
    wanted = shares_of(tone, cues)
    if wanted[1] >= wanted[0] { continue }

    changed = cues + [Cue { tone, over, samples: 0 }]
    for other in 0..3 {
      if other == tone { continue }
      now = shares_of(other, cues)[0]
      expect shares_of(other, changed).all(share => share <= now)
    }
  }
}

// A tone may only rise further than that if it does just what it would have done anyway.
test "no change more than doubles the share of a tone that isn't wanted" (
  cues: Cues,
  tone: ToneIndex,
  over: u8,
) {
  for other in 0..3 {
    if other == tone { continue }
    undisturbed = shares_of(other, cues)
    shares = shares_of(other, cues + [Cue { tone, over, samples: 0 }])
    peak = shares.find_max_by(share => share) else panic("it isn't empty")
    expect shares[peak] <= 2.0 * undisturbed[0] + 1e-6 or shares[..=peak] == undisturbed[..=peak]
  }
}

// A knob sends a new setting before every so many blocks, always over the same length.
data Knob { over: KnobLength, period: Period }
type KnobLength = Int where 1 <= it <= 200
type Period = Int where 1 <= it <= 3
type Knobs = List<Knob> where 1 <= it.size <= 4
type BlockSize = Int where 4 <= it <= 40

// Each tone's output is the time when it was sent, so a sample says how stale the sound is.
fn expect_heard(knobs: [Knob], size: BlockSize) {
  quickest = knobs.min_by(knob => knob.over) else panic("there's a knob")

  // The quickest knob ends or undoes any fade within one round. Each knob may cost a round, and the
  // tone that's then left may have been sent two before those.
  round = quickest.over + quickest.period * size
  lag = (knobs.size + 2) * round

  var shaper = Shaper(Tone { curve: silent })
  for at in 0..3 * lag by size {
    for i, knob in knobs {
      if at / size % knob.period == 0 {
        shaper.change_to(Tone { curve: full, drive: F32(i), makeup: F32(at) }, knob.over)
      }
    }

    expect play_steady(edit shaper, note, size).all(sent => sent >= F32(at - lag))
  }
}

test "any knobs that keep moving are heard, within a few of the quickest one's fades" (
  knobs: Knobs,
  size: BlockSize,
) {
  expect_heard(knobs, size)
}

test "three moving knobs are heard, whichever order their lengths come in" {
  lengths = [each(10, 40, 200), each(10, 40, 200), each(10, 40, 200)]
  expect_heard(lengths.map(over => Knob { over, period: 1 }), size: each(4, 10, 16))
}
