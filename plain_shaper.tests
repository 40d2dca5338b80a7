// A slow and obvious Shaper, written from the README's rules, which the real one is compared with.
import ./plain { plain_oversampled, plain_signal }
import ./playing { Cue }
import ./presets { fitted }
import ./sketches { hard_clip, noise, soft_clip, zigzag }
import ./waveshaper { Oversampling, Shaper, Tone }

const tones: List<Tone> = [
  Tone { curve: fitted(soft_clip()), drive: 1.3 },
  Tone { curve: fitted(soft_clip()), drive: 1.3, makeup: 0.5 },
  Tone { curve: fitted(zigzag(16)), drive: 0.6, mix: 0.8 },
  Tone { curve: fitted(soft_clip()), mix: 0.0 },
  Tone { curve: fitted(hard_clip()), mix: 0.0 },
  Tone { curve: fitted(soft_clip()), drive: 1.3, ceiling: 0.8 },
  Tone { curve: fitted(soft_clip()), drive: 1.3, ceiling: 0.4 },
  Tone { curve: fitted(hard_clip()), mix: 0.0, ceiling: 0.4 },
]

type ToneIndex = Int where 0 <= it < tones.size

fn are_same(a: ToneIndex, b: ToneIndex) -> Bool {
  a == b or (tones[a].mix == 0.0 and tones[b].mix == 0.0)
}

// It's fading while it has samples left, and the share is always the target's.
type PlainShaper {
  tone: ToneIndex = 0,
  target: ToneIndex = 0,
  share: F64 = 0.0,
  left: Size = 0,
  has_begun: Bool = false,
  waiting: (ToneIndex, Size)? = none,
  // The longest that the next fade to begin may be.
  limit: Size? = none,
}

fn PlainShaper.change_to(edit self, tone: ToneIndex, over: Size) {
  if over == 0 {
    self = PlainShaper { tone }
  } else if not @has_begun {
    self = PlainShaper { tone: @tone, target: tone, left: over, limit: @limit }
  } else if are_same(tone, @tone) {
    @turn_back(over)
    (@waiting, @limit) = (none, none)
  } else if @left > over and @share < 0.5 - 1e-12 and not are_same(tone, @target) {
    @turn_back(over)
    @waiting = (tone, over)
    @limit = over
  } else {
    @left = min(@left, over)
    @waiting = (tone, over)
  }
}

fn PlainShaper.turn_back(edit self, over: Size) {
  (@tone, @target, @share, @left) = (@target, @tone, 1.0 - @share, over)
}

// Blends what each tone would give now, if it had always been playing.
fn PlainShaper.next(edit self, steady: [F64]) -> F64 {
  before = steady[@tone]
  if @left == 0 { return before }

  if not @has_begun and @limit.take() is some(limit) { @left = min(@left, limit) }

  out = (1.0 - @share) * before + @share * steady[@target]
  @share += (1.0 - @share) / F64(@left)
  @left -= 1
  @has_begun = true
  if @left == 0 {
    (target, left) = @waiting else (@target, 0)
    self = PlainShaper { tone: @target, target, left, limit: @limit }
  }

  out
}

fn expect_plain_samples(cues: [Cue<ToneIndex, Size>], factor: Oversampling = 1) {
  blocks = List.filled_by(
    cues.size,
    i => noise(if i == cues.size - 1 { 100 } else { cues[i].samples }, seed: i),
  )
  audio = blocks.flat_map(block => block)
  steady = tones.map(tone => {
    if factor > 1 { return plain_oversampled(tone, factor, audio) }
    audio.map(sample => F64(plain_signal(tone, sample)))
  })

  var shaper = Shaper(tones[0], factor), plain = PlainShaper {}, at = 0
  for i, cue in cues {
    shaper.change_to(tones[cue.tone], cue.over)
    plain.change_to(cue.tone, cue.over)

    var block = copy blocks[i]
    shaper.process(edit block)
    for sample in block {
      expect F64(sample).is_near(plain.next(steady.map(out => out[at])), 2e-6)
      at += 1
    }

    expect shaper.is_changing() == (plain.left > 0)
  }
}

// The blocks are short, so that most changes come during a fade.
fn quick_cues(cues: [Cue<ToneIndex, u8>]) -> List<Cue<ToneIndex, Size>> {
  cues.map(cue => Cue { tone: cue.tone, over: cue.over % 49, samples: cue.samples % 21 })
}

test "any run of changes gives the plain version's samples" (cues: List<Cue<ToneIndex, u8>>) {
  expect_plain_samples(quick_cues(cues))
}

type FewCues = List<Cue<ToneIndex, u8>> where it.size <= 16

test "any run of changes gives the plain version's samples with oversampling" (
  cues: FewCues,
  doublings: u8,
) {
  expect_plain_samples(quick_cues(cues), 2 << (doublings % 3))
}

test "an oversampled fade stays straight through a long block, and when it's turned" {
  cues: List<Cue<ToneIndex, Size>> = [
    Cue { tone: each(1, 2), over: 900, samples: 700 },
    Cue { tone: 0, over: 600, samples: 650 },
    Cue { tone: 3, over: 50, samples: 0 },
  ]
  expect_plain_samples(cues, each(2, 4, 8))
}

// The first change after the turn may hurry it, call it off, switch at once or just wait.
test "a turn's cap outlasts or ends with any two changes, as in the plain version" {
  expect_plain_samples([
    Cue { tone: 1, over: 40, samples: 5 },
    Cue { tone: 2, over: 8, samples: each(0, 7, 8, 9) },
    Cue { tone: each(0..4), over: each(0, 3, 8, 20), samples: each(0, 1, 3, 4) },
    Cue { tone: 5, over: each(5, 30), samples: 0 },
  ])
}

// Hurried at a quarter, or turned at three quarters, a fade is halfway after a third of its length.
test "rounding doesn't tip a hurried or turned fade that's halfway" {
  (played, second) = each((7, 1), (21, 0))
  third = each(1..=40)
  expect_plain_samples([
    Cue { tone: 1, over: 28 * third, samples: played * third },
    Cue { tone: second, over: 3 * third, samples: third + each(-1, 0, 1) },
    Cue { tone: 2, over: 1, samples: 0 },
  ])
}
