// Ways to play audio, which the other tests share.
import ./samples { Sample }
import ./waveshaper { Oversampling, Shaper, Tone }

// A cue asks for a tone, and then plays some samples. Each test has its own way to choose the tone,
// and generated cues count in u8 to keep them short.
pub data Cue<Choice: Plain, Count: Plain> { tone: Choice, over: Count, samples: Count }

// Unlike the floats, these tell the two zeros apart, and make a NaN equal to itself.
pub fn bits(audio: [F32]) -> List<u32> { audio.map(sample => sample.bits()) }

// Plays some audio as a shaper's next block, even if it's empty.
pub fn play<S: Sample + Plain>(edit shaper: Shaper, audio: [S]) -> List<S> {
  var block = copy audio
  shaper.process(edit block)
  block
}

pub fn play_in_blocks<S: Sample + Plain>(edit shaper: Shaper, audio: [S], size: Size) -> List<S> {
  var out = List<S>()
  for block in audio.chunks(size) { out.append(play(edit shaper, block)) }
  out
}

// Plays one block in which every sample is the same.
pub fn play_steady(edit shaper: Shaper, input: F32, count: Size) -> List<F32> {
  play(edit shaper, List.filled(count, input))
}

// Plays some audio through a new shaper, in one block unless it's given a size.
pub fn played<S: Sample + Plain>(
  tone: Tone,
  audio: [S],
  factor: Oversampling,
  block_size: Size? = none,
) -> List<S> {
  var shaper = Shaper(tone, factor)
  size = block_size else return play(edit shaper, audio)
  play_in_blocks(edit shaper, audio, size)
}

// Plays some audio and then silence through a new shaper, and drops its latency.
pub fn played_on_time<S: Sample + Plain>(
  tone: Tone,
  audio: [S],
  factor: Oversampling,
  block_size: Size? = none,
) -> List<S> {
  late = Shaper(tone, factor).latency()
  copy played(tone, audio + List.filled(late, S.from_signal(0.0)), factor, block_size)[late..]
}

// What Tone.process makes of some audio.
pub fn as_block<S: Sample + Plain>(tone: Tone, audio: [S]) -> List<S> {
  var block = copy audio
  tone.process(edit block)
  block
}

// What Tone.process_clip makes of some audio.
pub fn as_clip<S: Sample + Plain>(tone: Tone, audio: [S], factor: Oversampling = 1) -> List<S> {
  var clip = copy audio
  tone.process_clip(edit clip, factor)
  clip
}
