// A curve with its gains and mix, and the loop that applies them to audio.
part of waveshaper

// A factor, and not decibels. The limit of 120 dB keeps every sum finite.
pub type Gain = F32 where 0.0 <= it <= 1e6

// The distorted signal's share of the output.
pub type Mix = F32 where 0.0 <= it <= 1.0

// The farthest from zero that a sample may come out, where full scale is 1.
pub type Ceiling = F32 where 0.0 < it <= 1.0

// Turns a sample x into (1 - mix) x + mix * makeup * curve(drive * x), and then holds that to any
// ceiling. A mix of zero leaves every sample as it was, even one that's beyond the ceiling.
pub data Tone {
  curve: Curve,
  drive: Gain = 1.0,
  makeup: Gain = 1.0,
  mix: Mix = 1.0,
  ceiling: Ceiling? = none,
}

fn Tone.is_same_as(self, other: Tone) -> Bool {
  claim result == are_the_same(self, other)

  if @mix != other.mix { return false }
  if @mix == 0.0 { return true }

  // The curves come last, since comparing them takes as long as playing a small block.
  @drive == other.drive
    and @makeup == other.makeup
    and @ceiling == other.ceiling
    and @curve == other.curve
}

// Distorts a block of F32 or i16 samples in place. To change tones as audio plays, use a Shaper.
pub fn Tone.process<S: Sample + Plain>(self, edit block: [S]) {
  claim never panics
  claim never allocates
  claim never frees
  claim terminates
  claim if @mix == 0.0 { identical(block, old block) }
  claim every i in 0..block.size { identical(block[i], @output((old block)[i])) }

  if @mix != 0.0 { apply_tone(self, edit block) }
}

// Distorts a whole clip in place, with no delay, as if silence came before and after it. To
// oversample audio that comes in blocks, use a Shaper.
pub fn Tone.process_clip<S: Sample + Plain>(self, edit clip: [S], oversampling: Oversampling = 1) {
  claim never panics
  claim never allocates
  claim never frees
  claim terminates
  claim if @mix == 0.0 { identical(clip, old clip) }

  spec fresh = Shaper(self, oversampling)
  spec padded = old clip + [S.from_signal(0.0); filter_latency]
  claim every i in 0..clip.size {
    @mix == 0.0 or identical(clip[i], fresh.output_at(padded, i + fresh.latency()))
  }

  if oversampling == 1 or @mix == 0.0 {
    @process(edit clip)
    return
  }

  var shaper = Shaper(self, oversampling), tail = [S.from_signal(0.0); filter_latency]
  shaper.process(edit clip)
  shaper.process(edit tail)

  prove every i in 0..filter_latency {
    at = clip.size + i
    identical(tail[i], fresh.output_at(padded, at))
  } by {
    blocks_add_up(fresh, padded, clip.size, clip.size + i)
  }

  late = min(filter_latency, clip.size)
  clip.copy_items(late, 0, clip.size - late)
  clip[clip.size - late..].copy_from(tail[filter_latency - late..])
}

simd fn apply_tone<S: Sample + Plain>(tone: Tone, edit block: [S]) {
  claim every i in 0..block.size {
    identical(block[i], S.from_signal(tone.signal((old block)[i].to_signal())))
  }

  // Testing for a ceiling in each row would slow down the tones that have none.
  match (depth_for(tone.curve.piece_count), tone.ceiling is not none) {
    (2, false) => tone.apply(edit block, depth: 2, may_hold: false)
    (3, false) => tone.apply(edit block, depth: 3, may_hold: false)
    (_, false) => tone.apply(edit block, depth: full_depth, may_hold: false)
    (2, true) => tone.apply(edit block, depth: 2, may_hold: true)
    (3, true) => tone.apply(edit block, depth: 3, may_hold: true)
    (_, true) => tone.apply(edit block, depth: full_depth, may_hold: true)
  }
}

inline fn Tone.apply<S: Sample + Plain>(self, edit block: [S], depth: Depth, may_hold: Bool) {
  proved require depth >= depth_for(@curve.piece_count)
  proved require may_hold or @ceiling is none
  claim every i in 0..block.size {
    identical(block[i], S.from_signal(@signal((old block)[i].to_signal())))
  }

  map_rows(
    edit block,
    dry => @locate(dry, depth),
    (_, dry, located) => @mix_row(dry, @curve.evaluate(located, depth), may_hold),
  )
}

inline fn Tone.locate(self, dry: Row, depth: Depth) -> Located {
  claim every k in 0..lanes { identical(result.x[k], (dry[k] * @drive).clamp(-1.0, 1.0)) }
  claim if depth >= depth_for(@curve.piece_count) { @curve.has_located(result, depth) }

  var driven = [F32(0); lanes]
  for k in 0..lanes { driven[k] = dry[k] * @drive }
  @curve.locate(driven, depth)
}

// A mix is always of one tone's original and distorted signals. A blend is of a fade's two tones.
inline fn Tone.mix_sample(self, dry: F32, wet: F32) -> F32 {
  wet.mul_add(@mix * @makeup, dry * (1.0 - @mix))
}

inline fn Tone.mix_row(self, dry: Row, wet: Row, may_hold: Bool) -> Row {
  proved require may_hold or @ceiling is none
  claim every k in 0..lanes { identical(result[k], @held(@mixed(dry[k], wet[k]))) }

  var mixed = [F32(0); lanes]
  for k in 0..lanes { mixed[k] = @mix_sample(dry[k], wet[k]) }
  if may_hold { @hold(edit mixed) }
  mixed
}

// Holds a signal to any ceiling. A tone that's mixed to zero isn't held even in a fade, which would
// otherwise click where it meets the untouched samples.
inline fn Tone.hold(self, edit signal: [F32]) {
  claim every i in 0..signal.size { identical(signal[i], @held((old signal)[i])) }

  if @ceiling is some(ceiling) and @mix != 0.0 {
    for i in 0..signal.size { signal[i] = signal[i].clamp(-ceiling, ceiling) }
  }
}

// Replaces each row of a block by what `finish` makes of its position, its signal and what `start`
// made of that. Each row is started before the one before it is finished, so that the processor
// has work while it waits for a search. That also lets the last row overlap its neighbor.
inline fn map_rows<S: Sample + Plain, T: Plain>(
  edit block: [S],
  start: fn(Row) -> T,
  finish: fn(Size, Row, T) -> Row,
) {
  claim every i in 0..block.size {
    first = row_start(i, block.size)
    row = row_at(old block, first)
    identical(block[i], S.from_signal(finish(first, row, start(row))[i - first]))
  }

  var dry = if block.size < lanes { padded_row(block) } else { read_row(block, 0) }
  var at: Size = 0, started = start(dry)
  spec var written = 0
  while at + lanes < block.size {
    invariant written % lanes == 0 and at == max(0, min(written, block.size - lanes))
    invariant identical(dry, row_at(old block, at)) and identical(started, start(dry))
    invariant every i in written..block.size { identical(block[i], (old block)[i]) }
    invariant every i in 0..at {
      first = row_start(i, block.size)
      row = row_at(old block, first)
      identical(block[i], S.from_signal(finish(first, row, start(row))[i - first]))
    }

    next_at = min(at + lanes, block.size - lanes)
    next_dry = read_row(block, next_at)
    next = start(next_dry)
    write_row(edit block, at, finish(at, dry, started))
    spec written += lanes
    (at, dry, started) = (next_at, next_dry, next)
  }

  shaped = finish(at, dry, started)
  if block.size < lanes {
    for k in 0..block.size { block[k] = S.from_signal(shaped[k]) }
  } else {
    write_row(edit block, at, shaped)
  }
}

// Where the row starts that's the last to write a sample.
spec fn row_start(i: Int, size: Int) -> Int {
  if i >= size - lanes { max(0, size - lanes) } else { i - i % lanes }
}

spec fn row_at<S: Sample + Plain>(block: [S], at: Size) -> Row {
  require at == 0 or at + lanes <= block.size

  if block.size < lanes { padded_row(block) } else { read_row(block, at) }
}

inline fn padded_row<S: Sample + Plain>(block: [S]) -> Row {
  require block.size < lanes
  claim every k in 0..block.size { identical(result[k], block[k].to_signal()) }

  var row = [F32(0); lanes]
  for k in 0..block.size { row[k] = block[k].to_signal() }
  row
}

inline fn read_row<S: Sample + Plain>(block: [S], at: Size) -> Row {
  require at + lanes <= block.size
  claim every k in 0..lanes { identical(result[k], block[at + k].to_signal()) }

  var row = [F32(0); lanes]
  for k in 0..lanes { row[k] = block[at + k].to_signal() }
  row
}

inline fn write_row<S: Sample + Plain>(edit block: [S], at: Size, row: Row) {
  require at + lanes <= block.size
  claim every i in 0..block.size {
    identical(
      block[i],
      if at <= i < at + lanes { S.from_signal(row[i - at]) } else { (old block)[i] },
    )
  }

  for k in 0..lanes { block[at + k] = S.from_signal(row[k]) }
}
