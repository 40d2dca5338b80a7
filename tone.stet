// A curve with its gains and mix, and the loop that applies them to audio.
part of waveshaper

// A factor, and not decibels. The limit of 120 dB keeps every sum finite.
pub type Gain = F32 where 0.0 <= it <= 1e6

// The distorted signal's share of the output.
pub type Mix = F32 where 0.0 <= it <= 1.0

// Turns a sample x into (1 - mix) x + mix * makeup * curve(drive * x).
pub data Tone { curve: Curve, drive: Gain = 1.0, makeup: Gain = 1.0, mix: Mix = 1.0 }

// Distorts a block of F32 or i16 samples in place. To change tones as audio plays, use a Shaper.
pub fn Tone.process<S: Sample + Plain>(self, edit block: [S]) {
  claim never panics
  claim never allocates
  claim never frees
  claim terminates
  claim if @mix == 0.0 { identical(block, old block) }

  if @mix != 0.0 { apply_tone(self, edit block) }
}

simd fn apply_tone<S: Sample + Plain>(tone: Tone, edit block: [S]) {
  map_rows(edit block, (_, dry) => tone.apply(dry))
}

inline fn Tone.apply(self, dry: Row) -> Row {
  var driven = [F32(0); lanes], mixed = [F32(0); lanes]
  for k in 0..lanes { driven[k] = dry[k] * @drive }
  wet = @curve.bend(driven)
  for k in 0..lanes {
    mixed[k] = wet[k].mul_add(@mix * @makeup, dry[k] * (1.0 - @mix))
  }

  mixed
}

// Replaces each row of a block by f of its position and its signal. The last few samples are padded
// to a row, so a sample gets the same arithmetic wherever in a block it falls.
inline fn map_rows<S: Sample + Plain>(edit block: [S], f: fn(Size, Row) -> Row) {
  var at: Size = 0
  while at + lanes <= block.size {
    var row = [F32(0); lanes]
    for k in 0..lanes { row[k] = block[at + k].to_signal() }
    shaped = f(at, row)
    for k in 0..lanes { block[at + k] = S.from_signal(shaped[k]) }
    at += lanes
  }

  if at == block.size { return }
  var row = [F32(0); lanes]
  for k in 0..block.size - at { row[k] = block[at + k].to_signal() }
  shaped = f(at, row)
  for k in 0..block.size - at { block[at + k] = S.from_signal(shaped[k]) }
}
