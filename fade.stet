// A fade's arithmetic: how far it has got, and how much of each tone is heard.
part of waveshaper

// A number of samples. A vector lane counts them in 32 bits, and this is six hours at 48 kHz.
pub type FadeLength = Int where 0 <= it <= longest_fade
const longest_fade = 1 << 30

// A fade blends two tones, and its share is how much is heard of the one that it first set out for.
// The share runs in a straight line from first_share. It rises to 1 while that tone is the target,
// and falls to 0 while the fade is turned, and so is leaving that tone.
data Fade {
  target: Tone,
  first_share: Mix,
  // A turn keeps the share with the same tone. Taking it from 1 instead would round a tiny share
  // up, and that's a click if the tone is loud.
  is_turned: Bool = false,
  length: FadeLength,
  done: FadeLength,
  // Whether only the mix or the makeup is changing, so that one pass through the curve serves both.
  shares_curve: Bool = false,
} where done < length

fn Fade.new(from: Tone, change: Change) -> Fade {
  claim result.can_follow(from)

  target = change.target
  shares_curve = target.drive.bits() == from.drive.bits() and target.curve.is_copy_of(from.curve)
  Fade { target, first_share: 0.0, length: change.length, done: 0, shares_curve }
}

spec fn Fade.can_follow(self, from: Tone) -> Bool {
  not @shares_curve
    or (identical(@target.drive, from.drive) and identical(@target.curve, from.curve))
}

fn Fade.remaining(self) -> FadeLength { @length - @done }

fn Fade.has_begun(self) -> Bool { @is_turned or @share_after(0) > 0.0 }

// Whether the target has less than half of the blend. Rounding mustn't tip a fade that's exactly
// halfway, such as one 41 samples into 82, whose share comes out as 0.49999997.
fn Fade.is_under_half(self) -> Bool {
  claim (if result == @is_turned { F64(@share()) } else { 1.0 - F64(@share()) }) >= least_half

  if @is_turned { return @share_after(0) > 0.5 + share_rounding }
  if @first_share == 0.0 { 2 * @done < @length } else { @share_after(0) < 0.5 - share_rounding }
}

// How far a share may stray once its fade has been hurried or turned.
const share_rounding: F32 = 2e-7

// The least share that the claims count as half of the blend. It's a half less share_rounding, with
// some room for F32's own rounding. Twice it is still within two millionths of the whole blend,
// which is what at_most_doubled needs.
const least_half = 0.499_999_3

// Ends within a length, if it wouldn't already.
fn Fade.hurry(edit self, length: FadeLength) {
  require length > 0

  if @remaining() > length { self = @restarted(length) }
}

// Heads for the tone that it was leaving, over a length. It's now leaving its old target.
fn Fade.turn_back(edit self, edit from: Tone, length: FadeLength) {
  require length > 0

  swap(edit from, edit @target)
  self = Fade { ..@restarted(length), is_turned: not @is_turned }
}

// Returns a fade that starts from the blend that's sounding, and has a new length.
fn Fade.restarted(self, length: FadeLength) -> Fade {
  require length > 0
  claim result.share() == @share()
    and Fade { ..result, is_turned: not @is_turned }.share() == @share()

  Fade { ..self, first_share: @share_after(0), length, done: 0 }
}

// Returns the fade's share so many samples from now. It's worked out from the position, since a
// running sum would round differently in blocks of different sizes. Only a lane that's past the end
// of the fade, and so is never written, could wrap.
inline fn Fade.share_after(self, samples: i32) -> F32 {
  position = F32(i32(@done) +% samples)
  if @is_turned {
    share = position.mul_add(-@first_share / F32(@length), @first_share)
    return share.clamp(0.0, last_share)
  }

  share = position.mul_add((1.0 - @first_share) / F32(@length), @first_share)
  if share < last_share { share } else { last_share }
}

// The float just below 1. With any more, rounding could carry a fade past its target, and so past
// zero or the largest float.
const last_share: F32 = 0.999_999_94

// Orders something of each tone's, so that the one that has the fade's share comes second.
inline fn Fade.in_order<T: Plain>(self, from: T, target: T) -> (read T, read T) {
  if @is_turned { (target, from) } else { (from, target) }
}

// Blends two tones' signals so many samples from now. The share is the second's.
inline fn Fade.blend_sample(self, samples: i32, first: F32, second: F32) -> F32 {
  (second - first).mul_add(@share_after(samples), first)
}
