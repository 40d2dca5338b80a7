// What each sample should come out as, one at a time and with no vectors. None of this is built:
// the code that processes audio is proved to give exactly these answers.
part of waveshaper

// What a curve makes of a dry signal.
pub spec fn Tone.wet(self, dry: F32) -> F32 { @curve.at(dry * @drive) }

pub spec fn Tone.mixed(self, dry: F32, wet: F32) -> F32 {
  wet.mul_add(@mix * @makeup, dry * (1.0 - @mix))
}

pub spec fn Tone.signal(self, dry: F32) -> F32 { @mixed(dry, @wet(dry)) }

pub spec fn Tone.output<S: Sample + Plain>(self, sample: S) -> S {
  if @mix == 0.0 { sample } else { S.from_signal(@signal(sample.to_signal())) }
}
