// Curves and tones that the other tests share.
import ./sketches { straight, through }
import ./waveshaper { Curve, Point, Tolerance, Tone }

// Fits a drawing that's known to fit, where a failure can't be passed on.
pub fn fitted(points: [Point], tolerance: Tolerance = 0.005) -> Curve {
  Curve.fit(points, tolerance) catch _ { panic("it fits") }
}

pub const line = Tone { curve: fitted(straight()) }

// These turn a sample of 0.1 into 0.9, 0.1 and 0.2.
pub const fuzz = Tone { curve: fitted(through([(-0.3, -0.9), (0.3, 0.9)])), drive: 10.0 }
pub const clean = Tone { ..fuzz, mix: 0.0 }
pub const boost = Tone { ..line, makeup: 2.0 }

// README.md lists this one's aliases.
pub const mild_fuzz = Tone { ..fuzz, drive: 4.0 }
