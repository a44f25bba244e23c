// Measures sound, for the tests.
import math { tau }

// How strongly this frequency sounds in samples that were taken 44,100 times a second.
pub fn strength(samples: [F64], hertz: F64) -> F64 {
  var real = 0.0, imaginary = 0.0
  for at, sample in samples {
    window = 1.0 - (tau * F64(at) / F64(samples.size)).cos()
    angle = tau * hertz * F64(at) / 44100.0
    real += sample * window * angle.cos()
    imaginary += sample * window * angle.sin()
  }

  2.0 * real.hypot(imaginary) / F64(samples.size)
}

pub fn loudest(samples: [F64]) -> F64 {
  var peak = 0.0
  for sample in samples { peak = max(peak, sample.abs()) }
  peak
}
