// The sounds of a steel pan, and of the sticks that count the band in.
import math { tau }
import ./pitch { Pitch }
import ./wav { sample_rate }

// One of the ways in which a note's patch of steel vibrates. The ratio is to the note's frequency,
// the rise is in seconds, and the decay is a share of the fundamental's.
data Mode { ratio: F64, level: F64, rise: F64, decay: F64 }

// A tuner sets the octave and the twelfth. They swell just after the stroke, which is the pan's
// "bloom". The mode that's a little off the octave adds shimmer, and the last two are the clang.
const modes: List<Mode> = [
  Mode { ratio: 1.0, level: 1.0, rise: 0.002, decay: 1.0 },
  Mode { ratio: 2.0, level: 0.8, rise: 0.018, decay: 0.7 },
  Mode { ratio: 2.008, level: 0.15, rise: 0.01, decay: 0.8 },
  Mode { ratio: 3.0, level: 0.4, rise: 0.025, decay: 0.45 },
  Mode { ratio: 4.0, level: 0.18, rise: 0.02, decay: 0.3 },
  Mode { ratio: 5.13, level: 0.12, rise: 0.001, decay: 0.1 },
  Mode { ratio: 6.71, level: 0.08, rise: 0.001, decay: 0.05 },
]

pub fn samples_in(seconds: F64) -> Int {
  (seconds * F64(sample_rate)).to_int() else panic("a sound lasts a few seconds")
}

// Adds the modes up, for as long as the fundamental can be heard.
fn vibrate(hertz: F64, decay: F64) -> List<F64> {
  var samples = List.filled(samples_in(6.0 * decay), 0.0)
  for mode in modes {
    // A mode that's too high for the sample rate would come out at a wrong pitch.
    if hertz * mode.ratio >= F64(sample_rate) / 2.0 { continue }
    for at in 0..samples.size {
      time = F64(at) / F64(sample_rate)
      envelope = (1.0 - (-time / mode.rise).exp()) * (-time / (decay * mode.decay)).exp()
      samples[at] += mode.level * envelope * (tau * hertz * mode.ratio * time).sin()
    }
  }

  samples
}

// One stroke, left to ring. Low notes ring longer.
pub fn pan(struck: Pitch) -> List<F64> {
  hertz = 440.0 * (F64(struck - 69) / 12.0).exp2()
  vibrate(hertz, min(0.7, 0.45 * (262.0 / hertz).pow(0.4)))
}

// The first beat of the bar has a higher click.
pub fn click(is_first: Bool) -> List<F64> {
  vibrate(if is_first { 1600.0 } else { 1200.0 }, 0.012)
}
