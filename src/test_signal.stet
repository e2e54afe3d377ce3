// The input for a developer who doesn't supply one.
import math { tau }
import random
import ./audio { Audio }

const rate = 48_000

// One second of a rising tone over noise, the same in every run. The noise differs between the
// channels and never repeats, so that a swap or a slip in time can't hide.
pub fn generate() -> Audio {
  var rng = random.new(1), samples = List<F32>()
  for frame in 0..rate {
    seconds = F64(frame) / F64(rate)
    sweep = (tau * (40.0 + 2000.0 * seconds) * seconds).sin()
    for _ in 0..2 { samples.push(F32(0.25 * sweep + 0.5 * (rng.float() - 0.5))) }
  }

  Audio { rate, channels: 2, samples }
}
