// Lines a render up with its reference, and finds the first sample at which they differ.
import bytes { Bytes }
import ./audio { Audio, Frames }

// What came out of the effect, and the delay that it declared.
pub data Render is Bytes { audio: Audio, latency: Frames }

// What all the comparisons of a run have in common.
pub data Standard {
  frames: Frames,      // how many are compared
  tail_start: Frames,  // where the input ends, and the silence after it begins
  tolerance: F64,
}

// The frame is counted on the input's timeline. Both it and the channel count from 0.
pub data Mismatch { frame: Int, channel: Int, expected: F64, actual: F64 }

// Returns what a listener hears once the host has made up for the declared delay. Outside the
// render, that's silence.
pub fn Render.heard(self, frame: Int, channel: Int) -> F64 {
  claim identical(result, aligned(self, frame, channel))

  index = (frame + @latency) * @audio.channels + channel
  if 0 <= index < @audio.samples.size { F64(@audio.samples[index]) } else { 0.0 }
}

// It's written this way round so that NaN is never allowed.
pub fn Standard.allows(self, difference: F64) -> Bool { difference.abs() <= @tolerance }

pub fn first_mismatch(reference: Render, trial: Render, standard: Standard) -> Mismatch? {
  require reference.audio.channels == trial.audio.channels
  spec channels = reference.audio.channels

  // Every frame before the mismatch agrees, or every frame at all if there's none.
  claim every frame in 0..(result?.frame else standard.frames) {
    every channel in 0..channels { agree(reference, trial, standard, frame, channel) }
  }

  claim if result is some(found) {
    0 <= found.frame < standard.frames
      and 0 <= found.channel < channels
      and not agree(reference, trial, standard, found.frame, found.channel)
      and every channel in 0..found.channel {
        agree(reference, trial, standard, found.frame, channel)
      }
  }

  claim if result is some(found) {
    identical(found.expected, aligned(reference, found.frame, found.channel))
      and identical(found.actual, aligned(trial, found.frame, found.channel))
  }

  for frame in 0..standard.frames {
    for channel in 0..reference.audio.channels {
      expected = reference.heard(frame, channel)
      actual = trial.heard(frame, channel)
      if not standard.allows(actual - expected) {
        return Mismatch { frame, channel, expected, actual }
      }
    }
  }

  none
}

// The render with just its declared delay skipped.
pub spec fn aligned(render: Render, frame: Int, channel: Int) -> F64 {
  channels = render.audio.channels
  skipped = render.latency * channels
  sample = render.audio.samples.get(skipped + frame * channels + channel) else return 0.0
  F64(sample)
}

spec fn agree(
  reference: Render,
  trial: Render,
  standard: Standard,
  frame: Int,
  channel: Int,
) -> Bool {
  (aligned(trial, frame, channel) - aligned(reference, frame, channel)).abs() <= standard.tolerance
}
