// The sounds that the tests of symptoms and slips damage, and the one way to diagnose the damage.
import math { tau }
import random
import ./audio { Audio, Frames, Rate }
import ./compare { Render, Standard }
import ./symptoms { Problem, Symptom }

pub type Sound =
  | silence
  | hiss        // noise that's never close to zero, and is quieter in the tail
  | struck      // that noise, dying away
  | swelling    // that noise, growing
  | tone        // As with 440 Hz at 48 kHz, it only repeats exactly after 1,200 frames.
  | round_tone  // As with 1 kHz at 48 kHz, every 24th sample is zero.
  | constant
  | click_track
  | swelling_clicks

// Sounds in which no stretch is just like one close by, and those in which it is.
pub const varied: List<Sound> = [:hiss, :struck, :swelling, :tone]
pub const repeating: List<Sound> = [:round_tone, :constant, :click_track, :swelling_clicks]

// How long a sound lasts, where the input ends, and how many frames are compared.
pub table Timing | rate: Rate | lasts: Frames | tail_start: Frames | frames: Frames {
  ringing_tail   | 8000       | 6000          | 4000               | 6000
  silent_tail    | 8000       | 4000          | 4000               | 6000
  no_tail        | 8000       | 4000          | 4000               | 4000
  full_size      | 48_000     | 48_000        | 48_000             | 96_000
}

// A reference's sound.
pub data Clip { samples: List<F32>, timing: Timing }

pub fn Clip.new(sound: Sound, timing: Timing = :ringing_tail) -> Clip {
  var rng = random.new(1)
  samples = List.filled_by(timing.frames, frame => match sound {
    _ if frame >= timing.lasts => F32(0.0)
    :silence => 0.0
    :hiss => noise(edit rng, frame)
    :struck => noise(edit rng, frame) * F32(0.999.powi(frame))
    :swelling => noise(edit rng, frame) * F32(0.999.powi(6000 - frame))
    :tone => F32(0.5 * (tau * F64(frame * 11 % 1200) / 1200.0).sin())
    :round_tone => F32(0.5 * (tau * F64(frame % 48) / 48.0).sin())
    :constant => 0.5
    :click_track => if frame % 400 == 100 { 0.5 } else { 0.0 }
    :swelling_clicks => if frame % 400 == 100 { F32(frame) / 8000.0 } else { 0.0 }
  })

  Clip { samples, timing }
}

fn noise(edit rng: random.Rng, frame: Int) -> F32 {
  level = (0.1 + 0.4 * rng.float()) * if frame < 4000 { 1.0 } else { 0.1 }
  F32(if rng.below(2) == 0 { level } else { -level })
}

// It's silent before its start and after its end.
pub fn Clip.at(self, frame: Int) -> F32 { @samples.get(frame) else 0.0 }

pub fn Clip.render(self) -> Render {
  Render { audio: Audio { rate: @timing.rate, channels: 1, samples: @samples }, latency: 0 }
}

pub fn Clip.standard(self) -> Standard {
  Standard { frames: @timing.frames, tail_start: @timing.tail_start, tolerance: 0.00001 }
}

// Diagnoses a trial that `damage` makes from each frame's number and the reference's sample.
pub fn Clip.problem_with(self, damage: fn(Int, F32) -> F32) -> Problem? {
  samples = List.filled_by(@samples.size, frame => damage(frame, @samples[frame]))
  symptoms.diagnose(@render(), Clip { samples, timing: @timing }.render(), @standard())
}

pub fn gist(problem: Problem?) -> (Symptom, Int?)? {
  problem.map(found => (found.symptom, found.mismatch?.frame))
}
