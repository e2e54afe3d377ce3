// Names the way in which a render differs from its reference. These rules of thumb only choose the
// heading. Whether it differs, and where, is for `compare` alone to say.
import ./compare { Mismatch, Render, Standard }
import ./pairs { Pair, energy }
import ./slips

// In the order that they're reported.
pub table Symptom | title: Str {
  crash           | "Crash"
  hang            | "Hang"
  bad_output      | "Unusable output"
  invalid_samples | "NaN or infinite samples"
  silence         | "Silence"
  missing_tail    | "Missing tail"
  wrong_latency   | "Wrong declared latency"
  drift           | "Drift"
  click           | "Click"
  other           | "Other difference"
}

// What's wrong with one render. It has no mismatch if there was no sound to compare.
pub data Problem { symptom: Symptom, mismatch: Mismatch? = none, detail: Text }

const longest_click_ms = 5

// At most one of the input's frames in this many may differ. With tiny chunks, a glitch in each is
// brief too, but together they're heard as distortion and not as clicks.
const frames_per_click_frame = 4

// A steady error can rise three times running by chance, so drift's energy also has to grow by
// this factor, which doubles its amplitude.
const least_drift_growth = 4.0

pub fn diagnose(reference: Render, trial: Render, standard: Standard) -> Problem? {
  require reference.audio.channels == trial.audio.channels
  spec first = compare.first_mismatch(reference, trial, standard)
  claim (result is none) == (first is none)
  claim if result is some(problem) { identical(problem.mismatch, first) }

  mismatch = try compare.first_mismatch(reference, trial, standard)
  (symptom, detail) = classify(Pair { reference, trial, standard, first: mismatch.frame })
  Problem { symptom, mismatch, detail }
}

// Nothing can be judged against a render that stops early, or has samples that aren't numbers.
pub fn unfit_as_reference(render: Render, standard: Standard) -> Problem? {
  claim (result is none) == is_whole_and_finite(render, standard.frames)

  needed = standard.frames + render.latency
  if render.audio.frames() < needed {
    detail = "a reference needs {needed} samples, and it wrote {render.audio.frames()}"
    return Problem { symptom: :bad_output, detail }
  }

  for frame in 0..standard.frames {
    for channel in 0..render.audio.channels {
      if not render.heard(frame, channel).is_finite() {
        detail = "sample {frame} of channel {channel + 1} isn't finite"
        return Problem { symptom: :invalid_samples, detail }
      }
    }
  }

  none
}

spec fn is_whole_and_finite(render: Render, frames: Int) -> Bool {
  render.audio.samples.size >= (render.latency + frames) * render.audio.channels
    and every frame in 0..frames {
      every channel in 0..render.audio.channels {
        compare.aligned(render, frame, channel).is_finite()
      }
    }
}

fn classify(pair: Pair) -> (Symptom, Text) {
  survey = pair.survey()
  if survey.has_invalid { return (:invalid_samples, "some samples aren't finite") }
  if survey.trial_end == 0 { return (:silence, "nothing is heard") }
  if survey.trial_end < survey.reference_end
      and survey.trial_end <= survey.last
      and pair.first >= min(survey.trial_end, pair.standard.tail_start) {
    return (:missing_tail, "silent from sample {survey.trial_end}")
  }

  is_brief = survey.longest_run * 1000 <= longest_click_ms * pair.reference.audio.rate
  is_sparse = survey.count * frames_per_click_frame <= pair.standard.tail_start
  is_like_click = is_brief and is_sparse
  peak = "off by up to {(20.0 * survey.peak.log10()).to_fixed(1)} dBFS"
  match slips.find(pair, survey, is_like_click) {
    some(:throughout(size)) => (:wrong_latency, describe_slip(size))
    some(:local(size)) => (:drift, "{describe_slip(size)} by sample {survey.loudest}")
    none if is_like_click => (:click, peak)
    none => (if error_keeps_growing(pair) { :drift } else { :other }, peak)
  }
}

fn describe_slip(size: Int) -> Text {
  "{size.abs().with_noun("sample")} {if size > 0 { "late" } else { "early" }}"
}

// Whether the error grows against the sound's own level, in each quarter of the time from the first
// mismatch to the end of the input.
fn error_keeps_growing(pair: Pair) -> Bool {
  quarter = (pair.standard.tail_start - pair.first) / 4
  if quarter <= 0 { return false }
  shares = List.filled_by(4, index => {
    from = pair.first + index * quarter
    to = from + quarter
    pair.error_energy(from, to) / (energy(pair.reference, from, to) + energy(pair.trial, from, to))
  })

  shares[0] < shares[1] < shares[2] < shares[3] and shares[3] > least_drift_growth * shares[0]
}
