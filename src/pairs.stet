// Measures how a render differs from its reference, so that the symptom can be named.
import ./compare { Render, Standard }

// Two renders, and the first frame at which they differ.
pub data Pair { reference: read Render, trial: read Render, standard: Standard, first: Int }

pub data Survey {
  has_invalid: Bool = false,
  trial_start: Int? = none,  // where it's first heard
  // Where each render falls silent for good.
  reference_end: Int = 0,
  trial_end: Int = 0,
  // The rest describe the frames that differ.
  count: Int = 0,
  longest_run: Int = 0,
  last: Int,
  loudest: Int,            // the one at which the trial is loudest
  is_heard: Bool = false,  // whether the trial has sound at any of them
  peak: F64 = 0.0,         // the largest difference
}

pub fn Pair.survey(self) -> Survey {
  var survey = Survey { last: @first, loudest: @first }, run_start = @first, loudest_level = 0.0
  for frame in 0..@standard.frames {
    var error = 0.0, level = 0.0
    for channel in 0..@reference.audio.channels {
      expected = @reference.heard(frame, channel)
      actual = @trial.heard(frame, channel)
      if not actual.is_finite() { return Survey { ..survey, has_invalid: true } }
      if not @standard.allows(expected) { survey.reference_end = frame + 1 }
      if not @standard.allows(actual) {
        survey.trial_start = survey.trial_start else frame
        survey.trial_end = frame + 1
      }

      error = max(error, (actual - expected).abs())
      level = max(level, actual.abs())
    }

    if @standard.allows(error) { continue }

    // It takes two matching frames to end a run, since a tone matches a dropout as it crosses zero.
    if frame - survey.last > 2 { run_start = frame }
    survey.count += 1
    survey.last = frame
    survey.longest_run = max(survey.longest_run, frame + 1 - run_start)
    survey.peak = max(survey.peak, error)
    if not @standard.allows(level) { survey.is_heard = true }
    if level > loudest_level {
      loudest_level = level
      survey.loudest = frame
    }
  }

  survey
}

// Whether the trial at `frame` differs from the reference `slip` frames before.
pub fn Pair.differs(self, frame: Int, slip: Int) -> Bool {
  for channel in 0..@reference.audio.channels {
    if not @standard.allows(@error(frame, channel, slip)) { return true }
  }

  false
}

fn Pair.error(self, frame: Int, channel: Int, slip: Int) -> F64 {
  @trial.heard(frame, channel) - @reference.heard(frame - slip, channel)
}

pub fn Pair.error_energy(
  self,
  from: Int,
  to: Int,
  slip: Int = 0,
  give_up_at: F64 = F64.infinity(),
) -> F64 {
  var total = 0.0
  for frame in from..to {
    for channel in 0..@reference.audio.channels { total += @error(frame, channel, slip).powi(2) }
    if total >= give_up_at { break }
  }

  total
}

pub fn energy(render: Render, from: Int, to: Int) -> F64 {
  var total = 0.0
  for frame in from..to {
    for channel in 0..render.audio.channels { total += render.heard(frame, channel).powi(2) }
  }

  total
}
