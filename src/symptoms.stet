// Names the way in which a render differs from its reference. These rules of thumb only choose the
// heading. Whether it differs, and where, is for `compare` alone to say.
import ./compare { Mismatch, Render, Standard }

// In the order that they're reported.
pub table Symptom | title: Str {
  crash           | "Crash"
  hang            | "Hang"
  bad_output      | "Unusable output"
  invalid_samples | "NaN or infinite samples"
  silence         | "Silence"
  missing_tail    | "Missing tail"
  wrong_latency   | "Wrong declared latency"
  drift           | "Drift"
  click           | "Click"
  other           | "Other difference"
}

// What's wrong with one render. It has no mismatch if there was no sound to compare.
pub data Problem { symptom: Symptom, mismatch: Mismatch? = none, detail: Text }

const longest_click_ms = 5

// A slip in time is looked for by matching a stretch of this many frames, up to this far away.
const probe_frames = 256
const largest_slip = 8192

pub fn diagnose(reference: Render, trial: Render, standard: Standard) -> Problem? {
  require reference.audio.channels == trial.audio.channels
  spec first = compare.first_mismatch(reference, trial, standard)
  claim (result is none) == (first is none)
  claim if result is some(problem) { identical(problem.mismatch, first) }

  mismatch = try compare.first_mismatch(reference, trial, standard)
  (symptom, detail) = Pair { reference, trial, standard, first: mismatch.frame }.classify()
  Problem { symptom, mismatch, detail }
}

// Nothing can be judged against a render that stops early, or has samples that aren't numbers.
pub fn unfit_as_reference(render: Render, standard: Standard) -> Problem? {
  claim (result is none) == is_whole_and_finite(render, standard.frames)

  needed = standard.frames + render.latency
  if render.audio.frames() < needed {
    detail = "a reference needs {needed} samples, and it wrote {render.audio.frames()}"
    return Problem { symptom: :bad_output, detail }
  }

  for frame in 0..standard.frames {
    for channel in 0..render.audio.channels {
      if not render.heard(frame, channel).is_finite() {
        detail = "sample {frame} of channel {channel + 1} isn't finite"
        return Problem { symptom: :invalid_samples, detail }
      }
    }
  }

  none
}

spec fn is_whole_and_finite(render: Render, frames: Int) -> Bool {
  render.audio.samples.size >= (render.latency + frames) * render.audio.channels
    and every frame in 0..frames {
      every channel in 0..render.audio.channels {
        compare.aligned(render, frame, channel).is_finite()
      }
    }
}

// Two renders, and the first frame at which they differ.
type Pair { reference: read Render, trial: read Render, standard: Standard, first: Int }

fn Pair.classify(self) -> (Symptom, Text) {
  survey = @survey()
  if survey.has_invalid { return (:invalid_samples, "some samples aren't finite") }
  if survey.trial_end == 0 { return (:silence, "nothing is heard") }
  if survey.trial_end < survey.reference_end
      and survey.trial_end <= survey.last
      and @first >= min(survey.trial_end, @standard.tail_start) {
    return (:missing_tail, "silent from sample {survey.trial_end}")
  }

  is_brief = survey.longest_run * 1000 <= longest_click_ms * @reference.audio.rate
  is_sparse = survey.count * 4 <= @standard.tail_start
  is_like_click = is_brief and is_sparse
  if @slip(survey, is_like_click) is some(named) { return named }

  peak = "off by up to {(20.0 * survey.peak.log10()).to_fixed(1)} dBFS"
  if is_like_click { return (:click, peak) }
  (if @error_keeps_growing() { :drift } else { :other }, peak)
}

// Names the slip in time that explains the difference, if there is one.
fn Pair.slip(self, survey: Survey, is_like_click: Bool) -> (Symptom, Text)? {
  if survey.count == 1 { return none }

  // The probe measures a slip most exactly, but a tone or an end of the render can mislead it.
  probed = @probed_slip(survey, is_like_click)
  if probed is some(slip) and @misfit(slip, near: @first) is none {
    return (:wrong_latency, describe_slip(slip))
  }

  if @constant_slip(survey) is some(slip) { return (:wrong_latency, describe_slip(slip)) }
  (:drift, "{describe_slip(try probed)} by sample {survey.loudest}")
}

// Returns the slip at the loudest difference, unless it only fits by chance. In a sound that
// repeats, a click or a gap looks just like the place where the sound starts or stops.
fn Pair.probed_slip(self, survey: Survey, is_like_click: Bool) -> Int? {
  slip = try @slip_at(survey.loudest)
  is_real = if not survey.is_heard {
    // Silence can't be seen to move, so gaps alone only show a delay that lasts throughout.
    0 < slip <= (survey.trial_start else 0) and @misfit(slip, near: @first) is none
  } else {
    not is_like_click or @has_moved(survey.loudest, slip)
  }

  if is_real { slip } else { none }
}

// Whether the sound at `frame` really came from `slip` frames before. If so, it's gone from there,
// or the slip also fits between those two places, or it still fits after the probe's stretch.
fn Pair.has_moved(self, frame: Int, slip: Int) -> Bool {
  source = frame - slip
  @differs(source, 0)
    or @mends(slip, from: min(source, frame), through: max(source, frame))
    or @mends(slip, from: frame + probe_frames, through: frame + probe_frames)
}

// Whether the slip leaves fewer frames that differ, in some stretch that starts at `from` and goes
// at least as far as `through`.
fn Pair.mends(self, slip: Int, from: Int, through: Int) -> Bool {
  var mended = 0
  for frame in from..@standard.frames {
    if @differs(frame, 0) { mended += 1 }
    if @differs(frame, slip) { mended -= 1 }
    if frame >= through and mended > 0 { return true }
  }

  false
}

fn describe_slip(slip: Int) -> Text {
  "{slip.abs().with_noun("sample")} {if slip > 0 { "late" } else { "early" }}"
}

data Survey {
  has_invalid: Bool = false,
  trial_start: Int? = none,  // where it's first heard
  // Where each render falls silent for good.
  reference_end: Int = 0,
  trial_end: Int = 0,
  // The rest describe the frames that differ.
  count: Int = 0,
  longest_run: Int = 0,
  last: Int,
  loudest: Int,            // the one at which the trial is loudest
  is_heard: Bool = false,  // whether the trial has sound at any of them
  peak: F64 = 0.0,         // the largest difference
}

fn Pair.survey(self) -> Survey {
  var survey = Survey { last: @first, loudest: @first }, run_start = @first, loudest_level = 0.0
  for frame in 0..@standard.frames {
    var error = 0.0, level = 0.0
    for channel in 0..@reference.audio.channels {
      expected = @reference.heard(frame, channel)
      actual = @trial.heard(frame, channel)
      if not actual.is_finite() { return Survey { ..survey, has_invalid: true } }
      if not @standard.allows(expected) { survey.reference_end = frame + 1 }
      if not @standard.allows(actual) {
        survey.trial_start = survey.trial_start else frame
        survey.trial_end = frame + 1
      }

      error = max(error, (actual - expected).abs())
      level = max(level, actual.abs())
    }

    if @standard.allows(error) { continue }

    // It takes two matching frames to end a run, since a tone matches a dropout as it crosses zero.
    if frame - survey.last > 2 { run_start = frame }
    survey.count += 1
    survey.last = frame
    survey.longest_run = max(survey.longest_run, frame + 1 - run_start)
    survey.peak = max(survey.peak, error)
    if not @standard.allows(level) { survey.is_heard = true }
    if level > loudest_level {
      loudest_level = level
      survey.loudest = frame
    }
  }

  survey
}

// Returns how many frames late the trial is around `frame`. The slip may begin close by, or the
// render may end, so the stretches on either side are tried too.
fn Pair.slip_at(self, frame: Int) -> Int? {
  for from in [frame - probe_frames / 2, frame, frame + 1 - probe_frames] {
    if @slip_in(from, from + probe_frames) is some(slip) { return slip }
  }

  none
}

// Returns a slip that explains nearly all of the difference in a stretch.
fn Pair.slip_in(self, from: Int, to: Int) -> Int? {
  var best: Int? = none
  var least = min(@error_energy(from, to), energy(@trial, from, to)) / 10.0

  // A steady tone matches once in every period, so the smallest slips are tried first.
  for distance in 1..=min(largest_slip, @standard.frames) {
    for slip in [distance, -distance] {
      error = @error_energy(from, to, slip, give_up_at: least)
      if error < least {
        least = error
        best = slip
      }
    }
  }

  best
}

// Returns the smallest slip that makes the renders match wherever they overlap.
fn Pair.constant_slip(self, survey: Survey) -> Int? {
  // A slip explains nothing if it just pushes every difference, or all the sound, off the end. And
  // a render that's late throughout is silent until its delay has passed.
  most_late = min(survey.last, survey.trial_start else 0)
  most_early = min(@standard.frames - @first, survey.reference_end) - 1
  least_overlap = min(probe_frames, @standard.frames / 2)

  // Wrong slips tend to fail at about the same place, so each search starts where the last ended.
  var near = @first
  for distance in 1..=min(largest_slip, @standard.frames - least_overlap) {
    for slip in [distance, -distance] {
      if -most_early <= slip <= most_late { near = @misfit(slip, near) else return slip }
    }
  }

  none
}

// Returns the frame closest to `near` at which the renders would overlap and differ, if the trial
// were `slip` frames earlier.
fn Pair.misfit(self, slip: Int, near: Int) -> Int? {
  for distance in 0..@standard.frames {
    for frame in [near + distance, near - distance] {
      if not (max(slip, 0) <= frame < @standard.frames + min(slip, 0)) { continue }
      if @differs(frame, slip) { return frame }
    }
  }

  none
}

// Whether the error grows against the sound's own level, in each quarter of the time from the first
// mismatch to the end of the input.
fn Pair.error_keeps_growing(self) -> Bool {
  quarter = (@standard.tail_start - @first) / 4
  if quarter <= 0 { return false }
  shares = List.filled_by(4, index => {
    from = @first + index * quarter
    to = from + quarter
    @error_energy(from, to) / (energy(@reference, from, to) + energy(@trial, from, to))
  })

  shares[0] < shares[1] < shares[2] < shares[3] and shares[3] > 4.0 * shares[0]
}

fn Pair.differs(self, frame: Int, slip: Int) -> Bool {
  for channel in 0..@reference.audio.channels {
    if not @standard.allows(@error(frame, channel, slip)) { return true }
  }

  false
}

fn Pair.error(self, frame: Int, channel: Int, slip: Int) -> F64 {
  @trial.heard(frame, channel) - @reference.heard(frame - slip, channel)
}

fn Pair.error_energy(
  self,
  from: Int,
  to: Int,
  slip: Int = 0,
  give_up_at: F64 = F64.infinity(),
) -> F64 {
  var total = 0.0
  for frame in from..to {
    for channel in 0..@reference.audio.channels { total += @error(frame, channel, slip).powi(2) }
    if total >= give_up_at { break }
  }

  total
}

fn energy(render: Render, from: Int, to: Int) -> F64 {
  var total = 0.0
  for frame in from..to {
    for channel in 0..render.audio.channels { total += render.heard(frame, channel).powi(2) }
  }

  total
}
