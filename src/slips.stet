// Looks for a slip in time that explains how a render differs from its reference. A slip's size is
// how many frames late the trial is, so it's negative if the trial is early.
import ./pairs { Pair, Survey, energy }

pub type Slip =
  | throughout(size: Int)  // It makes the renders match wherever they overlap.
  | local(size: Int)       // It only fits around the loudest difference.

// The probe matches a stretch of this many frames. No slip is looked for beyond the largest.
const probe_frames = 256
const largest_slip = 8192

// A slip has to cut a stretch's error energy by this factor. It needn't remove it all, since one
// that keeps growing fits no stretch exactly, but among so many slips some help a little by chance.
const least_improvement = 10.0

pub fn find(pair: Pair, survey: Survey, is_like_click: Bool) -> Slip? {
  // One wrong frame is far likelier to be a click, even where a slip would give the same render.
  if survey.count == 1 { return none }

  // The probe measures a slip most exactly, but a tone or an end of the render can mislead it.
  probed = plausible_size(pair, survey, is_like_click)
  if probed is some(size) and misfit(pair, size, near: pair.first) is none {
    return :throughout(size)
  }

  if smallest_size_throughout(pair, survey) is some(size) { return :throughout(size) }

  // Silence can't be seen to move, so gaps alone only show a delay that lasts throughout.
  if survey.is_heard { :local(try probed) } else { none }
}

// Probes the loudest difference, and returns the size that fits there, unless it only fits by
// chance. In a sound that repeats, a click or a gap looks just like the place where the sound
// starts or stops.
fn plausible_size(pair: Pair, survey: Survey, is_like_click: Bool) -> Int? {
  size = try probe_around(pair, survey.loudest)
  is_plausible = if survey.is_heard {
    not is_like_click or has_moved(pair, survey.loudest, size)
  } else {
    0 < size <= (survey.trial_start else 0)  // A late render is silent until its delay has passed.
  }

  if is_plausible { size } else { none }
}

// Returns the size that fits around `frame`. The slip may begin close by, or the render may end, so
// the stretches on either side are tried too.
fn probe_around(pair: Pair, frame: Int) -> Int? {
  for from in [frame - probe_frames / 2, frame, frame + 1 - probe_frames] {
    if best_size_in_stretch(pair, from, from + probe_frames) is some(size) { return size }
  }

  none
}

// Returns the size that leaves the least error in a stretch, if that explains nearly all of it.
fn best_size_in_stretch(pair: Pair, from: Int, to: Int) -> Int? {
  // The trial's own energy is the error against silence, so a slip has to beat that too.
  var least = min(pair.error_energy(from, to), energy(pair.trial, from, to)) / least_improvement
  var best: Int? = none

  // A steady tone matches once in every period, so the smallest slips are tried first.
  for distance in 1..=min(largest_slip, pair.standard.frames) {
    for size in [distance, -distance] {
      error = pair.error_energy(from, to, size, give_up_at: least)
      if error < least {
        least = error
        best = size
      }
    }
  }

  best
}

// Whether the sound at `frame` really came from `size` frames before. If so, it's gone from there,
// or the slip also fits between those two places, or it still fits after the probe's stretch.
fn has_moved(pair: Pair, frame: Int, size: Int) -> Bool {
  source = frame - size
  pair.differs(source, 0)
    or mends(pair, size, from: min(source, frame), through: max(source, frame))
    or mends(pair, size, from: frame + probe_frames, through: frame + probe_frames)
}

// Whether the slip leaves fewer frames that differ, in some stretch that starts at `from` and goes
// at least as far as `through`.
fn mends(pair: Pair, size: Int, from: Int, through: Int) -> Bool {
  var mended = 0
  for frame in from..pair.standard.frames {
    if pair.differs(frame, 0) { mended += 1 }
    if pair.differs(frame, size) { mended -= 1 }
    if frame >= through and mended > 0 { return true }
  }

  false
}

// Returns the smallest size that makes the renders match wherever they overlap.
fn smallest_size_throughout(pair: Pair, survey: Survey) -> Int? {
  // A slip explains nothing if it just pushes every difference, or all the sound, off the end. And
  // a render that's late throughout is silent until its delay has passed.
  frames = pair.standard.frames
  most_late = min(survey.last, survey.trial_start else 0)
  most_early = min(frames - pair.first, survey.reference_end) - 1
  least_overlap = min(probe_frames, frames / 2)

  // Wrong slips tend to fail at about the same place, so each search starts where the last ended.
  var near = pair.first
  for distance in 1..=min(largest_slip, frames - least_overlap) {
    for size in [distance, -distance] {
      if -most_early <= size <= most_late { near = misfit(pair, size, near) else return size }
    }
  }

  none
}

// Returns the frame closest to `near` at which the renders would overlap and differ, if the trial
// were `size` frames earlier.
fn misfit(pair: Pair, size: Int, near: Int) -> Int? {
  for distance in 0..pair.standard.frames {
    for frame in [near + distance, near - distance] {
      if not (max(size, 0) <= frame < pair.standard.frames + min(size, 0)) { continue }
      if pair.differs(frame, size) { return frame }
    }
  }

  none
}
