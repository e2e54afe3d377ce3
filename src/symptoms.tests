import math { tau }
import random
import ./audio { Audio, Frames }

const standard = Standard { frames: 6000, tail_start: 4000, tolerance: 0.00001 }

// Noise that's never close to zero, and is quieter in the tail.
fn noise() -> List<F32> {
  var rng = random.new(1)
  List.filled_by(6000, frame => {
    level = (0.1 + 0.4 * rng.float()) * if frame < 4000 { 1.0 } else { 0.1 }
    F32(if rng.below(2) == 0 { level } else { -level })
  })
}

// As with 440 Hz at 48 kHz, its samples repeat exactly after 11 periods, which is 1,200 frames.
fn tone(frame: Int) -> F32 { F32(0.5 * (tau * F64(frame * 11 % 1200) / 1200.0).sin()) }

fn mono(samples: [F32]) -> Render {
  Render { audio: Audio { rate: 8000, channels: 1, samples }, latency: 0 }
}

// Diagnoses a trial that `damage` makes from the frame's number and the reference's sample.
fn problem_with(damage: fn(Int, F32) -> F32) -> Problem {
  sound = noise()
  trial = List.filled_by(sound.size, frame => damage(frame, sound[frame]))
  diagnose(mono(sound), mono(trial), standard) else panic("the damage wasn't noticed")
}

fn Problem.gist(self) -> (Symptom, Int?) { (@symptom, @mismatch?.frame) }

expect diagnose(mono(noise()), mono(noise()), standard) is none

test "a jump or a dropout of up to 5 ms is a click" {
  jump = problem_with((frame, sample) => if frame == 777 { sample + 0.5 } else { sample })
  expect jump.gist() == (:click, 777) and jump.detail == "off by up to -6.0 dBFS"
  expect problem_with((frame, sample) => if 900 <= frame < 940 { 0.0 } else { sample }).gist()
    == (:click, 900)
  expect problem_with((frame, sample) => if 900 <= frame < 941 { 0.0 } else { sample }).gist()
    == (:other, 900)
}

test "a glitch at the edge of every chunk is a click" {
  expect problem_with((frame, sample) => if frame % 64 == 63 { 0.0 } else { sample }).gist()
    == (:click, 63)
}

test "a sound that's cut off or fades too soon has a missing tail" {
  end = each(3000, 4000, 5990)
  expect problem_with((frame, sample) => if frame < end { sample } else { 0.0 }).gist()
    == (:missing_tail, end)
  faded = problem_with((frame, sample) => sample * (F32(4500 - frame) / 500.0).clamp(0.0, 1.0))
  expect faded.gist() == (:missing_tail, 4001) and faded.detail == "silent from sample 4500"
}

test "an error that builds up is drift" {
  expect problem_with((frame, sample) => sample + F32(frame) / 60_000.0).gist() == (:drift, 1)
}

test "a sound that slips further and further is drift" {
  sound = noise()
  expect problem_with((frame, _) => sound[frame - frame / 500]).gist() == (:drift, 500)
}

test "an undeclared delay is measured, but never excused" {
  sound = noise()
  late = problem_with((frame, _) => sound.get(frame - 64) else 0.0)
  expect late.gist() == (:wrong_latency, 0) and late.detail == "64 samples late"
  expect problem_with((frame, _) => sound.get(frame + 1) else 0.0).detail == "1 sample early"
}

test "an undeclared delay of several periods of a steady tone isn't taken for drift" {
  sound = Sound.steady.samples(has_tail: true)
  trial = List.filled(1500, F32(0.0)) + sound
  expect diagnose(mono(sound), mono(trial), standard)?.detail == "1,500 samples late"
}

type Sound = hiss | steady | struck | swelling

// Without a tail, it's still sounding when the comparison ends.
fn Sound.samples(self, has_tail: Bool) -> List<F32> {
  hiss = noise()
  List.filled_by(6000, frame => match self {
    _ if has_tail and frame >= 4000 => 0.0
    :hiss => hiss[frame]
    :steady => tone(frame)
    :struck => hiss[frame] * F32(0.999.powi(frame))
    :swelling => hiss[frame] * F32(0.999.powi(6000 - frame))
  })
}

test "whatever the sound, a slip that's the same throughout is a wrong latency of that size" {
  sound = each(Sound.all).samples(each(true, false))
  (slip, detail) = each(
    (1, "1 sample late"),
    (-1, "1 sample early"),
    (64, "64 samples late"),
    (-64, "64 samples early"),
    (1500, "1,500 samples late"),
    (-1500, "1,500 samples early"),
  )
  trial = List.filled_by(6000, frame => sound.get(frame - slip) else 0.0)
  expect diagnose(mono(sound), mono(trial), standard) is some(problem)
    and (problem.symptom, problem.detail) == (:wrong_latency, detail)
}

test "a sample that's dropped from a sound that's dying away is drift" {
  sound = Sound.struck.samples(has_tail: true)
  trial = sound[..1000] + sound[1001..]
  expect diagnose(mono(sound), mono(trial), standard)?.gist() == (:drift, 1000)
}

test "whatever the sound, a slip that starts partway through is drift of that size" {
  sound = each(Sound.all).samples(each(true, false))
  at = each(700, 1000, 3000)
  (slip, detail) = each((1, "1 sample late"), (-1, "1 sample early"), (20, "20 samples late"))
  trial =
    List.filled_by(6000, frame => sound.get(if frame < at { frame } else { frame - slip }) else 0.0)
  expect diagnose(mono(sound), mono(trial), standard) is some(problem)
    and problem.symptom is :drift
    and problem.detail.starts_with(detail)
}

test "whatever the sound, one wrong sample is a click, though a slip would hide it" {
  sound = each(each(Sound.all).samples(each(true, false)), List.filled(6000, F32(0.0)))
  frame = each(0, 20, 3000, 5980, 5999)
  var trial = copy sound
  trial[frame] += 0.25
  expect diagnose(mono(sound), mono(trial), standard)?.gist() == (:click, frame)
}

// Diagnoses a second of `sound` at 48 kHz, with a second of tail, if the given frames are zeroed.
fn problem_with_gap(sound: fn(Int) -> F32, from: Int, to: Int) -> Problem {
  audio = Audio { rate: 48_000, channels: 1, samples: List.filled_by(48_000, sound) }
  reference = Render { audio: audio.padded_to(96_000), latency: 0 }
  var trial = copy reference
  for frame in from..to { trial.audio.samples[frame] = 0.0 }
  diagnose(reference, trial, Standard { ..standard, frames: 96_000, tail_start: 48_000 })
    else panic("the gap wasn't noticed")
}

// At 48 kHz it's 1 kHz, and every 24th sample is zero.
fn round_tone(frame: Int) -> F32 { F32(0.5 * (tau * F64(frame % 48) / 48.0).sin()) }

test "one zeroed sample of a tone or a constant is a click, with no slip" {
  on_tone = problem_with_gap(round_tone, 479, 480)
  expect on_tone.gist() == (:click, 479) and on_tone.detail == "off by up to -23.7 dBFS"
  frame = each(5000, 47_000)
  on_constant = problem_with_gap(_ => 0.5, frame, frame + 1)
  expect on_constant.gist() == (:click, frame) and on_constant.detail == "off by up to -6.0 dBFS"
}

test "a dropout of over 5 ms isn't a click, though a tone passes through zero in it" {
  (to, symptom) = each((10_240, Symptom.click), (10_241, Symptom.other), (21_000, Symptom.other))
  expect problem_with_gap(round_tone, 10_000, to).gist() == (symptom, 10_000)
}

// Some samples that differ, and then some that match.
data Stretch { differing: Differing, matching: Matching }
type Differing = Int where 1 <= it <= 30
type Matching = Int where 1 <= it <= 3
type Stretches = List<Stretch> where 1 <= it.size <= 12

test "a difference lasts until two samples in a row match, and a click's lasts 5 ms at most" (
  stretches: Stretches,
) {
  set_time_limit(120s)
  picture = stretches.map(part => "x".repeat(part.differing) + " ".repeat(part.matching)).join("")
  problem = problem_with((frame, sample) => if picture.get(frame - 900) == 'x' {
    sample + 0.5
  } else {
    sample
  })

  is_brief = picture.split_text("  ").all(difference => difference.trim().size <= 40)
  expect problem.gist() == (if is_brief { :click } else { :other }, 900)
}

// Sounds in which one stretch is much like another. Each lasts for 4,000 frames.
type Repeating = constant | tone | click_track | swelling_clicks

fn Repeating.at(self, frame: Int) -> F32 {
  match self {
    _ if not (0 <= frame < 4000) => 0.0
    :constant => 0.5
    :tone => round_tone(frame)
    :click_track => if frame % 400 == 100 { 0.5 } else { 0.0 }
    :swelling_clicks => if frame % 400 == 100 { F32(frame) / 8000.0 } else { 0.0 }
  }
}

// Diagnoses a trial whose sample at each frame is given by `played`.
fn Repeating.problem(self, has_tail: Bool, played: fn(Int) -> F32) -> Problem? {
  frames: Frames = if has_tail { 6000 } else { 4000 }
  reference = mono(List.filled_by(frames, frame => @at(frame)))
  diagnose(reference, mono(List.filled_by(frames, played)), Standard { ..standard, frames })
}

type Frame = Int where 0 <= it < 6000

test "whatever the sound, one wrong sample is never a slip" (
  sound: Repeating,
  has_tail: Bool,
  at: Frame,
) {
  set_time_limit(120s)
  level = each(F32(0.0), 0.01, 0.5)
  problem =
    sound.problem(has_tail, frame => if frame == at { level } else { sound.at(frame) }) else return
  is_last_sound = level == 0.0 and at == if sound is :constant | :tone { 3999 } else { 3700 }
  expect problem.gist() == (if is_last_sound { :missing_tail } else { :click }, at)
}

// A gap that takes in the first or last of a sound may be all that a real slip would show.
type Inside = Int where 100 < it < 3000
type GapFrames = Int where 1 <= it <= 600

test "whatever the sound, a gap in it is never a slip" (
  sound: Repeating,
  has_tail: Bool,
  from: Inside,
  frames: GapFrames,
) {
  set_time_limit(120s)
  problem = sound.problem(has_tail, frame => if from <= frame < from + frames {
    0.0
  } else {
    sound.at(frame)
  }) else return

  expect problem.symptom is :click | :other
}

test "whatever the sound, a glitch at the edge of every chunk is a click" {
  (sound, has_tail) = (each(Repeating.all), each(true, false))
  (chunk, level) = (each(441, 480), each(F32(0.0), 0.01, 0.5))
  problem = sound.problem(has_tail, frame => if frame % chunk == chunk - 1 {
    level
  } else {
    sound.at(frame)
  }) else return

  expect problem.symptom is :click
}

test "a real delay keeps its name and size, on a sound that repeats too" {
  (sound, has_tail, slip) = (each(Repeating.all), each(true, false), each(2, 48, 150))
  problem = sound.problem(has_tail, frame => sound.at(frame - slip)) else panic("it wasn't noticed")
  expect problem.symptom is :wrong_latency
  expect problem.detail == "{slip} samples late"
}

// The slip of 20 at frame 2110 plays the click at 2100 twice.
test "so does a slip that starts partway through, or that doesn't last" {
  sound = each(Repeating.tone, :click_track, :swelling_clicks)
  (from, to) = each((700, 6000), (2110, 6000), (2000, 2400))
  (slip, detail) = each((1, "1 sample late"), (-1, "1 sample early"), (20, "20 samples late"))
  problem = sound.problem(
    true,
    frame => sound.at(if from <= frame < to { frame - slip } else { frame }),
  ) else panic("it wasn't noticed")
  expect problem.symptom is :drift and problem.detail.starts_with(detail)
}

test "so does one that keeps growing" {
  sound = Repeating.swelling_clicks
  problem =
    sound.problem(true, frame => sound.at(frame - frame / 400)) else panic("it wasn't noticed")
  expect problem.gist() == (:drift, 500) and problem.detail == "9 samples late by sample 3709"
}

test "so does a pause, even one that leaves a tone in phase" {
  sound = each(Repeating.constant, :tone)
  (at, pause) = each((2000, 2), (2000, 48), (3980, 96))
  problem = sound.problem(true, frame => {
    if frame < at {
      sound.at(frame)
    } else if frame < at + pause {
      0.0
    } else {
      sound.at(frame - pause)
    }
  }) else panic("it wasn't noticed")

  expect problem.symptom is :drift and problem.detail.starts_with("{pause} samples late")
}

test "NaN, silence and a change of level each have their own heading" {
  expect problem_with((frame, sample) => if frame < 9 { sample } else { F32.nan() }).gist()
    == (:invalid_samples, 9)
  expect problem_with((_, _) => 0.0).gist() == (:silence, 0)
  expect problem_with((_, sample) => sample * 0.9).gist() == (:other, 0)
}

test "any two sounds get the first mismatch that a plain search finds" (
  a: List<i8>,
  b: List<i8>,
  latency: u8,
) {
  reference = mono(a.map(sample => F32(sample)))
  trial = Render { ..mono(b.map(sample => F32(sample))), latency }
  first = List
    .filled_by(8, frame => frame)
    .first_where(frame => (a.get(frame) else 0) != (b.get(frame + latency) else 0))
  found = diagnose(reference, trial, Standard { frames: 8, tail_start: 6, tolerance: 0.0 })
  expect found?.mismatch?.frame == first
}

test "a reference has to be finite, and to last until its delay has passed" {
  var sound = noise()
  expect unfit_as_reference(mono(sound), standard) is none
  expect unfit_as_reference(Render { ..mono(sound), latency: 1 }, standard)?.detail
    == "a reference needs 6001 samples, and it wrote 6000"
  sound[5999] = F32.infinity()
  expect unfit_as_reference(mono(sound), standard)?.detail
    == "sample 5999 of channel 1 isn't finite"
}
