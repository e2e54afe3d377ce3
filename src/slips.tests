// These go through `symptoms.diagnose`, so they check each slip's name as well as its size.
import ./sounds { Clip, Sound, Timing, gist, repeating, varied }

fn each_varied_clip() -> Clip { Clip(each(varied), each(:silent_tail, :ringing_tail)) }

fn timing_for(has_tail: Bool) -> Timing {
  if has_tail { :silent_tail } else { :no_tail }
}

test "an undeclared delay is measured, but never excused" {
  hiss = Clip(:hiss)
  late = hiss.problem_with((frame, _) => hiss.at(frame - 64))
  expect gist(late) == (:wrong_latency, 0) and late?.detail == "64 samples late"
  expect hiss.problem_with((frame, _) => hiss.at(frame + 1))?.detail == "1 sample early"
}

test "an undeclared delay of several periods of a steady tone isn't taken for drift" {
  tone = Clip(:tone, :silent_tail)
  expect tone.problem_with((frame, _) => tone.at(frame - 1500))?.detail == "1,500 samples late"
}

test "whatever the sound, a slip that's the same throughout is a wrong latency of that size" {
  clip = each_varied_clip()
  (slip, detail) = each(
    (1, "1 sample late"),
    (-1, "1 sample early"),
    (64, "64 samples late"),
    (-64, "64 samples early"),
    (1500, "1,500 samples late"),
    (-1500, "1,500 samples early"),
  )
  expect clip.problem_with((frame, _) => clip.at(frame - slip)) is some(problem)
    and (problem.symptom, problem.detail) == (:wrong_latency, detail)
}

test "a sound that slips further and further is drift" {
  hiss = Clip(:hiss)
  expect gist(hiss.problem_with((frame, _) => hiss.at(frame - frame / 500))) == (:drift, 500)
}

test "a sample that's dropped from a sound that's dying away is drift" {
  clip = Clip(:struck, :silent_tail)
  problem =
    clip.problem_with((frame, sample) => if frame < 1000 { sample } else { clip.at(frame + 1) })
  expect gist(problem) == (:drift, 1000)
}

test "whatever the sound, a slip that starts partway through is drift of that size" {
  clip = each_varied_clip()
  at = each(700, 1000, 3000)
  (slip, detail) = each((1, "1 sample late"), (-1, "1 sample early"), (20, "20 samples late"))
  problem =
    clip.problem_with((frame, sample) => if frame < at { sample } else { clip.at(frame - slip) })
  expect problem is some(found) and found.symptom is :drift and found.detail.starts_with(detail)
}

test "a real delay keeps its name and size, on a sound that repeats too" {
  (clip, slip) = (Clip(each(repeating), each(:silent_tail, :no_tail)), each(2, 48, 150))
  expect clip.problem_with((frame, _) => clip.at(frame - slip)) is some(problem)
    and (problem.symptom, problem.detail) == (:wrong_latency, "{slip} samples late")
}

// The slip of 20 at frame 2110 plays the click at 2100 twice.
test "so does a slip that starts partway through, or that doesn't last" {
  clip = Clip(each(:round_tone, :click_track, :swelling_clicks), :silent_tail)
  (from, to) = each((700, 6000), (2110, 6000), (2000, 2400))
  (slip, detail) = each((1, "1 sample late"), (-1, "1 sample early"), (20, "20 samples late"))
  problem = clip.problem_with((frame, sample) => {
    if from <= frame < to { clip.at(frame - slip) } else { sample }
  })

  expect problem is some(found) and found.symptom is :drift and found.detail.starts_with(detail)
}

test "so does one that keeps growing" {
  clip = Clip(:swelling_clicks, :silent_tail)
  problem = clip.problem_with((frame, _) => clip.at(frame - frame / 400))
  expect gist(problem) == (:drift, 500) and problem?.detail == "9 samples late by sample 3709"
}

test "so does a pause, even one that leaves a tone in phase" {
  clip = Clip(each(:constant, :round_tone), :silent_tail)
  (at, pause) = each((2000, 2), (2000, 48), (3980, 96))
  problem = clip.problem_with((frame, sample) => {
    if frame < at { sample } else if frame < at + pause { 0.0 } else { clip.at(frame - pause) }
  })

  expect problem is some(found)
    and found.symptom is :drift
    and found.detail.starts_with("{pause} samples late")
}

// The rest are damage that a slip would fit by chance.

test "whatever the sound, one wrong sample is a click, though a slip would hide it" {
  clip = if each(true, false) { each_varied_clip() } else { Clip(:silence) }
  at = each(0, 20, 3000, 5980, 5999)
  problem = clip.problem_with((frame, sample) => if frame == at { sample + 0.25 } else { sample })
  expect gist(problem) == (:click, at)
}

test "one zeroed sample of a tone or a constant is a click, with no slip" {
  (sound, at, peak) =
    each((Sound.round_tone, 479, "-23.7"), (:constant, 5000, "-6.0"), (:constant, 47_000, "-6.0"))
  problem = Clip(sound, :full_size).problem_with((frame, sample) => {
    if frame == at { 0.0 } else { sample }
  })

  expect gist(problem) == (:click, at) and problem?.detail == "off by up to {peak} dBFS"
}

type RepeatingSound = Sound where repeating.has(it)
type Frame = Int where 0 <= it < 6000

test "whatever the sound, one wrong sample is never a slip" (
  sound: RepeatingSound,
  has_tail: Bool,
  at: Frame,
) {
  set_time_limit(120s)
  (clip, level) = (Clip(sound, timing_for(has_tail)), each(F32(0.0), 0.01, 0.5))
  problem =
    clip.problem_with((frame, sample) => if frame == at { level } else { sample }) else return
  is_last_sound = level == 0.0 and at == if sound is :constant | :round_tone { 3999 } else { 3700 }
  expect gist(problem) == (if is_last_sound { :missing_tail } else { :click }, at)
}

// A gap that takes in the first or last of a sound may be all that a real slip would show.
type Inside = Int where 100 < it < 3000
type GapFrames = Int where 1 <= it <= 600

test "whatever the sound, a gap in it is never a slip" (
  sound: RepeatingSound,
  has_tail: Bool,
  from: Inside,
  frames: GapFrames,
) {
  set_time_limit(120s)
  problem = Clip(sound, timing_for(has_tail)).problem_with((frame, sample) => {
    if from <= frame < from + frames { 0.0 } else { sample }
  }) else return

  expect problem.symptom is :click | :other
}

test "whatever the sound, a glitch at the edge of every chunk is a click" {
  clip = Clip(each(repeating), each(:silent_tail, :no_tail))
  (chunk, level) = (each(441, 480), each(F32(0.0), 0.01, 0.5))
  problem = clip.problem_with((frame, sample) => {
    if frame % chunk == chunk - 1 { level } else { sample }
  }) else return

  expect problem.symptom is :click
}
