// The tests of what is and isn't a slip are in slips.tests.
import ./sounds { Clip, gist }

const hiss = Clip(:hiss)

expect hiss.problem_with((_, sample) => sample) is none

test "a jump or a dropout of up to 5 ms is a click" {
  jump = hiss.problem_with((frame, sample) => if frame == 777 { sample + 0.5 } else { sample })
  expect gist(jump) == (:click, 777) and jump?.detail == "off by up to -6.0 dBFS"
  (to, symptom) = each((940, Symptom.click), (941, Symptom.other))
  dropout = hiss.problem_with((frame, sample) => if 900 <= frame < to { 0.0 } else { sample })
  expect gist(dropout) == (symptom, 900)
}

test "a glitch at the edge of every chunk is a click" {
  problem = hiss.problem_with((frame, sample) => if frame % 64 == 63 { 0.0 } else { sample })
  expect gist(problem) == (:click, 63)
}

test "a sound that's cut off or fades too soon has a missing tail" {
  end = each(3000, 4000, 5990)
  cut_off = hiss.problem_with((frame, sample) => if frame < end { sample } else { 0.0 })
  expect gist(cut_off) == (:missing_tail, end)
  faded = hiss.problem_with((frame, sample) => sample * (F32(4500 - frame) / 500.0).clamp(0.0, 1.0))
  expect gist(faded) == (:missing_tail, 4001) and faded?.detail == "silent from sample 4500"
}

test "an error that builds up is drift" {
  expect gist(hiss.problem_with((frame, sample) => sample + F32(frame) / 60_000.0)) == (:drift, 1)
}

test "a dropout of over 5 ms isn't a click, though a tone passes through zero in it" {
  (to, symptom) = each((10_240, Symptom.click), (10_241, Symptom.other), (21_000, Symptom.other))
  tone = Clip(:round_tone, :full_size)
  problem = tone.problem_with((frame, sample) => if 10_000 <= frame < to { 0.0 } else { sample })
  expect gist(problem) == (symptom, 10_000)
}

// Some samples that differ, and then some that match.
data Stretch { differing: Differing, matching: Matching }
type Differing = Int where 1 <= it <= 30
type Matching = Int where 1 <= it <= 3
type Stretches = List<Stretch> where 1 <= it.size <= 12

test "a difference lasts until two samples in a row match, and a click's lasts 5 ms at most" (
  stretches: Stretches,
) {
  set_time_limit(120s)
  picture = stretches.map(part => "x".repeat(part.differing) + " ".repeat(part.matching)).join("")
  problem = hiss.problem_with((frame, sample) => {
    if picture.get(frame - 900) == 'x' { sample + 0.5 } else { sample }
  })

  is_brief = picture.split_text("  ").all(difference => difference.trim().size <= 40)
  expect gist(problem) == (if is_brief { :click } else { :other }, 900)
}

test "NaN, silence and a change of level each have their own heading" {
  expect gist(hiss.problem_with((frame, sample) => if frame < 9 { sample } else { F32.nan() }))
    == (:invalid_samples, 9)
  expect gist(hiss.problem_with((_, _) => 0.0)) == (:silence, 0)
  expect gist(hiss.problem_with((_, sample) => sample * 0.9)) == (:other, 0)
}

fn mono(samples: [i8]) -> Render {
  Clip { ..hiss, samples: samples.map(sample => F32(sample)) }.render()
}

test "any two sounds get the first mismatch that a plain search finds" (
  a: List<i8>,
  b: List<i8>,
  latency: u8,
) {
  trial = Render { ..mono(b), latency }
  first = List
    .filled_by(8, frame => frame)
    .first_where(frame => (a.get(frame) else 0) != (b.get(frame + latency) else 0))
  found = diagnose(mono(a), trial, Standard { frames: 8, tail_start: 6, tolerance: 0.0 })
  expect found?.mismatch?.frame == first
}

test "a reference has to be finite, and to last until its delay has passed" {
  var render = hiss.render()
  expect unfit_as_reference(render, hiss.standard()) is none
  expect unfit_as_reference(Render { ..render, latency: 1 }, hiss.standard())?.detail
    == "a reference needs 6001 samples, and it wrote 6000"
  render.audio.samples[5999] = F32.infinity()
  expect unfit_as_reference(render, hiss.standard())?.detail
    == "sample 5999 of channel 1 isn't finite"
}
