import system { FakeDisk }
import tasks
import ./fake_effect { FakeEffect }
import ./fake_host { Activity, Renders, constant, plan_for, render_of }
import ./ledger { Ledger }

with Fs, Disk, FileInfo, FileControl = FakeDisk.new(),
  Renders = Activity.new(),
  Renderer = FakeEffect {},
  Known = Ledger.new(),
  Slots = semaphore.Semaphore.new(3)

// Asks for every setup at once, and returns a letter for each outcome, with a word for each
// reference.
fn outcomes(preset: Str) -> Text {
  plan = plan_for([preset])
  judge = Judge { plan, preset: plan.presets[0], shelf: "." }
  letters = tasks.map(plan.setups, setup => letter(judge.outcome(setup)))
  letters.chunks(6).map(word => word.join("")).join(" ")
}

fn letter(outcome: Outcome) -> Text {
  match outcome {
    :matched => "."
    :failed(_) => "F"
    :intermittent(_) => "I"
    :disagreed(_) => "D"
    :canceled => "c"
    :skipped => "s"
  }
}

test "each reference is rendered twice and each trial once, three at a time" {
  expect simulate(only: [], () => outcomes("clean")) == "...... ...... ......"
  expect Renders.jobs().size == 3 * 2 + 15 and Renders.most_at_once() <= 3
}

test "the slots are all used" {
  _ = outcomes("clean")
  expect Renders.most_at_once() == 3
}

test "a failed reference cancels only its own comparisons, which aren't rendered" {
  expect simulate(only: [], () => outcomes("crashes clicks")) == "..F..F ..F..F Fccccc"
  expect Renders.jobs().size == 3 * 2 + 10 + 4  // The four trials that click are rendered again.
}

test "a trial that's declined is skipped, and isn't rendered again" {
  expect simulate(only: [], () => outcomes("unsaved")) == "...sss ...sss ...sss"
  expect Renders.jobs().size == 3 * 2 + 15
}

test "a reference that's declined is rendered once, and its trials are skipped without a render" {
  expect simulate(only: [], () => outcomes("unmuted")) == "...... ...... ssssss"
  expect Renders.jobs().size == 2 * 2 + 1 + 10
}

test "a hang costs only its own render" { expect outcomes("hangs") == "..F..F ..F..F ..F..F" }

test "no trial is rendered against references that disagree" {
  expect outcomes("noisy") == "Dccccc Dccccc Dccccc"
  expect Known.disagreement()?.mismatch.frame == 9
  expect Renders.jobs().size == 6
}

// These have the renderer's answers scripted, to reach what FakeEffect never does.
fn steady(size: Size = 120) -> Render { render_of(constant()[..size]) }

fn steady_but(frame: Size, sample: F32) -> Render {
  var render = steady()
  render.audio.samples[frame] = sample
  render
}

fn outcome_of(setup: Setup, take answers: List<Attempt>, tolerance: F64 = 0.0) -> Outcome {
  for answer in take answers { Renderer.render.answer_next(:ended(answer)) }
  var plan = plan_for(["clean"])
  plan.standard.tolerance = tolerance
  Judge { plan, preset: plan.presets[0], shelf: "." }.outcome(setup)
}

fn plain() -> Setup { Setup { chunks: [8] } }

test "a reference's renders are compared from the first sample to the last of the tail" {
  frame = each(0, 99, 100, 119)
  expect outcome_of(plain(), [:rendered(steady()), :rendered(steady_but(frame, 0.25))])
    == :disagreed(compare.Mismatch { frame, channel: 0, expected: 0.5, actual: 0.25 })
}

test "a reference fails if either render crashes or hangs, and its trials are canceled" {
  problem = Problem { symptom: each(:crash, :hang), detail: "just once" }
  answers: List<Attempt> =
    each([:rendered(steady()), :failed(problem)], [:failed(problem), :rendered(steady())])
  expect outcome_of(plain(), answers) == :intermittent(problem)
  expect outcome_of(Setup { chunks: [7] }, []) is :canceled
  expect Renderer.render.calls.size == 2 and Known.disagreement() is none
}

test "a reference that's only declined the second time is skipped too, unless it had failed" {
  (first, due) = each((steady(), "ss"), (steady(119), "Ic"))
  reference = outcome_of(plain(), [:rendered(first), :declined])
  expect letter(reference) + letter(outcome_of(Setup { chunks: [7] }, [])) == due
  expect Renderer.render.calls.size == 2
}

test "a reference fails if either render stops early, or isn't finite" {
  (unfit, symptom) = each(
    (steady(119), symptoms.Symptom.bad_output),
    (steady_but(119, F32.nan()), symptoms.Symptom.invalid_samples),
  )
  (first, second, due) = each((unfit, unfit, "F"), (unfit, steady(), "I"), (steady(), unfit, "I"))
  outcome = outcome_of(plain(), [:rendered(first), :rendered(second)])
  expect letter(outcome) == due
  expect outcome is :failed(problem) | :intermittent(problem) and problem.symptom == symptom
}

test "a failure is steady only if its symptom comes back, and has its first render's details" {
  setup = each(plain(), Setup { chunks: [7] })
  if setup != plain() {
    _ = outcome_of(plain(), [:rendered(steady()), :rendered(steady())])
  }

  first = Problem { symptom: :crash, detail: "first" }
  (second, due): (Attempt, Outcome) = each(
    (:failed(Problem { symptom: :crash, detail: "second" }), :failed(first)),
    (:failed(Problem { symptom: :hang, detail: "first" }), :intermittent(first)),
    (:rendered(steady_but(5, F32.nan())), :intermittent(first)),
    (:rendered(steady()), :intermittent(first)),
    (:declined, :intermittent(first)),
  )
  expect outcome_of(setup, [:failed(first), second]) == due
}

test "a click that moves is still steady" {
  _ = outcome_of(plain(), [:rendered(steady()), :rendered(steady())])
  expect outcome_of(Setup { chunks: [7] }, [
    :rendered(steady_but(60, 0.25)),
    :rendered(steady_but(5, 0.25)),
  ]) is :failed(problem)
    and problem.symptom is :click
    and problem.mismatch?.frame == 60
}

test "a trial is held to the plan's tolerance, however tight or loose" {
  (tolerance, last_allowed) = each((0.0, F32(0.5)), (0.00001, F32(0.500_009_95)), (0.25, F32(0.75)))
  expect outcome_of(plain(), [:rendered(steady()), :rendered(steady())], tolerance) is :matched
  expect outcome_of(Setup { chunks: [7] }, [:rendered(steady_but(119, last_allowed))], tolerance)
    is :matched

  too_far = steady_but(119, F32.from_bits(last_allowed.bits() + 1))
  expect outcome_of(Setup { chunks: [9] }, [:rendered(too_far), :rendered(too_far)], tolerance)
      is :failed(problem)
    and problem.mismatch?.frame == 119
}

test "a shelved reference whose number of channels was damaged stops the run" {
  _ = outcome_of(plain(), [:rendered(steady()), :rendered(steady())])
  plan = plan_for(["clean"])
  judge = Judge { plan, preset: plan.presets[0], shelf: "." }
  var damaged = steady()
  damaged.audio.channels = 2
  judge.shelve(plain(), damaged)
  message = "a reference's temporary file was damaged"
  expect judge.outcome(Setup { chunks: [7] }) fails CannotRun { message }
  expect judge.recheck(plain()) fails CannotRun { message }
}
