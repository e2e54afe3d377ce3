import system { FakeDisk }
import tasks
import ./fake_effect { Activity, FakeEffect, Renders, plan_for }
import ./ledger { Ledger }

with Fs, Disk, FileInfo, FileControl = FakeDisk.new(),
  Renders = Activity.new(),
  Renderer = FakeEffect {},
  Known = Ledger.new(),
  Slots = semaphore.Semaphore.new(3)

// Asks for every setup at once, and returns a letter for each outcome, with a word for each
// reference.
fn outcomes(preset: Str) -> Text {
  plan = plan_for([preset])
  judge = Judge { plan, preset: plan.presets[0], shelf: "." }
  letters = tasks.map(plan.setups, setup => letter(judge.outcome(setup)))
  letters.chunks(6).map(word => word.join("")).join(" ")
}

fn letter(outcome: Outcome) -> Text {
  match outcome {
    :matched => "."
    :failed(_) => "F"
    :disagreed(_) => "D"
    :canceled => "c"
  }
}

test "each reference is rendered twice and each trial once, three at a time" {
  expect simulate(only: [], () => outcomes("clean")) == "...... ...... ......"
  expect Renders.jobs().size == 3 * 2 + 15 and Renders.most_at_once() <= 3
}

test "the slots are all used" {
  _ = outcomes("clean")
  expect Renders.most_at_once() == 3
}

test "a failed reference cancels only its own comparisons, which aren't rendered" {
  expect simulate(only: [], () => outcomes("crashes clicks")) == "..F..F ..F..F Fccccc"
  expect Renders.jobs().size == 2 * 2 + 10 + 1
}

test "a hang costs only its own render" { expect outcomes("hangs") == "..F..F ..F..F ..F..F" }

test "no trial is rendered against references that disagree" {
  expect outcomes("noisy") == "Dccccc Dccccc Dccccc"
  expect Known.disagreement()?.mismatch.frame == 9
  expect Renders.jobs().size == 6
}
