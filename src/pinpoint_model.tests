// Checks --pinpoint against a plain model, which works from the renders' fates alone.
import clock { FakeRandom }
import json
import system { FakeDisk, FakeLog }
import unix { FakeProcess }
import ./fake_host { Activity, Renders, plan_for }
import ./fated_effects { ArbitraryEffect, Fate, job_for }
import ./narrow { Finding }
import ./plans { Plan }
import ./renderer { Renderer }
import ./report { Report }
import ./session { Verdict }
import ./setups { ChunkSize, Setup }
import ./tallies { Edge, Tally }

with Fs, Disk, FileInfo, FileControl = FakeDisk.new(),
  Log = FakeLog.new(),
  Process = FakeProcess.new(),
  Renders = Activity.new()

// The fates of a job's three renders. Only a reference should get the third.
fn odds(is_reference: Bool, roll: Int, declines: Bool) -> List<Fate> {
  match (is_reference, roll) {
    (true, 0) => [:sound, :sound, :click]
    (true, 1..=3) => [:sound, :sound, :crash]
    (_, 4) => [:crash, :crash, :crash]
    (false, 0..=3) => [:click, :click, :click]
    (false, 5) => [:loud_click, :loud_click, :loud_click]
    (false, 6) => [:right_click, :right_click, :right_click]
    (false, 7) => [:late_click, :late_click, :late_click]
    (false, 8) => [:nan, :nan, :nan]
    (false, 9) => [:click, :sound, :sound]
    (true, 5..=7) if declines => [:sound, :sound, :declined]
    (_, 10) if declines => [:declined, :declined, :declined]
    (false, 11) if declines => [:click, :declined, :declined]
    else => [:sound, :sound, :sound]
  }
}

fn ArbitraryEffect.verdict(self, plan: Plan, jobs: Size, pinpoints: Bool) -> Verdict {
  with Renderer = self { session.run(plan, jobs, ".", pinpoints)[0].verdict }
}

// Returns none if the setup is intermittent, skipped or can't be judged. Any other must have been
// rendered.
fn ArbitraryEffect.steady_fate(self, setup: Setup) -> Fate? {
  reference = Setup { chunks: [8], changes: setup.changes }
  if setup != reference and @fates(job_for(reference))[0] is not :sound { return none }
  fates = @fates(job_for(setup))
  (first, second) = (fates[0], fates[1])
  if first is :declined {
    expect Renders.count(job_for(setup)) == 1
    return none
  }

  expect Renders.count(job_for(setup)) >= if first is :sound { 1 } else { 2 }
  if first == second { first } else { none }
}

fn ArbitraryEffect.due_simplest(self, narrowed: Setup) -> Setup {
  if narrowed.reloads.is_empty() { return narrowed }
  cut = Setup { ..narrowed, reloads: [], cuts: narrowed.reloads, end: 120 }
  if @steady_fate(cut) == @steady_fate(narrowed) { cut } else { narrowed }
}

fn ArbitraryEffect.due_rest(self, simplest: Setup) -> Setup {
  fate = @steady_fate(simplest) else panic("a steady failure isn't steady")
  var left = simplest
  if fate.start is none { return left }
  for step in 0..3 {
    rest = match step {
      0 => Setup { ..left, changes: [] }
      1 => Setup { ..left, reloads: [] }
      else => Setup { ..left, chunks: [8], cuts: [], end: 0 }
    }

    if @steady_fate(rest) is some(other)
        and other.start == fate.start
        and other.channel == fate.channel {
      left = rest
    }
  }

  left
}

fn ArbitraryEffect.due_edge(self, bug: Finding) -> Edge {
  var ends = [bug.setup.chunks[0], 8], size: ChunkSize = 8
  loop {
    fate = @steady_fate(Setup { ..bug.setup, chunks: [size] }) else return :not_found
    ends[if fate.symptom == bug.problem.symptom { 0 } else { 1 }] = size
    if ends[0] == ends[1] + 1 or ends[1] == ends[0] + 1 { break }
    size = (ends[0] + ends[1]) / 2
  }

  other = job_for(Setup { ..bug.setup, chunks: [ends[1]] })
  seen = @fates(other)[..Renders.count(other)].map(fate => fate.symptom)
  if seen.has(bug.problem.symptom) { :not_found } else { :between(ends[0], ends[1]) }
}

// `before` is the tally without --pinpoint, which session_model.tests checks.
fn ArbitraryEffect.check(self, plan: Plan, before: Tally, tally: Tally) {
  expect tally.canceled == before.canceled
  for earlier in before.failures {
    [failure] = tally.failures.filter(failure => failure.found().setup == earlier.found().setup)
      else panic("a failure was lost or listed twice")
    expect failure.found().problem.symptom == earlier.found().problem.symptom
    if earlier is :intermittent(_) {
      expect failure == earlier
    } else {
      expect failure.simplest().setup == @due_simplest(earlier.simplest().setup)
    }
  }

  for failure in tally.failures {
    :steady(steady) = failure else continue
    Finding { setup, problem } = steady.simplest
    expect @steady_fate(setup)?.symptom == problem.symptom
    rest = @due_rest(setup)
    expect steady.same_start == if rest == setup { none } else { some(rest) }
  }

  var rechecked = Set<Text>()
  for bug in Report(
    [session.PresetResult { preset: plan.presets[0], verdict: :judged(tally) }],
    8,
  ).bugs {
    leader = bug.group.leader
    setup = leader.simplest().setup
    is_due = leader is :steady(steady)
      and steady.causes(8).has(:chunks)
      and setup.chunks.size == 1
      and setup.cuts == []
    expect bug.edge == if is_due { some(@due_edge(leader.simplest())) } else { none }
    reference = job_for(Setup { chunks: [8], changes: setup.changes })
    if leader is :steady(_) and @fates(reference)[0] is :sound {
      rechecked.add(json.encode(reference))
      expect Renders.count(reference) == 3
    }
  }

  // Whatever went wrong in any render is reported, and an intermittent job is listed just once.
  for job in Renders.jobs() {
    expect Renders.count(job) < 3 or rechecked.has(json.encode(job))
    seen = @fates(job)[..Renders.count(job)]
    bad = seen.first_where(fate => fate is not :sound | :declined) else continue
    alike = tally.failures.filter(failure => failure.found().problem.symptom == bad.symptom)
    if seen.all(fate => fate == bad) {
      expect alike.any(failure => failure is :steady(_))
    } else {
      expect alike.count(
        failure => failure is :intermittent(_) and job_for(failure.found().setup) == job
      ) == 1
    }
  }

  expect tally.matched == plan.setups.count(setup => {
    job = job_for(setup)
    Renders.count(job) > 0 and @fates(job)[..Renders.count(job)].all(fate => fate is :sound)
  })

  expect tally.skipped == plan.setups.count(setup => {
    job = job_for(setup)
    seen = @fates(job)[..Renders.count(job)]
    reference = job_for(Setup { chunks: [8], changes: setup.changes })
    @fates(reference)[0] is :declined
      or (seen.has(:declined) and seen.all(fate => fate is :sound | :declined))
  })
}

// No cut falls where a chunk ends anyway, so no two setups have the same job.
const busy = `"chunks": [[40], [7, 13]], "reloads": [[31, 74]], "changes": [[`
  + `{"at": 5, "control": "a", "value": 1}, {"at": 6, "control": "b", "value": 1}]]`

// A generated Random may repeat one number forever, and then no temporary folder has a name of its
// own.
test "whichever renders fail, what's pinpointed is what a plain model gives" (
  seed: u32,
  jobs: u8,
  declines: Bool,
) with Random = FakeRandom.new() {
  set_time_limit(120s)
  effect = ArbitraryEffect { seed, odds: odds(_, _, declines) }
  plan = plan_for(["a"], busy)
  plain = with Renders = Activity.new() { effect.verdict(plan, 1, false) }
  :judged(before) = plain else panic("no reference differs in its first two renders")
  verdict = effect.verdict(plan, Int(jobs) % 5 + 1, true)
  expect (verdict is :unrepeatable(_))
    == Renders.jobs().any(job => Renders.count(job) == 3 and effect.fates(job)[2] is :click)
  if verdict is :judged(tally) { effect.check(plan, before, tally) }
}
