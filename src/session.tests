import io
import json
import sim
import system { FakeDisk, FakeLog }
import unix { FakeProcess }
import ./audio { Frames }
import ./fake_effect { FakeEffect }
import ./fake_host {
  Activity, Renders, constant, crash, hang, is_plain, plan_for, render_of, roll, serve,
}
import ./renderer { Job, Renderer }
import ./setups { Change, Setup }

with Fs, Disk, FileInfo, FileControl = disk(),
  Log = FakeLog.new(),
  Process = FakeProcess.new(),
  Renders = Activity.new(),
  Renderer = FakeEffect {}

fn disk() -> FakeDisk {
  var fake = FakeDisk.new()
  fake.files["work/other"] = []
  fake
}

fn verdict_of(preset: Str) -> Verdict { run(plan_for([preset]), 3, "work")[0].verdict }

fn tally_of(preset: Str) -> Tally {
  :judged(tally) = verdict_of(preset) else panic("the preset wasn't judged")
  tally
}

// Lists each distinct symptom and simplest setup.
fn Tally.causes(self) -> List<Text> {
  Set.of(
    @failures.map(
      each_one => "{each_one.simplest().problem.symptom.name}: {each_one.simplest().setup.describe()}"
    )
  ).keys()
}

test "a sound effect matches everywhere, and leaves no files" {
  expect tally_of("clean") == Tally { matched: 18 }
  expect io.list_names("work") == ["other"]
}

test "each bug is narrowed to its cause" {
  expect tally_of("clicks").causes() == ["click: chunks of 3"]
  expect tally_of("hangs").causes() == ["hang: chunks of 3"]
  expect tally_of("forgets").causes() == ["missing_tail: chunks of 8; reload at 70"]
  expect tally_of("zips").causes() == ["click: chunks of 7; gain=0 at 40"]
}

test "a failed reference is narrowed too, and the other references' trials are still judged" {
  tally = tally_of("crashes clicks")
  expect tally.causes() == ["click: chunks of 3", "crash: chunks of 8; gain=0 at 40"]
  expect (tally.matched, tally.failures.size, tally.canceled.size) == (8, 5, 5)
  expect tally.canceled.all(setup => setup.changes[0].at == 40)
}

test "a symptom that only narrowing meets is reported" {
  expect tally_of("zips hides").causes()
    == ["click: chunks of 7; gain=0 at 40", "invalid_samples: chunks of 8; gain=1 at 50"]
}

test "so is a simpler setup for a known symptom, that another symptom's search met" {
  expect tally_of("trips clicks").causes()
    == ["click: chunks of 3", "crash: chunks of 5, 3, 2; reload at 70", "crash: chunks of 2"]
}

// Every search for the click would end at chunks of 3, and so stops one step short.
test "narrowing doesn't go through an intermittent failure, which is reported once" {
  tally = tally_of("flakes clicks")
  expect tally.causes() == [
    "click: chunks of 5, 3",
    "click: chunks of 3; reload at 70",
    "click: chunks of 3; gain=1 at 20",
    "click: chunks of 3; gain=1 at 50",
    "crash: chunks of 3",
  ]
  expect tally.failures
      .filter(failure => failure is :intermittent(_))
      .map(failure => failure.found().problem.detail)
    == ["flaked"]
}

test "skipped setups are counted apart from those that failed or were canceled" {
  expect tally_of("unmuted") == Tally { matched: 12, skipped: 6 }

  tally = tally_of("unsaved crashes")
  expect (tally.matched, tally.failures.size, tally.canceled.size, tally.skipped) == (6, 1, 5, 6)
}

// Chunks of just 5, 3 or 2 are declined too, but only those of 7 were planned.
test "narrowing passes over a skipped setup, which only counts if it was planned" {
  tally = tally_of("picky clicks")
  expect tally.causes() == ["click: chunks of 5, 3"]
  expect (tally.matched, tally.failures.size, tally.skipped) == (6, 6, 6)
}

test "references that disagree during narrowing withdraw the preset's failures" {
  expect verdict_of("zips lurks") is :unrepeatable(found) and found.mismatch.frame == 9
}

// Narrowing the four changes meets another symptom with two, and only that one's search tries one.
test "so do references that disagree in the last search of all" {
  changes = List.filled_by(4, at => Change { at, control: "gain", value: 1.0 })
  setups: List<Setup> = [Setup { chunks: [8], changes }]
  results = run(Plan { ..plan_for(["nests", "nests lurks"]), setups }, 3, "work")
  expect results[0].verdict is :judged(tally)
    and tally.failures.map(failure => failure.simplest().setup.changes.size) == [4, 2]
  expect results[1].verdict is :unrepeatable(found) and found.setup.changes.size == 1
}

test "an unrepeatable preset doesn't affect the others" {
  results = simulate(only: [], () => run(plan_for(["noisy clicks", "clean"]), 2, "work"))
  expect results[0].verdict is :unrepeatable(_)
  expect results[1].verdict == :judged(Tally { matched: 18 })
}

test "searches that meet share their renders" {
  _ = simulate(only: [], () => tally_of("clicks forgets"))
  for job in Renders.jobs() {
    has_bug = job.chunks.has(3) or not job.reloads.is_empty()
    expect Renders.count(job) == if is_plain(job) or has_bug { 2 } else { 1 }
  }
}

test "the results are those of one render at a time, in whatever order the renders finish" {
  plan = plan_for(["crashes clicks forgets", "zips hides hangs"])
  results = simulate(only: [], () => run(plan, 4, "work"))
  expect Renders.most_at_once() <= 4
  for index, preset in plan.presets {
    :judged(tally) = results[index].verdict else panic("the preset wasn't judged")
    expect tally.failures.all(failure => Renders.jobs().has(Job(preset, failure.simplest().setup)))
  }

  expect results == run(plan, 1, "work")
}

test "trouble with the machine may stop the run, but never changes a verdict" {
  plan = plan_for(["crashes clicks"])
  expected = run(plan, 1, "work")
  results = simulate(() => run(plan, 3, "work")) catch _ { return }
  expect results == expected
}

test "a renderer that can't be started stops the run" {
  expect run(plan_for(["vanishes", "clean"]), 3, "work") fails judge.CannotRun {
    message: "it's gone",
  }

  expect io.list_names("work") == ["other"]
}

// This one is short, so that the simulation can try many orders and faults.
test "two searches race for one reference and one simpler render" {
  setups: List<Setup> = [Setup { chunks: [3] }, Setup { chunks: [5, 3] }]
  plan = Plan { ..plan_for(["hangs"]), setups }
  results = simulate(() => run(plan, 2, "work")) catch _ {
    expect Sim.has_faults()
    return
  }

  expect results[0].verdict is :judged(tally)
    and tally.failures.size == 2
    and tally.causes() == ["hang: chunks of 3"]
  expect Renders.jobs().size == 3 * 2
}

// It crashes with 100 reloads or more, and hangs with 99 if the one at 1 is missing. The seed gives
// each job a time to take.
data CrowdedEffect { seed: u8 }

CrowdedEffect is Renderer {
  fn render(self, job: Job) -> Renderer.render {
    serve(job, 1s * roll(@seed, job), _ => {
      if job.reloads.size >= 100 { return :failed(crash) }
      if job.reloads.size == 99 and not job.reloads.has(1) { return :failed(hang) }
      :rendered(render_of(constant()))
    })
  }
}

test "searches that stop early report what they met, whichever is ahead of the other" {
  reloads = List.filled_by(100, at => Frames(at + 1))
  setups: List<Setup> = [Setup { chunks: [8], reloads }, Setup { chunks: [5, 3], reloads }]
  plan = Plan { ..plan_for(["a"]), setups }
  expected = with Renderer = CrowdedEffect { seed: 0 } { run(plan, 1, "work") }
  :judged(tally) = expected[0].verdict else panic("the preset wasn't judged")
  expect tally.failures.map(
    failure => (
      failure.simplest().problem.symptom.name,
      failure is :steady(steady) and steady.stopped_early,
    )
  ) == [("crash", true), ("crash", true), ("hang", true)]
  effect = CrowdedEffect { seed: each(1, 2, 3) }
  expect (with Renderer = effect { run(plan, 3, "work") }) == expected
}

// It clicks if a chunk of 8 is cut short, by a reload or not. If it's fragile, two are a crash.
data CutEffect { is_fragile: Bool }

CutEffect is Renderer {
  fn render(self, job: Job) -> Renderer.render {
    serve(job, none, _ => {
      short_chunks = job.reloads.size + job.chunks.count(size => size < 8)
      if short_chunks > 1 and @is_fragile { return :failed(crash) }
      var samples = constant()
      if short_chunks > 0 { samples[110] = 1.0 }
      :rendered(render_of(samples))
    })
  }
}

type Lists = Int where 1 <= it <= 7

test "however many failures there are, the work between renders keeps in step with the renders" (
  change_lists: Lists,
  reload_lists: Lists,
  is_fragile: Bool,
  pinpoints: Bool,
) with Known = Ledger.new(), Slots = semaphore.Semaphore.new(1) {
  set_time_limit(120s)
  var plan = Plan { ..plan_for(["a"]), setups: [] }
  for at in 0..change_lists {
    changes: List<Change> = [Change { at, control: "gain", value: 1.0 }]
    for first in 1..=reload_lists {
      plan.setups.push(Setup { chunks: [8], changes, reloads: [first, first + 20] })
    }
  }

  referee = Judge { plan, preset: plan.presets[0], shelf: "work", pinpoints }
  _ = with Renderer = CutEffect { is_fragile } { check_preset(referee) }

  // Each failure is looked at once for narrowing, and once more for pinpointing.
  jobs = Renders.jobs()
  failures = Set.of(jobs.filter(job => not is_plain(job)).map(job => json.encode(job)))
  expect Known.findings.calls.sum(call => call.result?.size else 0) <= 2 * failures.size

  // A render needs its reference's sound at most, and a cut's is compared once with its reload's.
  cuts = jobs.count(job => job.chunks.size > 1)
  expect Fs.read.calls.size <= jobs.size + cuts
}
