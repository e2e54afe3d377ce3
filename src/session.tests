import io
import sim
import system { FakeDisk, FakeLog }
import unix { FakeProcess }
import ./fake_effect { Activity, FakeEffect, Renders, plan_for }
import ./renderer { Job, Renderer }

with Fs, Disk, FileInfo, FileControl = disk(),
  Log = FakeLog.new(),
  Process = FakeProcess.new(),
  Renders = Activity.new(),
  Renderer = FakeEffect {}

fn disk() -> FakeDisk {
  var fake = FakeDisk.new()
  fake.files["work/other"] = []
  fake
}

fn verdict_of(preset: Str) -> Verdict { run(plan_for([preset]), 3, "work")[0].verdict }

fn tally_of(preset: Str) -> Tally {
  :judged(tally) = verdict_of(preset) else panic("the preset wasn't judged")
  tally
}

// Lists each distinct symptom and simplest setup.
fn Tally.causes(self) -> List<Text> {
  Set.of(
    @failures.map(
      each_one => "{each_one.simplest.problem.symptom.name}: {each_one.simplest.setup.describe()}"
    )
  ).keys()
}

test "a sound effect matches everywhere, and leaves no files" {
  expect tally_of("clean") == Tally { matched: 18 }
  expect io.list_names("work") == ["other"]
}

test "each bug is narrowed to its cause" {
  expect tally_of("clicks").causes() == ["click: chunks of 3"]
  expect tally_of("hangs").causes() == ["hang: chunks of 3"]
  expect tally_of("forgets").causes() == ["missing_tail: chunks of 8; reload at 70"]
  expect tally_of("zips").causes() == ["click: chunks of 7; gain=0 at 40"]
}

test "a failed reference is narrowed too, and the other references' trials are still judged" {
  tally = tally_of("crashes clicks")
  expect tally.causes() == ["click: chunks of 3", "crash: chunks of 8; gain=0 at 40"]
  expect (tally.matched, tally.failures.size, tally.canceled.size) == (8, 5, 5)
  expect tally.canceled.all(setup => setup.changes[0].at == 40)
}

test "a symptom that only narrowing meets is reported" {
  expect tally_of("zips hides").causes()
    == ["click: chunks of 7; gain=0 at 40", "invalid_samples: chunks of 8; gain=1 at 50"]
}

test "references that disagree during narrowing withdraw the preset's failures" {
  expect verdict_of("zips lurks") is :unrepeatable(found) and found.mismatch.frame == 9
}

test "an unrepeatable preset doesn't affect the others" {
  results = simulate(only: [], () => run(plan_for(["noisy clicks", "clean"]), 2, "work"))
  expect results[0].verdict is :unrepeatable(_)
  expect results[1].verdict == :judged(Tally { matched: 18 })
}

test "searches that meet share their renders" {
  _ = simulate(only: [], () => tally_of("clicks forgets"))
  jobs = Renders.jobs()
  for job in jobs {
    is_reference = job.chunks == [8] and job.reloads.is_empty()
    expect jobs.count(other => other == job) == if is_reference { 2 } else { 1 }
  }
}

test "the results are those of one render at a time, in whatever order the renders finish" {
  plan = plan_for(["crashes clicks forgets", "zips hides hangs"])
  results = simulate(only: [], () => run(plan, 4, "work"))
  expect Renders.most_at_once() <= 4
  for index, preset in plan.presets {
    :judged(tally) = results[index].verdict else panic("the preset wasn't judged")
    expect tally.failures.all(failure => Renders.jobs().has(Job(preset, failure.simplest.setup)))
  }

  expect results == run(plan, 1, "work")
}

test "trouble with the machine may stop the run, but never changes a verdict" {
  plan = plan_for(["crashes clicks"])
  expected = run(plan, 1, "work")
  results = simulate(() => run(plan, 3, "work")) catch _ { return }
  expect results == expected
}

test "a renderer that can't be started stops the run" {
  expect run(plan_for(["vanishes", "clean"]), 3, "work") fails judge.CannotRun {
    message: "it's gone",
  }

  expect io.list_names("work") == ["other"]
}

// This one is short, so that the simulation can try many orders and faults.
test "two searches race for one reference and one simpler render" {
  setups: List<Setup> = [Setup { chunks: [3] }, Setup { chunks: [5, 3] }]
  plan = Plan { ..plan_for(["hangs"]), setups }
  results = simulate(() => run(plan, 2, "work")) catch _ {
    expect Sim.has_faults()
    return
  }

  expect results[0].verdict is :judged(tally)
    and tally.failures.size == 2
    and tally.causes() == ["hang: chunks of 3"]
  expect Renders.jobs().size == 4
}
