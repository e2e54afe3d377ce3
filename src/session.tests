import clock { FakeRandom }
import io
import json
import sim
import system { FakeDisk, FakeLog }
import unix { FakeProcess }
import ./audio { Frames }
import ./fake_effect { FakeEffect }
import ./fake_host {
  Activity, Renders, constant, crash, hang, is_plain, plan_for, render_of, roll, serve,
}
import ./renderer { Job, Renderer }
import ./report { Report }
import ./setups { Change, Setup }

with Fs, Disk, FileInfo, FileControl = disk(),
  Log = FakeLog.new(),
  Process = FakeProcess.new(),
  Renders = Activity.new(),
  Renderer = FakeEffect {}

fn disk() -> FakeDisk {
  var fake = FakeDisk.new()
  fake.files["work/other"] = []
  fake
}

fn verdict_of(preset: Str) -> Verdict { run(plan_for([preset]), 3, "work")[0].verdict }

fn tally_of(preset: Str) -> Tally {
  :judged(tally) = verdict_of(preset) else panic("the preset wasn't judged")
  tally
}

// Lists each distinct symptom and simplest setup.
fn Tally.causes(self) -> List<Text> {
  Set.of(
    @failures.map(
      each_one => "{each_one.simplest().problem.symptom.name}: {each_one.simplest().setup.describe()}"
    )
  ).keys()
}

test "a sound effect matches everywhere, and leaves no files" {
  expect tally_of("clean") == Tally { matched: 18 }
  expect io.list_names("work") == ["other"]
}

test "each bug is narrowed to its cause" {
  expect tally_of("clicks").causes() == ["click: chunks of 3"]
  expect tally_of("hangs").causes() == ["hang: chunks of 3"]
  expect tally_of("forgets").causes() == ["missing_tail: chunks of 8; reload at 70"]
  expect tally_of("zips").causes() == ["click: chunks of 7; gain=0 at 40"]
}

test "a failed reference is narrowed too, and the other references' trials are still judged" {
  tally = tally_of("crashes clicks")
  expect tally.causes() == ["click: chunks of 3", "crash: chunks of 8; gain=0 at 40"]
  expect (tally.matched, tally.failures.size, tally.canceled.size) == (8, 5, 5)
  expect tally.canceled.all(setup => setup.changes[0].at == 40)
}

test "a symptom that only narrowing meets is reported" {
  expect tally_of("zips hides").causes()
    == ["click: chunks of 7; gain=0 at 40", "invalid_samples: chunks of 8; gain=1 at 50"]
}

test "so is a simpler setup for a known symptom, that another symptom's search met" {
  expect tally_of("trips clicks").causes()
    == ["click: chunks of 3", "crash: chunks of 5, 3, 2; reload at 70", "crash: chunks of 2"]
}

// Every search for the click would end at chunks of 3, and so stops one step short.
test "narrowing doesn't go through an intermittent failure, which is reported once" {
  tally = tally_of("flakes clicks")
  expect tally.causes() == [
    "click: chunks of 5, 3",
    "click: chunks of 3; reload at 70",
    "click: chunks of 3; gain=1 at 20",
    "click: chunks of 3; gain=1 at 50",
    "crash: chunks of 3",
  ]
  expect tally.failures
      .filter(failure => failure is :intermittent(_))
      .map(failure => failure.found().problem.detail)
    == ["flaked"]
}

test "skipped setups are counted apart from those that failed or were canceled" {
  expect tally_of("unmuted") == Tally { matched: 12, skipped: 6 }

  tally = tally_of("unsaved crashes")
  expect (tally.matched, tally.failures.size, tally.canceled.size, tally.skipped) == (6, 1, 5, 6)
}

// Chunks of just 5, 3 or 2 are declined too, but only those of 7 were planned.
test "narrowing passes over a skipped setup, which only counts if it was planned" {
  tally = tally_of("picky clicks")
  expect tally.causes() == ["click: chunks of 5, 3"]
  expect (tally.matched, tally.failures.size, tally.skipped) == (6, 6, 6)
}

test "references that disagree during narrowing withdraw the preset's failures" {
  expect verdict_of("zips lurks") is :unrepeatable(found) and found.mismatch.frame == 9
}

// Narrowing the four changes meets another symptom with two, and only that one's search tries one.
test "so do references that disagree in the last search of all" {
  changes = List.filled_by(4, at => Change { at, control: "gain", value: 1.0 })
  setups: List<Setup> = [Setup { chunks: [8], changes }]
  results = run(Plan { ..plan_for(["nests", "nests lurks"]), setups }, 3, "work")
  expect results[0].verdict is :judged(tally)
    and tally.failures.map(failure => failure.simplest().setup.changes.size) == [4, 2]
  expect results[1].verdict is :unrepeatable(found) and found.setup.changes.size == 1
}

test "an unrepeatable preset doesn't affect the others" {
  results = simulate(only: [], () => run(plan_for(["noisy clicks", "clean"]), 2, "work"))
  expect results[0].verdict is :unrepeatable(_)
  expect results[1].verdict == :judged(Tally { matched: 18 })
}

test "searches that meet share their renders" {
  _ = simulate(only: [], () => tally_of("clicks forgets"))
  for job in Renders.jobs() {
    has_bug = job.chunks.has(3) or not job.reloads.is_empty()
    expect Renders.count(job) == if is_plain(job) or has_bug { 2 } else { 1 }
  }
}

test "the results are those of one render at a time, in whatever order the renders finish" {
  plan = plan_for(["crashes clicks forgets", "zips hides hangs"])
  results = simulate(only: [], () => run(plan, 4, "work"))
  expect Renders.most_at_once() <= 4
  for index, preset in plan.presets {
    :judged(tally) = results[index].verdict else panic("the preset wasn't judged")
    expect tally.failures.all(failure => Renders.jobs().has(Job(preset, failure.simplest().setup)))
  }

  expect results == run(plan, 1, "work")
}

test "trouble with the machine may stop the run, but never changes a verdict" {
  plan = plan_for(["crashes clicks"])
  expected = run(plan, 1, "work")
  results = simulate(() => run(plan, 3, "work")) catch _ { return }
  expect results == expected
}

test "a renderer that can't be started stops the run" {
  expect run(plan_for(["vanishes", "clean"]), 3, "work") fails judge.CannotRun {
    message: "it's gone",
  }

  expect io.list_names("work") == ["other"]
}

// This one is short, so that the simulation can try many orders and faults.
test "two searches race for one reference and one simpler render" {
  setups: List<Setup> = [Setup { chunks: [3] }, Setup { chunks: [5, 3] }]
  plan = Plan { ..plan_for(["hangs"]), setups }
  results = simulate(() => run(plan, 2, "work")) catch _ {
    expect Sim.has_faults()
    return
  }

  expect results[0].verdict is :judged(tally)
    and tally.failures.size == 2
    and tally.causes() == ["hang: chunks of 3"]
  expect Renders.jobs().size == 3 * 2
}

// An effect whose bugs follow no pattern. The seed gives each job a time to take, and a fate for
// its first render and for its second.
data ArbitraryEffect { seed: u32, declines: Bool }

type Fate = sound | crash | hang | click | declined

fn ArbitraryEffect.fates(self, job: Job) -> (Fate, Fate) {
  match (is_plain(job), roll(@seed, job) % 16) {
    (_, 0) => (:crash, :crash)
    (_, 1) => (:hang, :hang)
    (true, 3) => (:sound, :click)
    (false, 2..=5) => (:click, :click)
    (_, 6) => (:sound, :crash)
    (_, 7) => (:crash, :sound)
    (_, 8) => (:hang, :crash)
    (false, 9) => (:click, :sound)
    (false, 10) => (:crash, :click)
    (_, 11) if @declines => (:declined, :crash)
    (_, 12) if @declines => (:sound, :declined)
    (_, 13) if @declines => (:crash, :declined)
    else => (:sound, :sound)
  }
}

ArbitraryEffect is Renderer {
  fn render(self, job: Job) -> Renderer.render {
    serve(job, 1s * (roll(@seed, job) / 16), turn => {
      // Each preset and each list of changes has its own level, so the wrong reference won't match.
      var samples = constant(F32(job.preset.size * 1000 + job.changes.sum(change => change.at)))
      (first, second) = @fates(job)
      fate = if turn == 1 { first } else { second }
      if fate is :declined { return :declined }
      if fate is :hang { return :failed(hang) }
      if fate is :crash { return :failed(crash) }
      if fate is :click { samples[110] += 1.0 }
      :rendered(render_of(samples))
    })
  }
}

// Works out from the fates alone what should be said of a setup.
fn ArbitraryEffect.expected(self, preset: Preset, setup: Setup) -> Text {
  reference = Setup { chunks: [8], changes: setup.changes }
  if setup != reference and @fates(Job(preset, reference)) != (:sound, :sound) {
    return if @expected(preset, reference) == "skipped" { "skipped" } else { "canceled" }
  }

  match @fates(Job(preset, setup)) {
    (:sound, second) if second is :sound or setup != reference => "matched"
    (:declined, _) | (:sound, :declined) => "skipped"
    (:sound, :click) => "unrepeatable"
    (:sound, second) => "intermittent {second.name}"
    (first, second) => if first == second { "{first.name}" } else { "intermittent {first.name}" }
  }
}

fn ArbitraryEffect.check(self, plan: Plan, preset: Preset, verdict: Verdict) {
  jobs = Renders.jobs().filter(job => job.preset == preset.name)
  rendered =
    jobs.map(job => Setup { chunks: job.chunks, changes: job.changes, reloads: job.reloads })
  for setup in rendered {
    is_trial = not is_plain(Job(preset, setup))
    expect not is_trial
      or @expected(preset, Setup { chunks: [8], changes: setup.changes }) == "matched"
    is_enough = (is_trial and @expected(preset, setup) == "matched")
      or @fates(Job(preset, setup)).0 is :declined
    expect rendered.count(other => other == setup) == if is_enough { 1 } else { 2 }
  }

  is_unrepeatable =
    (plan.setups + rendered).any(setup => @expected(preset, setup) == "unrepeatable")
  expect (verdict is :unrepeatable(_)) == is_unrepeatable
  :judged(tally) = verdict else return

  expect tally.matched == plan.setups.count(setup => @expected(preset, setup) == "matched")
  expect tally.skipped == plan.setups.count(setup => @expected(preset, setup) == "skipped")
  expect tally.canceled == plan.setups.filter(setup => @expected(preset, setup) == "canceled")
  failing =
    plan.setups.filter(setup => @expected(preset, setup) is not "matched" | "skipped" | "canceled")
  expect tally.failures.first_items(failing.size).map(failure => failure.found().setup) == failing
  for failure in tally.failures {
    due = @expected(preset, failure.found().setup)
    expect tally.failures.count(other => other.found().setup == failure.found().setup) == 1
    expect (failure is :intermittent(_)) == due.starts_with("intermittent")
    for finding in [failure.found(), failure.simplest()] {
      expect @expected(preset, finding.setup) == due
      expect finding.problem.symptom.name == due.trim_prefix("intermittent ")
      expect rendered.has(finding.setup)
    }
  }

  // Whatever went wrong in any render, even if only narrowing met it, the developer is given a
  // setup that fails in that way and asks no more of the host. If it's intermittent, it's that one.
  for setup in rendered {
    seen = @expected(preset, setup)
    expect seen is "matched" | "skipped" or tally.failures.any(failure => {
      given = failure.simplest().setup
      @expected(preset, given) == seen
        and if seen.starts_with("intermittent") {
          given == setup
        } else {
          asks_no_more(given, setup)
        }
    })
  }

  for (setup, said) in printed(PresetResult { preset, verdict }, rendered) {
    expect said == @expected(preset, setup)
  }
}

// Reads each setup back from the report, with its symptom and whether it's called intermittent.
fn printed(checked: PresetResult, rendered: [Setup]) -> List<(Setup, Text)> {
  findings = Report([checked], 8)
  var listed = List<(Setup, Text)>(), symptom = "", said = ""
  for line in findings.text(findings.bugs.map(_ => "")).lines() {
    if line is "Crash" | "Hang" | "Click" { symptom = line.lower_ascii() }
    if line.starts_with("  #") {
      said = if line.ends_with(", intermittent") { "intermittent {symptom}" } else { symptom }
    }

    rest = line.strip_prefix("    simplest: ") else line.strip_prefix("    also: ") else continue
    setup = rendered.first_where(known => known.describe() == rest.cut_text(" (").0)
      else panic("the report gives a setup that wasn't rendered")
    listed.push((setup, said))
  }

  listed
}

fn asks_no_more(given: Setup, other: Setup) -> Bool {
  (ours, theirs) = (demands(given), demands(other))
  ours.sum() <= theirs.sum() and [0, 1, 2].all(kind => ours[kind] == 0 or theirs[kind] > 0)
}

fn demands(setup: Setup) -> List<Int> {
  [if setup.chunks == [8] { 0 } else { setup.chunks.size }, setup.changes.size, setup.reloads.size]
}

// A generated Random may repeat one number forever, and then no temporary folder has a name of its
// own.
test "whichever renders fail, the verdicts are those of a plain model" (
  seed: u32,
  jobs: u8,
  declines: Bool,
) with Random = FakeRandom.new() {
  set_time_limit(120s)
  effect = ArbitraryEffect { seed, declines }
  plan = plan_for(["a", "bb"])
  limit = Int(jobs) % 5 + 1
  results = with Renderer = effect { run(plan, limit, "work") }
  expect results.map(checked => checked.preset) == plan.presets
  for checked in results { effect.check(plan, checked.preset, checked.verdict) }
  expect Renders.most_at_once() <= limit
}

// It crashes with 100 reloads or more, and hangs with 99 if the one at 1 is missing. The seed gives
// each job a time to take.
data CrowdedEffect { seed: u8 }

CrowdedEffect is Renderer {
  fn render(self, job: Job) -> Renderer.render {
    serve(job, 1s * roll(@seed, job), _ => {
      if job.reloads.size >= 100 { return :failed(crash) }
      if job.reloads.size == 99 and not job.reloads.has(1) { return :failed(hang) }
      :rendered(render_of(constant()))
    })
  }
}

test "searches that stop early report what they met, whichever is ahead of the other" {
  reloads = List.filled_by(100, at => Frames(at + 1))
  setups: List<Setup> = [Setup { chunks: [8], reloads }, Setup { chunks: [5, 3], reloads }]
  plan = Plan { ..plan_for(["a"]), setups }
  expected = with Renderer = CrowdedEffect { seed: 0 } { run(plan, 1, "work") }
  :judged(tally) = expected[0].verdict else panic("the preset wasn't judged")
  expect tally.failures.map(
    failure => (
      failure.simplest().problem.symptom.name,
      failure is :steady(steady) and steady.stopped_early,
    )
  ) == [("crash", true), ("crash", true), ("hang", true)]
  effect = CrowdedEffect { seed: each(1, 2, 3) }
  expect (with Renderer = effect { run(plan, 3, "work") }) == expected
}

// It clicks if a chunk of 8 is cut short, by a reload or not. If it's fragile, two are a crash.
data CutEffect { is_fragile: Bool }

CutEffect is Renderer {
  fn render(self, job: Job) -> Renderer.render {
    serve(job, none, _ => {
      short_chunks = job.reloads.size + job.chunks.count(size => size < 8)
      if short_chunks > 1 and @is_fragile { return :failed(crash) }
      var samples = constant()
      if short_chunks > 0 { samples[110] = 1.0 }
      :rendered(render_of(samples))
    })
  }
}

type Lists = Int where 1 <= it <= 7

test "however many failures there are, the work between renders keeps in step with the renders" (
  change_lists: Lists,
  reload_lists: Lists,
  is_fragile: Bool,
  pinpoints: Bool,
) with Known = Ledger.new(), Slots = semaphore.Semaphore.new(1) {
  set_time_limit(120s)
  var plan = Plan { ..plan_for(["a"]), setups: [] }
  for at in 0..change_lists {
    changes: List<Change> = [Change { at, control: "gain", value: 1.0 }]
    for first in 1..=reload_lists {
      plan.setups.push(Setup { chunks: [8], changes, reloads: [first, first + 20] })
    }
  }

  referee = Judge { plan, preset: plan.presets[0], shelf: "work", pinpoints }
  _ = with Renderer = CutEffect { is_fragile } { check_preset(referee) }

  // Each failure is looked at once for narrowing, and once more for pinpointing.
  jobs = Renders.jobs()
  failures = Set.of(jobs.filter(job => not is_plain(job)).map(job => json.encode(job)))
  expect Known.findings.calls.sum(call => call.result?.size else 0) <= 2 * failures.size

  // A render needs its reference's sound at most, and a cut's is compared once with its reload's.
  cuts = jobs.count(job => job.chunks.size > 1)
  expect Fs.read.calls.size <= jobs.size + cuts
}
