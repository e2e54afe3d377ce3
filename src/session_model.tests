// Checks a run without --pinpoint against a plain model, which works from the renders' fates alone.
import clock { FakeRandom }
import system { FakeDisk, FakeLog }
import unix { FakeProcess }
import ./fake_host { Activity, Renders, is_plain, plan_for }
import ./fated_effects { ArbitraryEffect, Fate }
import ./plans { Plan, Preset }
import ./renderer { Job, Renderer }
import ./report { Report }
import ./session { PresetResult, Verdict }
import ./setups { Setup }

with Fs, Disk, FileInfo, FileControl = FakeDisk.new(),
  Log = FakeLog.new(),
  Process = FakeProcess.new(),
  Renders = Activity.new()

// The fates of a job's first render and of its second.
fn odds(is_reference: Bool, roll: Int, declines: Bool) -> List<Fate> {
  match (is_reference, roll) {
    (_, 0) => [:crash, :crash]
    (_, 1) => [:hang, :hang]
    (true, 3) => [:sound, :click]
    (false, 2..=5) => [:click, :click]
    (_, 6) => [:sound, :crash]
    (_, 7) => [:crash, :sound]
    (_, 8) => [:hang, :crash]
    (false, 9) => [:click, :sound]
    (false, 10) => [:crash, :click]
    (_, 11) if declines => [:declined, :crash]
    (_, 12) if declines => [:sound, :declined]
    (_, 13) if declines => [:crash, :declined]
    else => [:sound, :sound]
  }
}

// Works out from the fates alone what should be said of a setup.
fn ArbitraryEffect.expected(self, preset: Preset, setup: Setup) -> Text {
  reference = Setup { chunks: [8], changes: setup.changes }
  if setup != reference and @fates(Job(preset, reference)) != [:sound, :sound] {
    return if @expected(preset, reference) == "skipped" { "skipped" } else { "canceled" }
  }

  fates = @fates(Job(preset, setup))
  match (fates[0], fates[1]) {
    (:sound, second) if second is :sound or setup != reference => "matched"
    (:declined, _) | (:sound, :declined) => "skipped"
    (:sound, :click) => "unrepeatable"
    (:sound, second) => "intermittent {second.name}"
    (first, second) => if first == second { "{first.name}" } else { "intermittent {first.name}" }
  }
}

fn ArbitraryEffect.check(self, plan: Plan, preset: Preset, verdict: Verdict) {
  jobs = Renders.jobs().filter(job => job.preset == preset.name)
  rendered =
    jobs.map(job => Setup { chunks: job.chunks, changes: job.changes, reloads: job.reloads })
  for setup in rendered {
    is_trial = not is_plain(Job(preset, setup))
    expect not is_trial
      or @expected(preset, Setup { chunks: [8], changes: setup.changes }) == "matched"
    is_enough = (is_trial and @expected(preset, setup) == "matched")
      or @fates(Job(preset, setup))[0] is :declined
    expect rendered.count(other => other == setup) == if is_enough { 1 } else { 2 }
  }

  is_unrepeatable =
    (plan.setups + rendered).any(setup => @expected(preset, setup) == "unrepeatable")
  expect (verdict is :unrepeatable(_)) == is_unrepeatable
  :judged(tally) = verdict else return

  expect tally.matched == plan.setups.count(setup => @expected(preset, setup) == "matched")
  expect tally.skipped == plan.setups.count(setup => @expected(preset, setup) == "skipped")
  expect tally.canceled == plan.setups.filter(setup => @expected(preset, setup) == "canceled")
  failing =
    plan.setups.filter(setup => @expected(preset, setup) is not "matched" | "skipped" | "canceled")
  expect tally.failures.first_items(failing.size).map(failure => failure.found().setup) == failing
  for failure in tally.failures {
    due = @expected(preset, failure.found().setup)
    expect tally.failures.count(other => other.found().setup == failure.found().setup) == 1
    expect (failure is :intermittent(_)) == due.starts_with("intermittent")
    for finding in [failure.found(), failure.simplest()] {
      expect @expected(preset, finding.setup) == due
      expect finding.problem.symptom.name == due.trim_prefix("intermittent ")
      expect rendered.has(finding.setup)
    }
  }

  // Whatever went wrong in any render, even if only narrowing met it, the developer is given a
  // setup that fails in that way and asks no more of the host. If it's intermittent, it's that one.
  for setup in rendered {
    seen = @expected(preset, setup)
    expect seen is "matched" | "skipped" or tally.failures.any(failure => {
      given = failure.simplest().setup
      @expected(preset, given) == seen
        and if seen.starts_with("intermittent") {
          given == setup
        } else {
          asks_no_more(given, setup)
        }
    })
  }

  for (setup, said) in printed(PresetResult { preset, verdict }, rendered) {
    expect said == @expected(preset, setup)
  }
}

// Reads each setup back from the report, with its symptom and whether it's called intermittent.
fn printed(checked: PresetResult, rendered: [Setup]) -> List<(Setup, Text)> {
  findings = Report([checked], 8)
  var listed = List<(Setup, Text)>(), symptom = "", said = ""
  for line in findings.text(findings.bugs.map(_ => "")).lines() {
    if line is "Crash" | "Hang" | "Click" { symptom = line.lower_ascii() }
    if line.starts_with("  #") {
      said = if line.ends_with(", intermittent") { "intermittent {symptom}" } else { symptom }
    }

    rest = line.strip_prefix("    simplest: ") else line.strip_prefix("    also: ") else continue
    setup = rendered.first_where(known => known.describe() == rest.cut_text(" (").0)
      else panic("the report gives a setup that wasn't rendered")
    listed.push((setup, said))
  }

  listed
}

fn asks_no_more(given: Setup, other: Setup) -> Bool {
  (ours, theirs) = (demands(given), demands(other))
  ours.sum() <= theirs.sum() and [0, 1, 2].all(kind => ours[kind] == 0 or theirs[kind] > 0)
}

fn demands(setup: Setup) -> List<Int> {
  [if setup.chunks == [8] { 0 } else { setup.chunks.size }, setup.changes.size, setup.reloads.size]
}

// A generated Random may repeat one number forever, and then no temporary folder has a name of its
// own.
test "whichever renders fail, the verdicts are those of a plain model" (
  seed: u32,
  jobs: u8,
  declines: Bool,
) with Random = FakeRandom.new() {
  set_time_limit(120s)
  effect = ArbitraryEffect { seed, odds: odds(_, _, declines) }
  plan = plan_for(["a", "bb"])
  limit = Int(jobs) % 5 + 1
  results = with Renderer = effect { session.run(plan, limit, ".") }
  expect results.map(checked => checked.preset) == plan.presets
  for checked in results { effect.check(plan, checked.preset, checked.verdict) }
  expect Renders.most_at_once() <= limit
}
