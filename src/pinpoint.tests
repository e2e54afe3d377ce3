import json
import sim
import system { FakeDisk, FakeLog }
import unix { FakeProcess }
import ./chunked_effect { ChunkedEffect }
import ./fake_host { Activity, Renders, plan_for }
import ./fated_effects { Fate, ScriptedEffect }
import ./plans { Plan }
import ./renderer { Renderer }
import ./report { Report }
import ./session
import ./setups { Change }

with Fs, Disk, FileInfo, FileControl = FakeDisk.new(),
  Log = FakeLog.new(),
  Process = FakeProcess.new(),
  Renders = Activity.new(),
  Renderer = ChunkedEffect {}

// Returns the report's lines, without those that only describe a problem or repeat it.
fn pinpointed(preset: Str, fields: Str) -> List<Text> {
  findings = Report(session.run(plan_for([preset], fields), 3, ".", pinpoints: true), 8)
  findings.text(findings.bugs.map(_ => ""))
    .lines()
    .filter(line => not line.is_empty())
    .filter(line => not line.starts_with("      ") or line.contains("narrowing"))
    .map(line => line.trim().replace(preset, "it"))
}

const one_reload = `"chunks": [], "reloads": [[43]]`

test "a reload that only cuts a chunk short isn't blamed" {
  expect pinpointed(each("clicks", "clicks rounds"), one_reload) == [
    "Click",
    "#1 it, caused by chunk size",
    "simplest: chunks of 8; cut at 43",
    "also: chunks of 8; reload at 43 (sample 42, channel 1)",
    "Presets",
    "it: 1 matched, 1 failed",
  ]
}

test "a reload stays to blame if its cut sounds right" {
  expect pinpointed("pops", one_reload) == [
    "Click",
    "#1 it, caused by save and reload",
    "simplest: chunks of 8; reload at 43",
    "Presets",
    "it: 1 matched, 1 failed",
  ]
}

test "a cut that has the same symptom but another sound is a bug of its own" {
  expect pinpointed("clicks pops", one_reload) == [
    "Click",
    "#1 it, caused by save and reload",
    "simplest: chunks of 8; reload at 43",
    "#2 it, caused by chunk size",
    "simplest: chunks of 8; cut at 43",
    "Presets",
    "it: 1 matched, 2 failed",
  ]
}

test "a cut's sound is compared with its reload's at the plan's tolerance" {
  (bug, tolerance, cause) = each(
    ("rounds", "0", "save and reload"),
    ("hums", "0.00001", "save and reload"),
    ("hums", "0.001", "chunk size"),
    ("thumps", "0.04", "save and reload"),
    ("thumps", "0.06", "chunk size"),
  )
  expect pinpointed("clicks {bug}", "{one_reload}, \"tolerance\": {tolerance}")[1]
    == "#1 it, caused by {cause}"
}

test "where there's no sound to compare, the same symptom is enough" {
  lines = pinpointed(each("crashes pops", "overflows pops"), one_reload)
  expect lines[1..3] == ["#1 it, caused by chunk size", "simplest: chunks of 8; cut at 43"]
  expect lines.last() == "it: 1 matched, 1 failed"
}

test "an intermittent cut clears nothing, and is reported" {
  expect pinpointed("clicks flakes", one_reload) == [
    "Click",
    "#1 it, caused by save and reload",
    "simplest: chunks of 8; reload at 43",
    "#2 it, intermittent",
    "simplest: chunks of 8; cut at 43",
    "Presets",
    "it: 1 matched, 2 failed",
  ]
}

test "a skipped cut clears nothing, and isn't counted" {
  expect pinpointed("clicks even", one_reload) == [
    "Click",
    "#1 it, caused by save and reload",
    "simplest: chunks of 8; reload at 43",
    "Presets",
    "it: 1 matched, 1 failed",
  ]
}

test "the setups that narrowing went through aren't counted, once cuts replace their reloads" {
  expect pinpointed("clicks", `"chunks": [], "reloads": [[11, 22, 33, 45]]`) == [
    "Click",
    "#1 it, caused by chunk size",
    "simplest: chunks of 8; cut at 45",
    "also: chunks of 8; reload at 11; reload at 22; reload at 33; reload at 45 (sample 10, channel 1)",
    "Presets",
    "it: 1 matched, 1 failed",
  ]
}

// It crashes if 50 chunks start at an odd sample, and it's slow to find which reloads that takes.
test "pinpointing doesn't take up a search that has stopped" {
  reloads = List.filled_by(100, at => "{at + 1}").join(", ")
  lines = pinpointed("jams", "\"chunks\": [], \"reloads\": [[{reloads}]]")
  expect lines[2].contains("cut at") and lines[3] == "narrowing stopped early"
  expect Set.of(Renders.jobs().map(job => json.encode(job))).size <= 210
  expect lines[1] == "#1 it, caused by chunk size" and lines.last() == "it: 1 matched, 1 failed"
}

// The render has 150 samples: 100 of input, 20 of tail and 30 of latency.
test "a cut's job covers the declared latency" {
  _ = pinpointed("clicks delays", one_reload)
  expect Renders.jobs().any(job => job.chunks == List.filled(5, 8) + [3] + List.filled(14, 8))
}

const twelves = `"chunks": [[12]], "reloads": [[48]]`

test "a condition that only changes the symptom isn't a cause" {
  expect pinpointed("ticks fades", twelves) == [
    "Drift",
    "#1 it, caused by chunk size",
    "simplest: chunks of 12; reload at 48",
    "same start: chunks of 12",
    "edge: chunks of 12 show it, but not 11",
    "Click",
    "#2 it, caused by chunk size",
    "simplest: chunks of 12",
    "edge: chunks of 12 show it, but not 11",
    "Presets",
    "it: 2 matched, 2 failed",
  ]
}

test "it stays a cause if the rest fails at another sample or intermittently, or is skipped" {
  expect pinpointed("ticks fades {each("early", "wavers", "needy")}", twelves)[1..4] == [
    "#1 it, caused by chunk size + save and reload",
    "simplest: chunks of 12; reload at 48",
    "edge: chunks of 12 show it, but not 11",
  ]
}

test "control changes are cleared in the same way" {
  changes = `"changes": [[{"at": 5, "control": "mix", "value": 1}]]`
  expect pinpointed("ticks spikes", "{twelves}, {changes}")[..4] == [
    "NaN or infinite samples",
    "#1 it, caused by chunk size",
    "simplest: chunks of 12; mix=1 at 5",
    "same start: chunks of 12",
  ]
}

const long_chunks = `"chunks": [[64]], "reloads": []`

test "an edge is found by halving, and the sizes on the way aren't counted" {
  expect pinpointed("bursts", long_chunks) == [
    "Crash",
    "#1 it, caused by chunk size",
    "simplest: chunks of 64",
    "edge: chunks of 21 show it, but not 20",
    "Presets",
    "it: 1 matched, 1 failed",
  ]
  expect Set.of(Renders.jobs().map(job => job.chunks[0])).keys() == [8, 64, 36, 22, 15, 18, 20, 21]
}

test "an edge may be below the reference's size" {
  expect pinpointed("crashes", `"chunks": [[1]], "reloads": []`)[3]
    == "edge: chunks of 6 show it, but not 7"
}

test "a size with another symptom is the other end, and is a bug with its own edge" {
  expect pinpointed("bursts crackles", long_chunks) == [
    "Crash",
    "#1 it, caused by chunk size",
    "simplest: chunks of 64",
    "edge: chunks of 21 show it, but not 20",
    "Click",
    "#2 it, caused by chunk size",
    "simplest: chunks of 15",
    "edge: chunks of 15 show it, but not 14",
    "Presets",
    "it: 1 matched, 2 failed",
  ]
}

test "an intermittent size stops the search" {
  expect pinpointed("bursts trips", long_chunks) == [
    "Crash",
    "#1 it, caused by chunk size",
    "simplest: chunks of 64",
    "edge: not found",
    "Hang",
    "#2 it, intermittent",
    "simplest: chunks of 22",
    "Presets",
    "it: 1 matched, 2 failed",
  ]
}

test "so does the reference's size, with the rest of the bug's setup" {
  lines = pinpointed("ticks fades slips", twelves)
  expect lines.filter(line => line.starts_with("edge"))
    == ["edge: not found", "edge: chunks of 12 show it, but not 11"]
}

test "a skipped size stops the search too, and isn't counted" {
  expect pinpointed("bursts picky", long_chunks)[3..]
    == ["edge: not found", "Presets", "it: 1 matched, 1 failed"]
}

test "a reference whose last render sounds different makes the preset unrepeatable" {
  expect pinpointed("bursts wanders", long_chunks)
    == ["Presets", "it: unrepeatable, so not judged", "two renders disagree with chunks of 8"]
}

test "one whose last render fails is intermittent, and cancels nothing" {
  (preset, heading) = each(("bursts tires", List<Text>()), ("bursts stops", ["Unusable output"]))
  lines = pinpointed(preset, long_chunks)
  expect lines[..4] == pinpointed("bursts", long_chunks)[..4]
  expect lines[4..]
    == heading
      + ["#2 it, intermittent", "simplest: chunks of 8", "Presets", "it: 0 matched, 2 failed"]
}

test "one that wasn't planned takes nothing from the count of those that matched" {
  changes = `[{"at": 5, "control": "a", "value": 1}, {"at": 6, "control": "b", "value": 1}]`
  lines = pinpointed("zips tires", "{long_chunks}, \"changes\": [{changes}]")
  expect lines[..3] == ["Crash", "#1 it, intermittent", "simplest: chunks of 8; b=1 at 6"]
  expect lines.last() == "it: 3 matched, 2 failed"
}

test "one whose last render is declined is skipped, and hides no failure" {
  expect pinpointed("chokes quits", long_chunks) == [
    "Crash",
    "#1 it, caused by chunk size",
    "simplest: chunks of 64",
    "edge: chunks of 9 show it, but not 8",
    "Presets",
    "it: 0 matched, 1 failed, 1 skipped",
  ]
}

test "it's only counted as skipped if it was planned" {
  changes = `[{"at": 5, "control": "a", "value": 1}, {"at": 6, "control": "b", "value": 1}]`
  expect pinpointed("zips quits", "{long_chunks}, \"changes\": [{changes}]").last()
    == "it: 3 matched, 1 failed"
}

test "an edge is withdrawn if its second size goes on to show the symptom" {
  (preset, edge) =
    each(("chokes tires", "not found"), ("chokes stops", "chunks of 9 show it, but not 8"))
  expect pinpointed(preset, long_chunks)[3] == "edge: {edge}"
}

test "a reference gets one more render if a steady bug needed it, however many did" {
  (preset, renders) = each(("sound", 2), ("trips", 2), ("bursts", 3), ("bursts crackles", 3))
  _ = pinpointed(preset, `"chunks": [[22]], "reloads": []`)
  expect Renders.jobs().count(job => job.chunks == [8]) == renders
}

test "searches that run at once give the results of one render at a time" {
  plan = plan_for(["clicks pops bursts crackles"], `"chunks": [[24]], "reloads": [[43]]`)
  expected = session.run(plan, 1, ".", pinpoints: true)
  results = simulate(() => session.run(plan, 3, ".", pinpoints: true)) catch _ {
    expect Sim.has_faults()
    return
  }

  expect results == expected
}

fn scripted(take setups: List<Setup>, take script: List<(Setup, Fate)>) -> List<Failure> {
  plan = Plan { ..plan_for(["a"], one_reload), setups }
  results = with Renderer = ScriptedEffect { script } { session.run(plan, 3, ".", pinpoints: true) }
  :judged(tally) = results[0].verdict else panic("the preset wasn't judged")
  tally.failures
}

// The letters stand for an odd size, a reload and a change.
fn setup_with(letters: Str) -> Setup {
  Setup {
    chunks: if letters.has('s') { [40] } else { [8] },
    reloads: if letters.has('r') { [31] } else { [] },
    changes: if letters.has('c') { [Change { at: 5, control: "a", value: 1.0 }] } else { [] },
  }
}

test "changes are left out, then reloads, then the size, and what's cleared stays out" {
  (clicking, left) =
    each(("sr s r", "s"), ("sr sc", "sr"), ("sc rc", "sc"), ("rc", "rc"), ("sr r", "r"))
  var script = clicking.words().map(letters => (setup_with(letters), Fate.click))
  script.push((setup_with("src"), :nan))
  expect scripted([setup_with("src")], script)[0] is :steady(failure)
    and failure.simplest.setup == setup_with("src")
    and failure.same_start == setup_with(left)
}

// Only the search for the crash meets the reload at 74.
test "a reload that was only a cut doesn't hide another that really is to blame" {
  (harmless, harmful) = (Setup { chunks: [8], reloads: [31] }, Setup { chunks: [8], reloads: [74] })
  (cut, both) = (harmless.with_reloads_as_cuts(120), Setup { chunks: [8], reloads: [50, 74] })
  failures = scripted(
    [harmless, both],
    [(harmless, :click), (cut, :click), (both, :crash), (harmful, :late_click)],
  )
  expect failures.map(failure => failure.simplest().setup) == [cut, both, harmful]
}
