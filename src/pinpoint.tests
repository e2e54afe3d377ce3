import system { FakeDisk, FakeLog }
import unix { FakeProcess }
import ./audio { Audio }
import ./compare { Render }
import ./fake_effect { Activity, Renders }
import ./plans
import ./renderer { Job, Renderer }
import ./report { Report }
import ./session
import ./symptoms { Problem }

with Fs, Disk, FileInfo, FileControl = FakeDisk.new(),
  Log = FakeLog.new(),
  Process = FakeProcess.new(),
  Renders = Activity.new(),
  Renderer = ChunkedEffect {}

const crash = Problem { symptom: :crash, detail: "" }
const hang = Problem { symptom: :hang, detail: "" }

// A host that feeds its effect in chunks, as README.md says. Each word in a preset's name turns on
// a bug.
data ChunkedEffect {}

ChunkedEffect is Renderer {
  fn render(self, job: Job) -> Renderer.render {
    _ = Renders.start(job)
    Renders.end()
    bugs = job.preset.words().list()
    latency = if bugs.has("delays") { 30 } else { 0 }
    var samples = List.filled(latency, F32(0.0)) + List.filled(120, F32(0.5))
    for (from, to) in chunks_of(job, samples.size) {
      is_short = to - from < 7 and to < samples.size
      if is_short and bugs.has("crashes") { return :failed(crash) }
      if is_short and bugs.has("clicks") { samples[to - 1] = 0.25 }
      if is_short and bugs.has("overflows") { samples[to - 1] = F32.nan() }
    }

    for at in job.reloads {
      if bugs.has("pops") { samples[at] = 0.25 }
      if bugs.has("rounds") { samples[at] += 0.000_001 }
    }

    size = job.chunks[0]
    if bugs.has("trips") and size == 22 and times_rendered(job) == 1 { return :failed(hang) }
    if bugs.has("bursts") and size > 20 { return :failed(crash) }
    if bugs.has("crackles") and 15 <= size <= 20 { samples[10] = 0.6 }
    if bugs.has("slips") and size == 8 and job.reloads == [48] and times_rendered(job) == 1 {
      return :failed(hang)
    }

    if bugs.has("chokes") and size > 8 { return :failed(crash) }
    if bugs.has("zips") and size > 8 and not job.changes.is_empty() { samples[10] = 0.6 }
    if job.chunks == [8] and job.reloads.is_empty() and times_rendered(job) == 3 {
      if bugs.has("tires") { return :failed(crash) }
      if bugs.has("wanders") { samples[119] = 0.6 }
      if bugs.has("stops") { samples.truncate(119) }
    }

    if job.chunks.has(12) {
      is_worse = not job.reloads.is_empty() or not job.changes.is_empty()
      if bugs.has("ticks") {
        samples[if bugs.has("early") and is_worse { 9 } else { 10 }] = 0.6
      }

      if bugs.has("fades") and not job.reloads.is_empty() {
        for at in 20..120 { samples[at] -= F32(F64(at) / 400.0) }
      }

      if bugs.has("spikes") and not job.changes.is_empty() { samples[100] = F32.nan() }
      if bugs.has("wavers") and not is_worse and times_rendered(job) == 2 { samples[10] = 0.5 }
    }

    if bugs.has("flakes") and job.chunks.size > 1 and times_rendered(job) == 2 {
      return :failed(hang)
    }

    :rendered(Render { audio: Audio { rate: 1000, channels: 1, samples }, latency })
  }
}

fn chunks_of(job: Job, length: Size) -> List<(Int, Int)> {
  var chunks = List<(Int, Int)>(), from = 0
  while from < length {
    reload = job.reloads.first_where(at => at > from) else length
    to = min(from + job.chunks[chunks.size % job.chunks.size], reload)
    chunks.push((from, to))
    from = to
  }

  chunks
}

fn times_rendered(job: Job) -> Int { Renders.jobs().count(other => other == job) }

// Returns the report's lines, without those that only describe a problem or repeat it.
fn pinpointed(preset: Str, fields: Str) -> List<Text> {
  text =
    "\{\"tail\": 20, \"reference_chunk\": 8, \"presets\": [\{\"name\": \"{preset}\"}], {fields}}"
  plan = plans.parse(text, Audio { rate: 1000, channels: 1, samples: List.filled(100, F32(0.5)) })
  findings = Report(session.run(plan, 3, ".", pinpoints: true), 8)
  findings.text(findings.bugs.map(_ => ""))
    .lines()
    .filter(line => not line.is_empty() and not line.starts_with("      "))
    .map(line => line.trim().replace(preset, "it"))
}

const one_reload = `"chunks": [], "reloads": [[43]]`

test "a reload that only cuts a chunk short isn't blamed" {
  expect pinpointed(each("clicks", "clicks rounds"), one_reload) == [
    "Click",
    "#1 it, caused by chunk size",
    "simplest: chunks of 8; cut at 43",
    "also: chunks of 8; reload at 43 (sample 42, channel 1)",
    "Presets",
    "it: 1 matched, 1 failed",
  ]
}

test "a reload stays to blame if its cut sounds right" {
  expect pinpointed("pops", one_reload) == [
    "Click",
    "#1 it, caused by save and reload",
    "simplest: chunks of 8; reload at 43",
    "Presets",
    "it: 1 matched, 1 failed",
  ]
}

test "a cut that has the same symptom but another sound is a bug of its own" {
  expect pinpointed("clicks pops", one_reload) == [
    "Click",
    "#1 it, caused by save and reload",
    "simplest: chunks of 8; reload at 43",
    "#2 it, caused by chunk size",
    "simplest: chunks of 8; cut at 43",
    "Presets",
    "it: 1 matched, 2 failed",
  ]
}

test "where there's no sound to compare, the same symptom is enough" {
  lines = pinpointed(each("crashes pops", "overflows pops"), one_reload)
  expect lines[1..3] == ["#1 it, caused by chunk size", "simplest: chunks of 8; cut at 43"]
  expect lines.last() == "it: 1 matched, 1 failed"
}

test "an intermittent cut clears nothing, and is reported" {
  expect pinpointed("clicks flakes", one_reload) == [
    "Click",
    "#1 it, caused by save and reload",
    "simplest: chunks of 8; reload at 43",
    "#2 it, intermittent",
    "simplest: chunks of 8; cut at 43",
    "Presets",
    "it: 1 matched, 2 failed",
  ]
}

test "the setups that narrowing went through aren't counted, once cuts replace their reloads" {
  expect pinpointed("clicks", `"chunks": [], "reloads": [[11, 22, 33, 45]]`) == [
    "Click",
    "#1 it, caused by chunk size",
    "simplest: chunks of 8; cut at 45",
    "also: chunks of 8; reload at 11; reload at 22; reload at 33; reload at 45 (sample 10, channel 1)",
    "Presets",
    "it: 1 matched, 1 failed",
  ]
}

// The render has 150 samples: 100 of input, 20 of tail and 30 of latency.
test "a cut's job covers the declared latency" {
  _ = pinpointed("clicks delays", one_reload)
  expect Renders.jobs().any(job => job.chunks == List.filled(5, 8) + [3] + List.filled(14, 8))
}

const twelves = `"chunks": [[12]], "reloads": [[48]]`

test "a condition that only changes the symptom isn't a cause" {
  expect pinpointed("ticks fades", twelves) == [
    "Drift",
    "#1 it, caused by chunk size",
    "simplest: chunks of 12; reload at 48",
    "same start: chunks of 12",
    "edge: chunks of 12 show it, but not 11",
    "Click",
    "#2 it, caused by chunk size",
    "simplest: chunks of 12",
    "edge: chunks of 12 show it, but not 11",
    "Presets",
    "it: 2 matched, 2 failed",
  ]
}

test "it stays a cause if the rest fails at another sample, or intermittently" {
  expect pinpointed(each("ticks fades early", "ticks fades wavers"), twelves)[1..4] == [
    "#1 it, caused by chunk size + save and reload",
    "simplest: chunks of 12; reload at 48",
    "edge: chunks of 12 show it, but not 11",
  ]
}

test "control changes are cleared in the same way" {
  changes = `"changes": [[{"at": 5, "control": "mix", "value": 1}]]`
  expect pinpointed("ticks spikes", "{twelves}, {changes}")[..4] == [
    "NaN or infinite samples",
    "#1 it, caused by chunk size",
    "simplest: chunks of 12; mix=1 at 5",
    "same start: chunks of 12",
  ]
}

const long_chunks = `"chunks": [[64]], "reloads": []`

test "an edge is found by halving, and the sizes on the way aren't counted" {
  expect pinpointed("bursts", long_chunks) == [
    "Crash",
    "#1 it, caused by chunk size",
    "simplest: chunks of 64",
    "edge: chunks of 21 show it, but not 20",
    "Presets",
    "it: 1 matched, 1 failed",
  ]
  expect Set.of(Renders.jobs().map(job => job.chunks[0])).keys() == [8, 64, 36, 22, 15, 18, 20, 21]
}

test "an edge may be below the reference's size" {
  expect pinpointed("crashes", `"chunks": [[1]], "reloads": []`)[3]
    == "edge: chunks of 6 show it, but not 7"
}

test "a size with another symptom is the other end, and is a bug with its own edge" {
  expect pinpointed("bursts crackles", long_chunks) == [
    "Crash",
    "#1 it, caused by chunk size",
    "simplest: chunks of 64",
    "edge: chunks of 21 show it, but not 20",
    "Click",
    "#2 it, caused by chunk size",
    "simplest: chunks of 15",
    "edge: chunks of 15 show it, but not 14",
    "Presets",
    "it: 1 matched, 2 failed",
  ]
}

test "an intermittent size stops the search" {
  expect pinpointed("bursts trips", long_chunks) == [
    "Crash",
    "#1 it, caused by chunk size",
    "simplest: chunks of 64",
    "edge: not found",
    "Hang",
    "#2 it, intermittent",
    "simplest: chunks of 22",
    "Presets",
    "it: 1 matched, 2 failed",
  ]
}

test "so does the reference's size, with the rest of the bug's setup" {
  lines = pinpointed("ticks fades slips", twelves)
  expect lines.filter(line => line.starts_with("edge"))
    == ["edge: not found", "edge: chunks of 12 show it, but not 11"]
}

test "a reference whose last render sounds different makes the preset unrepeatable" {
  expect pinpointed("bursts wanders", long_chunks)
    == ["Presets", "it: unrepeatable, so not judged", "two renders disagree with chunks of 8"]
}

test "one whose last render fails is intermittent, and cancels nothing" {
  (preset, heading) = each(("bursts tires", List<Text>()), ("bursts stops", ["Unusable output"]))
  lines = pinpointed(preset, long_chunks)
  expect lines[..4] == pinpointed("bursts", long_chunks)[..4]
  expect lines[4..]
    == heading
      + ["#2 it, intermittent", "simplest: chunks of 8", "Presets", "it: 0 matched, 2 failed"]
}

test "one that wasn't planned takes nothing from the count of those that matched" {
  changes = `[{"at": 5, "control": "a", "value": 1}, {"at": 6, "control": "b", "value": 1}]`
  lines = pinpointed("zips tires", "{long_chunks}, \"changes\": [{changes}]")
  expect lines[..3] == ["Crash", "#1 it, intermittent", "simplest: chunks of 8; b=1 at 6"]
  expect lines.last() == "it: 3 matched, 2 failed"
}

test "an edge is withdrawn if its second size goes on to show the symptom" {
  (preset, edge) =
    each(("chokes tires", "not found"), ("chokes stops", "chunks of 9 show it, but not 8"))
  expect pinpointed(preset, long_chunks)[3] == "edge: {edge}"
}

test "a reference gets one more render if a steady bug needed it, however many did" {
  (preset, renders) = each(("sound", 2), ("trips", 2), ("bursts", 3), ("bursts crackles", 3))
  _ = pinpointed(preset, `"chunks": [[22]], "reloads": []`)
  expect Renders.jobs().count(job => job.chunks == [8]) == renders
}
