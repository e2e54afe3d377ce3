// A gain effect for tests. Each word in a preset's name turns on a bug, or makes it decline
// some jobs.
import tasks
import ./audio { Audio }
import ./compare { Render }
import ./plans { Plan }
import ./renderer { Job, Renderer }
import ./symptoms { Problem }

pub type Activity { started: List<Job> = [], running: Int = 0, most_running: Int = 0 }

pub shared port Renders = Activity { start, end, jobs, most_at_once }

pub fn Activity.new() -> Activity { Activity {} }

fn Activity.start(edit self, job: Job) -> Int {
  @started.push(job)
  @running += 1
  @most_running = max(@most_running, @running)
  @started.size
}

fn Activity.end(edit self) { @running -= 1 }
pub fn Activity.jobs(self) -> List<Job> { @started }
pub fn Activity.most_at_once(self) -> Int { @most_running }

pub data FakeEffect {}

pub FakeEffect is Renderer {
  fn render(self, job: Job) -> Renderer.render {
    number = Renders.start(job)
    hangs = job.preset.contains("hangs") and job.chunks.has(3)
    slept = tasks.sleep(if hangs { 1m } else { 1s })
    Renders.end()
    if slept is not :woke { return :canceled }
    if hangs {
      return :ended(:failed(Problem { symptom: :hang, detail: "stuck" }))
    }

    play(job, number)
  }
}

fn play(job: Job, number: Int) -> Renderer.render {
  bugs = job.preset.words().list()
  mutes = job.changes.any(change => change.value == 0.0)
  if bugs.has("vanishes") and job.chunks.has(3) { return :cannot_run("it's gone") }
  if bugs.has("crashes") and mutes {
    return :ended(:failed(Problem { symptom: :crash, detail: "boom" }))
  }

  if bugs.has("unsaved") and not job.reloads.is_empty() { return :ended(:declined) }
  if bugs.has("unmuted") and mutes { return :ended(:declined) }
  if bugs.has("picky") and job.chunks.size == 1 and job.chunks != [8] { return :ended(:declined) }

  // No setup in `plan_for` has chunks of just 2, so only narrowing can find the simpler crash.
  if bugs.has("trips") and job.chunks == if job.reloads.is_empty() { [2] } else { [5, 3, 2] } {
    return :ended(:failed(Problem { symptom: :crash, detail: "tripped" }))
  }

  // Only narrowing tries chunks of 3 and nothing else, and only their first render crashes.
  is_bare = job.chunks == [3] and job.changes.is_empty() and job.reloads.is_empty()
  if bugs.has("flakes") and is_bare and Renders.jobs().count(other => other == job) == 1 {
    return :ended(:failed(Problem { symptom: :crash, detail: "flaked" }))
  }

  var samples = List.filled(120, F32(0.5))
  for change in job.changes {
    for edit sample in samples[change.at..] { sample = F32(0.5 * change.value) }
  }

  if bugs.has("clicks") and job.chunks.has(3) { samples[3] += 0.25 }
  if bugs.has("forgets") and not job.reloads.is_empty() { samples.truncate(110) }
  if bugs.has("zips") and job.chunks.has(7) and mutes { samples[60] += 0.25 }
  if bugs.has("nests") and job.changes.size == 4 { samples[9] = F32.nan() }
  if bugs.has("nests") and job.changes.size == 2 { samples.clear() }
  if bugs.has("noisy") { samples[9] = F32(number) }

  // No setup in `plan_for` has just one change, so only narrowing can find these two.
  if bugs.has("lurks") and job.changes.size == 1 { samples[9] = F32(number) }
  if bugs.has("hides") and job.changes.size == 1 and not mutes { samples[9] = F32.nan() }

  // The latency is honest, and differs between the reference and most trials.
  latency = job.chunks[0]
  delayed = List.filled(latency, F32(0.0)) + samples
  :ended(:rendered(Render { audio: Audio { rate: 1000, channels: 1, samples: delayed }, latency }))
}

// Each preset has 3 references, and each of those has 5 trials.
pub fn plan_for(presets: [Str]) -> Plan {
  names = presets.map(name => "\{\"name\": \"{name}\"}").join(", ")
  text = `{"tail": 20, "reference_chunk": 8, "chunks": [[7], [5, 3, 2]], "reloads": [[30, 70]],`
    + `"changes": [[{"at": 10, "control": "gain", "value": 2}, {"at": 20, "control": "gain", "value": 1}],`
    + `[{"at": 40, "control": "gain", "value": 0}, {"at": 50, "control": "gain", "value": 1}]],`
    + "\"presets\": [{names}]}"
  plans.parse(text, Audio { rate: 1000, channels: 1, samples: List.filled(100, F32(0.5)) })
}
