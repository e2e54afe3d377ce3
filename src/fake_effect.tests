// A gain effect for tests. Each word in a preset's name turns on a bug, or makes it decline
// some jobs.
import ./fake_host { constant, render_of, serve }
import ./renderer { Attempt, Job, Renderer }
import ./symptoms { Problem }

pub data FakeEffect {}

pub FakeEffect is Renderer {
  fn render(self, job: Job) -> Renderer.render {
    answer = serve(job, if hangs(job) { 1m } else { 1s }, turn => play(job, turn))
    vanishes = job.preset.contains("vanishes") and job.chunks.has(3)
    if vanishes and answer is :ended(_) { :cannot_run("it's gone") } else { answer }
  }
}

fn hangs(job: Job) -> Bool { job.preset.contains("hangs") and job.chunks.has(3) }

fn play(job: Job, turn: Int) -> Attempt {
  bugs = job.preset.words().list()
  mutes = job.changes.any(change => change.value == 0.0)
  if hangs(job) { return :failed(Problem { symptom: :hang, detail: "stuck" }) }
  if bugs.has("crashes") and mutes { return :failed(Problem { symptom: :crash, detail: "boom" }) }

  if bugs.has("unsaved") and not job.reloads.is_empty() { return :declined }
  if bugs.has("unmuted") and mutes { return :declined }
  if bugs.has("picky") and job.chunks.size == 1 and job.chunks != [8] { return :declined }

  // No setup in `plan_for` has chunks of just 2, so only narrowing can find the simpler crash.
  if bugs.has("trips") and job.chunks == if job.reloads.is_empty() { [2] } else { [5, 3, 2] } {
    return :failed(Problem { symptom: :crash, detail: "tripped" })
  }

  // Only narrowing tries chunks of 3 and nothing else, and only their first render crashes.
  is_bare = job.chunks == [3] and job.changes.is_empty() and job.reloads.is_empty()
  if bugs.has("flakes") and is_bare and turn == 1 {
    return :failed(Problem { symptom: :crash, detail: "flaked" })
  }

  var samples = constant()
  for change in job.changes {
    for edit sample in samples[change.at..] { sample = F32(0.5 * change.value) }
  }

  if bugs.has("clicks") and job.chunks.has(3) { samples[3] += 0.25 }
  if bugs.has("forgets") and not job.reloads.is_empty() { samples.truncate(110) }
  if bugs.has("zips") and job.chunks.has(7) and mutes { samples[60] += 0.25 }
  if bugs.has("nests") and job.changes.size == 4 { samples[9] = F32.nan() }
  if bugs.has("nests") and job.changes.size == 2 { samples.clear() }
  if bugs.has("noisy") { samples[9] = F32(turn) }

  // No setup in `plan_for` has just one change, so only narrowing can find these two.
  if bugs.has("lurks") and job.changes.size == 1 { samples[9] = F32(turn) }
  if bugs.has("hides") and job.changes.size == 1 and not mutes { samples[9] = F32.nan() }

  // The latency is honest, and differs between the reference and most trials.
  latency = job.chunks[0]
  :rendered(render_of(List.filled(latency, F32(0.0)) + samples, latency))
}
