// A host that feeds its effect in chunks, as README.md says. Each word in a preset's name turns on
// a bug, or makes it decline some jobs.
import ./fake_host { constant, crash, hang, is_plain, render_of, serve }
import ./renderer { Attempt, Job, Renderer }

pub data ChunkedEffect {}

pub ChunkedEffect is Renderer {
  fn render(self, job: Job) -> Renderer.render { serve(job, none, turn => play(job, turn)) }
}

fn play(job: Job, turn: Int) -> Attempt {
  bugs = job.preset.words().list()
  if bugs.has("even") and job.chunks.size > 1 { return :declined }
  if bugs.has("picky") and job.chunks == [22] { return :declined }
  if bugs.has("needy") and job.chunks == [12] and job.reloads.is_empty() { return :declined }

  latency = if bugs.has("delays") { 30 } else { 0 }
  var samples = List.filled(latency, F32(0.0)) + constant()
  for (from, to) in chunks_of(job, samples.size) {
    is_short = to - from < 7 and to < samples.size
    if is_short and bugs.has("crashes") { return :failed(crash) }
    if is_short and bugs.has("clicks") { samples[to - 1] = 0.25 }
    if is_short and bugs.has("overflows") { samples[to - 1] = F32.nan() }
  }

  if bugs.has("jams") and chunks_of(job, 120).count(((from, _)) => from % 2 == 1) >= 50 {
    return :failed(crash)
  }

  for at in job.reloads {
    if bugs.has("pops") { samples[at] = 0.25 }
    if bugs.has("rounds") { samples[at] += 0.000_001 }
    if bugs.has("hums") { samples[at] += 0.0005 }
    if bugs.has("thumps") { samples[at] += 0.05 }
  }

  size = job.chunks[0]
  if bugs.has("trips") and size == 22 and turn == 1 { return :failed(hang) }

  if bugs.has("bursts") and size > 20 { return :failed(crash) }
  if bugs.has("crackles") and 15 <= size <= 20 { samples[10] = 0.6 }
  if bugs.has("slips") and size == 8 and job.reloads == [48] and turn == 1 { return :failed(hang) }

  if bugs.has("chokes") and size > 8 { return :failed(crash) }
  if bugs.has("zips") and size > 8 and not job.changes.is_empty() { samples[10] = 0.6 }
  if is_plain(job) and turn == 3 {
    if bugs.has("tires") { return :failed(crash) }
    if bugs.has("quits") { return :declined }
    if bugs.has("wanders") { samples[119] = 0.6 }
    if bugs.has("stops") { samples.truncate(119) }
  }

  if job.chunks.has(12) {
    is_worse = not job.reloads.is_empty() or not job.changes.is_empty()
    if bugs.has("ticks") {
      samples[if bugs.has("early") and is_worse { 9 } else { 10 }] = 0.6
    }

    if bugs.has("fades") and not job.reloads.is_empty() {
      for at in 20..120 { samples[at] -= F32(F64(at) / 400.0) }
    }

    if bugs.has("spikes") and not job.changes.is_empty() { samples[100] = F32.nan() }
    if bugs.has("wavers") and not is_worse and turn == 2 { samples[10] = 0.5 }
  }

  if bugs.has("flakes") and job.chunks.size > 1 and turn == 2 { return :failed(hang) }

  :rendered(render_of(samples, latency))
}

fn chunks_of(job: Job, length: Size) -> List<(Int, Int)> {
  var chunks = List<(Int, Int)>(), from = 0
  while from < length {
    reload = job.reloads.first_where(at => at > from) else length
    to = min(from + job.chunks[chunks.size % job.chunks.size], reload)
    chunks.push((from, to))
    from = to
  }

  chunks
}
