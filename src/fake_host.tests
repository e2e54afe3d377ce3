// What every fake effect needs: a log of its renders, a sound to spoil, and a plan to be tried by.
import json
import sha256
import tasks
import ./audio { Audio, Channels, Frames }
import ./compare { Render }
import ./plans { Plan }
import ./renderer { Attempt, Job, Renderer }
import ./symptoms { Problem }

pub type Activity { started: List<Job> = [], running: Int = 0, most_running: Int = 0 }

pub shared port Renders = Activity { start, end, jobs, count, most_at_once }

pub fn Activity.new() -> Activity { Activity {} }

fn Activity.start(edit self, job: Job) -> Int {
  @started.push(job)
  @running += 1
  @most_running = max(@most_running, @running)
  @count(job)
}

fn Activity.end(edit self) { @running -= 1 }
pub fn Activity.jobs(self) -> List<Job> { @started }
pub fn Activity.count(self, job: Job) -> Int { @started.count(other => other == job) }
pub fn Activity.most_at_once(self) -> Int { @most_running }

// Logs a render, and lets it take `time` if that's given. `play` is told which of the job's renders
// this is, counting from 1.
pub fn serve(job: Job, time: Duration?, play: fn(Int) -> Attempt) -> Renderer.render {
  turn = Renders.start(job)
  is_canceled = time is some(wait) and tasks.sleep(wait) is not :woke
  Renders.end()
  if is_canceled { :canceled } else { :ended(play(turn)) }
}

// A number that follows no pattern, but is always the same for one seed and job.
pub fn roll(seed: Int, job: Job) -> Int { sha256.sha256("{seed} {json.encode(job)}")[0] }

pub const crash = Problem { symptom: :crash, detail: "" }
pub const hang = Problem { symptom: :hang, detail: "" }

// The samples of a constant that lasts through a plan's input and tail.
pub fn constant(level: F32 = 0.5, channels: Channels = 1) -> List<F32> {
  List.filled(120 * channels, level)
}

pub fn render_of(samples: [F32], latency: Frames = 0, channels: Channels = 1) -> Render {
  Render { audio: Audio { rate: 1000, channels, samples }, latency }
}

// With these, each preset has 3 references, and each of those has 5 trials.
const usual_conditions = `"chunks": [[7], [5, 3, 2]], "reloads": [[30, 70]], "changes": [`
  + `[{"at": 10, "control": "gain", "value": 2}, {"at": 20, "control": "gain", "value": 1}],`
  + `[{"at": 40, "control": "gain", "value": 0}, {"at": 50, "control": "gain", "value": 1}]]`

// A plan with 100 samples of input, 20 of tail, references in chunks of 8 and the given fields.
pub fn plan_for(presets: [Str], fields: Str = usual_conditions) -> Plan {
  names = presets.map(name => "\{\"name\": \"{name}\"}").join(", ")
  text = "\{\"tail\": 20, \"reference_chunk\": 8, \"presets\": [{names}], {fields}}"
  plans.parse(text, render_of(constant()[..100]).audio)
}

// Whether it's a reference's job, in such a plan.
pub fn is_plain(job: Job) -> Bool { job.chunks == [8] and job.reloads.is_empty() }
