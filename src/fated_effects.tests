// Two fake effects that have no bugs of their own. Each render just meets the fate that it's given.
import ./fake_host { constant, crash, hang, is_plain, render_of, roll, serve }
import ./plans { Preset }
import ./renderer { Attempt, Job, Renderer }
import ./setups { Setup }
import ./symptoms { Symptom }

// `start` and `channel` say where the sound first differs.
pub table Fate | symptom: Symptom? | start: Int? | channel: Int {
  sound        | none              | none        | 0
  declined     | none              | none        | 0
  crash        | :crash            | none        | 0
  hang         | :hang             | none        | 0
  click        | :click            | 100         | 0
  loud_click   | :click            | 100         | 0
  right_click  | :click            | 100         | 1
  late_click   | :click            | 110         | 0
  nan          | :invalid_samples  | 100         | 0
}

fn Fate.attempt(self, job: Job) -> Attempt {
  if self is :declined { return :declined }
  if self is :crash { return :failed(crash) }
  if self is :hang { return :failed(hang) }

  // Each preset and each list of changes has its own level, so the wrong reference won't match.
  level = job.preset.size * 1000 + job.changes.sum(change => change.at)
  var samples = constant(F32(level), channels: 2)
  if @start is some(frame) {
    samples[2 * frame + @channel] += match self {
      :nan => F32.nan()
      :loud_click => 2.0
      else => 1.0
    }
  }

  :rendered(render_of(samples, channels: 2))
}

// A setup's job, for the preset "a".
pub fn job_for(setup: Setup) -> Job { Job(Preset { name: "a" }, setup) }

// Each listed setup always meets its fate, and any other is sound.
pub data ScriptedEffect { script: List<(Setup, Fate)> }

pub ScriptedEffect is Renderer {
  fn render(self, job: Job) -> Renderer.render {
    fate = @script.first_where(entry => job_for(entry.0) == job)?.1 else Fate.sound
    serve(job, none, _ => fate.attempt(job))
  }
}

// Its failures follow no pattern. The seed gives each job a time to take, and a roll from 0 to 15.
pub data ArbitraryEffect {
  seed: u32,
  // Given whether a job is a reference's, and its roll, lists a fate for each render that it may
  // get.
  odds: fn(Bool, Int) -> List<Fate>,
}

pub fn ArbitraryEffect.fates(self, job: Job) -> List<Fate> {
  @odds(is_plain(job), roll(@seed, job) % 16)
}

pub ArbitraryEffect is Renderer {
  fn render(self, job: Job) -> Renderer.render {
    serve(job, 1s * (roll(@seed, job) / 16), turn => @fates(job)[turn - 1].attempt(job))
  }
}
