// Renders one of a preset's setups, and compares it with its reference. Any number of tasks may ask
// at once.
import bytes
import codec
import cores
import io
import semaphore
import sha256
import ./audio { Channels }
import ./compare { Render, Standard }
import ./ledger { Known, Outcome }
import ./plans { Plan, Preset }
import ./renderer { Job, Renderer }
import ./setups { Setup }
import ./symptoms { Problem }

// A slot is held from the start of a setup's first render to its last comparison, so the slots
// limit memory as well as processes. A task never waits for a reference while it holds one.
pub shared port Slots = semaphore.Semaphore

pub data CannotRun { message: Text }

pub data Judge {
  plan: read Plan,
  preset: read Preset,
  shelf: Path,  // References are kept on disk, since narrowing may need a great many.
  pinpoints: Bool = false,
}

pub fn Judge.outcome(self, setup: Setup) -> Outcome {
  // No trial is rendered by a way round `check_trial`.
  claim never uses Renderer except [Judge.render_reference, Judge.check_trial]
  claim before Judge.render_reference(_, rendered) { rendered.is_reference(@plan.plain_chunk) }

  // What's rendered is the setup that was asked about, and that setup's own reference.
  claim before Judge.check_trial(_, tried) { identical(tried, setup) }
  claim before Judge.render_reference(_, rendered) { identical(rendered.changes, setup.changes) }

  if setup.is_reference(@plan.plain_chunk) { return @reference_outcome(setup) }
  ledger.once(setup, () => @check_trial(setup))
}

fn Judge.reference_outcome(self, reference: Setup) -> Outcome {
  ledger.once(reference, () => in_slot(() => @render_reference(reference)))
}

fn Judge.check_trial(self, setup: Setup) -> Outcome {
  // A trial is only rendered once the reference with its own control changes has proved sound.
  claim before Judge.render_trial(_, tried, against) {
    identical(against.changes, tried.changes)
      and against.is_reference(@plan.plain_chunk)
      and Judge.reference_outcome(_, against) returned :matched
  }

  // Nothing but its own reference, or an unrepeatable preset, keeps a trial from being judged.
  claim before Judge.reference_outcome(_, needed) { identical(needed.changes, setup.changes) }
  claim if succeeds {
    any Judge.render_trial(_, tried, _) returned outcome {
      identical(tried, setup) and identical(result, outcome)
    }
      or (result is :skipped and Judge.reference_outcome(_, _) returned :skipped)
      or (result is :canceled
        and (any Judge.reference_outcome(_, _) returned outcome {
          outcome is not :matched | :skipped
        } or Known.disagreement returned some(_)))
  }

  reference = setup.reference(@plan.plain_chunk)
  match @reference_outcome(reference) {
    :matched => in_slot(() => @render_trial(setup, reference))
    :skipped => :skipped
    :failed(_) | :intermittent(_) | :disagreed(_) | :canceled => :canceled
  }
}

fn in_slot<E>(work: fn() -> Outcome fails E) -> Outcome {
  semaphore.with_permit(Slots, () => if Known.disagreement() is none { work() } else { :canceled })
}

fn Judge.render_reference(self, setup: Setup) -> Outcome {
  claim before Renderer.render(job) { identical(job, Job(@preset, setup)) }

  // No setup is held to blame on the strength of one render.
  claim if succeeds and result is :failed(_) { Renderer.render.calls.size == 2 }

  // It's rendered twice, unless it's declined at once. It's only accepted, or found unrepeatable,
  // on two whole renders that were compared to the end of the tail. Otherwise it has failed as its
  // first bad render did, or is skipped if it had none.
  claim if succeeds {
    (Renderer.render.calls is [only] and only.result is some(:declined) and result is :skipped)
      or (Renderer.render.calls is [one, two]
        and one.result is some(earlier)
        and earlier is not :declined
        and two.result is some(later)
        and match (flaw(earlier, @plan.standard), flaw(later, @plan.standard)) {
          (some(problem), again) => is_verdict_on(result, problem, again)
          (none, some(problem)) => is_verdict_on(result, problem, none)
          (none, none) if later is :declined => earlier is :rendered(_) and result is :skipped
          (none, none) => earlier is :rendered(first)
            and later is :rendered(second)
            and match compare.first_mismatch(first, second, @plan.standard) {
              some(mismatch) => identical(result, :disagreed(mismatch))
              none => result is :matched
            }
        })
  }

  first = (@render_in_full(setup) catch Problem(problem) {
    _ = @render_in_full(setup) catch Problem(again) { return failure(problem, again) }
    return :intermittent(problem)
  }) else return :skipped

  second = (@render_in_full(setup) catch Problem(problem) { return :intermittent(problem) })
    else return :skipped
  if compare.first_mismatch(first, second, @plan.standard) is some(mismatch) {
    return :disagreed(mismatch)
  }

  @shelve(setup, first)
  :matched
}

// Renders an accepted reference once more. Its outcome changes, so nothing may be judged after
// this.
pub fn Judge.recheck(self, reference: Setup) -> Outcome {
  outcome = in_slot(() => @render_again(reference))
  Known.record(reference, outcome)
  outcome
}

fn Judge.render_again(self, reference: Setup) -> Outcome {
  claim before Renderer.render(job) { identical(job, Job(@preset, reference)) }
  claim before Judge.load(_, loaded, _) { identical(loaded, reference) }

  // It's rendered once, and only still matches if that's whole, finite and like the earlier sound.
  claim if succeeds {
    Renderer.render.calls is [call]
      and call.result is some(answer)
      and match flaw(answer, @plan.standard) {
        some(problem) => identical(result, :intermittent(problem))
        none if answer is :declined => result is :skipped
        none => answer is :rendered(later)
          and any Judge.load(_, _, _) returned shelved {
            match compare.first_mismatch(shelved, later, @plan.standard) {
              some(mismatch) => identical(result, :disagreed(mismatch))
              none => result is :matched
            }
          }
      }
  }

  again = (@render_in_full(reference) catch Problem(problem) { return :intermittent(problem) })
    else return :skipped
  earlier = @load(reference, again.audio.channels)
  mismatch = compare.first_mismatch(earlier, again, @plan.standard) else return :matched
  :disagreed(mismatch)
}

fn Judge.render_trial(self, setup: Setup, against: Setup) -> Outcome {
  claim never uses Renderer except [Judge.find_problem]
  claim before Judge.find_problem(_, tried, used) {
    identical(tried, setup) and identical(used, against)
  }

  // No setup is held to blame on the strength of one render.
  claim if succeeds and result is :failed(_) { Renderer.render.calls.size == 2 }

  // One that matches or is declined is rendered once. One that fails is rendered again, and is
  // never matched or skipped.
  claim if succeeds {
    match Judge.find_problem.calls {
      [one] => (one.result is some(:matched) and result is :matched)
        or (one.result is some(:declined) and result is :skipped)
      [one, two] => one.result is some(:failed(problem)) and match two.result {
        some(:failed(again)) => is_verdict_on(result, problem, again)
        some(:matched | :declined) => is_verdict_on(result, problem, none)
        none => false
      }
      else => false
    }
  }

  // Pinpointing compares the sound of a setup's reloads with that of its cuts.
  keeps_sound = @pinpoints and not (setup.reloads.is_empty() and setup.cuts.is_empty())
  match @find_problem(setup, against, keeps_sound) {
    :matched => :matched
    :declined => :skipped
    :failed(problem) => {
      :failed(again) = @find_problem(setup, against) else return :intermittent(problem)
      failure(problem, again)
    }
  }
}

// The outcome of a setup whose two renders both failed.
fn failure(first: Problem, second: Problem) -> Outcome {
  if first.symptom == second.symptom { :failed(first) } else { :intermittent(first) }
}

// What came of one render of a trial.
type Attempt = matched | failed(Problem) | declined

// Renders a trial once, and says what's wrong with it. With `keeps_sound`, one that differs from
// its reference is shelved.
fn Judge.find_problem(self, setup: Setup, against: Setup, keeps_sound: Bool = false) -> Attempt {
  claim before Renderer.render(job) { identical(job, Job(@preset, setup)) }
  claim before Judge.load(_, loaded, _) { identical(loaded, against) }

  // A trial matches exactly when it's within the plan's own tolerance, to the end of the tail.
  claim if succeeds {
    Renderer.render.calls is [call] and match call.result {
      some(:rendered(trial)) => any Judge.load(_, _, _) returned reference {
        match compare.first_mismatch(reference, trial, @plan.standard) {
          some(mismatch) => result is :failed(problem) and identical(problem.mismatch, mismatch)
          none => result is :matched
        }
      }
      some(:failed(problem)) => identical(result, :failed(problem))
      some(:declined) => result is :declined
      else => false
    }
  }

  standard = @plan.standard
  trial = (@render(setup) catch Problem(problem) { return :failed(problem) }) else return :declined
  reference = @load(against, trial.audio.channels)
  diagnosis = cores.compute(() => symptoms.diagnose(reference, trial, standard))
    else fail NoAnswer {}
  prove identical(diagnosis, symptoms.diagnose(reference, trial, standard))
  problem = diagnosis else return :matched
  if keeps_sound { @shelve(setup, trial) }
  :failed(problem)
}

// Whether two trials whose sound was kept agree within the tolerance. Many failures narrow to one
// setup, so the answer is remembered.
pub fn Judge.sound_alike(self, one: Setup, other: Setup) -> Bool {
  pair = (one.key(), other.key())
  semaphore.with_permit(Slots, () => {
    if Known.likeness(pair) is some(is_alike) { return is_alike }
    first = @load(one)
    second = @load(other, first.audio.channels)
    is_alike = compare.first_mismatch(first, second, @plan.standard) is none
    Known.note_likeness(pair, is_alike)
    is_alike
  })
}

fn Judge.shelve(self, setup: Setup, render: Render) {
  io.save(@shelved(setup), bytes.encode(render), durable: false)
}

// `channels` are those of the render that it's to be compared with.
fn Judge.load(self, setup: Setup, channels: Channels? = none) -> Render {
  if bytes.try_decode<Render>(io.read(@shelved(setup))) is some(render)
      and (channels is none or channels == render.audio.channels) {
    return render
  }

  kind = if setup.is_reference(@plan.plain_chunk) { "reference" } else { "trial" }
  fail CannotRun { message: "a {kind}'s temporary file was damaged" }
}

fn Judge.render_in_full(self, setup: Setup) -> Render? {
  render = try @render(setup)
  if symptoms.unfit_as_reference(render, @plan.standard) is some(problem) { fail problem }
  render
}

// Returns none if the renderer declines the job.
fn Judge.render(self, setup: Setup) -> Render? {
  match take Renderer.render(Job(@preset, setup)) {
    :rendered(render) => {
      Known.note_length(render.audio.frames())
      render
    }
    :failed(problem) => fail problem
    :declined => none
    :cannot_run(message) => fail CannotRun { message }
    :timed_out | :canceled | :malformed => fail NoAnswer {}
  }
}

fn Judge.shelved(self, setup: Setup) -> Path { "{@shelf}/{codec.hex(sha256.sha256(setup.key()))}" }

// What keeps the renderer's answer from being used as a reference.
spec fn flaw(answer: Renderer.render, standard: Standard) -> Problem? {
  match answer {
    :rendered(render) => symptoms.unfit_as_reference(render, standard)
    :failed(problem) => problem
    else => none
  }
}

// `problem` is that of the first render that failed, and `other` is the other render's.
spec fn is_verdict_on(outcome: Outcome, problem: Problem, other: Problem?) -> Bool {
  match outcome {
    :failed(given) => identical(given, problem) and other?.symptom == problem.symptom
    :intermittent(given) => identical(given, problem) and other?.symptom != problem.symptom
    else => false
  }
}

pub spec fn was_judged(setup: Setup, outcome: Outcome) -> Bool {
  any Judge.outcome(_, asked) returned answer {
    identical(asked, setup) and identical(answer, outcome)
  }
}
