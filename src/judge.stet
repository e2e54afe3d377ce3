// Renders one of a preset's setups, and compares it with its reference. Any number of tasks may ask
// at once.
import bytes
import codec
import cores
import io
import semaphore
import sha256
import ./audio { Channels }
import ./compare { Render, Standard }
import ./ledger { Known, Outcome }
import ./plans { Plan, Preset }
import ./renderer { Attempt, Job, Renderer }
import ./setups { Setup }
import ./symptoms { Problem }

// A slot is held from the start of a setup's first render to its last comparison, so the slots
// limit memory as well as processes. A task never waits for a reference while it holds one.
pub shared port Slots = semaphore.Semaphore

pub data CannotRun { message: Text }

pub data Judge {
  plan: read Plan,
  preset: read Preset,
  // The folder for sound that's compared later: that of each accepted reference, and of the trials
  // that pinpointing may need. It's on disk, since there may be a great many.
  shelf: Path,
  pinpoints: Bool = false,
}

pub fn Judge.outcome(self, setup: Setup) -> Outcome {
  // No trial is rendered by a way round `check_trial`.
  claim never uses Renderer except [Judge.render_reference, Judge.check_trial]
  claim before Judge.render_reference(_, rendered) { rendered.is_reference(@plan.plain_chunk) }

  // What's rendered is the setup that was asked about, and that setup's own reference.
  claim before Judge.check_trial(_, tried) { identical(tried, setup) }
  claim before Judge.render_reference(_, rendered) { identical(rendered.changes, setup.changes) }

  if setup.is_reference(@plan.plain_chunk) { return @reference_outcome(setup) }
  ledger.once(setup, () => @check_trial(setup))
}

fn Judge.reference_outcome(self, reference: Setup) -> Outcome {
  ledger.once(reference, () => in_slot(() => @render_reference(reference)))
}

fn Judge.check_trial(self, setup: Setup) -> Outcome {
  // A trial is only rendered once the reference with its own control changes has proved sound.
  claim before Judge.render_trial(_, tried, against) {
    identical(against.changes, tried.changes)
      and against.is_reference(@plan.plain_chunk)
      and Judge.reference_outcome(_, against) returned :matched
  }

  // Nothing but its own reference, or an unrepeatable preset, keeps a trial from being judged.
  claim before Judge.reference_outcome(_, needed) { identical(needed.changes, setup.changes) }
  claim if succeeds {
    any Judge.render_trial(_, tried, _) returned outcome {
      identical(tried, setup) and identical(result, outcome)
    }
      or (result is :skipped and Judge.reference_outcome(_, _) returned :skipped)
      or (result is :canceled
        and (any Judge.reference_outcome(_, _) returned outcome {
          outcome is not :matched | :skipped
        } or Known.disagreement returned some(_)))
  }

  reference = setup.reference(@plan.plain_chunk)
  match @reference_outcome(reference) {
    :matched => in_slot(() => @render_trial(setup, reference))
    :skipped => :skipped
    :failed(_) | :intermittent(_) | :disagreed(_) | :canceled => :canceled
  }
}

fn in_slot<E>(work: fn() -> Outcome fails E) -> Outcome {
  semaphore.with_permit(Slots, () => if Known.disagreement() is none { work() } else { :canceled })
}

fn Judge.render_reference(self, setup: Setup) -> Outcome {
  claim before Renderer.render(job) { identical(job, Job(@preset, setup)) }

  // No setup is held to blame on the strength of one render.
  claim if succeeds and result is :failed(_) { Renderer.render.calls.size == 2 }

  // It's rendered twice, unless it's declined at once. It's only accepted, or found unrepeatable,
  // on two whole renders that were compared to the end of the tail. Otherwise it has failed as its
  // first bad render did, or is skipped if it had none.
  claim if succeeds {
    (Renderer.render.calls is [only]
        and only.result is some(:ended(:declined))
        and result is :skipped)
      or (Renderer.render.calls is [one, two]
        and one.result is some(:ended(earlier))
        and earlier is not :declined
        and two.result is some(:ended(later))
        and match (flaw(earlier, @plan.standard), flaw(later, @plan.standard)) {
          (some(problem), again) => is_verdict_on(result, problem, again)
          (none, some(problem)) => is_verdict_on(result, problem, none)
          (none, none) if later is :declined => earlier is :rendered(_) and result is :skipped
          (none, none) => earlier is :rendered(first)
            and later is :rendered(second)
            and match compare.first_mismatch(first, second, @plan.standard) {
              some(mismatch) => identical(result, :disagreed(mismatch))
              none => result is :matched
            }
        })
  }

  first = @render_in_full(setup)
  if first is :declined { return :skipped }
  second = @render_in_full(setup)
  match (first, second) {
    (:rendered(one), :rendered(other)) => {
      outcome = @agreement(one, other)
      if outcome is :matched { @shelve(setup, one) }
      outcome
    }
    (:failed(problem), :failed(again)) => steady_or_intermittent(problem, again)
    (:failed(problem), _) | (_, :failed(problem)) => :intermittent(problem)
    (:declined, _) | (_, :declined) => :skipped
  }
}

// Renders an accepted reference once more. Its outcome changes, so nothing may be judged after
// this.
pub fn Judge.recheck(self, reference: Setup) -> Outcome {
  outcome = in_slot(() => @render_again(reference))
  Known.record(reference, outcome)
  outcome
}

fn Judge.render_again(self, reference: Setup) -> Outcome {
  claim before Renderer.render(job) { identical(job, Job(@preset, reference)) }
  claim before Judge.load(_, loaded, _) { identical(loaded, reference) }

  // It's rendered once, and only still matches if that's whole, finite and like the earlier sound.
  claim if succeeds {
    Renderer.render.calls is [call]
      and call.result is some(:ended(attempt))
      and match flaw(attempt, @plan.standard) {
        some(problem) => identical(result, :intermittent(problem))
        none if attempt is :declined => result is :skipped
        none => attempt is :rendered(later)
          and any Judge.load(_, _, _) returned shelved {
            match compare.first_mismatch(shelved, later, @plan.standard) {
              some(mismatch) => identical(result, :disagreed(mismatch))
              none => result is :matched
            }
          }
      }
  }

  match @render_in_full(reference) {
    :rendered(again) => @agreement(@load(reference, again.audio.channels), again)
    :failed(problem) => :intermittent(problem)
    :declined => :skipped
  }
}

// The outcome of a reference, going by two of its renders.
fn Judge.agreement(self, earlier: Render, later: Render) -> Outcome {
  mismatch = compare.first_mismatch(earlier, later, @plan.standard) else return :matched
  :disagreed(mismatch)
}

fn Judge.render_trial(self, setup: Setup, against: Setup) -> Outcome {
  claim before Renderer.render(job) { identical(job, Job(@preset, setup)) }
  claim before Judge.find_problem(_, _, used) { identical(used, against) }

  // No setup is held to blame on the strength of one render.
  claim if succeeds and result is :failed(_) { Renderer.render.calls.size == 2 }

  // One that matches or is declined is rendered once. One that fails is rendered again, and is
  // never matched or skipped.
  claim if succeeds {
    match Renderer.render.calls {
      [only] => only.result is some(:ended(attempt))
        and had_problem(attempt, none)
        and if attempt is :declined { result is :skipped } else { result is :matched }
      [one, two] => one.result is some(:ended(first))
        and two.result is some(:ended(second))
        and result is :failed(problem) | :intermittent(problem)
        and had_problem(first, problem)
        and any again: Problem? {
          had_problem(second, again) and is_verdict_on(result, problem, again)
        }
      else => false
    }
  }

  problem = match @render(setup) {
    :rendered(sound) => {
      found = @find_problem(sound, against) else return :matched
      if @keeps_sound_of(setup) { @shelve(setup, sound) }
      found
    }
    :failed(found) => found
    :declined => return :skipped
  }

  again: Problem? = match @render(setup) {
    :rendered(sound) => @find_problem(sound, against)
    :failed(found) => found
    :declined => none
  }

  steady_or_intermittent(problem, again)
}

// Pinpointing compares the sound of a failing setup's reloads with that of its cuts.
fn Judge.keeps_sound_of(self, setup: Setup) -> Bool {
  @pinpoints and not (setup.reloads.is_empty() and setup.cuts.is_empty())
}

// The outcome of a setup whose first render had a problem, going by what its second had.
fn steady_or_intermittent(first: Problem, second: Problem?) -> Outcome {
  if first.symptom == second?.symptom { :failed(first) } else { :intermittent(first) }
}

// Says how a trial's sound differs from that of the reference `against`, if it does.
fn Judge.find_problem(self, trial: Render, against: Setup) -> Problem? {
  claim before Judge.load(_, loaded, _) { identical(loaded, against) }

  // A trial matches exactly when it's within the plan's own tolerance, to the end of the tail.
  claim if succeeds {
    any Judge.load(_, _, _) returned reference {
      match compare.first_mismatch(reference, trial, @plan.standard) {
        some(mismatch) => result is some(problem) and identical(problem.mismatch, mismatch)
        none => result is none
      }
    }
  }

  standard = @plan.standard
  reference = @load(against, trial.audio.channels)
  diagnosis = cores.compute(() => symptoms.diagnose(reference, trial, standard))
    else fail NoAnswer {}
  diagnosis
}

// Whether two trials whose sound was kept agree within the tolerance. Many failures narrow to one
// setup, so the answer is remembered.
pub fn Judge.sound_alike(self, one: Setup, other: Setup) -> Bool {
  pair = (one.key(), other.key())
  semaphore.with_permit(Slots, () => {
    if Known.likeness(pair) is some(is_alike) { return is_alike }
    first = @load(one)
    second = @load(other, first.audio.channels)
    is_alike = compare.first_mismatch(first, second, @plan.standard) is none
    Known.note_likeness(pair, is_alike)
    is_alike
  })
}

fn Judge.shelve(self, setup: Setup, render: Render) {
  io.save(@shelved(setup), bytes.encode(render), durable: false)
}

// `channels` are those of the render that it's to be compared with.
fn Judge.load(self, setup: Setup, channels: Channels? = none) -> Render {
  if bytes.try_decode<Render>(io.read(@shelved(setup))) is some(render)
      and (channels is none or channels == render.audio.channels) {
    return render
  }

  kind = if setup.is_reference(@plan.plain_chunk) { "reference" } else { "trial" }
  fail CannotRun { message: "a {kind}'s temporary file was damaged" }
}

// Renders a reference once. A sound that nothing could be judged against counts as a failure.
fn Judge.render_in_full(self, setup: Setup) -> Attempt {
  attempt = @render(setup)
  if attempt is :rendered(sound)
      and symptoms.unfit_as_reference(sound, @plan.standard) is some(problem) {
    return :failed(problem)
  }

  attempt
}

// Fails only if the whole run has to stop.
fn Judge.render(self, setup: Setup) -> Attempt {
  match take Renderer.render(Job(@preset, setup)) {
    :ended(attempt) => {
      if attempt is :rendered(sound) { Known.note_length(sound.audio.frames()) }
      attempt
    }
    :cannot_run(message) => fail CannotRun { message }
    :timed_out | :canceled | :malformed => fail NoAnswer {}
  }
}

fn Judge.shelved(self, setup: Setup) -> Path { "{@shelf}/{codec.hex(sha256.sha256(setup.key()))}" }

// What keeps a render from being used as a reference.
spec fn flaw(attempt: Attempt, standard: Standard) -> Problem? {
  match attempt {
    :rendered(render) => symptoms.unfit_as_reference(render, standard)
    :failed(problem) => problem
    :declined => none
  }
}

// Whether `problem` is what was wrong with a trial's render. Nothing is, if it was declined.
spec fn had_problem(attempt: Attempt, problem: Problem?) -> Bool {
  match attempt {
    :rendered(sound) => any Judge.find_problem(_, examined, _) returned found {
      identical(examined, sound) and identical(found, problem)
    }
    :failed(found) => identical(problem, found)
    :declined => problem is none
  }
}

// `problem` is that of the first render that failed, and `other` is the other render's.
spec fn is_verdict_on(outcome: Outcome, problem: Problem, other: Problem?) -> Bool {
  match outcome {
    :failed(given) => identical(given, problem) and other?.symptom == problem.symptom
    :intermittent(given) => identical(given, problem) and other?.symptom != problem.symptom
    else => false
  }
}

pub spec fn was_judged(setup: Setup, outcome: Outcome) -> Bool {
  any Judge.outcome(_, asked) returned answer {
    identical(asked, setup) and identical(answer, outcome)
  }
}
