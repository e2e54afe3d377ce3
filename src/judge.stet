// Renders one of a preset's setups, and compares it with its reference. Any number of tasks may ask
// at once.
import bytes
import codec
import cores
import io
import semaphore
import sha256
import ./compare { Render }
import ./ledger { Known, Outcome }
import ./plans { Plan, Preset }
import ./renderer { Job, Renderer }
import ./setups { Setup }
import ./symptoms { Problem }

// A slot is held from the start of a render to the end of its comparison, so the slots limit memory
// as well as processes. A task never waits for a reference while it holds one.
pub shared port Slots = semaphore.Semaphore

pub data CannotRun { message: Text }

pub data Judge {
  plan: read Plan,
  preset: read Preset,
  shelf: Path,  // References are kept on disk, since narrowing may need a great many.
}

pub fn Judge.outcome(self, setup: Setup) -> Outcome {
  // No trial is rendered by a way round `check_trial`.
  claim never uses Renderer except [Judge.render_reference, Judge.check_trial]
  claim before Judge.render_reference(_, rendered) { rendered.is_reference(@plan.plain_chunk) }

  // What's rendered is the setup that was asked about, and that setup's own reference.
  claim before Judge.check_trial(_, tried) { identical(tried, setup) }
  claim before Judge.render_reference(_, rendered) { identical(rendered.changes, setup.changes) }

  if setup.is_reference(@plan.plain_chunk) { return @reference_outcome(setup) }
  ledger.once(setup, () => @check_trial(setup))
}

fn Judge.reference_outcome(self, reference: Setup) -> Outcome {
  ledger.once(reference, () => in_slot(() => @render_reference(reference)))
}

fn Judge.check_trial(self, setup: Setup) -> Outcome {
  // A trial is only rendered once the reference with its own control changes has proved sound.
  claim before Judge.render_trial(_, tried, against) {
    identical(against.changes, tried.changes)
      and against.is_reference(@plan.plain_chunk)
      and Judge.reference_outcome(_, against) returned :matched
  }

  // Nothing but its own reference, or an unrepeatable preset, keeps a trial from being judged.
  claim before Judge.reference_outcome(_, needed) { identical(needed.changes, setup.changes) }
  claim if succeeds {
    any Judge.render_trial(_, tried, _) returned outcome {
      identical(tried, setup) and identical(result, outcome)
    }
      or (result is :canceled
        and (any Judge.reference_outcome(_, _) returned outcome { outcome is not :matched }
          or Known.disagreement returned some(_)))
  }

  reference = setup.reference(@plan.plain_chunk)
  if @reference_outcome(reference) is not :matched { return :canceled }
  in_slot(() => @render_trial(setup, reference))
}

fn in_slot<E>(work: fn() -> Outcome fails E) -> Outcome {
  semaphore.with_permit(Slots, () => if Known.disagreement() is none { work() } else { :canceled })
}

fn Judge.render_reference(self, setup: Setup) -> Outcome {
  claim before Renderer.render(job) { identical(job, Job(@preset, setup)) }

  // No setup is held to blame on the strength of one render.
  claim if succeeds and result is :failed(_) { Renderer.render.calls.size == 2 }

  // If either render crashes or hangs, the reference has failed in that way.
  claim if succeeds {
    every Renderer.render(_) returned answer {
      if answer is :failed(problem) { identical(result, :failed(problem)) }
    }
  }

  // It's only accepted, or found unrepeatable, on two whole renders that were compared to the end
  // of the tail.
  claim if succeeds {
    if Renderer.render.calls is [one, two]
        and one.result is some(:rendered(first))
        and two.result is some(:rendered(second))
        and symptoms.unfit_as_reference(first, @plan.standard) is none
        and symptoms.unfit_as_reference(second, @plan.standard) is none {
      match compare.first_mismatch(first, second, @plan.standard) {
        some(mismatch) => identical(result, :disagreed(mismatch))
        none => result is :matched
      }
    } else {
      result is :failed(problem)
        and any Renderer.render(_) returned answer {
          identical(answer, :failed(problem))
            or (answer is :rendered(render)
              and identical(symptoms.unfit_as_reference(render, @plan.standard), problem))
        }
    }
  }

  standard = @plan.standard
  first = @render_in_full(setup) catch Problem(problem) { return :failed(problem) }
  second = @render_in_full(setup) catch Problem(problem) { return :failed(problem) }
  if compare.first_mismatch(first, second, standard) is some(mismatch) {
    return :disagreed(mismatch)
  }

  io.save(@shelved(setup), bytes.encode(first), durable: false)
  :matched
}

fn Judge.render_trial(self, setup: Setup, against: Setup) -> Outcome {
  claim before Renderer.render(job) { identical(job, Job(@preset, setup)) }
  claim before Judge.load_reference(_, loaded) { identical(loaded, against) }

  // No setup is held to blame on the strength of one render.
  claim if succeeds and result is :failed(_) { Renderer.render.calls.size == 2 }

  // A trial matches exactly when it's within the plan's own tolerance, to the end of the tail.
  claim if succeeds {
    Renderer.render.calls is [call] and match call.result {
      some(:rendered(trial)) => any Judge.load_reference(_, _) returned reference {
        match compare.first_mismatch(reference, trial, @plan.standard) {
          some(mismatch) => result is :failed(problem) and identical(problem.mismatch, mismatch)
          none => result is :matched
        }
      }
      some(:failed(problem)) => identical(result, :failed(problem))
      else => false
    }
  }

  standard = @plan.standard
  trial = @render(setup) catch Problem(problem) { return :failed(problem) }
  reference = @load_reference(against)
  problem = cores.compute(() => symptoms.diagnose(reference, trial, standard)) else fail NoAnswer {}
  if problem is some(found) { :failed(found) } else { :matched }
}

fn Judge.load_reference(self, reference: Setup) -> Render {
  bytes.try_decode<Render>(io.read(@shelved(reference)))
    else fail CannotRun { message: "a reference's temporary file was damaged" }
}

fn Judge.render_in_full(self, setup: Setup) -> Render {
  render = @render(setup)
  if symptoms.unfit_as_reference(render, @plan.standard) is some(problem) { fail problem }
  render
}

fn Judge.render(self, setup: Setup) -> Render {
  match take Renderer.render(Job(@preset, setup)) {
    :rendered(render) => render
    :failed(problem) => fail problem
    :cannot_run(message) => fail CannotRun { message }
    :timed_out | :canceled | :malformed => fail NoAnswer {}
  }
}

fn Judge.shelved(self, reference: Setup) -> Path {
  "{@shelf}/{codec.hex(sha256.sha256(reference.key()))}"
}
