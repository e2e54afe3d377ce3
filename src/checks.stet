// Judges one setup, and narrows it if it fails steadily.
import ./failures { Failure, Steady }
import ./judge { Judge, was_judged }
import ./ledger { Known }
import ./narrow { Finding }
import ./setups { Setup }

pub type Checked = matched | skipped | canceled(Setup) | failed(Failure)

pub fn check_setup(referee: Judge, setup: Setup) -> Checked {
  // A setup that fails is never counted as anything else.
  claim if succeeds and result is not :failed(_) {
    every Judge.outcome(_, _) returned answer { answer is not :failed(_) | :intermittent(_) }
  }

  claim if succeeds and result is :matched { was_judged(setup, :matched) }
  claim if succeeds and result is :skipped { was_judged(setup, :skipped) }

  // A failure's setups were really judged, and had just the problems that it gives.
  claim if succeeds and result is :failed(:steady(failure)) {
    identical(failure.found.setup, setup)
      and was_judged(setup, :failed(failure.found.problem))
      and was_judged(failure.simplest.setup, :failed(failure.simplest.problem))
  }

  claim if succeeds and result is :failed(:intermittent(found)) {
    identical(found.setup, setup) and was_judged(setup, :intermittent(found.problem))
  }

  match referee.outcome(setup) {
    :matched => :matched
    :skipped => :skipped
    :canceled | :disagreed(_) => :canceled(setup)
    :failed(problem) => :failed(:steady(isolate(referee, Finding { setup, problem })))
    :intermittent(problem) => :failed(:intermittent(Finding { setup, problem }))
  }
}

fn isolate(referee: Judge, found: Finding) -> Steady {
  narrowed = narrow.search(found, referee.plan.plain_chunk, setup => {
    if referee.outcome(setup) is :failed(problem) { problem } else { none }
  })

  Known.note_followed(narrowed.path)
  Steady { found, simplest: narrowed.simplest, stopped_early: narrowed.stopped_early }
}
