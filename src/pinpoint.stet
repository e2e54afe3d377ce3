// The experiments that `--pinpoint` makes on a failure, once it has been narrowed.
import ./judge { Judge }
import ./narrow { Finding }
import ./session { Failure }
import ./setups { Condition, Setup }
import ./symptoms { Symptom }

// `end` is the length of a render, with its latency.
pub fn refine(referee: Judge, failure: Failure, end: Size) -> Failure {
  if failure.is_intermittent { return failure }
  simplest = as_cuts(referee, failure.simplest, end) else failure.simplest
  Failure { ..failure, simplest, same_start: same_start(referee, simplest) }
}

// Returns the same failure with cuts for reloads, if the reloads only mattered by ending a chunk.
fn as_cuts(referee: Judge, narrowed: Finding, end: Size) -> Finding? {
  if narrowed.setup.reloads.is_empty() { return none }
  setup = narrowed.setup.with_reloads_as_cuts(end)
  :failed(problem) = referee.outcome(setup) else return none
  if problem.symptom != narrowed.problem.symptom { return none }
  if has_sound_to_compare(problem.symptom) and not referee.sound_alike(narrowed.setup, setup) {
    return none
  }

  Finding { setup, problem }
}

table has_sound_to_compare(symptom: Symptom) -> Bool {
  :crash or :hang or :bad_output or :invalid_samples => false
  else => true
}

// Leaves out each condition that only changes the symptom, and not where the failure starts.
// Returns none if there's no such condition.
fn same_start(referee: Judge, found: Finding) -> Setup? {
  start = try found.problem.mismatch
  var left: Setup? = none
  for condition in [Condition.changes, Condition.reloads, Condition.chunks] {
    rest = (left else found.setup).without_any(condition, referee.plan.plain_chunk) else continue
    if referee.outcome(rest) is :failed(problem)
        and problem.mismatch is some(first)
        and (first.frame, first.channel) == (start.frame, start.channel) {
      left = rest
    }
  }

  left
}
