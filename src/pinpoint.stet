// The experiments that `--pinpoint` makes on a failure, once it has been narrowed.
import tasks
import ./failures { Steady }
import ./groups { Group }
import ./judge { Judge, was_judged }
import ./ledger { Outcome }
import ./narrow { Finding }
import ./setups { ChunkSize, Condition, Setup }
import ./symptoms { Symptom }
import ./tallies { Edge }

// `end` is the length of a render, with its latency.
pub fn refine(referee: Judge, failure: Steady, end: Size) -> Steady {
  claim if succeeds { identical(result.found, failure.found) }

  // The simplest setup only changes to one without reloads, that steadily had the problem given.
  claim if succeeds and not identical(result.simplest, failure.simplest) {
    result.simplest.setup.reloads.is_empty()
      and was_judged(result.simplest.setup, :failed(result.simplest.problem))
  }

  // What's left after clearing a condition failed steadily too, from the same sample and channel.
  claim if succeeds and result.same_start is some(left) {
    failed_from_start_of(left, result.simplest)
  }

  simplest = as_cuts(referee, failure.simplest, end) else failure.simplest
  Steady { ..failure, simplest, same_start: same_start(referee, simplest) }
}

// Returns the same failure with cuts for reloads, if the reloads only mattered by ending a chunk.
fn as_cuts(referee: Judge, narrowed: Finding, end: Size) -> Finding? {
  // The two renders agreed, unless the symptom leaves no sound to compare.
  claim if succeeds and result is some(cut) {
    cut.problem.symptom is :crash | :hang | :bad_output | :invalid_samples
      or any Judge.sound_alike(_, one, other) returned true {
        identical(one, narrowed.setup) and identical(other, cut.setup)
      }
  }

  if narrowed.setup.reloads.is_empty() { return none }
  setup = narrowed.setup.with_reloads_as_cuts(end)
  :failed(problem) = referee.outcome(setup) else return none
  if problem.symptom != narrowed.problem.symptom { return none }
  if has_sound_to_compare(problem.symptom) and not referee.sound_alike(narrowed.setup, setup) {
    return none
  }

  Finding { setup, problem }
}

table has_sound_to_compare(symptom: Symptom) -> Bool {
  :crash or :hang or :bad_output or :invalid_samples => false
  else => true
}

// Leaves out each condition that only changes the symptom, and not where the failure starts.
// Returns none if there's no such condition.
fn same_start(referee: Judge, found: Finding) -> Setup? {
  claim if succeeds and result is some(left) { failed_from_start_of(left, found) }

  start = try found.problem.mismatch
  var left: Setup? = none
  for condition in [Condition.changes, Condition.reloads, Condition.chunks] {
    rest = (left else found.setup).without_any(condition, referee.plan.plain_chunk) else continue
    if referee.outcome(rest) is :failed(problem)
        and problem.mismatch is some(first)
        and (first.frame, first.channel) == (start.frame, start.channel) {
      left = rest
    }
  }

  left
}

pub fn has_edge(failure: Steady, plain_chunk: ChunkSize) -> Bool {
  setup = failure.simplest.setup
  failure.causes(plain_chunk).has(:chunks) and setup.chunks.size == 1 and setup.cuts.is_empty()
}

// Searches between a bug's one chunk size and the reference's.
pub fn find_edge(referee: Judge, bug: Finding) -> Edge {
  require bug.setup.chunks.size == 1 and bug.setup.chunks[0] != referee.plan.plain_chunk

  // The sizes are neighbors. With the rest of the bug's setup, the first is the bug's own or
  // steadily had its symptom, and the second matched or steadily had another.
  claim if succeeds and result is :between(first, second) {
    (first == second + 1 or second == first + 1)
      and (first == bug.setup.chunks[0] or was_tried(bug, first, true))
      and was_tried(bug, second, false)
  }

  var showing = bug.setup.chunks[0], other = referee.plan.plain_chunk
  if shows_symptom(referee, bug, other) != false { return :not_found }
  while (showing - other).abs() > 1 {
    halfway = (showing + other) / 2
    is_shown = shows_symptom(referee, bug, halfway) else return :not_found
    if is_shown { showing = halfway } else { other = halfway }
  }

  :between(showing, other)
}

// Whether a bug's setup keeps its symptom with another chunk size. Returns none if that can't be
// told.
fn shows_symptom(referee: Judge, bug: Finding, size: ChunkSize) -> Bool? {
  match referee.outcome(Setup { ..bug.setup, chunks: [size] }) {
    :matched => false
    :failed(problem) => problem.symptom == bug.problem.symptom
    :intermittent(_) | :disagreed(_) | :canceled | :skipped => none
  }
}

// Renders once more each accepted reference that a steady bug was judged against, and returns each
// with its new outcome. One that sounds different is recorded as a disagreement.
pub fn recheck_references(referee: Judge, bugs: [Group]) -> List<(Setup, Outcome)> {
  claim if every bug in bugs { bug.leader is :intermittent(_) } {
    Judge.outcome never called and Judge.recheck never called
  }

  var accepted = Map<Text, Setup>()
  for bug in bugs {
    :steady(leader) = bug.leader else continue
    reference = leader.simplest.setup.reference(referee.plan.plain_chunk)
    if referee.outcome(reference) is :matched { accepted[reference.key()] = reference }
  }

  tasks.map(accepted.values(), setup => (setup, referee.recheck(setup)))
}

// Whether the size that was said not to show a bug's symptom is that of `lapse`, which has shown
// it.
pub fn is_refuted_by(edge: Edge, lapse: Finding, bug: Finding) -> Bool {
  edge is :between(_, other)
    and Setup { ..bug.setup, chunks: [other] } == lapse.setup
    and lapse.problem.symptom == bug.problem.symptom
}

spec fn failed_from_start_of(setup: Setup, finding: Finding) -> Bool {
  any Judge.outcome(_, asked) returned answer {
    identical(asked, setup)
      and answer is :failed(problem)
      and problem.mismatch is some(ours)
      and finding.problem.mismatch is some(theirs)
      and ours.frame == theirs.frame
      and ours.channel == theirs.channel
  }
}

spec fn was_tried(bug: Finding, size: Int, had_symptom: Bool) -> Bool {
  any Judge.outcome(_, asked) returned answer {
    asked.chunks.size == 1
      and asked.chunks[0] == size
      and identical(asked.changes, bug.setup.changes)
      and identical(asked.reloads, bug.setup.reloads)
      and match answer {
        :matched => not had_symptom
        :failed(problem) => had_symptom == (problem.symptom == bug.problem.symptom)
        else => false
      }
  }
}
