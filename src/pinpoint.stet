// The four steps that `--pinpoint` takes for steady failures, once they've been narrowed:
//   1. `as_cuts` asks whether a reload is to blame, or just the chunk that it cuts short.
//   2. `same_start` clears the conditions that only change the symptom.
//   3. `find_edge` looks for the chunk size at which each bug stops.
//   4. `recheck_references` renders the bugs' references once more.
import tasks
import ./backlog
import ./failures { Failure, Steady }
import ./groups { Group }
import ./judge { Judge, was_judged }
import ./ledger { Known, Outcome }
import ./narrow { Finding }
import ./setups { ChunkSize, Condition, Setup }
import ./symptoms { Symptom }
import ./tallies { Edge, Tally, keeps_failures }

// Takes the first three steps, and adds the failures that they meet on the way.
pub fn find_causes(referee: Judge, edit tally: Tally) {
  claim if succeeds { keeps_failures(old tally, tally) }

  // It's read once, while nothing is rendering, so that no job depends on which finished first.
  end = Known.longest_render()
  tally.failures = tasks.map(tally.failures, failure => match failure {
    :steady(steady) => Failure.steady(refine(referee, steady, end))
    :intermittent(_) => failure
  })

  // The search for an edge may meet a new bug, which has an edge of its own.
  loop {
    invariant keeps_failures(old tally, tally)

    backlog.follow_up(referee, edit tally, failure => refine(referee, failure, end))
    bugs = bugs_needing_edges(tally, referee.plan.plain_chunk)
    if bugs.is_empty() { return }
    edges = tasks.map(bugs, bug => find_edge(referee, bug))
    for index, bug in bugs { tally.edges[bug.setup.key()] = edges[index] }
  }
}

// Takes the first two steps for one failure. `end` is the length of a render, with its latency.
fn refine(referee: Judge, failure: Steady, end: Size) -> Steady {
  claim if succeeds { identical(result.found, failure.found) }

  // The simplest setup only changes to one without reloads, that steadily had the problem given.
  claim if succeeds and not identical(result.simplest, failure.simplest) {
    result.simplest.setup.reloads.is_empty()
      and was_judged(result.simplest.setup, :failed(result.simplest.problem))
  }

  // What's left after clearing a condition failed steadily too, from the same sample and channel.
  claim if succeeds and result.same_start is some(left) {
    failed_from_start_of(left, result.simplest)
  }

  simplest = as_cuts(referee, failure.simplest, end) else failure.simplest
  Steady { ..failure, simplest, same_start: same_start(referee, simplest) }
}

// Step 1. Returns the same failure with cuts for reloads, if the reloads only mattered by ending a
// chunk.
fn as_cuts(referee: Judge, narrowed: Finding, end: Size) -> Finding? {
  // The two renders agreed, unless the symptom leaves no sound to compare.
  claim if succeeds and result is some(cut) {
    cut.problem.symptom is :crash | :hang | :bad_output | :invalid_samples
      or any Judge.sound_alike(_, one, other) returned true {
        identical(one, narrowed.setup) and identical(other, cut.setup)
      }
  }

  if narrowed.setup.reloads.is_empty() { return none }
  setup = narrowed.setup.with_reloads_as_cuts(end)
  :failed(problem) = referee.outcome(setup) else return none
  if problem.symptom != narrowed.problem.symptom { return none }
  if has_sound_to_compare(problem.symptom) and not referee.sound_alike(narrowed.setup, setup) {
    return none
  }

  Finding { setup, problem }
}

table has_sound_to_compare(symptom: Symptom) -> Bool {
  :crash or :hang or :bad_output or :invalid_samples => false
  else => true
}

// Step 2. Leaves out each condition that only changes the symptom, and not where the failure
// starts. Returns none if there's no such condition.
fn same_start(referee: Judge, found: Finding) -> Setup? {
  claim if succeeds and result is some(left) { failed_from_start_of(left, found) }

  start = try found.problem.mismatch
  var left: Setup? = none
  for condition in [Condition.changes, Condition.reloads, Condition.chunks] {
    rest = (left else found.setup).without_any(condition, referee.plan.plain_chunk) else continue
    if referee.outcome(rest) is :failed(problem)
        and problem.mismatch is some(first)
        and (first.frame, first.channel) == (start.frame, start.channel) {
      left = rest
    }
  }

  left
}

// Returns the simplest setup of each bug that's due an edge, and has none yet.
fn bugs_needing_edges(tally: Tally, plain_chunk: ChunkSize) -> List<Finding> {
  groups.gather(tally.failures, plain_chunk).filter_map(bug => {
    :steady(leader) = bug.leader else return none
    if tally.edges.has(leader.simplest.setup.key()) { return none }
    if is_due_edge(leader, plain_chunk) { leader.simplest } else { none }
  })
}

fn is_due_edge(failure: Steady, plain_chunk: ChunkSize) -> Bool {
  setup = failure.simplest.setup
  failure.causes(plain_chunk).has(:chunks) and setup.chunks.size == 1 and setup.cuts.is_empty()
}

// Step 3. Searches between a bug's one chunk size and the reference's.
fn find_edge(referee: Judge, bug: Finding) -> Edge {
  require bug.setup.chunks.size == 1 and bug.setup.chunks[0] != referee.plan.plain_chunk

  // The sizes are neighbors. With the rest of the bug's setup, the first is the bug's own or
  // steadily had its symptom, and the second matched or steadily had another.
  claim if succeeds and result is :between(first, second) {
    (first == second + 1 or second == first + 1)
      and (first == bug.setup.chunks[0] or was_tried(bug, first, true))
      and was_tried(bug, second, false)
  }

  var showing = bug.setup.chunks[0], other = referee.plan.plain_chunk
  if shows_symptom(referee, bug, other) != false { return :not_found }
  while (showing - other).abs() > 1 {
    halfway = (showing + other) / 2
    is_shown = shows_symptom(referee, bug, halfway) else return :not_found
    if is_shown { showing = halfway } else { other = halfway }
  }

  :between(showing, other)
}

// Whether a bug's setup keeps its symptom with another chunk size. Returns none if that can't be
// told.
fn shows_symptom(referee: Judge, bug: Finding, size: ChunkSize) -> Bool? {
  match referee.outcome(Setup { ..bug.setup, chunks: [size] }) {
    :matched => false
    :failed(problem) => problem.symptom == bug.problem.symptom
    :intermittent(_) | :disagreed(_) | :canceled | :skipped => none
  }
}

// Step 4. A reference that fails this late is intermittent, and one that's declined is skipped, but
// what was judged against it stands. `planned` has the keys of the plan's setups.
pub fn recheck_references(referee: Judge, edit tally: Tally, planned: Set<Text>) {
  claim keeps_failures(old tally, tally)

  bugs = groups.gather(tally.failures, referee.plan.plain_chunk)
  for (setup, outcome) in render_references_again(referee, bugs) {
    if planned.has(setup.key()) { tally.recount_matched(outcome) }
    :intermittent(problem) = outcome else continue
    lapse = Finding { setup, problem }
    tally.failures.push(:intermittent(lapse))
    withdraw_edges(edit tally.edges, bugs, lapse)
  }
}

// Renders once more each accepted reference that a steady bug was judged against, and returns each
// with its new outcome. One that sounds different is recorded as a disagreement.
fn render_references_again(referee: Judge, bugs: [Group]) -> List<(Setup, Outcome)> {
  claim if every bug in bugs { bug.leader is :intermittent(_) } {
    Judge.outcome never called and Judge.recheck never called
  }

  var accepted = Map<Text, Setup>()
  for bug in bugs {
    :steady(leader) = bug.leader else continue
    reference = leader.simplest.setup.reference(referee.plan.plain_chunk)
    if referee.outcome(reference) is :matched { accepted[reference.key()] = reference }
  }

  tasks.map(accepted.values(), setup => (setup, referee.recheck(setup)))
}

// Withdraws each edge whose second size was said not to show its bug's symptom, if `lapse` has now
// shown it with that size.
fn withdraw_edges(edit edges: Map<Text, Edge>, bugs: [Group], lapse: Finding) {
  for bug in bugs {
    Finding { setup, problem } = bug.leader.simplest()
    edit edge = edges.get(setup.key()) else continue
    if edge is :between(_, other)
        and Setup { ..setup, chunks: [other] } == lapse.setup
        and problem.symptom == lapse.problem.symptom {
      edge = :not_found
    }
  }
}

spec fn failed_from_start_of(setup: Setup, finding: Finding) -> Bool {
  any Judge.outcome(_, asked) returned answer {
    identical(asked, setup)
      and answer is :failed(problem)
      and problem.mismatch is some(ours)
      and finding.problem.mismatch is some(theirs)
      and ours.frame == theirs.frame
      and ours.channel == theirs.channel
  }
}

spec fn was_tried(bug: Finding, size: Int, had_symptom: Bool) -> Bool {
  any Judge.outcome(_, asked) returned answer {
    asked.chunks.size == 1
      and asked.chunks[0] == size
      and identical(asked.changes, bug.setup.changes)
      and identical(asked.reloads, bug.setup.reloads)
      and match answer {
        :matched => not had_symptom
        :failed(problem) => had_symptom == (problem.symptom == bug.problem.symptom)
        else => false
      }
  }
}
