// Searches for the simplest setup that still shows a symptom.
import ./setups { ChunkSize, Setup }
import ./symptoms { Problem }

// A setup, and what was wrong when it was rendered.
pub data Finding { setup: Setup, problem: Problem }

// Leaves out more and more of a setup, until no omission keeps its symptom. `attempt` renders a
// setup, and returns what's steadily wrong with it.
pub fn simplest<E>(
  found: Finding,
  plain_chunk: ChunkSize,
  attempt: fn(Setup) -> Problem? fails E,
) -> Finding {
  claim if succeeds { result.problem.symptom == found.problem.symptom }
  claim if succeeds {
    result.setup.complexity(plain_chunk) <= found.setup.complexity(plain_chunk)
  }

  var best = found
  while simpler(best, plain_chunk, attempt) is some(next) {
    decreases best.setup.complexity(plain_chunk)

    best = next
  }

  best
}

fn simpler<E>(
  found: Finding,
  plain_chunk: ChunkSize,
  attempt: fn(Setup) -> Problem? fails E,
) -> Finding? {
  claim if succeeds and result is some(next) {
    next.problem.symptom == found.problem.symptom
      and next.setup.complexity(plain_chunk) < found.setup.complexity(plain_chunk)
  }

  for omission in found.setup.omissions(plain_chunk) {
    setup = found.setup.without(omission, plain_chunk)
    if attempt(setup) is some(problem) and problem.symptom == found.problem.symptom {
      return Finding { setup, problem }
    }
  }

  none
}
