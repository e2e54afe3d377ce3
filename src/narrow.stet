// Searches for the simplest setup that still shows a symptom.
import ./setups { ChunkSize, Setup }
import ./symptoms { Problem }

// A setup, and what was wrong when it was rendered.
pub data Finding { setup: Setup, problem: Problem }

// Where a search ended, and the setups that it went through. It stopped early if it ran out of
// tries before it had tried every omission from `simplest`.
pub data Narrowed { simplest: Finding, path: List<Setup>, stopped_early: Bool }

// Each try counts, even if its setup was judged before. Otherwise a search would get further for
// having started later.
const max_tries = 200

// Leaves out more and more of a setup, until no omission keeps its symptom. `attempt` renders a
// setup, and returns what's steadily wrong with it.
pub fn search<E>(
  found: Finding,
  plain_chunk: ChunkSize,
  attempt: fn(Setup) -> Problem? fails E,
) -> Narrowed {
  claim if succeeds { result.simplest.problem.symptom == found.problem.symptom }
  claim if succeeds {
    result.simplest.setup.complexity(plain_chunk) <= found.setup.complexity(plain_chunk)
  }

  var best = found, path = List<Setup>(), tries = 0
  loop {
    decreases best.setup.complexity(plain_chunk)

    path.push(best.setup)
    match take step(best, plain_chunk, edit tries, attempt) {
      :simpler(next) => best = next
      :ended(stopped_early) => return Narrowed { simplest: best, path, stopped_early }
    }
  }
}

type Step = simpler(Finding) | ended(stopped_early: Bool)

fn step<E>(
  found: Finding,
  plain_chunk: ChunkSize,
  edit tries: Int,
  attempt: fn(Setup) -> Problem? fails E,
) -> Step {
  claim if succeeds and result is :simpler(next) {
    next.problem.symptom == found.problem.symptom
      and next.setup.complexity(plain_chunk) < found.setup.complexity(plain_chunk)
  }

  var stopped_early = false
  for omission in found.setup.omissions(plain_chunk) {
    // Whole conditions are still tried, so that no needless cause is named.
    if tries >= max_tries and not found.setup.loses_condition_by(omission, plain_chunk) {
      stopped_early = true
      continue
    }

    tries += 1
    setup = found.setup.without(omission, plain_chunk)
    if attempt(setup) is some(problem) and problem.symptom == found.problem.symptom {
      return :simpler(Finding { setup, problem })
    }
  }

  :ended(stopped_early)
}
