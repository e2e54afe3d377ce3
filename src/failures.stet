// A setup that failed, and what has been found out about its cause.
import ./narrow { Finding }
import ./setups { ChunkSize, Condition, Setup }

// An intermittent failure isn't narrowed or given a cause, so there's only what was found.
pub type Failure = steady(Steady) | intermittent(Finding)

// A failure whose two renders had the same symptom.
pub data Steady {
  found: Finding,
  simplest: Finding,
  stopped_early: Bool = false,  // whether narrowing ran out of tries
  same_start: Setup? = none,  // what was left, if pinpointing cleared one of simplest's conditions
} where found.problem.symptom == simplest.problem.symptom

pub fn Steady.causes(self, plain_chunk: ChunkSize) -> List<Condition> {
  (@same_start else @simplest.setup).conditions(plain_chunk)
}

// The claims on grouping are worded with these two, and so rely on theirs.
pub fn Failure.found(self) -> read Finding {
  claim if self is :steady(steady) { identical(result, steady.found) }
  claim if self is :intermittent(found) { identical(result, found) }

  match self {
    :steady(steady) => steady.found
    :intermittent(found) => found
  }
}

pub fn Failure.simplest(self) -> read Finding {
  claim if self is :steady(steady) { identical(result, steady.simplest) }
  claim if self is :intermittent(found) { identical(result, found) }

  match self {
    :steady(steady) => steady.simplest
    :intermittent(found) => found
  }
}
