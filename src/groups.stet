// Gathers the failures that look like one bug.
import ./narrow { Finding }
import ./session { Failure }
import ./setups { ChunkSize, Condition, Setup }

// A preset's failures that have one symptom, and the same causes. Its intermittent ones form
// a group of their own, whose causes are none.
pub data Group {
  causes: List<Condition>?,
  simplest: Finding,
  stopped_early: Bool,  // false if any search finished with the simplest setup
  same_start: Setup?,   // that of the simplest failure
  members: List<Finding>,
}

pub fn gather(failures: [Failure], plain_chunk: ChunkSize) -> List<Group> {
  claim result.sum(group => group.members.size) == failures.size

  // Each failure is in a group with its own symptom and causes, whose setup is at least as simple.
  claim every failure in failures {
    any group in result { stands_for(group, failure, plain_chunk) }
  }

  // No group mixes symptoms, and none makes up its simplest setup.
  claim every group in result {
    every member in group.members { member.problem.symptom == group.simplest.problem.symptom }
      and any failure in failures {
        identical(failure.simplest, group.simplest)
          and identical(failure.same_start, group.same_start)
          and has_causes_of(group, failure, plain_chunk)
      }
  }

  // Causes are only named for steady failures.
  claim every group in result {
    every member in group.members {
      any failure in failures {
        identical(failure.found, member) and failure.is_intermittent == (group.causes is none)
      }
    }
  }

  // One bug isn't split in two.
  claim every i in 0..result.size {
    every j in 0..i {
      result[i].simplest.problem.symptom != result[j].simplest.problem.symptom
        or result[i].causes != result[j].causes
    }
  }

  var groups = List<Group>()
  for failure in failures {
    Failure { found, simplest, stopped_early, same_start, .. } = failure
    causes = failure.causes(plain_chunk)
    symptom = found.problem.symptom
    if groups.find_where(
      group => group.simplest.problem.symptom == symptom and group.causes == causes
    ) is some(at) {
      groups[at].add(failure, plain_chunk)
    } else {
      groups.push(Group { causes, simplest, stopped_early, same_start, members: [found] })
    }
  }

  groups
}

fn Group.add(edit self, failure: Failure, plain_chunk: ChunkSize) {
  @members.push(failure.found)
  if failure.simplest.setup.complexity(plain_chunk) < @simplest.setup.complexity(plain_chunk) {
    @simplest = failure.simplest
    @stopped_early = failure.stopped_early
    @same_start = failure.same_start
  } else if not failure.stopped_early and failure.simplest.setup == @simplest.setup {
    @stopped_early = false
  }
}

pub spec fn stands_for(group: Group, failure: Failure, plain_chunk: ChunkSize) -> Bool {
  any member in group.members { identical(member, failure.found) }
    and group.simplest.problem.symptom == failure.found.problem.symptom
    and has_causes_of(group, failure, plain_chunk)
    and group.simplest.setup.complexity(plain_chunk)
      <= failure.simplest.setup.complexity(plain_chunk)
}

spec fn has_causes_of(group: Group, failure: Failure, plain_chunk: ChunkSize) -> Bool {
  match group.causes {
    some(causes) => not failure.is_intermittent
      and causes == (failure.same_start else failure.simplest.setup).conditions(plain_chunk)
    none => failure.is_intermittent
  }
}
