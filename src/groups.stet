// Gathers the failures that look like one bug.
import ./narrow { Finding }
import ./session { Failure }
import ./setups { ChunkSize, Condition }

// A preset's failures that have one symptom, and that were narrowed to the same conditions.
pub data Group { causes: List<Condition>, simplest: Finding, members: List<Finding> }

pub fn gather(failures: [Failure], plain_chunk: ChunkSize) -> List<Group> {
  claim result.sum(group => group.members.size) == failures.size

  var groups = List<Group>()
  for failure in failures {
    Failure { found, simplest } = failure
    causes = simplest.setup.conditions(plain_chunk)
    symptom = found.problem.symptom
    if groups.find_where(
      group => group.simplest.problem.symptom == symptom and group.causes == causes
    ) is some(at) {
      groups[at].add(failure, plain_chunk)
    } else {
      groups.push(Group { causes, simplest, members: [found] })
    }
  }

  groups
}

fn Group.add(edit self, failure: Failure, plain_chunk: ChunkSize) {
  @members.push(failure.found)
  if failure.simplest.setup.complexity(plain_chunk) < @simplest.setup.complexity(plain_chunk) {
    @simplest = failure.simplest
  }
}
