// Gathers the failures that look like one bug.
import ./failures { Failure }
import ./narrow { Finding }
import ./setups { ChunkSize }

// A preset's failures that have one symptom, and either have the same causes or are all
// intermittent.
pub data Group {
  leader: Failure,  // the one with the simplest setup, which the report describes
  members: List<Finding>,
}

pub fn gather(failures: [Failure], plain_chunk: ChunkSize) -> List<Group> {
  claim result.sum(group => group.members.size) == failures.size

  // Each failure is in a group with its own symptom and causes, whose setup is at least as simple.
  claim every failure in failures {
    any group in result { stands_for(group, failure, plain_chunk) }
  }

  // No group makes up its leader.
  claim every group in result {
    any failure in failures { identical(failure, group.leader) }
  }

  // No group mixes symptoms or causes, or steady failures with intermittent ones.
  claim every group in result {
    every member in group.members {
      any failure in failures {
        identical(failure.found(), member) and are_one_bug(group.leader, failure, plain_chunk)
      }
    }
  }

  // One bug isn't split in two.
  claim every i in 0..result.size {
    every j in 0..i {
      not are_one_bug(result[i].leader, result[j].leader, plain_chunk)
    }
  }

  var groups = List<Group>()
  for failure in failures {
    if groups.find_where(group => group.admits(failure, plain_chunk)) is some(at) {
      groups[at].add(failure, plain_chunk)
    } else {
      groups.push(Group { leader: failure, members: [failure.found()] })
    }
  }

  groups
}

fn Group.admits(self, failure: Failure, plain_chunk: ChunkSize) -> Bool {
  if failure.found().problem.symptom != @leader.found().problem.symptom { return false }
  :steady(leader) = @leader else return failure is :intermittent(_)
  failure is :steady(steady) and steady.causes(plain_chunk) == leader.causes(plain_chunk)
}

fn Group.add(edit self, failure: Failure, plain_chunk: ChunkSize) {
  @members.push(failure.found())
  if is_better_leader(failure, @leader, plain_chunk) { @leader = failure }
}

// If two searches ended at one setup, the one that finished leads. So a bug only says that
// narrowing stopped early if every search that ended there did.
fn is_better_leader(failure: Failure, leader: Failure, plain_chunk: ChunkSize) -> Bool {
  setup = failure.simplest().setup
  best = leader.simplest().setup
  setup.complexity(plain_chunk) < best.complexity(plain_chunk)
    or (stopped_early(leader) and not stopped_early(failure) and setup == best)
}

fn stopped_early(failure: Failure) -> Bool { failure is :steady(steady) and steady.stopped_early }

pub spec fn stands_for(group: Group, failure: Failure, plain_chunk: ChunkSize) -> Bool {
  any member in group.members { identical(member, failure.found()) }
    and are_one_bug(group.leader, failure, plain_chunk)
    and group.leader.simplest().setup.complexity(plain_chunk)
      <= failure.simplest().setup.complexity(plain_chunk)
}

spec fn are_one_bug(one: Failure, other: Failure, plain_chunk: ChunkSize) -> Bool {
  match (one, other) {
    (:steady(ours), :steady(theirs)) => ours.found.problem.symptom == theirs.found.problem.symptom
      and (ours.same_start else ours.simplest.setup).conditions(plain_chunk)
        == (theirs.same_start else theirs.simplest.setup).conditions(plain_chunk)
    (:intermittent(ours), :intermittent(theirs)) => ours.problem.symptom == theirs.problem.symptom
    else => false
  }
}
