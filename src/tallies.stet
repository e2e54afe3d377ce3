// What came of a preset's setups.
import ./checks { Checked }
import ./failures { Failure }
import ./ledger { Outcome }
import ./setups { ChunkSize, Setup }

// Each planned setup is counted once. The failures end with those that weren't planned.
pub data Tally {
  matched: Size = 0,
  skipped: Size = 0,
  canceled: List<Setup> = [],
  failures: List<Failure> = [],
  edges: Map<Text, Edge> = Map(),  // by the key of a bug's simplest setup
}

// Two neighboring chunk sizes, of which only the first shows a bug's symptom.
pub type Edge = between(showing: ChunkSize, other: ChunkSize) | not_found

pub fn Tally.add(edit self, checked: Checked) {
  match checked {
    :matched => @matched += 1
    :skipped => @skipped += 1
    :canceled(setup) => @canceled.push(setup)
    :failed(failure) => @failures.push(failure)
  }
}

// Corrects the counts for a planned setup that had matched, and has since had `outcome`.
pub fn Tally.recount_matched(edit self, outcome: Outcome) {
  if outcome is :intermittent(_) | :skipped { @matched -= 1 }
  if outcome is :skipped { @skipped += 1 }
}

// No failure is dropped or given another symptom, no skip is forgotten, and nothing more is
// canceled.
pub spec fn keeps_failures(earlier: Tally, later: Tally) -> Bool {
  identical(later.canceled, earlier.canceled)
    and later.skipped >= earlier.skipped
    and later.failures.size >= earlier.failures.size
    and every index, failure in earlier.failures {
      match failure {
        :steady(was) => later.failures[index] is :steady(now) and identical(now.found, was.found)
        :intermittent(_) => identical(later.failures[index], failure)
      }
    }
}
