// While following one symptom, a search may meet another that's new, or has a simpler setup. This
// chooses which of those to narrow next. There may be many thousands, so each is looked at once.
import ./failures { Failure }
import ./ledger { Known }
import ./narrow { Finding }
import ./setups { ChunkSize, Setup }

pub type Backlog {
  plain_chunk: ChunkSize,
  // What the report will give. One that an earlier one explains is left out, which keeps it short.
  reported: List<Finding> = [],
  waiting: Heap<Lead> = Heap(),
  fetched: Size = 0,  // how many of the ledger's findings have been put in `waiting`
}

data Lead { finding: Finding, complexity: Int, key: Text }

// The key breaks ties, so that the choice doesn't depend on which render finished first.
fn is_simpler(one: Lead, other: Lead) -> Bool {
  (one.complexity, one.key[..]) < (other.complexity, other.key[..])
}

pub fn Backlog.new(failures: [Failure], plain_chunk: ChunkSize) -> Backlog {
  var backlog = Backlog { plain_chunk }
  for failure in failures {
    if failure is :steady(steady) { backlog.note_reported(steady.simplest) }
  }

  backlog
}

pub fn Backlog.note_reported(edit self, simplest: Finding) {
  if not @explains(simplest) { @reported.push(simplest) }
}

// Whether the report has a steady setup with the same symptom, that asks no more of the host.
pub fn Backlog.explains(self, finding: Finding) -> Bool {
  @reported.any(given => {
    given.problem.symptom == finding.problem.symptom
      and given.setup.is_as_plain_as(finding.setup, @plain_chunk)
  })
}

// Returns the simplest setup that failed steadily, in a way that nothing so far accounts for.
pub fn Backlog.next(edit self) -> Setup? {
  for finding in take Known.findings(from: @fetched) {
    (complexity, key) = (finding.setup.complexity(@plain_chunk), finding.setup.key())
    @waiting.push(Lead { finding, complexity, key }, is_simpler)
    @fetched += 1
  }

  // To narrow one that a search has followed would only repeat that, or take it past its limit.
  while @waiting.pop(is_simpler) is some(lead) {
    if not @explains(lead.finding) and not Known.was_followed(lead.key) {
      return lead.finding.setup
    }
  }

  none
}
