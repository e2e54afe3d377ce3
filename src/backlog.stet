// While following one symptom, a search may meet another that's new, or has a simpler setup. This
// chooses which of those to narrow next. There may be many thousands, so each is looked at once.
import ./checks
import ./failures { Failure, Steady }
import ./judge { Judge }
import ./ledger { Known }
import ./narrow { Finding }
import ./setups { ChunkSize, Setup }
import ./tallies { Tally, keeps_failures }

// Narrows and adds each steady failure that has been met, unless it's accounted for. Each one goes
// through `refine` once it's narrowed.
pub fn follow_up<E>(referee: Judge, edit tally: Tally, refine: fn(Steady) -> Steady fails E) {
  claim keeps_failures(old tally, tally)

  var backlog = Backlog(tally.failures, referee.plan.plain_chunk)
  while backlog.next() is some(setup) {
    :failed(:steady(narrowed)) =
      checks.check_setup(referee, setup) else panic("a finding is a setup that failed steadily")
    failure = refine(narrowed)

    // A setup with cuts doesn't explain one with reloads, until those turn out to be cuts too.
    if backlog.explains(failure.simplest) { continue }
    backlog.note_reported(failure.simplest)
    tally.failures.push(:steady(failure))
  }
}

type Backlog {
  plain_chunk: ChunkSize,
  // What the report will give. One that an earlier one explains is left out, which keeps it short.
  reported: List<Finding> = [],
  waiting: Heap<Lead> = Heap(),
  fetched: Size = 0,  // how many of the ledger's findings have been put in `waiting`
}

data Lead { finding: Finding, complexity: Int, key: Text }

// The key breaks ties, so that the choice doesn't depend on which render finished first.
fn is_simpler(one: Lead, other: Lead) -> Bool {
  (one.complexity, one.key[..]) < (other.complexity, other.key[..])
}

fn Backlog.new(failures: [Failure], plain_chunk: ChunkSize) -> Backlog {
  var backlog = Backlog { plain_chunk }
  for failure in failures {
    if failure is :steady(steady) { backlog.note_reported(steady.simplest) }
  }

  backlog
}

fn Backlog.note_reported(edit self, simplest: Finding) {
  if not @explains(simplest) { @reported.push(simplest) }
}

// Whether the report has a steady setup with the same symptom, that asks no more of the host.
fn Backlog.explains(self, finding: Finding) -> Bool {
  @reported.any(given => {
    given.problem.symptom == finding.problem.symptom
      and given.setup.is_as_plain_as(finding.setup, @plain_chunk)
  })
}

// Returns the simplest setup that failed steadily, in a way that nothing so far accounts for.
fn Backlog.next(edit self) -> Setup? {
  for finding in take Known.findings(from: @fetched) {
    (complexity, key) = (finding.setup.complexity(@plain_chunk), finding.setup.key())
    @waiting.push(Lead { finding, complexity, key }, is_simpler)
    @fetched += 1
  }

  // To narrow one that a search has followed would only repeat that, or take it past its limit.
  while @waiting.pop(is_simpler) is some(lead) {
    if not @explains(lead.finding) and not Known.was_followed(lead.key) {
      return lead.finding.setup
    }
  }

  none
}
