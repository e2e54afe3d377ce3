// What's known about one preset so far. Its tasks share this, so that no setup is judged twice.
import tasks
import ./compare { Mismatch }
import ./narrow { Finding }
import ./setups { Setup }
import ./symptoms { Problem }

pub type Outcome =
  | matched                // For a reference, this means that its two renders agree.
  | failed(Problem)        // It's steady: both of its renders had this symptom.
  | intermittent(Problem)  // A render failed like this, and the other had no such symptom.
  | disagreed(Mismatch)    // Only a reference ends this way.
  | canceled               // Its reference failed, or the preset is unrepeatable.
  | skipped                // The renderer declined it or its reference, and no render of it failed.

pub data Disagreement { setup: Setup, mismatch: Mismatch }

pub type Ledger {
  begun: Set<Text> = Set(),
  outcomes: Map<Text, Outcome> = Map(),
  // These two are in the order that they finished.
  failed: List<Finding> = [],
  intermittent: List<Setup> = [],
  followed: Set<Text> = Set(),  // the failures that narrowing has started from or gone through
  alike: Map<(Text, Text), Bool> = Map(),  // whether two trials sound alike, by their keys
  first_disagreement: Disagreement? = none,
  longest: Size = 0,  // the most frames that a render has had, with its latency
}
  claim if @first_disagreement is none {
    every _, outcome in @outcomes { outcome is not :disagreed(_) }
  }

pub shared port Known = Ledger {
  begin,
  record,
  outcome,
  findings,
  note_followed,
  was_followed,
  note_likeness,
  likeness,
  intermittent_setups,
  disagreement,
  note_length,
  longest_render,
}

const recorded = tasks.Notify.new()

pub fn Ledger.new() -> Ledger { Ledger {} }

// Returns true if the caller is the first to ask, and so has to do the work.
fn Ledger.begin(edit self, key: Str) -> Bool { @begun.add(key) }

fn Ledger.record(edit self, setup: Setup, outcome: Outcome) {
  // A disagreement is never forgotten, and nothing else is taken for one.
  claim (@first_disagreement is not none)
    == (old @first_disagreement is not none or outcome is :disagreed(_))

  if outcome is :disagreed(mismatch) and @first_disagreement is none {
    @first_disagreement = Disagreement { setup, mismatch }
  }

  if outcome is :failed(problem) { @failed.push(Finding { setup, problem }) }
  if outcome is :intermittent(_) { @intermittent.push(setup) }
  key = setup.key()
  @outcomes[key] = outcome
  recorded.derive_from_text(key).wake_all()
}

fn Ledger.outcome(self, key: Str) -> Outcome? { @outcomes.get(key) }

// The steady failures, apart from the first `from`.
pub fn Ledger.findings(self, from: Size) -> List<Finding> { copy @failed[from..] }

fn Ledger.note_followed(edit self, path: [Setup]) {
  for setup in path { @followed.add(setup.key()) }
}

fn Ledger.was_followed(self, key: Str) -> Bool { @followed.has(key) }

fn Ledger.note_likeness(edit self, pair: (Text, Text), is_alike: Bool) { @alike[pair] = is_alike }

fn Ledger.likeness(self, pair: (Text, Text)) -> Bool? { @alike.get(pair) }

pub fn Ledger.intermittent_setups(self) -> List<Setup> { @intermittent }

pub fn Ledger.disagreement(self) -> Disagreement? { @first_disagreement }

fn Ledger.note_length(edit self, frames: Size) { @longest = max(@longest, frames) }

fn Ledger.longest_render(self) -> Size { @longest }

// Returns a setup's outcome. The first task to ask calls `work` for it, and the rest wait for that.
pub fn once<E>(setup: Setup, work: fn() -> Outcome fails E) -> Outcome {
  key = setup.key()
  if Known.begin(key) { Known.record(setup, work()) }
  _ = recorded.derive_from_text(key).wait_until(() => Known.outcome(key) is not none)
  Known.outcome(key) else fail NoAnswer {}
}
