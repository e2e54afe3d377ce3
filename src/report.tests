import ./audio { Frames }
import ./failures { Steady }
import ./ledger { Disagreement }
import ./narrow { Finding }
import ./session { Verdict }
import ./setups { Change, Setup }

fn mismatch_at(frame: Int) -> Mismatch {
  Mismatch { frame, channel: 1, expected: 0.25, actual: 0.5 }
}

fn click(setup: Setup, frame: Int) -> Finding {
  Finding {
    setup,
    problem: Problem { symptom: :click, mismatch: mismatch_at(frame), detail: "loud" },
  }
}

// A steady failure that narrowing couldn't make simpler.
fn unnarrowed(found: Finding) -> Failure { :steady(Steady { found, simplest: found }) }

fn result_of(name: Str, verdict: Verdict) -> PresetResult {
  PresetResult { preset: Preset { name }, verdict }
}

fn unrepeatable() -> PresetResult {
  result_of("tape", :unrepeatable(Disagreement {
    setup: Setup { chunks: [8] },
    mismatch: mismatch_at(4),
  }))
}

fn clicking() -> PresetResult {
  reloaded = click(Setup { chunks: [8], reloads: [30] }, 30)
  uneven = click(Setup { chunks: [5, 2] }, 7)
  failures: List<Failure> = [
    unnarrowed(uneven),
    unnarrowed(reloaded),
    :steady(Steady {
      found: click(Setup { chunks: [9, 3], reloads: [30] }, 12),
      simplest: click(Setup { chunks: [3] }, 3),
    }),
  ]
  result_of("warm", :judged(Tally { matched: 2, failures }))
}

fn crashing() -> PresetResult {
  muted = Setup { chunks: [8], changes: [Change { at: 40, control: "gain", value: 0.0 }] }
  crash = Finding { setup: muted, problem: Problem { symptom: :crash, detail: "boom\r" } }
  canceled: List<Setup> = [Setup { ..muted, chunks: [1] }, Setup { ..muted, reloads: [5] }]
  result_of("hall", :judged(Tally { matched: 3, canceled, failures: [unnarrowed(crash)] }))
}

test "failures are grouped by symptom and then by cause, each with its simplest setup" {
  expect Report([clicking(), crashing(), unrepeatable()], 8).text(["one", "two", "three"]) == """
    Crash
      #1 hall, caused by control changes
        simplest: chunks of 8; gain=0 at 40
          boom�
          repeat: one

    Click
      #2 warm, caused by chunk size
        simplest: chunks of 3
          first differs at sample 3, channel 2: 0.5 instead of 0.25; loud
          repeat: two
        also: chunks of 5, 2 (sample 7, channel 2)
        also: chunks of 9, 3; reload at 30 (sample 12, channel 2)

      #3 warm, caused by save and reload
        simplest: chunks of 8; reload at 30
          first differs at sample 30, channel 2: 0.5 instead of 0.25; loud
          repeat: three

    Presets
      warm: 2 matched, 3 failed
      hall: 3 matched, 1 failed
        2 canceled, since this reference failed: chunks of 8; gain=0 at 40
      tape: unrepeatable, so not judged
        two renders disagree with chunks of 8
          first differs at sample 4, channel 2: 0.5 instead of 0.25

    """
}

test "a symptom's intermittent failures are one bug, apart from its steady ones" {
  steady = click(Setup { chunks: [3] }, 3)
  var failures = [
    click(Setup { chunks: [5, 2], reloads: [30] }, 7),
    click(Setup { chunks: [5] }, 5),
    click(Setup { chunks: [8], reloads: [30, 40] }, 30),
  ].map(found => Failure.intermittent(found))
  failures.push(unnarrowed(steady))
  expect Report([result_of("warm", :judged(Tally { matched: 1, failures }))], 8)
      .text(["one", "two"])
    == """
      Click
        #1 warm, intermittent
          simplest: chunks of 5
            first differs at sample 5, channel 2: 0.5 instead of 0.25; loud
            repeat: one
          also: chunks of 5, 2; reload at 30 (sample 7, channel 2)
          also: chunks of 8; reload at 30; reload at 40 (sample 30, channel 2)

        #2 warm, caused by chunk size
          simplest: chunks of 3
            first differs at sample 3, channel 2: 0.5 instead of 0.25; loud
            repeat: two

      Presets
        warm: 1 matched, 4 failed

      """
}

test "bugs are grouped by the causes that remain, and give their simplest failure's same start" {
  plain = click(Setup { chunks: [5, 3, 2] }, 3)
  cleared = click(Setup { chunks: [3], reloads: [30] }, 3)
  failures: List<Failure> = [
    unnarrowed(plain),
    :steady(Steady { found: cleared, simplest: cleared, same_start: Setup { chunks: [3] } }),
  ]
  tally = Tally { failures: each(failures, failures.reversed()) }
  expect Report([result_of("warm", :judged(tally))], 8).text(["one"]) == """
    Click
      #1 warm, caused by chunk size
        simplest: chunks of 3; reload at 30
          first differs at sample 3, channel 2: 0.5 instead of 0.25; loud
          repeat: one
        same start: chunks of 3
        also: chunks of 5, 3, 2 (sample 3, channel 2)

    Presets
      warm: 0 matched, 2 failed

    """
}

test "a bug says that narrowing stopped early, ahead of what pinpointing found" {
  found = click(Setup { chunks: [3], reloads: [30, 40] }, 3)
  failure = Steady {
    found,
    simplest: found,
    stopped_early: true,
    same_start: Setup { chunks: [3] },
  }

  lines = Report([result_of("warm", :judged(Tally { failures: [:steady(failure)] }))], 8)
    .text(["one"])
    .lines()
  expect lines[4..7]
    == ["      repeat: one", "      narrowing stopped early", "    same start: chunks of 3"]
}

test "it only says so if no search finished with its simplest setup" {
  (sizes, is_said): (List<ChunkSize>, Bool) = each(([3], false), ([5, 3], false), ([5, 3, 2], true))
  (stopped, finished) = (click(Setup { chunks: [5, 3] }, 3), click(Setup { chunks: sizes }, 3))
  failures: List<Failure> = [
    :steady(Steady { found: stopped, simplest: stopped, stopped_early: true }),
    unnarrowed(finished),
  ]
  tally = Tally { failures: each(failures, failures.reversed()) }
  expect Report([result_of("warm", :judged(tally))], 8).text(["one"]).contains("stopped early")
    == is_said
}

test "a bug's simplest setup has no cut, if one that's as simple has none" {
  cut = click(Setup { chunks: [8], cuts: [30], end: 120 }, 29)
  uneven = click(Setup { chunks: [3] }, 3)
  failures = each([cut, uneven], [uneven, cut]).map(found => unnarrowed(found))
  bugs = Report([result_of("warm", :judged(Tally { failures }))], 8).bugs
  expect bugs.map(bug => bug.group.leader.simplest()) == [uneven]
}

test "a run is clean only if every preset was judged, and none failed" {
  clean = result_of("clean", :judged(Tally { matched: 1 }))
  expect Report([clean], 8).is_clean()
  expect not Report([clean, each(clicking(), crashing(), unrepeatable())], 8).is_clean()
}

test "nor is it clean if a setup was never compared" {
  canceled = List.filled(each(1, 21), Setup { chunks: [3] })
  expect not Report([result_of("hall", :judged(Tally { matched: 1, canceled }))], 8).is_clean()
}

test "a skipped setup is only counted, and since it wasn't compared, the run isn't clean" {
  findings = Report([result_of("warm", :judged(Tally { matched: 6, skipped: 5 }))], 8)
  expect findings.text([]) == "Presets\n  warm: 6 matched, 0 failed, 5 skipped\n"
  expect not findings.is_clean()
}

// Few values, so that failures often share a symptom, a cause or both.
type Heading = crash | drift | click

table Cause | text: Str {
  plain     | "even in plain playback"
  chunks    | "caused by chunk size"
  reload    | "caused by save and reload"
  both      | "caused by chunk size + save and reload"
  chance    | "intermittent"
}

data Planted { in_hall: Bool, heading: Heading, cause: Cause }

fn Planted.symptom(self) -> Symptom {
  Symptom.from_name(@heading.name) else panic("it's a symptom")
}

fn Planted.preset(self) -> Text {
  if @in_hall { "hall" } else { "warm" }
}

// The number makes the failure's setup unlike any other.
fn Planted.failure(self, number: Frames) -> Failure {
  problem = Problem { symptom: @symptom(), detail: "bad" }
  simplest = Setup {
    chunks: if @cause is :chunks | :both { [3] } else { [8] },
    reloads: if @cause is :reload | :both { [0] } else { [] },
  }

  found = Finding { setup: Setup { chunks: [3], reloads: [0, number] }, problem }
  if @cause is :chance { return :intermittent(found) }
  :steady(Steady { found, simplest: Finding { setup: simplest, problem } })
}

test "each failure is printed once, under its own symptom, preset and cause" (
  planted: List<Planted>,
) {
  var tallies = Map.of_pairs([("hall", Tally {}), ("warm", Tally {})]), expected = List<Text>()
  for number, bug in planted {
    tallies[bug.preset()].failures.push(bug.failure(number))
    expected.push(
      "{bug.symptom().title}: {bug.preset()}, {bug.cause.text}: "
        + "chunks of 3; reload at 0; reload at {number} (bad)"
    )
  }

  findings = Report(tallies.map((name, tally) => result_of(name, :judged(tally))), 8)
  var headings = List<Text>(), title = "", printed = List<Text>()
  lines = findings.text(findings.bugs.map(_ => "repeat")).lines()
  for at, line in lines {
    if not line.is_empty() and not line.starts_with(" ") { headings.push(line) }
    if line.strip_prefix("  #") is some(rest) { title = rest.cut(' ').1 else "" }
    if line.strip_prefix("    also: ") is some(member) {
      printed.push("{headings[headings.size - 1]}: {title}: {member}")
    }

    // An intermittent bug's simplest setup is one of those that were found.
    if title.ends_with("intermittent") and line.strip_prefix("    simplest: ") is some(setup) {
      printed.push("{headings[headings.size - 1]}: {title}: {setup} ({lines[at + 1].trim()})")
    }
  }

  expect printed.sorted() == expected.sorted()
  expect Set.of(headings).size == headings.size
  expect findings.is_clean() == planted.is_empty()
}
