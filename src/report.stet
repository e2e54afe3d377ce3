// Turns a run's results into what the developer reads.
import printf
import ./compare { Mismatch }
import ./failures { Failure }
import ./groups { Group }
import ./plans { Preset }
import ./session { PresetResult }
import ./setups { ChunkSize }
import ./symptoms { Problem, Symptom }
import ./tallies { Edge, Tally }

pub data Bug { preset: Preset, group: Group, edge: Edge? }

// The bugs are in order of symptom, and are numbered from 1.
pub type Report {
  pub readonly bugs: List<Bug>,
  results: List<PresetResult>,
  plain_chunk: ChunkSize,
}

pub fn Report.new(take results: List<PresetResult>, plain_chunk: ChunkSize) -> Report {
  // Every failure of a judged preset is in one of that preset's bugs.
  claim every checked in results {
    if checked.verdict is :judged(tally) {
      every failure in tally.failures {
        any bug in result.bugs {
          identical(bug.preset, checked.preset)
            and groups.stands_for(bug.group, failure, plain_chunk)
        }
      }
    }
  }

  // Every bug is a group of a judged preset, so an unrepeatable one has none.
  claim every bug in result.bugs {
    any checked in results {
      identical(bug.preset, checked.preset)
        and checked.verdict is :judged(tally)
        and any group in groups.gather(tally.failures, plain_chunk) { identical(bug.group, group) }
    }
  }

  var bugs = List<Bug>()
  for checked in results {
    :judged(tally) = checked.verdict else continue
    for group in groups.gather(tally.failures, plain_chunk) {
      edge = tally.edges.get(group.leader.simplest().setup.key())
      bugs.push(Bug { preset: checked.preset, group, edge })
    }
  }

  bugs.sort_by(bug => Int(bug.symptom()))
  Report { bugs, results, plain_chunk }
}

fn Bug.symptom(self) -> Symptom { @group.leader.simplest().problem.symptom }

pub fn Report.is_clean(self) -> Bool {
  @results.all(
    checked => checked.verdict is :judged(tally)
      and tally.failures.is_empty()
      and tally.canceled.is_empty()
      and tally.skipped == 0
  )
}

// `commands` has a shell line for each bug, which renders its simplest setup again.
pub fn Report.text(self, commands: [Text]) -> Text {
  require commands.size == @bugs.size

  var lines = List<Text>()
  for index, bug in @bugs {
    if index == 0 or @bugs[index - 1].symptom() != bug.symptom() { lines.push(bug.symptom().title) }
    lines.append(bug.lines(index + 1, commands[index], @plain_chunk))
    lines.push("")
  }

  lines.push("Presets")
  for checked in @results { lines.append(summary(checked, @plain_chunk)) }

  // A line may quote the plan, or the renderer's last words.
  lines.map(line => printf.replace_control_chars(line) + "\n").join("")
}

fn Bug.lines(self, number: Int, command: Str, plain_chunk: ChunkSize) -> List<Text> {
  Group { leader, members } = @group
  simplest = leader.simplest()
  var lines: List<Text> = [
    "  #{number} {@preset.name}, {describe_cause(leader, plain_chunk)}",
    "    simplest: {simplest.setup.describe()}",
    "      {describe_problem(simplest.problem)}",
    "      repeat: {command}",
  ]
  if leader is :steady(steady) {
    if steady.stopped_early { lines.push("      narrowing stopped early") }
    if steady.same_start is some(left) { lines.push("    same start: {left.describe()}") }
  }

  if @edge is some(edge) { lines.push("    edge: {describe_edge(edge)}") }
  for member in members {
    if member.setup == simplest.setup { continue }
    brief = if member.problem.mismatch is some(mismatch) {
      position(mismatch)
    } else {
      member.problem.detail
    }

    lines.push("    also: {member.setup.describe()} ({brief})")
  }

  lines
}

fn summary(checked: PresetResult, plain_chunk: ChunkSize) -> List<Text> {
  name = checked.preset.name
  match checked.verdict {
    :unrepeatable(found) => [
      "  {name}: unrepeatable, so not judged",
      "    two renders disagree with {found.setup.describe()}",
      "      {describe_mismatch(found.mismatch)}",
    ]
    :judged(tally) => tally_lines(name, tally, plain_chunk)
  }
}

fn tally_lines(name: Str, tally: Tally, plain_chunk: ChunkSize) -> List<Text> {
  var by_reference = Map<Text, Int>()
  for setup in tally.canceled {
    by_reference.increment(setup.reference(plain_chunk).describe())
  }

  var counts = "  {name}: {tally.matched} matched, {tally.failures.size} failed"
  if tally.skipped > 0 { counts.add(", {tally.skipped} skipped") }
  var lines: List<Text> = [counts]
  for reference, count in by_reference {
    lines.push("    {count} canceled, since this reference failed: {reference}")
  }

  lines
}

fn describe_cause(failure: Failure, plain_chunk: ChunkSize) -> Text {
  :steady(steady) = failure else return "intermittent"
  causes = steady.causes(plain_chunk)
  if causes.is_empty() { return "even in plain playback" }
  "caused by {causes.map(condition => condition.title).join(" + ")}"
}

fn describe_edge(edge: Edge) -> Text {
  match edge {
    :between(showing, other) => "chunks of {showing} show it, but not {other}"
    :not_found => "not found"
  }
}

fn describe_problem(problem: Problem) -> Text {
  mismatch = problem.mismatch else return problem.detail
  "{describe_mismatch(mismatch)}; {problem.detail}"
}

fn describe_mismatch(mismatch: Mismatch) -> Text {
  "first differs at {position(mismatch)}: {F32(mismatch.actual)} instead of {F32(mismatch.expected)}"
}

fn position(mismatch: Mismatch) -> Text {
  "sample {mismatch.frame}, channel {mismatch.channel + 1}"
}
