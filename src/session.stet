// Works through a plan. Each setup has a task of its own, which goes straight on to narrow a
// failure while the others are still rendering.
import file_changes
import semaphore
import tasks
import ./backlog
import ./checks { check_setup }
import ./judge { Judge, Slots, was_judged }
import ./ledger { Disagreement, Known, Ledger }
import ./pinpoint
import ./plans { Plan, Preset }
import ./tallies { Tally }

pub data PresetResult { preset: Preset, verdict: Verdict }

pub type Verdict = unrepeatable(Disagreement) | judged(Tally)

// Returns the results in the plan's order, with at most `jobs` renders running at once.
pub fn run(plan: Plan, jobs: Size, scratch: Path, pinpoints: Bool = false) -> List<PresetResult> {
  claim before Judge.outcome(referee, _) { identical(referee.plan, plan) }

  // Each preset has a result, which is the verdict on that preset.
  claim if succeeds {
    result.size == plan.presets.size and every index, checked in result {
      any check_preset(referee) returned verdict {
        identical(referee.plan, plan)
          and identical(referee.preset, plan.presets[index])
          and identical(verdict, checked.verdict)
      }
    }
  }

  with Slots = semaphore.Semaphore.new(jobs) {
    // More presets at once would be no faster, and each keeps its references until it ends.
    tasks.map(plan.presets, max_tasks: jobs, preset => {
      verdict = file_changes.with_temp_folder_in(scratch, (name, _) => {
        referee = Judge { plan, preset, shelf: "{scratch}/{name}", pinpoints }
        with Known = Ledger.new() { check_preset(referee) }
      })

      PresetResult { preset, verdict }
    })
  }
}

fn check_preset(referee: Judge) -> Verdict {
  claim before Judge.outcome(asked, _) { identical(asked.preset, referee.preset) }

  // A verdict only has nothing against it if every planned setup was compared and matched.
  claim if succeeds and is_faultless(result) {
    every setup in referee.plan.setups { was_judged(setup, :matched) }
  }

  // Nothing is pinpointed unless that was asked for.
  claim if not referee.pinpoints {
    pinpoint.find_causes never called
      and pinpoint.recheck_references never called
      and Judge.recheck never called
  }

  var tally = check_plan(referee)
  if referee.pinpoints { pinpoint.find_causes(referee, edit tally) }

  // No search goes through an intermittent failure, so each one that was met stands for itself.
  planned = Set.of(referee.plan.setups.map(setup => setup.key()))
  for setup in Known.intermittent_setups().sorted_by(setup => setup.key()) {
    if not planned.has(setup.key()) { tally.add(check_setup(referee, setup)) }
  }

  // This changes outcomes, so it follows all that asks for one.
  if referee.pinpoints { pinpoint.recheck_references(referee, edit tally, planned) }

  // This has to come last, since narrowing renders references too.
  if Known.disagreement() is some(disagreement) {
    :unrepeatable(disagreement)
  } else {
    :judged(tally)
  }
}

// Judges every planned setup, and narrows those that fail.
fn check_plan(referee: Judge) -> Tally {
  claim if succeeds and is_faultless(:judged(result)) {
    every setup in referee.plan.setups { was_judged(setup, :matched) }
  }

  var tally = Tally {}
  all_checked = tasks.map(referee.plan.setups, setup => check_setup(referee, setup))
  for at, checked in all_checked {
    invariant if is_faultless(:judged(tally)) {
      every done in 0..at { all_checked[done] is :matched }
    }

    tally.add(checked)
  }

  backlog.follow_up(referee, edit tally, failure => failure)
  tally
}

// The preset was judged, and none of its setups failed, was canceled or was skipped.
pub spec fn is_faultless(verdict: Verdict) -> Bool {
  verdict is :judged(tally)
    and tally.failures.size == 0
    and tally.canceled.size == 0
    and tally.skipped == 0
}
