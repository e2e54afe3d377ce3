// samesound --renderer PROGRAM [--plan FILE] [--input FILE] [OPTION]...
import cli
import cores
import io
import json
import shlex
import sockets
import system
import tasks
import ./audio { Audio }
import ./judge { CannotRun }
import ./plans { Plan }
import ./renderer { Job, Program, Renderer, SkipCode }
import ./report { Bug, Report }
import ./run_folder { RunFolder }
import ./session
import ./test_signal
import ./wav

// Checks that an audio effect sounds the same however a host feeds it samples.
data Options {
  renderer: cli.Setting,  // the program that hosts the effect
  plan: cli.File?,        // the presets and conditions to try, as JSON
  input: cli.File?,       // a WAV file to play, in place of the test signal
  out: cli.File?,         // where each run gets a folder (default: samesound-out)
  jobs: Jobs?,            // how many renders to run at once (default: one for each core)
  timeout: Timeout = 1m,  // a render that takes longer is a hang
  pinpoint: Bool,         // spend more renders on finding each bug's real cause
  skip_code: SkipCode?,   // a render that exits with N is skipped, and isn't a crash
}

Options is cli.Cli {
  renderer as "--renderer PROGRAM", out as "--out FOLDER", jobs as "-j --jobs"
}

type Jobs = Int where 1 <= it <= 1 << 56  // A semaphore can count no higher.
type Timeout = Duration where it > 0s, "must be more than 0s"

const all_matched: u8 = 0
const found_problems: u8 = 1
const could_not_finish: u8 = 2

fn read_input(file: cli.File?) -> Audio {
  named = file else return test_signal.generate()
  sound = wav.decode(io.read(named.path())) catch wav.Invalid(e) {
    fail CannotRun { message: "{named.text()} {e.message}" }
  }

  // Even a broken effect can get silence right.
  if sound.samples.all(sample => sample == 0.0) {
    fail CannotRun { message: "{named.text()} has no sound in it" }
  }

  if sound.samples.find_where(sample => not sample.is_finite()) is some(at) {
    position = "sample {at / sound.channels}, channel {at % sound.channels + 1}"
    fail CannotRun { message: "{named.text()} isn't finite at {position}" }
  }

  sound
}

fn read_plan(file: cli.File?, input: Audio) -> Plan {
  text = if file is some(named) { io.read(named.path()) } else { copy `{}`.bytes }
  plans.parse(text, input) catch e { fail CannotRun { message: "in the plan, {e.message}" } }
}

// Reads the plan, and makes the input that every render will be given a copy of.
fn prepare(options: Options) -> (Plan, Program) {
  // The developer's input only reaches a renderer if there's something to hear in it.
  claim before wav.encode(played) {
    options.input is none or any sample in played.samples { sample != 0.0 }
  }

  // Nor is an effect ever given a sample of it that it would be blamed for passing on.
  claim before wav.encode(played) {
    options.input is none or every sample in played.samples { sample.is_finite() }
  }

  // The renderer only has a skip code if the developer named it.
  claim if succeeds { result.1.skip_code == options.skip_code }

  sound = read_input(options.input)
  plan = read_plan(options.plan, sound)
  (rate, channels, frames) = (sound.rate, sound.channels, plan.standard.frames)
  input = wav.encode(sound.padded_to(frames)) catch e {
    fail CannotRun { message: "the input {e.message}" }
  }

  folder = RunFolder.create(options.out?.path() else "samesound-out", input)
  (name, timeout, skip_code) = (options.renderer, options.timeout, options.skip_code)
  (plan, Program { name, timeout, skip_code, folder, input, rate, channels, frames })
}

// Saves a bug's simplest job beside its reference's, and returns the shell line that renders it.
fn save_jobs(bug: Bug, number: Int, plan: Plan, program: Program) -> Text {
  folder = program.folder
  setup = bug.group.leader.simplest().setup
  reference = setup.reference(plan.plain_chunk)
  io.save_new(folder.job(number), json.encode(Job(bug.preset, setup)))
  io.save_new(folder.reference_job(number), json.encode(Job(bug.preset, reference)))
  words: List<Text> = [
    program.name.text(),
    folder.job(number).display(),
    folder.input().display(),
    folder.output(number).display(),
  ]
  words.map(word => shlex.quote(word)).join(" ")
}

fn check_effect(options: Options) -> u8 {
  // Every render is judged by the plan that was read, with nothing adjusted on the way.
  claim before judge.Judge.outcome(referee, _) {
    any plans.parse(_, _) returned plan { identical(referee.plan, plan) }
  }

  // The code is 0 if no preset of that plan has anything against it, and otherwise 1.
  claim if succeeds {
    any session.run(given, _, _) returned results {
      all_passed = every checked in results { session.is_faultless(checked.verdict) }
      any plans.parse(_, _) returned plan { identical(given, plan) }
        and result == if all_passed { 0 } else { 1 }
    }
  }

  (plan, program) = prepare(options)
  jobs = options.jobs else cores.count()
  results = with Renderer = program {
    session.run(plan, jobs, program.folder.path, options.pinpoint)
  }

  findings = Report(results, plan.plain_chunk)
  var commands = List<Text>()
  for index, bug in findings.bugs { commands.push(save_jobs(bug, index + 1, plan, program)) }
  io.write_stdout(findings.text(commands))
  if findings.is_clean() { all_matched } else { found_problems }
}

fn run(options: Options) -> u8 {
  claim any check_effect(_) returned code { result == code }
    or (check_effect failed and result == 2)

  check_effect(options) catch e {
    message: Text = match e {
      _ if tasks.is_canceled() => "interrupted"
      CannotRun(cause) => cause.message
      io.Error(cause) => "{cause}"
      NoAnswer(_) | tasks.CancelReason(_) => "interrupted"
    }

    io.report(could_not_finish, "samesound: {system.unquoted_line(message)}")
  }
}

fn main() -> u8 {
  claim every run(_) returned code { result == code }

  options = cli.read<Options>("samesound") catch e { return cli.report(e) }
  (exit_code, received) = sockets.until_signal([:int, :term, :hup], 10s, () => run(options))
  if received is some(signal) { Signals.exit_with_signal(signal) }
  exit_code
}
