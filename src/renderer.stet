// Launches the developer's renderer, and contains whatever goes wrong in it. README.md has the
// protocol.
import cli
import exec { any_argument }
import file_changes
import io
import json { Json }
import system
import tasks
import unix
import ./audio { Audio, Channels, Frames, Rate }
import ./compare { Render }
import ./plans { Preset }
import ./run_folder { RunFolder }
import ./setups { Change, Chunks, Setup }
import ./symptoms { Problem }
import ./wav

// What one render is asked to do.
pub data Job is Json {
  preset: Text,
  controls: Map<Text, F64>,
  chunks: Chunks,
  changes: List<Change>,
  reloads: List<Frames>,
}

pub fn Job.new(preset: Preset, setup: Setup) -> Job {
  // The claims on rendering rely on this, since they name a job by calling this function.
  claim result.chunks == if setup.cuts.is_empty() { setup.chunks } else { setup.sizes() }
  claim identical(result.changes, setup.changes) and result.reloads == setup.reloads
  claim result.preset == preset.name and identical(result.controls, preset.controls)

  Setup { changes, reloads, .. } = setup
  Job { preset: preset.name, controls: preset.controls, chunks: setup.sizes(), changes, reloads }
}

// What came of one render. Only `failed` is the effect's fault.
pub type Attempt = rendered(Render) | failed(Problem) | declined

// `cannot_run` means that the run can't go on.
pub port Renderer {
  render(job: Job) within forever -> ended(Attempt) | cannot_run(Text)
}

pub type SkipCode = Int where 1 <= it <= 255

pub data Program {
  name: cli.Setting,
  timeout: Duration,
  skip_code: SkipCode?,  // what it exits with to decline a job
  folder: RunFolder,
  input: List<u8>,  // a WAV file
  // The input's format, which every output has to have.
  rate: Rate,
  channels: Channels,
  frames: Frames,  // how many are compared
}

pub Program is Renderer {
  fn render(self, job: Job) -> Renderer.render {
    // No output in another format reaches a comparison.
    claim if result is :ended(:rendered(render)) {
      render.audio.rate == @rate and render.audio.channels == @channels
    }

    // Nothing is declined unless a skip code was named, and no other code is taken for it.
    claim if result is :ended(:declined) { @skip_code is not none and run failed Declined {} }
    claim before run(_, _, _, code) { code == @skip_code }

    // However much the renderer wrote, no more is held than a comparison can use.
    claim if result is :ended(:rendered(render)) {
      render.audio.frames() <= @frames + render.latency
    }

    claim if result is :ended(:rendered(render)) {
      any Program.render_in(_, _, _, asked) returned made {
        identical(asked, job) and identical(made, render)
      }
    }

    render = file_changes.with_temp_folder_in(@folder.path, (name, opened) => {
      @render_in("{@folder.path}/{name}", opened, job)
    }) catch e {
      if tasks.is_canceled() { return :canceled }
      return match e {
        Problem(problem) => :ended(:failed(problem))
        Declined(_) => :ended(:declined)
        NotStarted(cause) => :cannot_run("can't run {@name.text()}: {cause.reason}")
        io.Error(cause) => :cannot_run("{cause}")
      }
    }

    :ended(:rendered(render))
  }
}

data Declined {}
data NotStarted { reason: Text }

const input_name = "input.wav"
const output_name = "output.wav"

// Each render has its own copy of the input, so that it can't spoil another's. Once the renderer
// has run, `folder` may lead anywhere, so its files are read through `opened`.
fn Program.render_in(self, folder: Path, opened: io.Folder, job: Job) -> Render {
  claim before json.encode<Job>(written) { identical(written, job) }

  // The sound is passed on as it was read, with the delay that this render declared.
  claim if succeeds {
    any read_output(_, wanted) returned sound {
      wanted == @frames + result.latency and identical(result.audio, sound)
    }
      and any run(_, timeout, _, _) returned latency {
        timeout == @timeout and result.latency == latency
      }
  }

  job_file: Path = "{folder}/job.json"
  input: Path = "{folder}/{input_name}"
  output: Path = "{folder}/{output_name}"
  io.save(job_file, json.encode(job), durable: false)
  io.save(input, @input, durable: false)
  program = @name.setting()
  command: Command =
    "{program} {any_argument(job_file)} {any_argument(input)} {any_argument(output)}"
  latency = run(command, @timeout, opened, @skip_code)

  sound = read_output(opened, @frames + latency)
  if not is_input_intact(opened, @input) { fail bad_output("it changed its input file") }
  if sound.rate != @rate or sound.channels != @channels {
    fail bad_output(
      "its output has {sound.channels.with_noun("channel")} at {sound.rate} Hz, unlike the input"
    )
  }

  Render { audio: sound, latency }
}

fn read_output(folder: io.Folder, max_frames: Size) -> Audio {
  claim if succeeds { result.frames() <= max_frames }

  file = folder.open(output_name) catch e { fail bad_output(renderers_fault(e.reason) else fail e) }

  file_size = file.size()
  if file_size > wav.max_file_bytes { fail bad_output(oversized) }
  wav.decode_start(file_size, max_frames, (at, size) => {
    file.read_exact(at, size) else fail file.error(:changed)
  }) catch wav.Invalid(e) {
    fail bad_output("its output {e.message}")
  }
}

fn is_input_intact(folder: io.Folder, original: [u8]) -> Bool {
  file = folder.open(input_name) catch e {
    if renderers_fault(e.reason) is none { fail e }
    return false
  }

  // It's read in pieces, so that a long input isn't held once more for each render.
  var at: Size = 0, is_same = file.size() == original.size
  file.read_with(max_bytes: original.size, piece => {
    is_same = is_same and original[at..].starts_with(piece)
    at += piece.size
  })

  is_same
}

// Says what the renderer did to make its file unreadable. Any other reason is trouble with the
// machine, which mustn't be blamed on the effect.
table renderers_fault(reason: system.FsError) -> Str? {
  :missing                => "it wrote no output file"
  :link                   => "its output is a link"
  :denied                 => "its output may not be read"
  :is_folder or :not_file => "its output isn't a WAV file"
  else                    => none
}

// Runs the renderer to its end, and returns the latency that it declared.
fn run(command: Command, timeout: Duration, folder: io.Folder, skip_code: SkipCode?) -> Frames {
  // A job is declined exactly when the renderer exits with the code that was named.
  claim any supervise(_) returned ending {
    (fails Declined) == (ending.0.status is :exited(code) and code == skip_code)
  }

  var scanner = LatencyScanner {}
  (ended, overrun) = supervise(command, timeout, folder, edit scanner)
  match ended.status {
    :exited(0) => scanner.finish()
    :exited(code) if code == skip_code => fail Declined {}
    :exited(code) => fail crash("exited with code {code}", ended.error)
    :killed(signal) => fail crash("killed by {signal_name(signal)}", ended.error)
    :canceled | :failed(:canceled) if overrun is some(problem) => fail problem
    :needs_terminal => fail hang("waiting for the terminal")
    :not_runnable => fail NotStarted { reason: "it isn't a program" }
    :failed(cause) => fail NotStarted { reason: "{cause}" }
    :canceled => fail NotStarted { reason: "the run was interrupted" }
    :timed_out | :too_large => panic("the run was given no limits")
  }
}

// How long the renderer's helpers get to finish once it has exited. One may be a logger that has
// yet to pass on its latency.
const time_for_helpers = 1s

// Returns how the renderer ended, and why if it had to be stopped.
fn supervise(
  command: Command,
  timeout: Duration,
  folder: io.Folder,
  edit scanner: LatencyScanner,
) -> (exec.RunResult, Problem?) {
  options = exec.Start {
    group: :tree(time_for_helpers),  // It hasn't ended until all that it started has.
    // It may crash hundreds of times.
    limits: [exec.ResourceLimit { resource: :core, soft: 0, hard: 0 }],
  }

  tasks.race(
    () => exec.run_streaming(command, options, on_output: chunk => scanner.add(chunk)) catch e {
      e.result
    },
    () => watch(timeout, folder),
  )
}

const tick = 50ms

// Waits until a render has to be stopped, and says why. Returns none if it's canceled first.
fn watch(timeout: Duration, folder: io.Folder) -> Problem? {
  var left = timeout, last_look = Clock.monotonic()
  while left > 0s {
    if tasks.sleep(min(left, tick)) is not :woke { return none }
    if has_oversized_file(folder) { return bad_output(oversized) }

    // A longer gap means that this program was paused, or too busy to read the render's prints.
    // That isn't charged to the render.
    now = Clock.monotonic()
    left -= min(now - last_look, tick * 2)
    last_look = now
  }

  hang("still running after {timeout}")
}

const oversized = "it wrote more than a WAV file can hold"

fn has_oversized_file(folder: io.Folder) -> Bool {
  // The renderer is free to change its folder meanwhile. What it leaves is judged once it ends.
  entries = folder.list() catch _ { return false }
  entries.any(entry => entry.stat.size > wav.max_file_bytes)
}

fn hang(detail: Str) -> Problem { Problem { symptom: :hang, detail } }
fn bad_output(detail: Str) -> Problem { Problem { symptom: :bad_output, detail } }

// The last line of standard error usually says why.
fn crash(how: Str, errors: [u8]) -> Problem {
  text = errors.trim().utf8_lossy()
  detail = if text.lines().last() is some(line) { "{how}: {line}" } else { "{how}" }
  Problem { symptom: :crash, detail }
}

fn signal_name(number: Int) -> Text {
  kind = unix.SignalKind.of_number(number) else return "signal {number}"
  "SIG{kind.name.upper_ascii()}"
}

// Finds the last `latency=N` line in standard output. An effect may print any amount around it, so
// only the start of each line is kept.
type LatencyScanner { line: List<u8> = [], declared: Frames? = 0 }

const kept_line_bytes = 64

fn LatencyScanner.add(edit self, chunk: [u8]) {
  for byte in chunk {
    if byte == '\n' { @end_line() } else if @line.size < kept_line_bytes { @line.push(byte) }
  }
}

fn LatencyScanner.end_line(edit self) {
  if @line.strip_prefix("latency=") is some(digits) {
    @declared = if @line.size < kept_line_bytes { parse_frames(digits) } else { none }
  }

  @line.clear()
}

fn LatencyScanner.finish(edit self) -> Frames {
  @end_line()
  @declared else fail bad_output("its latency isn't a number of samples")
}

fn parse_frames(digits: [u8]) -> Frames? { Frames.of(try digits.trim().to_int()) }
