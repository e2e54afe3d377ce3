// These run the real main on a simulated machine, where the renderer `false` always exits with 1.
import exec { Script }
import server/scenarios { CommandResult, run_command }

with scenarios

// Returns how the command ended. One that's refused must have rendered nothing and made no folder.
fn run_on(arguments: Str, name: Str, contents: [u8]) -> CommandResult {
  var ended = CommandResult {}
  scenarios.run(main, autostart: false, files: [(name, contents)], () => {
    Exec.register("false", Script { code: 1 })
    ended = run_command("--renderer false {arguments}")
    is_refused = ended.exit_code == 2
    expect Exec.calls.is_empty() == is_refused
    expect io.exists("samesound-out") != is_refused
  })

  ended
}

fn run_with_input(file: [u8]) -> CommandResult { run_on("--input in.wav", "in.wav", file) }

fn refused(reason: Str) -> CommandResult {
  CommandResult { exit_code: 2, stderr: "samesound: in.wav {reason}\n" }
}

fn crashed(canceled: Int = 11) -> CommandResult {
  stdout = """
    Crash
      #1 default, even in plain playback
        simplest: chunks of 512
          exited with code 1
          repeat: false samesound-out/run-1/bug-1.json samesound-out/run-1/input.wav samesound-out/run-1/bug-1.wav

    Presets
      default: 0 matched, 1 failed
        {canceled} canceled, since this reference failed: chunks of 512

    """
  CommandResult { exit_code: 1, stdout }
}

test "a failed reference gives exit code 1, however many setups it cancels" {
  expect run_on("--plan plan.json", "plan.json", `{"reloads":[[1],[2],[3]]}`) == crashed(23)
}

test "a failed reference has nothing to pinpoint" {
  expect run_on("--pinpoint", "unused", "") == crashed()
}

test "a code other than the skip code is still a crash" {
  expect run_on("--skip-code {each(2, 77, 255)}", "unused", "") == crashed()
}

test "a run in which everything is skipped has no bug, but doesn't exit with 0" {
  expect run_on("--skip-code 1 {each("", "--pinpoint")}", "unused", "") == CommandResult {
    exit_code: 1,
    stdout: "Presets\n  default: 0 matched, 0 failed, 12 skipped\n",
  }
}

test "a skip code has to be from 1 to 255" {
  ended = run_on("--skip-code {each("0", "256", "-1", "1.5", "x", "")}", "unused", "")
  expect ended.exit_code == 2 and ended.stdout == "" and ended.stderr.contains("--skip-code")
}

test "a plan can't ask for cuts" {
  ended = run_on("--plan plan.json --pinpoint", "plan.json", `{"cuts":[[24000]]}`)
  expect ended.exit_code == 2 and ended.stdout == "" and ended.stderr.contains("in the plan")
}

// A WAV file of 16-bit stereo.
fn pcm(samples: [u16]) -> List<u8> {
  var file = concat(["RIFF", u32(36 + 2 * samples.size).le_bytes(), "WAVEfmt "])
  file.extend([16, 0, 0, 0, 1, 0, 2, 0, 0x40, 0x1F, 0, 0, 0, 0x7D, 0, 0, 4, 0, 16, 0])
  file.extend("data")
  file.put_le32(u32(2 * samples.size))
  for sample in samples { file.put_le16(sample) }
  file
}

test "an input with no samples, or only zeros, is refused" {
  expect run_with_input(pcm(List.filled(each(0, 8), u16(0)))) == refused("has no sound in it")
}

test "one sample that isn't zero is enough" {
  expect run_with_input(pcm([0, 0, 0, 0, 0, 0, 0, 1])) == crashed()
}

test "an input that isn't finite is refused, at the first such sample" {
  nan = F32.from_bits(0x7F80_C200)
  sound = Audio { rate: 16_384, channels: 2, samples: [0.5, 0.5, 0.5, nan, nan, 0.5] }
  expect run_with_input(wav.encode(sound)) == refused("isn't finite at sample 1, channel 2")
}

// As the bits of a float.
table Sample     | bits: u32 {
  zero           | 0
  minus_zero     | 0x8000_0000
  faintest       | 1
  negative       | 0xBF00_0000
  loudest        | 0x7F7F_FFFF
  infinity       | 0x7F80_0000
  minus_infinity | 0xFF80_0000
  nan            | 0x7FC0_0000
}

type Few = Int where 1 <= it <= 3

// The silence on either side puts the samples anywhere in the file, and in any channel.
test "an input is played exactly when it's fit to judge an effect by" (
  lead: u8,
  drawn: List<Sample>,
  trail: u8,
  channels: Few,
) {
  var samples = List.filled(lead, Sample.zero) + drawn + List.filled(trail, Sample.zero)
  samples.grow_to(samples.size.round_up(channels), :zero)
  floats = samples.map(sample => F32.from_bits(sample.bits))
  expect run_with_input(wav.encode(Audio { rate: 10, channels, samples: floats }))
    == due_for(samples, channels)
}

fn due_for(samples: [Sample], channels: Few) -> CommandResult {
  for number, frame in samples.chunks(channels) {
    for channel in 1..=channels {
      if frame[channel - 1] is :infinity | :minus_infinity | :nan {
        return refused("isn't finite at sample {number}, channel {channel}")
      }
    }
  }

  is_silent = samples.all(sample => sample is :zero | :minus_zero)
  if is_silent { refused("has no sound in it") } else { crashed() }
}
