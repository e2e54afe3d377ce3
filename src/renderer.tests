// A fake child can't write a file, so test/containment.sh covers what's done with the output.
import exec { FakeExec, FakeStreams, Script, Scripts }
import file_details
import system { FakeDisk }

with Exec, Scripts = FakeExec.new(),
  Net = FakeStreams.new(),
  Fs, Disk, FileInfo, FileControl = FakeDisk.new()

fn play(script: Script, skip_code: SkipCode? = none) -> Frames {
  Exec.register("effect", script)
  run("effect", 10s, io.Folder.open_or_create("work"), skip_code)
}

test "the latency is found among whatever else is printed" {
  expect play(Script {
    steps: [:stdout("{"x".repeat(999)}\nlaten"), :sleep(1s), :stdout("cy=64\r\nbye\n")],
  }) == 64

  expect play(Script { steps: [:stdout("latency=1\nlatency=2")] }) == 2
  expect play(Script {}) == 0
}

test "a latency is only declared by a line of its own, on standard output" {
  expect play(Script { steps: [:stdout("latency=2\nhost latency=9\n"), :stderr("latency=7\n")] })
    == 2
  expect play(Script { steps: [:stdout("latency=4294967295\n")] }) == 0xFFFF_FFFF
}

test "a latency that makes no sense is never taken as 0" {
  latency = each("-1", "1.5", "", "4294967296", "{"0".repeat(70)}5")
  expect play(Script { steps: [:stdout("latency={latency}\n")] }) fails Problem {
    symptom: :bad_output,
    ..,
  }
}

test "a crash is reported with the renderer's last words" {
  script = Script { code: 3, steps: [:stderr("loading\nbuffer too small\n")] }
  expect play(script) fails Problem {
    symptom: :crash,
    detail: "exited with code 3: buffer too small",
    ..,
  }

  expect play(Script { code: 1 }) fails Problem { detail: "exited with code 1", .. }
}

test "only the code that's named declines a job, whatever was printed" {
  (code, skip_code) = (each(1, 77, 255), each(none, some(1), some(77), some(255)))
  script = Script { code, steps: [:stdout("latency=soon\n")] }
  if code == skip_code {
    expect play(script, skip_code) fails Declined {}
  } else {
    expect play(script, skip_code) fails Problem { symptom: :crash, .. }
  }
}

test "a hang is killed, even if it ignores signals" {
  script = Script { steps: [:sleep(1h)], ignores_signals: true }
  expect play(script) fails Problem { symptom: :hang, detail: "still running after 10s", .. }
  expect Exec.signals.has(:kill)
}

test "a render gets all of its time, and no more" {
  expect play(Script { steps: [:sleep(9990ms), :stdout("latency=3")] }) == 3
  expect play(Script { steps: [:sleep(10010ms)] }) fails Problem { symptom: :hang, .. }
}

test "a renderer that can't start isn't blamed on the effect" {
  expect play(Script { runnable: false }) fails NotStarted { .. }
}

fn beep() -> Audio { Audio { rate: 8000, channels: 1, samples: [0.5, -0.5] } }

fn folder_with_output() -> io.Folder {
  Fs.files["work/output.wav"] = wav.encode(beep())
  io.Folder.open_to_edit("work")
}

test "an output that the renderer locked is its own fault" {
  folder = folder_with_output()
  file_details.chmod("work/output.wav", 0)
  expect read_output(folder, 2) fails Problem { detail: "its output may not be read", .. }
}

test "a failing disk isn't blamed on the effect" {
  folder = folder_with_output()
  sound = simulate(() => read_output(folder, 2)) catch e {
    expect e is io.Error(_)
    return
  }

  expect sound == beep()
}

test "a change to any part of a long input is noticed" {
  original = List.filled_by(300_000, at => u8(at % 251))
  Fs.files["work/input.wav"] = original
  folder = io.Folder.open_to_edit("work")
  expect is_input_intact(folder, original)

  io.open_to_write("work/input.wav").write_at(each(0, 150_000, 299_999, 300_000), [255])
  expect not is_input_intact(folder, original)
}

test "a job is written as README.md says" {
  preset = Preset { name: "warm", controls: Map.of_pairs([("mix", 0.5)]) }
  setup = Setup { chunks: [64], changes: [Change { at: 9, control: "mix", value: 0.25 }] }
  expect json.encode(Job(preset, setup))
    == `{"preset":"warm","controls":{"mix":0.5},"chunks":[64],`
      + `"changes":[{"at":9,"control":"mix","value":0.25}],"reloads":[]}`
}

test "a job with cuts has no reloads, and spells out its chunk sizes" {
  setup = Setup { chunks: [64], reloads: [100] }.with_reloads_as_cuts(200)
  expect json.encode(Job(Preset { name: "warm" }, setup))
    == `{"preset":"warm","controls":{},"chunks":[64,36,64,64],"changes":[],"reloads":[]}`
}
