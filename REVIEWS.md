# Reviews

## 2027-01-09, at a909881
Three bugs were found. None of them passed a render that differs, or lost a failure.

### Bugs, worst first
**1. `--pinpoint` takes minutes for a few more renders, on a large plan whose reloads turn out to be cuts.**
- Input: a mono float WAV of 4,000 samples of noise, and a fast renderer that copies it, but zeroes the last sample of each chunk whose size isn't a multiple of 4 (except the final chunk). The plan has the default chunks, C lists of changes and R lists of reloads:

      {"tail": 100,
       "changes": [[{"at": 100*i + 1, "control": "mix", "value": 0.5}] for i in range(C)],
       "reloads": [[500*j + 4*k + 1 for j in range(8)] for k in range(R)]}

- Right: about as long with `--pinpoint` as without, since it adds under 2% to the renders.
- Seen, on four cores. The reports were complete, and nothing was printed during the wait.

  | C, R | Planned setups | Without | With `--pinpoint` |
  |-|-|-|-|
  | 10, 25 | 1,716 | 5,115 renders, 9 s | 5,203 renders, 16 s |
  | 15, 40 | 3,936 | 11,760 renders, 17 s | 11,878 renders, 136 s |
  | 20, 50 | 6,426 | 19,215 renders, 30 s | 19,353 renders, 1,000 s |

**2. A click of one sample is reported as drift, with a slip that isn't there, when the input is a tone or a constant.**
- Input: a second of a 1 kHz sine at 44.1 kHz, mono float at level 0.5, starting at phase 0. The plan is `{"chunks":[[441]],"reloads":[]}`. The renderer copies its input, but zeroes sample 440 when its chunks are `[441]`.
- Right: Click. By NOTES.md that's a difference that never lasts over 5 ms, and drift is a growing error or a slip in time. Here every other sample is identical. A 997 Hz tone does give Click.
- Seen: Drift, with `first differs at sample 440, channel 1: 0 instead of -0.070997156; 441 samples late by sample 440`. That sends the developer after a timing bug.
- The same happens at 48 kHz with sample 479 zeroed. With a second of the constant 0.5 at 48 kHz, zeroing sample 5000 gives `5,001 samples late`, and sample 47000 gives `1,000 samples early`, while sample 20000 gives Click. On that input, the demo's own `clicky` preset is listed under Drift, as `409 samples late`.

**3. A dropout of 229 ms is reported as a click, when the input is a 1 kHz tone at 48 kHz.**
- Input: a second of that sine, and the plan of bug 2. The renderer zeroes samples 10000 to 20999 when its chunks are `[441]`.
- Right: Other difference, since a click never lasts over 5 ms. That's what a 997 Hz tone gives, and so does 1 kHz at 44.1 kHz.
- Seen: Click, with `first differs at sample 10000, channel 1: 0 instead of 0.4330127; off by up to -6.0 dBFS`. Nothing says that the sound is gone for 11,000 samples.

### For the owner to decide
Each was tried, and does as README.md or NOTES.md says, or isn't ruled out by them.
- **Should a different crash clear a reload of blame?** A renderer aborts on any reload, and exits with 1 if a size in its job isn't a power of two. With `{"chunks":[],"reloads":[[24000]]}` and `--pinpoint`, the only bug is "caused by chunk size", with `cut at 24000` and `exited with code 1`. The real abort is left as an `also:` line, and "save and reload" is never named, since for a crash the symptom is enough.
- **Should an effect that only ever writes silence pass?** It gets `12 matched, 0 failed` and exits with 0, as a plug-in that's muted for want of a license would. A silent input is refused, but a silent reference isn't.
- **Should the samples before the declared latency be checked?** A renderer that declares 32, and fills those 32 samples with NaN in every setup but the reference, exits with 0. A host that's playing live would pass them on.
- **Should a `latency=` that doesn't start its line be ignored without a word?** If the effect prints `loading... ` with no newline just before it, the latency is taken as 0. A renderer that wrongly declared 32 in that way, for one chunk size, exited with 0.

### What was tried, and held
- About 500 random plans, with a renderer that matched, declined, crashed, clicked or fell silent by a hash of its job, sometimes differently each time. All had `--skip-code`, and two in three had `--pinpoint`. Each report's setups, symptoms, edges and counts were held against a log of the renders. Two oddities were let go: an edge stands if the reference's last render is declined or has another symptom, and two cut setups with the same job are each rendered.
- Renderers that leave daemons, flood either output, stop or signal themselves, write a pipe or a socket, remove their folder, or declare the largest latency. Some of them also declined the job. SIGINT, SIGQUIT and SIGKILL in mid-run left nothing running.
- Fifteen kinds of fault on nine kinds of input, with and without a tail, which led to bugs 2 and 3.
- Odd plans, names and values of `--skip-code`. Inputs that were piped, linked, cut short or taken from an earlier run. An `--out` that's a link, has spaces or isn't a folder, and a full standard output.
- A plan of 60,200 setups took 37 s and 287 MB. A render of 2.2 GB, with `--jobs 1`, took 74 s and 8.5 GB, and its click was found.
- With a hard limit of 1,024 open files, `--jobs 64` works, and `--jobs 128` stops with 2 and says why. A soft limit does no harm.

## 2027-01-09, again, at 24ff759
Two more bugs were found, and the first can pass a render that should fail. The code is as it was at the last review, so that review's bugs still stand.

### Bugs, worst first
**1. A `latency=` line is often lost if the renderer logs its output through `tee`. A correct effect is then blamed, and a wrong one can pass.**
- Input: the default plan and signal, and this script as the renderer. `delay` is a small C program that writes 32 silent samples and then its input, prints `latency=32`, and exits at once.

      #!/bin/bash
      exec > >(tee -a render.log)
      ./delay "$@"

- Right: `12 matched, 0 failed`, since the script does all that README.md asks. Piped into `cat` by hand, it printed the line 1,000 times out of 1,000. By rule 1 a render is shifted by the delay that it declares. If the line can't be read, the user should at least be told that.
- Seen: 38 of 40 runs exited with 1, and none gave a warning. Five said `unrepeatable, so not judged`. The other 33 reported Wrong declared latency, `32 samples late`. Most of those bugs were intermittent, but 19 were given a cause, such as `caused by chunk size` with `simplest: chunks of 4096`. With `--jobs 1`, all of 20 runs exited with 1.
- It also passes a wrong latency. With the plan `{"chunks":[[441]],"reloads":[]}`, this renderer should always fail as 32 samples early. It exited with 0 in 14 of 100 runs.

      #!/bin/bash
      exec > >(tee -a render.log)
      cp "$2" "$3"
      if grep -qF "[441]" "$1"; then echo latency=32; fi

- It depends on timing. `delay` alone passed all of 40 runs, and so did a script with `./delay "$@" | tee -a render.log`. The Python demo in place of `delay` passed all of 10.

**2. Narrowing one ordinary sweep of a control takes minutes, and fills gigabytes of disk.**
- Input: a fast renderer of a gain, which starts at 1. It has a common fault: it applies each change from the start of the chunk that the change falls in. The plan has one list of changes, for an input of N samples:

      {"changes": [[{"at": at, "control": "gain", "value": round(0.2 + 0.8*at/N, 6)}
                    for at in range(0, N, STEP)]]}

- Right: a report in seconds. One change is enough to show this fault, and the first row below reports it at once. NOTES.md does say that narrowing has no budget, but in the run that finished, the extra work found no other cause.
- Seen, on four cores and without `--pinpoint`. Nothing was printed during the wait, and a run that's stopped gives no report.

  | Input, STEP | The rest of the plan | Renders | Time | Disk in `--out` |
  |-|-|-|-|-|
  | test signal, 200 | `"chunks":[[64]],"reloads":[]` | 43 | 0.2 s | |
  | test signal, 200 | that, and `"reference_chunk":256` | 16,827 | 60 s, and 184 s another time | 3 GB |
  | test signal, 128 | the same as the row above | over 37,000 | stopped after 560 s | 6.7 GB and growing |
  | a second of stereo noise at 96 kHz, 256 | all defaults | over 115,000 | stopped after 500 s | 28 GB and growing |

- The second row has just four planned setups. It ends with a Click that needs one change, and an Other difference with the same causes, whose "simplest" setup is a line of 93 changes.

### For the owner to decide
- **Should the time that a renderer spends waiting for its prints to be read count toward its timeout?** One that prints a line for each chunk (420 MB in chunks of 1, on five minutes of input) takes 3 to 4 s when it's piped into `cat`. With two presets and `--timeout 10s`, it was reported as a Hang, once as `caused by chunk size`. It passed with one preset, and with eight presets at the default timeout.

### What was tried, and held
- 64 WAV inputs: each encoding, plain and extensible, with 1 to 6 channels and with odd-sized extra sections. Each reached the renderer sample for sample.
- Slips of 1, 8,192 and 8,193 samples in both directions, a latency that follows the chunk size, a line that ends in CRLF, swapped channels, and a difference in the very last sample.
- Up to 3,000 changes or 240 reloads in one list, with faults that need many of them, such as a queue that overflows at 129. Those were narrowed in under 4 s.
- 300 changes on three samples kept their order. Plans with a repeated field, a byte order mark, nulls and extreme numbers were read rightly or refused. One oddity was let go: a control's value may be the text `"NaN"`, which reaches the job as text.
- The renderer's environment, signals and limits, a crash message after a million lines, and `nohup`.
- Eight runs at once into one `--out`, which each got a folder. Removing that folder, or rebuilding the renderer, in mid-run stopped the run with a message, and blamed nothing on the effect.
- Five minutes of input with `--pinpoint` took 10 s. The time for 100, 400 and 2,000 failing presets grew about in proportion.
