# Same Sound in Every Host

This command is for developers of audio effects. It checks that your effect sounds the same however a host, such as a music program, feeds it samples. It runs many renders at once, with different chunk sizes, control changes and save-and-reload points, and compares each with a reference. It then groups the failures by symptom, and gives the simplest setup that it found for each bug.

## Try it
The demo is an echo that has bugs on purpose, and it needs Python 3. Run this from the project's folder:

    stet build
    tmp/main --renderer demo/echo.py --plan demo/plan.json

It takes a few seconds, and exits with 1 because it finds those bugs. The fourth one begins like this:

    Click
      #4 clicky, caused by chunk size
        simplest: chunks of 441
          first differs at sample 408, channel 1: 0 instead of -0.15104666; off by up to -3.8 dBFS
          repeat: demo/echo.py samesound-out/run-1/bug-4.json samesound-out/run-1/input.wav samesound-out/run-1/bug-4.wav
        also: chunks of 441; reload at 24000 (sample 408, channel 1)

That says that the preset `clicky` clicks when it's fed 441 samples at a time. The `repeat:` line is a command that renders that again, and each `also:` line is another setup with the same bug. Samples count from 0, after the declared latency is taken off, and channels count from 1. The report ends by counting how many of each preset's setups matched and failed.

To check your own effect, write a renderer for it and pass that as `--renderer`. The plan is optional.

## Write a renderer
A renderer is a small program of yours that hosts your effect. It's started as `PROGRAM JOB.json INPUT.wav OUTPUT.wav`, several at a time. [demo/echo.py](demo/echo.py) is a whole one. The input is 32-bit float and already has the tail's silence. Each render gets its own copy, and one that changes or removes that has failed. A job looks like this:

    {"preset":"warm","controls":{"mix":0.5},"chunks":[64],"changes":[{"at":9,"control":"mix","value":0.25}],"reloads":[]}

1. Load the preset, and set its `controls`.
2. Feed the input in chunks of the listed sizes, round and round. Each change takes effect at its input sample. Just before each reload's sample, save the effect and load that into a new instance. A reload ends the chunk that it falls in, and the next size follows.
3. Print the effect's declared delay in samples, as a line such as `latency=32`. With no such line it's 0.
4. Feed that many more samples of silence, write all of the output unshifted, at the input's rate and with its channels, and exit with 0. The output has to be a regular file, and not a link.

Once the renderer has exited, whatever it started gets up to one second to finish, such as the logger of a script that begins with `exec > >(tee -a render.log)`. What that prints counts as the renderer's. Anything still running is then ended, and isn't a failure. The wait counts toward `--timeout`, and a renderer that leaves nothing running isn't waited for.

If there are jobs that your renderer can't do, it can [decline them](#skipped-setups).

## What each symptom means
| Symptom | Meaning |
|-|-|
| Crash | The renderer was killed by a signal, or exited with a code other than 0 or your skip code. |
| Hang | It was still running at the timeout, or was waiting for the terminal. |
| Unusable output | Its output was missing, unreadable, too large or in the wrong format, its `latency=` wasn't a number of samples, it changed its input, or a reference stopped early. |
| NaN or infinite samples | At least one sample isn't a finite number. |
| Silence | Nothing is heard at all, though the reference has sound. |
| Missing tail | The sound stops for good before the reference's does, having matched until then or until the input ended. |
| Wrong declared latency | The sound has *slipped*, so that it's early or late, and by the same number of samples throughout. |
| Drift | The error keeps growing, or the sound slips by an amount that isn't the same throughout. |
| Click | The sound differs now and then, but never for over 5 ms. |
| Other difference | The sound differs in some other way, such as in its level or by a longer dropout. |

One matching sample between two that differ doesn't end a difference, and counts toward a click's 5 ms. Two in a row do end it.

## Write a plan
A plan says what to try. It's a JSON object, such as [demo/plan.json](demo/plan.json), and every field is optional. Each preset is rendered with every combination of one chunk pattern, one list of changes or none, and one list of reloads or none. Each combination is called a *setup*.

| Field | | Default |
|-|-|-|
| `presets` | each has a `name`, and may have starting `controls` | one, named `default` |
| `chunks` | patterns of chunk sizes | `[[1], [64], [441], [4096], [480, 1, 127, 1024]]` |
| `changes` | lists of `{"at": SAMPLE, "control": NAME, "value": NUMBER}` | none |
| `reloads` | lists of samples | one reload, halfway through the input |
| `reference_chunk` | the references' chunk size | 512 |
| `tail` | samples of silence after the input | one second |
| `tolerance` | the largest difference that passes, where full scale is 1 | 0.00001 |

A setup is compared with its *reference*, which has the same preset and control changes, in chunks of `reference_chunk` and with no reloads. A reference is rendered twice, and if the two disagree, the preset is unrepeatable and isn't judged. If a reference fails, the setups that need it are canceled.

## Options and exit codes
| Option | | Default |
|-|-|-|
| `--renderer PROGRAM` | your program that hosts the effect | required |
| `--plan FILE` | what to try | the defaults above |
| `--input FILE` | a WAV file: 16-, 24- or 32-bit PCM, or 32-bit float | a second of sweep and noise, 48 kHz stereo |
| `--out FOLDER` | gets a new `run-N`, with the input, and each bug's job beside its reference's. The renderer can't be inside it | `samesound-out` |
| `--jobs N` | renders at once | one for each core |
| `--timeout TIME` | a render that takes longer is a hang | `60s` |
| `--pinpoint` | spend more renders on finding [each bug's real cause](#pinpointing) | off |
| `--skip-code N` | the exit code, from 1 to 255, by which your renderer [declines a job](#skipped-setups) | none |

The command exits with 0 if everything matched, 1 for a failure, a skipped setup or an unrepeatable preset, and 2 if it couldn't finish.

An `--input` with no samples, or only zeros, is refused with 2, before anything is rendered or a run folder is made. So is one with a NaN or an infinity, and the first is named. One sample that isn't zero is enough, but a very quiet input can still hide a difference, which may stay within the tolerance.

## Narrowing
A failure is *steady* if a second render shows the same symptom. It's then narrowed by leaving out more and more of its chunk sizes, reloads and changes, so long as it keeps its symptom. The setup with the fewest of those is the simplest. Narrowing stops after 200 tries for each failure, and a try counts even if its setup was judged before. After that it only tries leaving out each whole condition, so that no needless cause is named. Where that leaves a bug's simplest setup unfinished, the line `narrowing stopped early` follows its `repeat:` line. That setup does show the bug, but a simpler one may too. Another failure that's met on the way is still reported, and gets 200 tries of its own.

## Intermittent failures
A setup that fails is rendered a second time, whether it was planned or met while narrowing. If both renders show the same symptom, the failure is steady, and is narrowed to its cause. Otherwise it's intermittent, and is reported as the first render that failed. It isn't narrowed, and narrowing never goes through it. A preset's intermittent failures with one symptom form one bug, headed like `#1 warm, intermittent`. Each counts once as failed, and an intermittent reference cancels what needs it.

This can't rule out chance. A renderer that crashes at random once in 20 renders will crash twice running on about one setup in 400, and that's given a cause that it doesn't have. A setup that matches is rendered only once, so a rare fault can be missed. And a chance failure can stop narrowing early, so that a steady bug is given more causes than it needs.

## Skipped setups
To decline a job, such as one with a reload for a preset that can't be saved, exit with a code that you use for nothing else, say 77, and pass `--skip-code 77`. You can do that at any point, since whatever that render printed or wrote is ignored.

With `--skip-code N`, a render that exits with N has its setup skipped. It isn't a bug, and isn't rendered again or narrowed. If a reference is skipped, so is each setup that needs it, without being rendered. Narrowing passes over a skipped setup, and tries the next. Any other code, or any signal, is still a crash.

A preset's line counts its planned setups that were skipped, references included, if there were any:

    warm: 6 matched, 1 failed, 5 skipped

Those weren't compared, so the run exits with 1 even if it found no bug. And a skip hides no failure: a setup whose first render fails, and whose second exits with N, is intermittent.

## Pinpointing
`--pinpoint` takes four more steps for steady failures. The setups that it tries are judged, reported and counted like any that narrowing meets.

1. **The reload, or its cut?** A reload ends the chunk that it falls in, and the next size follows. So a narrowed failure's reloads are tried as cuts, which give the same chunks with nothing saved or loaded. The cut setup takes its place if it steadily has the same symptom, and sounds the same within the tolerance. For a crash, a hang, unusable output or samples that aren't finite, the symptom is enough. It's printed like `chunks of 512; cut at 24000`, and its job has no reloads and spells out every chunk's size. Each cut counts as one item of "chunk size", and of two equally simple setups, one with no cut is the simpler.
2. **What only changes the symptom.** If the failure has a first sample, all control changes are left out, then all reloads, then the chunk pattern with its cuts. Where the rest fails steadily at the same sample and channel, with any symptom, that condition stays out and is no longer a cause. `same start:` gives what was left of the bug's simplest setup.
3. **The edge.** If chunk size is a cause, and the simplest setup has one size and no cut, the gap between that size and the reference's is halved until two neighbors are left. There may be other edges. If a size is intermittent or skipped, it prints `edge: not found`.
4. **The reference again.** Last, each accepted reference that a steady bug's simplest setup was judged against is rendered once more. If it sounds different, the preset is unrepeatable. If it fails, it's an intermittent failure, but cancels nothing. If it's declined, it counts as skipped, and what was judged against it stands.

With `--pinpoint`, one of the demo's bugs has these lines, among others:

    #5 sagging, caused by chunk size
      simplest: chunks of 441; reload at 24000
      same start: chunks of 441
      edge: chunks of 441 show it, but not 442

## Limits
- An effect that's always silent passes, since it matches its references.
- Samples before the declared latency aren't checked, even for NaN.
- `latency=` only counts at the start of a line. After other text, it's ignored without a warning.
- With `--pinpoint`, any steady crash of the cut setup clears a crashing reload, even if it's a different crash.
- A renderer that prints very much can be slowed into its timeout, since it waits for its prints to be read.
- A click of two or more samples on a sound's own edge or beat can still be called a slip, and so be listed under Drift or Wrong declared latency.
- A renderer that leaves a daemon running costs a second for each render.
- The helpers' second runs on while the command is paused. A logger that has more than a pipeful (usually 64 KB) left to print can then be ended before it's done, and a `latency=` line in the rest is lost.
- A renderer runs with your rights, and isn't in a sandbox. It's stopped, as Unusable output, if a file in its own folder passes 4 GB. One that fills the disk in another way, uses up the memory or reaches for other renders' files can still spoil the run.

## What's proved, and what's only tested
These are proved for every input:
- An `--input` only reaches the renderer if it isn't all zeros, and has no NaN or infinity.
- A render is shifted by its declared latency and by nothing else, and a mismatch names the exact first sample and channel that's beyond the plan's tolerance.
- A reference is accepted exactly when its two renders are complete and finite, and agree. Any other setup is only rendered once its own reference is accepted, and matches exactly when its first render is within the tolerance to the end of the tail.
- A setup is only canceled if its own reference wasn't accepted, or the preset's references disagreed.
- A failure is steady exactly when both of its renders have the same symptom.
- Only your skip code declines a job, and a setup whose first render fails is never skipped.
- Narrowing keeps the symptom, never makes a setup more complex, and ends at one that failed steadily.
- While a preset is still judged, pinpointing drops no failure and changes no symptom. Any cut setup or same start that it gives failed steadily, and an edge's sizes differ by one.
- Each failure of a judged preset is in a bug with its symptom and causes, and none has a simpler setup than its bug gives.
- The exit code is 0 only if every planned setup of every preset was judged to match.

Those proofs rely on three things that are only tested: that each setup gets its own stored verdict back, how a setup's simplicity is counted, and all reading and writing, from WAV files and the `latency=` line to the printed report.

The rest is also only tested, with fake effects, plain models, simulated faults and real processes. That includes:
- Naming symptoms and causes, collecting and counting the setups' results, and reporting a preset as unrepeatable.
- That the plan has every combination, and that an effect with no bugs passes.
- How simple a setup narrowing finds, and its limit of 200 tries.
- That a cut sounds like its reload, which bugs get an edge, and which references are rendered again.
- That a bug that's only met while narrowing is reported, and that a judged preset's results don't depend on the order in which renders finish.
- That a crash or a hang costs only its own render, that a pause isn't taken for a hang, and that nothing is left running.

To run the checks, use `stet prove` and `stet test --scripts`. [slow/pinpoint_speed.sh](slow/pinpoint_speed.sh) times `--pinpoint` on large plans, and is run by hand.
