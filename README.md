# Same Sound in Every Host

Checks that an audio effect sounds the same however a host feeds it samples. It runs many renders at once, with different chunk sizes, control changes and save-and-reload points, and compares each with a reference. Failures are grouped by symptom, each with the simplest setup found that shows it.

    stet build
    tmp/main --renderer demo/echo.py --plan demo/plan.json

The demo needs Python 3, and has bugs on purpose. Part of its report:

    Click
      #4 clicky, caused by chunk size
        simplest: chunks of 441
          first differs at sample 408, channel 1: 0 instead of -0.15104666; off by up to -3.8 dBFS
          repeat: demo/echo.py samesound-out/run-1/bug-4.json samesound-out/run-1/input.wav samesound-out/run-1/bug-4.wav
        also: chunks of 441; reload at 24000 (sample 408, channel 1)

Samples count from 0, after the declared latency is taken off. Channels count from 1.

A Click is a difference that never lasts over 5 ms. One matching sample between two that differ doesn't end a difference, and counts toward its 5 ms. Two in a row do end it.

| Option | | Default |
|-|-|-|
| `--renderer PROGRAM` | your program that hosts the effect | required |
| `--plan FILE` | what to try | the defaults below |
| `--input FILE` | a WAV file: 16-, 24- or 32-bit PCM, or 32-bit float | a second of sweep and noise, 48 kHz stereo |
| `--out FOLDER` | gets a new `run-N`, with the input, and each bug's job beside its reference's. The renderer can't be inside it | `samesound-out` |
| `--jobs N` | renders at once | one for each core |
| `--timeout TIME` | a render that takes longer is a hang | `60s` |
| `--pinpoint` | spend more renders on finding [each bug's real cause](#pinpointing) | off |
| `--skip-code N` | the exit code, from 1 to 255, by which your renderer [declines a job](#skipped-setups) | none |

It exits with 0 if everything matched, 1 for a failure, a skipped setup or an unrepeatable preset, and 2 if it couldn't finish.

An `--input` with no samples, or only zeros, is refused with 2, before anything is rendered or a run folder is made. So is one with a NaN or an infinity, and the first is named. One sample that isn't zero is enough, but a very quiet input can still hide a difference, which may stay within the tolerance.

## Narrowing
A steady failure is narrowed by leaving out more and more of its chunk sizes, reloads and changes, so long as it keeps its symptom. That stops after 200 tries for each failure, and a try counts even if its setup was judged before. After that it only tries leaving out each whole condition, so that no needless cause is named. Where that leaves a bug's simplest setup unfinished, the line `narrowing stopped early` follows its `repeat:` line. That setup does show the bug, but a simpler one may too. Another failure that's met on the way is still reported, and gets 200 tries of its own.

## Intermittent failures
A setup that fails is rendered a second time, whether it was planned or met while narrowing. If both renders show the same symptom, the failure is steady, and is narrowed to its cause. Otherwise it's intermittent, and is reported as the first render that failed. It isn't narrowed, and narrowing never goes through it. A preset's intermittent failures with one symptom form one bug, headed like `#1 warm, intermittent`. Each counts once as failed, and an intermittent reference cancels what needs it.

This can't rule out chance. A renderer that crashes at random once in 20 renders will crash twice running on about one setup in 400, and that's given a cause that it doesn't have. A setup that matches is rendered only once, so a rare fault can be missed. And a chance failure can stop narrowing early, so that a steady bug is given more causes than it needs.

## Skipped setups
With `--skip-code N`, a render that exits with N has its setup skipped. It isn't a bug, and isn't rendered again or narrowed. If a reference is skipped, so is each setup that needs it, without being rendered. Narrowing passes over a skipped setup, and tries the next. Any other code, or any signal, is still a crash.

A preset's line counts its planned setups that were skipped, references included, if there were any:

    warm: 6 matched, 1 failed, 5 skipped

Those weren't compared, so the run exits with 1 even if it found no bug. And a skip hides no failure: a setup whose first render fails, and whose second exits with N, is intermittent.

## Pinpointing
`--pinpoint` takes four more steps for steady failures. The setups that it tries are judged, reported and counted like any that narrowing meets.

1. **The reload, or its cut?** A reload ends the chunk that it falls in, and the next size follows. So a narrowed failure's reloads are tried as cuts, which give the same chunks with nothing saved or loaded. The cut setup takes its place if it steadily has the same symptom, and sounds the same within the tolerance. For a crash, a hang, unusable output or samples that aren't finite, the symptom is enough. It's printed like `chunks of 512; cut at 24000`, and its job has no reloads and spells out every chunk's size. Each cut counts as one item of "chunk size", and of two equally simple setups, one with no cut is the simpler.
2. **What only changes the symptom.** If the failure has a first sample, all control changes are left out, then all reloads, then the chunk pattern with its cuts. Where the rest fails steadily at the same sample and channel, with any symptom, that condition stays out and is no longer a cause. `same start:` gives what was left of the bug's simplest setup.
3. **The edge.** If chunk size is a cause, and the simplest setup has one size and no cut, the gap between that size and the reference's is halved until two neighbors are left. There may be other edges. If a size is intermittent or skipped, it prints `edge: not found`.
4. **The reference again.** Last, each accepted reference that a steady bug's simplest setup was judged against is rendered once more. If it sounds different, the preset is unrepeatable. If it fails, it's an intermittent failure, but cancels nothing. If it's declined, it counts as skipped, and what was judged against it stands.

Some lines of one of the demo's bugs:

    #5 sagging, caused by chunk size
      simplest: chunks of 441; reload at 24000
      same start: chunks of 441
      edge: chunks of 441 show it, but not 442

## The plan
It's a JSON object, such as [demo/plan.json](demo/plan.json), and every field is optional. Each preset is rendered with every combination of one chunk pattern, one list of changes or none, and one list of reloads or none.

| Field | | Default |
|-|-|-|
| `presets` | each has a `name`, and may have starting `controls` | one, named `default` |
| `chunks` | patterns of chunk sizes | `[[1], [64], [441], [4096], [480, 1, 127, 1024]]` |
| `changes` | lists of `{"at": SAMPLE, "control": NAME, "value": NUMBER}` | none |
| `reloads` | lists of samples | one reload, halfway through the input |
| `reference_chunk` | the references' chunk size | 512 |
| `tail` | samples of silence after the input | one second |
| `tolerance` | the largest difference that passes, where full scale is 1 | 0.00001 |

A render's reference has the same preset and control changes, in chunks of `reference_chunk` and with no reloads. It's rendered twice, and if the two disagree, the preset is unrepeatable and isn't judged.

## The renderer
It's started as `PROGRAM JOB.json INPUT.wav OUTPUT.wav`, several at a time. [demo/echo.py](demo/echo.py) is a whole one. The input is 32-bit float and already has the tail's silence. Each render gets its own copy, and one that changes or removes that has failed. A job looks like this:

    {"preset":"warm","controls":{"mix":0.5},"chunks":[64],"changes":[{"at":9,"control":"mix","value":0.25}],"reloads":[]}

1. Load the preset, and set its `controls`.
2. Feed the input in chunks of the listed sizes, round and round. Each change takes effect at its input sample. Just before each reload's sample, save the effect and load that into a new instance. A reload ends the chunk that it falls in, and the next size follows.
3. Print the effect's declared delay in samples, as a line such as `latency=32`. With no such line it's 0.
4. Feed that many more samples of silence, write all of the output unshifted, at the input's rate and with its channels, and exit with 0. The output has to be a regular file, and not a link.

Once the renderer has exited, whatever it started gets up to one second to finish, such as the logger of a script that begins with `exec > >(tee -a render.log)`. What that prints counts as the renderer's. Anything still running is then ended, and isn't a failure. The wait counts toward `--timeout`, and a renderer that leaves nothing running isn't waited for. The second runs on while the command is paused, so a logger that has more than a pipeful (usually 64 KB) left to print can then be ended before it's done.

To decline a job, such as one with a reload for a preset that can't be saved, exit with a code that you use for nothing else, say 77, and pass `--skip-code 77`. You can do that at any point, since whatever that render printed or wrote is ignored. Its setup is then [skipped](#skipped-setups).

## Limits
- An effect that's always silent passes, since it matches its references.
- Samples before the declared latency aren't checked, even for NaN.
- `latency=` only counts at the start of a line. After other text, it's ignored without a warning.
- With `--pinpoint`, any steady crash of the cut setup clears a crashing reload, even if it's a different crash.
- A renderer that prints very much can be slowed into its timeout, since it waits for its prints to be read.

## What's proved, and what's tested
Each point below says what's proved for every input, and then where that proof stops. They share three gaps, which are only tested:
- **Remembering verdicts.** Each setup is judged once, and its verdict is stored for whatever needs it later. The proofs cover how renders lead to a verdict, and what's done with a stored one. They don't show that each setup gets its own verdict back. Every "was judged" below rests on that, even for the exit code.
- **Reading and writing.** That's the options, WAV files, the `latency=` line, how a renderer ended, the jobs' files, the sound that's kept on disk for comparing, and the printed report.
- **Which setup is simpler.** It's the one with fewer chunk sizes, changes, reloads and cuts. The proofs take the program's own count of those on trust.

What's proved:
- **The input.** An `--input` is only passed to the renderer if it has a sample that isn't zero, and no NaN or infinity. That other inputs are accepted, and that a refusal names the right sample and makes no folder, are only tested.
- **Comparing.** Each render is shifted by the latency that it declared, and by nothing else. The comparison finds the exact first sample and channel that's beyond the tolerance, and finds none only if there's none. Naming the symptom can't drop or move that mismatch. An output whose rate or number of channels isn't the input's is never compared. Output past the end of the tail isn't held in memory.
- **References.** Each is rendered twice, unless its first render is declined. A render is *usable* if it lasts to the end of the tail, with no NaN or infinity. A reference is accepted exactly when both renders are usable and agree. If a render is neither usable nor declined, the reference fails as the first such render did, and that's steady exactly when the other has the same symptom. If both are usable but they differ, that's a disagreement, and one that's recorded is never forgotten. That the preset is then reported as unrepeatable is only tested.
- **Other setups.** Each is rendered just as it was asked for (for cuts, see Pinpointing below), and only once the reference with its own control changes has been accepted. It's only canceled if that reference was neither accepted nor skipped, or if two of the preset's reference renders disagreed. It matches exactly when its first render is within the plan's tolerance, over the whole input and tail. If that render fails, there's a second. The setup then fails as the first did, and that's steady exactly when the second has the same symptom.
- **Skipping.** A job is only declined if its renderer exited with the code of `--skip-code`, so without that option none is. A setup whose first render is declined is skipped, with no second render. A reference is also skipped if its first render is usable and its second is declined. Any other setup is only skipped if it was declined or its reference was skipped, and in the second case it isn't rendered. A setup whose first render fails is never skipped. That exiting with the code always declines the job, that narrowing goes on past a skip, and counting the skipped setups, are only tested.
- **Narrowing.** It keeps the symptom, and never gives a more complex setup. The setup that it gives was judged to fail steadily, in just the way that's given with it. An intermittent failure is left as it was found. That it finds a simple setup, its limit of 200 tries, and when it says that it stopped early, are only tested.
- **Pinpointing.** Its steps aren't taken without `--pinpoint`. They drop no failure, change no failure's symptom, and cancel nothing more, so long as the preset is still judged. But if their extra renders show that it's unrepeatable, none of its failures is reported. An intermittent failure is left as it was.
  - Cuts. A failure's simplest setup is only replaced by one with no reloads that was judged to fail steadily, in the way that's given with it. Unless the symptom alone is enough, the check that the two sound alike has passed. That check itself, whose answer is remembered for each pair, is only tested. So is that the cut job has the same chunks as the reloads gave, right through the latency.
  - Same start. What's left after clearing a condition was judged to fail steadily, from the same sample and channel. That the conditions are tried in order, and that all are cleared that can be, are only tested.
  - The edge. Its two sizes differ by one. With the bug's own changes and reloads, the first is the bug's size or was judged to have its symptom steadily, and the second matched or steadily had another symptom. Which bugs get an edge, that one is found, and withdrawing it if a reference's last render shows the symptom, are only tested.
  - The reference again. Its last render only passes if it's usable and within the tolerance of the sound that was kept. A preset with no steady bug gets no such render. Which references get one, and counting one that fails or is declined, are only tested.
- **Grouping.** Each failure of a judged preset is in a bug with that preset, its symptom and its causes. No bug mixes symptoms, and a preset has only one for each symptom and causes. A bug with causes has only steady failures, and a preset's intermittent ones form one bug for each symptom. A bug's simplest setup is that of one of the preset's failures, and none of the bug's failures has a simpler one. Naming the causes, and collecting every setup's result, are only tested.
- **The exit code.** A run only exits with 0 if every setup in the plan was judged to match, for every preset. One that finishes with a failure, a canceled or skipped setup or an unrepeatable preset exits with 1. One that stops on an error exits with 2, unless a signal ends it. That the plan has every combination, and that an effect with no bugs gets 0, are only tested.

Also only tested:
- In simulation and against a plain model: that every planned setup is counted, that no simpler or intermittent failure is left out of the report, and that a judged preset's results don't depend on the order in which renders finish.
- Against a plain model of `--pinpoint`: each failure's simplest setup and causes, each bug's edge, and that every setup that they rest on was really rendered.
- With real processes: that a crash, a hang, a file that keeps growing, a changed input or a link for an output fails that render alone, that what a renderer's helpers print within their second counts, that nothing is left running, that a pause isn't taken for a hang, that renders are given your input, and that `--jobs` of them run at once.
- That a search which stops early names no needless cause, and hides no failure that it met.
- That the work between renders keeps in step with their number. [slow/pinpoint_speed.sh](slow/pinpoint_speed.sh) times `--pinpoint` on large plans, and is run by hand.
- The rules of thumb that name symptoms.

A renderer runs with your rights, and isn't in a sandbox. It's stopped if a file in its own folder passes 4 GB. One that fills the disk in another way, uses up the memory or reaches for other renders' files can still spoil the run.
