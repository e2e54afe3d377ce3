# Reviews

## 2027-01-09, at a909881
Three bugs were found. None of them passed a render that differs, or lost a failure.

### Bugs, worst first
**1. `--pinpoint` takes minutes for a few more renders, on a large plan whose reloads turn out to be cuts.**
- Input: a mono float WAV of 4,000 samples of noise, and a fast renderer that copies it, but zeroes the last sample of each chunk whose size isn't a multiple of 4 (except the final chunk). The plan has the default chunks, C lists of changes and R lists of reloads:

      {"tail": 100,
       "changes": [[{"at": 100*i + 1, "control": "mix", "value": 0.5}] for i in range(C)],
       "reloads": [[500*j + 4*k + 1 for j in range(8)] for k in range(R)]}

- Right: about as long with `--pinpoint` as without, since it adds under 2% to the renders.
- Seen, on four cores. The reports were complete, and nothing was printed during the wait.

  | C, R | Planned setups | Without | With `--pinpoint` |
  |-|-|-|-|
  | 10, 25 | 1,716 | 5,115 renders, 9 s | 5,203 renders, 16 s |
  | 15, 40 | 3,936 | 11,760 renders, 17 s | 11,878 renders, 136 s |
  | 20, 50 | 6,426 | 19,215 renders, 30 s | 19,353 renders, 1,000 s |

**2. A click of one sample is reported as drift, with a slip that isn't there, when the input is a tone or a constant.**
- Input: a second of a 1 kHz sine at 44.1 kHz, mono float at level 0.5, starting at phase 0. The plan is `{"chunks":[[441]],"reloads":[]}`. The renderer copies its input, but zeroes sample 440 when its chunks are `[441]`.
- Right: Click. By NOTES.md that's a difference that never lasts over 5 ms, and drift is a growing error or a slip in time. Here every other sample is identical. A 997 Hz tone does give Click.
- Seen: Drift, with `first differs at sample 440, channel 1: 0 instead of -0.070997156; 441 samples late by sample 440`. That sends the developer after a timing bug.
- The same happens at 48 kHz with sample 479 zeroed. With a second of the constant 0.5 at 48 kHz, zeroing sample 5000 gives `5,001 samples late`, and sample 47000 gives `1,000 samples early`, while sample 20000 gives Click. On that input, the demo's own `clicky` preset is listed under Drift, as `409 samples late`.

**3. A dropout of 229 ms is reported as a click, when the input is a 1 kHz tone at 48 kHz.**
- Input: a second of that sine, and the plan of bug 2. The renderer zeroes samples 10000 to 20999 when its chunks are `[441]`.
- Right: Other difference, since a click never lasts over 5 ms. That's what a 997 Hz tone gives, and so does 1 kHz at 44.1 kHz.
- Seen: Click, with `first differs at sample 10000, channel 1: 0 instead of 0.4330127; off by up to -6.0 dBFS`. Nothing says that the sound is gone for 11,000 samples.

### For the owner to decide
Each was tried, and does as README.md or NOTES.md says, or isn't ruled out by them.
- **Should a different crash clear a reload of blame?** A renderer aborts on any reload, and exits with 1 if a size in its job isn't a power of two. With `{"chunks":[],"reloads":[[24000]]}` and `--pinpoint`, the only bug is "caused by chunk size", with `cut at 24000` and `exited with code 1`. The real abort is left as an `also:` line, and "save and reload" is never named, since for a crash the symptom is enough.
- **Should an effect that only ever writes silence pass?** It gets `12 matched, 0 failed` and exits with 0, as a plug-in that's muted for want of a license would. A silent input is refused, but a silent reference isn't.
- **Should the samples before the declared latency be checked?** A renderer that declares 32, and fills those 32 samples with NaN in every setup but the reference, exits with 0. A host that's playing live would pass them on.
- **Should a `latency=` that doesn't start its line be ignored without a word?** If the effect prints `loading... ` with no newline just before it, the latency is taken as 0. A renderer that wrongly declared 32 in that way, for one chunk size, exited with 0.

### What was tried, and held
- About 500 random plans, with a renderer that matched, declined, crashed, clicked or fell silent by a hash of its job, sometimes differently each time. All had `--skip-code`, and two in three had `--pinpoint`. Each report's setups, symptoms, edges and counts were held against a log of the renders. Two oddities were let go: an edge stands if the reference's last render is declined or has another symptom, and two cut setups with the same job are each rendered.
- Renderers that leave daemons, flood either output, stop or signal themselves, write a pipe or a socket, remove their folder, or declare the largest latency. Some of them also declined the job. SIGINT, SIGQUIT and SIGKILL in mid-run left nothing running.
- Fifteen kinds of fault on nine kinds of input, with and without a tail, which led to bugs 2 and 3.
- Odd plans, names and values of `--skip-code`. Inputs that were piped, linked, cut short or taken from an earlier run. An `--out` that's a link, has spaces or isn't a folder, and a full standard output.
- A plan of 60,200 setups took 37 s and 287 MB. A render of 2.2 GB, with `--jobs 1`, took 74 s and 8.5 GB, and its click was found.
- With a hard limit of 1,024 open files, `--jobs 64` works, and `--jobs 128` stops with 2 and says why. A soft limit does no harm.
