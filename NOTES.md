# Notes

## Rules that must always hold
1. My render is shifted by the delay that my effect declares, and by nothing else.
2. Every mismatch names its exact first sample, and a render that differs never passes, whatever its symptom is called (32-bit PCM is compared after rounding).
3. If two reference renders disagree, that preset is reported as unrepeatable and isn't judged.
4. A failed reference cancels only the comparisons that need it.
5. A render that crashes, hangs or spoils its own files costs me that render alone, and nothing is left running.
6. The simplest setup that I'm given was really rendered, and showed the same symptom. No simpler one that showed it is kept from me.
7. No failure of a judged preset is hidden by pinpointing, or by stopping narrowing early. Every planned setup that fails is in the report under its first failed render's symptom, and what's reported doesn't depend on the order in which renders finish.
8. A cause is only named for a setup that showed the same symptom twice. A condition is only cleared of blame by a setup without it that was really rendered, and failed steadily.
9. A setup that failed even once is never counted as matched, and the exit code is 0 only if every planned setup of every preset was compared and matched.
10. Both sizes of an edge were really rendered, they differ by one, and only the first showed the symptom.
11. Only the code that I name with `--skip-code` makes a skip. Any other code, or any signal, is still a crash.
12. A delay that's declared within a second of my renderer's exit, by anything that it started, is never lost. The one limit is that the second runs on while the command is paused, so a logger with more than a pipeful left to print can then be ended before it's done.

## Other rules
### Comparing
- Only the input and its tail are compared. Extra output is ignored and isn't held in memory, and a render that stops early counts as silent from there.
- Samples are rounded to 32-bit floats, so at a tolerance of 0, 32-bit PCM can differ by up to 0.00000006 and still pass.
- A WAV file is refused if its samples are padded, as with 24 bits in four bytes, or if its header gives their length as 0 and more follows.

### References
- A reference fails if either of its renders crashes, hangs, stops early or has a sample that isn't finite. That failure is steady or intermittent like any other, and doesn't make the preset unrepeatable.
- A reference is skipped if its first render is declined, or if that one is sound and its second is declined.
- Each planned reference counts as one setup in "matched", "failed" or "skipped".
- References that disagree during narrowing also make the preset unrepeatable. No more of its setups are then started.
- For an unrepeatable preset, the report gives no counts and no failures, not even crashes. If several of its references disagree, it names the first to finish.

### Symptoms
- A click's differing samples add up to at most a quarter of the input's length. A matching sample inside it doesn't count toward that.
- A slip is looked for up to 8,192 samples away. An undeclared delay that the reference has too isn't noticed.
- One wrong sample is never a slip, even where a slip would give the same render, as when a constant with no tail is one sample late. Nor are gaps of silence, unless they're just what an undeclared delay would give.
- A difference that's short enough for a click is only a slip if the sound has left its old place, or the slip also fits on the way from there or afterwards.
- An intermittent setup's second symptom isn't printed.

### Narrowing and pinpointing
- Narrowing only leaves things out, cuts included, or goes back to the reference's chunk size. It never invents a size or moves an event.
- Narrowing follows one symptom, so a bug whose symptom varies with the setup is listed under each.
- A failure that's met only while narrowing or pinpointing is reported too, and counted as "failed", unless it's steady and the preset already has a steady setup with that symptom that's as simple and needs no other condition. If its reloads turn out to be just cuts, that's asked of the cut setup.
- A setup that narrowing went through gets no 200 tries of its own, unless it was planned.
- `narrowing stopped early` isn't printed if every omission from the bug's simplest setup was tried after all, as whole conditions or by another failure's search. If cuts replace an unfinished setup's reloads, the line stays.
- Each reference is kept on disk until its preset ends. With `--pinpoint`, that goes too for the first render of each failing setup that has a reload or a cut.
- A cut setup's sound, and a reference's last render, are compared with the first render of the setup that they're checked against.
- A job with cuts spells out its sizes as far as the preset's longest render before pinpointing, so that they cover the declared latency too.
- A narrowed setup that its cuts replaced is only printed if it was planned. Rule 6 takes the cut setup to stand for it.
- If an edge's second size is the reference, whose last render then shows the bug's symptom, it becomes `edge: not found`.

### The renderer
- If a renderer prints several `latency=` lines, the last one counts.
- A render that's stopped, for its time or a file's size, is listed for that, whatever code its renderer exits with. That includes a timeout during the wait for its helpers.
- Time in which the command is paused, as by Ctrl-Z, doesn't count toward a render's timeout.
- A render that changes its input is listed under "Unusable output", unless it also crashes, hangs or is declined. The repeat lines share the run's one `input.wav`, so repeating such a render by hand changes that.
- A renderer that replaces its own folder with a link or a file leaves that entry in `run-N`, with a warning.
- A signal, or a renderer that can't be started, ends the run with no report.
