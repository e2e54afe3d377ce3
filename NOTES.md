# Notes

## Open questions
- **How is an outside render launched?** SPEC.md names no plug-in format. So the developer supplies a small program that hosts the effect, and README.md gives its protocol.
- **What is a render with control changes compared with?** The changes are meant to alter the sound, so its reference has the same changes, in plain chunks and with no reloads. A preset therefore has one reference for each list of changes.
- **How equal is "the same"?** Within a tolerance, so that rounding isn't a failure. A plan may set it to 0.
- **Are an unrepeatable preset's crashes reported?** No. "Isn't judged" is taken to cover them too.

## Rules that must always hold
1. My render is shifted by the delay that my effect declares, and by nothing else.
2. Every mismatch names its exact first sample, and a render that differs never passes.
3. If two reference renders disagree, that preset is reported as unrepeatable and isn't judged.
4. A failed reference cancels only the comparisons that need it.
5. A render that crashes, hangs or spoils its own files costs me that render alone, and nothing is left running.
6. The simplest setup that I'm given was really rendered, and showed the same symptom. No simpler one that showed it is kept from me.
7. Every planned render that fails is in the report under its symptom, in whatever order the renders finish.

## Other rules
- Only the input and its tail are compared. Extra output is ignored, and a render that stops early counts as silent from there.
- A reference fails if either of its renders crashes, hangs, stops early or has a sample that isn't finite. That failure is reported and narrowed like any other.
- References that disagree during narrowing also make the preset unrepeatable. No more of its setups are then started.
- If several of a preset's references disagree, the report names the first to finish.
- A click is a difference that never lasts over 5 ms, and adds up to at most a quarter of the input's length.
- A tail is missing if the render falls silent for good before the reference does, having matched until then or until the input ended.
- Drift is an error that keeps growing, or a slip in time of up to 8,192 samples. A slip that's the same throughout is a wrong declared latency.
- Narrowing only leaves things out, or goes back to the reference's chunk size. It never invents a size or moves an event.
- Narrowing follows one symptom, so a bug whose symptom varies with the setup is listed under each.
- A failure that's met only while narrowing is reported too, and counted as "failed", unless the preset already has a setup with that symptom that's as simple and needs no other condition.
- Apart from references, each setup is rendered once, so a crash that strikes at random may be blamed on its setup.
- Each planned reference counts as one setup in "matched" or "failed".
- A render that changes its input is listed under "Unusable output", unless it also crashes or hangs. The repeat lines share the run's one `input.wav`, so repeating such a render by hand changes that.
- Time in which the command is paused, as by Ctrl-Z, doesn't count toward a render's timeout.
- A render is stopped once a file in its own folder passes 4 GB, the most that a WAV file holds, and is listed under "Unusable output".
- A WAV file is refused if its samples are padded, as with 24 bits in four bytes, or if its header gives their length as 0 and more follows.
- If a renderer prints several `latency=` lines, the last one counts.
- A signal, or a renderer that can't be started, ends the run with no report.
