# Notes

## Open questions
- **How is an outside render launched?** SPEC.md names no plug-in format. So the developer supplies a small program that hosts the effect, and README.md gives its protocol.
- **What is a render with control changes compared with?** The changes are meant to alter the sound, so its reference has the same changes, in plain chunks and with no reloads. A preset therefore has one reference for each list of changes.
- **How equal is "the same"?** Within a tolerance, so that rounding isn't a failure. A plan may set it to 0.
- **Are an unrepeatable preset's crashes reported?** No. "Isn't judged" is taken to cover them too.

## Rules that must always hold
1. My render is shifted by the delay that my effect declares, and by nothing else.
2. Every mismatch names its exact first sample, and a render that differs never passes.
3. If two reference renders disagree, that preset is reported as unrepeatable and isn't judged.
4. A failed reference cancels only the comparisons that need it.
5. A render that crashes or hangs costs me that render alone, and nothing is left running.
6. The simplest setup that I'm given was really rendered, and showed the same symptom.
7. Every failure is in the report under its symptom, in whatever order the renders finish.

## Other rules
