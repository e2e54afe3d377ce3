#!/bin/sh
# Narrows long lists of changes and reloads, of which a failure needs many.
set -eu
. "$(dirname "$0")/helpers.sh"

# A gain that applies each change from the start of its chunk, and can't take 129 reloads. It's
# started hundreds of times, so it names Python itself, and not a slow wrapper in the PATH.
python3 -c 'import sys; print("#!" + sys.executable, "-S")' > render
cat >> render <<'PYTHON'
import os, sys
from array import array

with open("rendered", "a") as log:
    print(file=log)
    if log.tell() > 1500:
        os.remove(sys.argv[0])  # This stops the run, which could go on for many minutes.
job = eval(open(sys.argv[1]).read())  # This JSON is Python too, and importing json is slow.
if len(job["reloads"]) >= 129:
    os.abort()
wav = open(sys.argv[2], "rb").read()
samples, size = array("f", wav[44:]), job["chunks"][0]
starts = [2 * (change["at"] - change["at"] % size) for change in job["changes"]]
for change, start, end in zip(job["changes"], starts, starts[1:] + [2 * 48000]):
    gain = change["value"]
    samples[start:end] = array("f", [sample * gain for sample in samples[start:end]])
open(sys.argv[3], "wb").write(wav[:44] + samples.tobytes())
PYTHON
chmod +x render

# With the plan that the Python expression $1 gives, expects the outline that's on standard input.
# For a setup, that says whether it has no change, one or many, and counts its reloads.
outlines() {
  cat > expected
  python3 -c "import json; print(json.dumps($1))" > plan.json
  rm -f rendered
  expect 1 Presets --renderer ./render --plan plan.json
  renders=$(wc -l < rendered)
  [ "$renders" -le 1500 ] || { echo "it took $renders renders"; exit 1; }
  awk '/^    simplest:/ {
      changes = gsub(/=/, "")
      print "    changes: " (changes > 1 ? "many" : changes) ", reloads: " gsub(/reload/, "")
    }
    /^      repeat:/ { print "      repeat" }
    /^Presets/ { exit }
    /^[A-Z]|^  #|narrowing/' out | diff expected -
}

outlines '{"chunks": [[64]], "reloads": [], "reference_chunk": 256, "changes": [[
  {"at": at, "control": "gain", "value": round(0.2 + 0.8 * at / 48000, 6)}
  for at in range(0, 48000, 200)]]}' <<'OUTLINE'
Click
  #1 default, caused by chunk size + control changes
    changes: 1, reloads: 0
      repeat
Other difference
  #2 default, caused by chunk size + control changes
    changes: many, reloads: 0
      repeat
      narrowing stopped early
OUTLINE

# The changes come after the reloads, so narrowing only gets to them once it has stopped.
outlines '{"chunks": [], "reloads": [list(range(100, 48000, 200))], "changes": [[
  {"at": at, "control": "gain", "value": 1} for at in (5, 6)]]}' <<'OUTLINE'
Crash
  #1 default, caused by save and reload
    changes: 0, reloads: 129
      repeat
      narrowing stopped early
OUTLINE
