#!/bin/sh
# Runs --pinpoint on real renderers, whose bugs have known causes.
set -eu
. "$(dirname "$0")/helpers.sh"

# It copies its input, except as the words in $BUGS say.
cat > render <<'PYTHON'
#!/usr/bin/env python3
import itertools, json, os, sys
from array import array

bugs = os.environ["BUGS"].split()
job = json.load(open(sys.argv[1]))
wav = open(sys.argv[2], "rb").read()
samples = array("f", wav[44:])
frames = len(samples) // 2
with open("rendered", "a") as log:
    print(job["chunks"], file=log)
turn = open("rendered").read().splitlines().count(str(job["chunks"]))

def change(start, end, how):
    for at in range(2 * start, 2 * end):
        samples[at] = how(samples[at])

start, sizes = 0, itertools.cycle(job["chunks"])
while start < frames:
    end = min([start + next(sizes), frames] + [at for at in job["reloads"] if at > start])
    if "short" in bugs and end - start < 500:
        change(end - 1, end, lambda _: 0)
    if "long" in bugs and end - start > 1024:
        os.abort()
    start = end
for at in job["reloads"]:
    if "pop" in bugs:
        change(at, at + 1, lambda _: 0)
    if "odd" in bugs and 441 in job["chunks"]:
        change(at, frames, lambda sample: sample / 2)
is_third = job["chunks"] == [512] and turn == 3
if "odd" in bugs and 441 in job["chunks"] or "third-differs" in bugs and is_third:
    change(100, 101, lambda sample: sample + 0.1)
if "once" in bugs and job["chunks"] == [960] and turn == 1 or "third-aborts" in bugs and is_third:
    os.abort()
open(sys.argv[3], "wb").write(wav[:44] + samples.tobytes())
PYTHON
chmod +x render
pinpoint='--renderer ./render --plan plan.json --pinpoint'

echo '{"chunks":[],"reloads":[[24000]]}' > plan.json
export BUGS=short
reports_in_outline $pinpoint <<'REPORT'
Click
  #1 default, caused by chunk size
    simplest: chunks of 512; cut at 24000
    also: chunks of 512; reload at 24000 (sample 23999, channel 1)
Presets
  default: 1 matched, 1 failed
REPORT
grep -qF 'first differs at sample 23999,' out

# The saved job is the one with the cut, and its repeat line gives the click.
sed -n 's/^ *repeat: //p' out | sh
python3 - <<'PYTHON'
import json
from array import array
job = json.load(open("samesound-out/run-1/bug-1.json"))
assert job["reloads"] == [] and job["chunks"] == [512] * 46 + [448] + [512] * 141, job
given, made = (array("f", open(f"samesound-out/run-1/{name}.wav", "rb").read()[44:]) for name in ["input", "bug-1"])
assert [at // 2 for at in range(len(given)) if given[at] != made[at]] == [23999, 23999]
PYTHON

export BUGS='short pop'
reports_in_outline $pinpoint <<'REPORT'
Click
  #1 default, caused by save and reload
    simplest: chunks of 512; reload at 24000
  #2 default, caused by chunk size
    simplest: chunks of 512; cut at 24000
Presets
  default: 1 matched, 2 failed
REPORT

echo '{"chunks":[[441]],"reloads":[[24000]]}' > plan.json
export BUGS=odd
reports_in_outline $pinpoint <<'REPORT'
Drift
  #1 default, caused by chunk size
    simplest: chunks of 441; reload at 24000
    same start: chunks of 441
    edge: chunks of 441 show it, but not 442
Click
  #2 default, caused by chunk size
    simplest: chunks of 441
    edge: chunks of 441 show it, but not 442
Presets
  default: 2 matched, 2 failed
REPORT

echo '{"chunks":[[4096]],"reloads":[]}' > plan.json
export BUGS=long
reports_in_outline $pinpoint <<'REPORT'
Crash
  #1 default, caused by chunk size
    simplest: chunks of 4096
    edge: chunks of 1025 show it, but not 1024
Presets
  default: 1 matched, 1 failed
REPORT
[ "$(uniq rendered | tr -d '[]' | paste -sd " " -)" = \
  '512 4096 2304 1408 960 1184 1072 1016 1044 1030 1023 1026 1024 1025 512' ]

export BUGS='long once'
reports_in_outline $pinpoint <<'REPORT'
Crash
  #1 default, caused by chunk size
    simplest: chunks of 4096
    edge: not found
  #2 default, intermittent
    simplest: chunks of 960
Presets
  default: 1 matched, 2 failed
REPORT

export BUGS='long third-differs'
reports_in_outline $pinpoint <<'REPORT'
Presets
  default: unrepeatable, so not judged
    two renders disagree with chunks of 512
REPORT

export BUGS='long third-aborts'
reports_in_outline $pinpoint <<'REPORT'
Crash
  #1 default, caused by chunk size
    simplest: chunks of 4096
    edge: chunks of 1025 show it, but not 1024
  #2 default, intermittent
    simplest: chunks of 512
Presets
  default: 0 matched, 2 failed
REPORT

# A reference that fails has nothing to pinpoint.
cat > plan.json <<'JSON'
{"presets":[{"name":"a"},{"name":"b"}],"chunks":[[64]],"changes":[[{"at":9,"control":"mix","value":0.25}]],"reloads":[[100]]}
JSON
reports --pinpoint --renderer true --plan plan.json <<'REPORT'
Unusable output
  #1 a, even in plain playback
    simplest: chunks of 512
      it wrote no output file
      repeat: true samesound-out/run-1/bug-1.json samesound-out/run-1/input.wav samesound-out/run-1/bug-1.wav
    also: chunks of 512; mix=0.25 at 9 (it wrote no output file)

  #2 b, even in plain playback
    simplest: chunks of 512
      it wrote no output file
      repeat: true samesound-out/run-1/bug-2.json samesound-out/run-1/input.wav samesound-out/run-1/bug-2.wav
    also: chunks of 512; mix=0.25 at 9 (it wrote no output file)

Presets
  a: 0 matched, 2 failed
    3 canceled, since this reference failed: chunks of 512
    3 canceled, since this reference failed: chunks of 512; mix=0.25 at 9
  b: 0 matched, 2 failed
    3 canceled, since this reference failed: chunks of 512
    3 canceled, since this reference failed: chunks of 512; mix=0.25 at 9
REPORT

echo '{"reference_chunk":1,"chunks":[[2]],"reloads":[]}' > plan.json
reports --renderer false --plan plan.json --pinpoint --jobs 1 --out elsewhere <<'REPORT'
Crash
  #1 default, even in plain playback
    simplest: chunks of 1
      exited with code 1
      repeat: false elsewhere/run-1/bug-1.json elsewhere/run-1/input.wav elsewhere/run-1/bug-1.wav

Presets
  default: 0 matched, 1 failed
    1 canceled, since this reference failed: chunks of 1
REPORT
