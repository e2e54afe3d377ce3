#!/bin/sh
# Runs --skip-code on real renderers that decline some jobs.
set -eu
. "$(dirname "$0")/helpers.sh"

# The shell takes the job for a script. It exits with 127, unless a control's name kills it.
echo '{"presets":[{"name":"a"},{"name":"b","controls":{"$(kill -9 $$)":1}}]}' > plan.json
reports --plan plan.json --renderer sh --skip-code 127 <<'REPORT'
Crash
  #1 b, even in plain playback
    simplest: chunks of 512
      killed by SIGKILL
      repeat: sh samesound-out/run-1/bug-1.json samesound-out/run-1/input.wav samesound-out/run-1/bug-1.wav

Presets
  a: 0 matched, 0 failed, 12 skipped
  b: 0 matched, 1 failed
    11 canceled, since this reference failed: chunks of 512
REPORT

echo '{"chunks":[[64],[441]],"reloads":[],"changes":[[{"at":9,"control":"$(kill -9 $$)","value":0.5}]]}' > plan.json
reports --plan plan.json --renderer sh --skip-code 127 --jobs 1 <<'REPORT'
Crash
  #1 default, caused by control changes
    simplest: chunks of 512; $(kill -9 $$)=0.5 at 9
      killed by SIGKILL
      repeat: sh samesound-out/run-1/bug-1.json samesound-out/run-1/input.wav samesound-out/run-1/bug-1.wav

Presets
  default: 0 matched, 1 failed, 3 skipped
    2 canceled, since this reference failed: chunks of 512; $(kill -9 $$)=0.5 at 9
REPORT

# A signal isn't taken for its number, or for the code that a shell would give it.
echo '{"presets":[{"name":"b","controls":{"$(kill -9 $$)":1}}],"chunks":[[64]],"reloads":[]}' > plan.json
for skip_code in 9 137; do
  reports --plan plan.json --renderer sh --skip-code $skip_code <<'REPORT'
Crash
  #1 b, even in plain playback
    simplest: chunks of 512
      killed by SIGKILL
      repeat: sh samesound-out/run-1/bug-1.json samesound-out/run-1/input.wav samesound-out/run-1/bug-1.wav

Presets
  b: 0 matched, 1 failed
    1 canceled, since this reference failed: chunks of 512
REPORT
done

# It copies its input, except as the words in $BUGS say.
cat > render <<'PYTHON'
#!/usr/bin/env python3
import json, os, sys
from array import array

bugs = os.environ["BUGS"].split()
job = json.load(open(sys.argv[1]))
with open("rendered", "a") as log:
    print(job["chunks"], job["reloads"], file=log)
if "unsaved" in bugs and job["reloads"]:
    sys.exit(77)
if "picky" in bugs and len(job["chunks"]) == 1 and job["chunks"] != [512]:
    sys.exit(77)
if "aborts" in bugs and 441 in job["chunks"]:
    os.abort()
wav = open(sys.argv[2], "rb").read()
samples = array("f", wav[44:])
if "clicks" in bugs and 441 in job["chunks"]:
    samples[200] += 0.1
open(sys.argv[3], "wb").write(wav[:44] + samples.tobytes())
PYTHON
chmod +x render

export BUGS='unsaved clicks'
echo '{"chunks":[[64],[441]],"reloads":[[24000]]}' > plan.json
reports --plan plan.json --renderer ./render --skip-code 77 <<'REPORT'
Click
  #1 default, caused by chunk size
    simplest: chunks of 441
      first differs at sample 100, channel 1: 0.2144673 instead of 0.1144673; off by up to -20.0 dBFS
      repeat: ./render samesound-out/run-1/bug-1.json samesound-out/run-1/input.wav samesound-out/run-1/bug-1.wav

Presets
  default: 2 matched, 1 failed, 3 skipped
REPORT
[ "$(grep 24000 rendered | LC_ALL=C sort | paste -sd ' ' -)" = '[441] [24000] [512] [24000] [64] [24000]' ]

export BUGS='picky aborts'
echo '{"chunks":[[441,64,32]],"reloads":[]}' > plan.json
reports --plan plan.json --renderer ./render --skip-code 77 <<'REPORT'
Crash
  #1 default, caused by chunk size
    simplest: chunks of 441, 64
      killed by SIGABRT
      repeat: ./render samesound-out/run-1/bug-1.json samesound-out/run-1/input.wav samesound-out/run-1/bug-1.wav
    also: chunks of 441, 64, 32 (killed by SIGABRT)

Presets
  default: 1 matched, 1 failed
REPORT

# Whatever a declined render printed or wrote is ignored.
echo '{"chunks":[[7],[9]],"reloads":[]}' > plan.json
for mess in : 'echo latency=soon; echo no >&2' 'rm "$3"' ': > "$2"' 'ln -sf /nowhere "$3"'; do
  faulty_renderer 7 "$mess; exit 77"
  reports --plan plan.json --renderer ./render --skip-code 77 <<'REPORT'
Presets
  default: 2 matched, 0 failed, 1 skipped
REPORT
  [ "$(ls -A samesound-out/run-1)" = input.wav ]
done

# Being stopped doesn't turn a hang into a skip.
faulty_renderer 7 'trap "exit 77" TERM; sleep 60 & wait'
expect 1 'still running after 3s' --renderer ./render --plan plan.json --skip-code 77 --timeout 3s
grep -qx '  default: 2 matched, 1 failed' out

# With nothing declined, the option changes nothing.
faulty_renderer 7 :
expect 0 Presets --renderer ./render --plan plan.json --skip-code 77
grep -qx '  default: 3 matched, 0 failed' out
