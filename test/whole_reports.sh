#!/bin/sh
# Checks some whole reports, word for word.
set -eu
. "$(dirname "$0")/helpers.sh"

# It writes the constant 0.5 in stereo, except as the words in $BUGS say.
cat > render <<'PYTHON'
#!/usr/bin/env python3
import itertools, json, os, sys
from array import array

bugs = os.environ["BUGS"].split()
job, wav = json.load(open(sys.argv[1])), open(sys.argv[2], "rb").read()
samples = array("f", [0.5]) * (2 * 96000)
with open("rendered", "a") as log:
    print(job, file=log)
turn = open("rendered").read().splitlines().count(str(job))

start, sizes = 0, itertools.cycle(job["chunks"])
while "short" in bugs and start < 96000:
    end = min([start + next(sizes)] + [at for at in job["reloads"] if at > start])
    if end - start < 500 and end < 96000:
        samples[2 * (end - 1)] = 0
    start = end
if "faint" in bugs and job["reloads"]:
    samples[2 * 30000] += 0.0005
if "long" in bugs and max(job["chunks"]) > 514:
    samples[201] = 0.25
    for at in job["reloads"]:
        samples[2 * at] = float("nan")
if "wobbly" in bugs and job["preset"] == "tape" and turn > 1:
    samples[15] = 0.25
if "forgetful" in bugs and 10000 in job["reloads"]:
    samples[2 * 48000:] = array("f", [0]) * (2 * 48000)
if "once" in bugs and job["chunks"] == [64] and not job["reloads"] and turn == 1:
    samples[126] = 0
open(sys.argv[3], "wb").write(wav[:44] + samples.tobytes())
PYTHON
chmod +x render

# A reload adds 0.0005 to the click that its cut gives, which is beyond the default tolerance.
export BUGS='short faint'
echo '{"chunks":[],"reloads":[[24000]]}' > plan.json
reports --renderer ./render --plan plan.json --pinpoint <<'REPORT'
Click
  #1 default, caused by save and reload
    simplest: chunks of 512; reload at 24000
      first differs at sample 23999, channel 1: 0 instead of 0.5; off by up to -6.0 dBFS
      repeat: ./render samesound-out/run-1/bug-1.json samesound-out/run-1/input.wav samesound-out/run-1/bug-1.wav

  #2 default, caused by chunk size
    simplest: chunks of 512; cut at 24000
      first differs at sample 23999, channel 1: 0 instead of 0.5; off by up to -6.0 dBFS
      repeat: ./render samesound-out/run-1/bug-2.json samesound-out/run-1/input.wav samesound-out/run-1/bug-2.wav

Presets
  default: 1 matched, 2 failed
REPORT

# With a looser one, they sound alike.
echo '{"chunks":[],"reloads":[[24000]],"tolerance":0.001}' > plan.json
reports --renderer ./render --plan plan.json --pinpoint <<'REPORT'
Click
  #1 default, caused by chunk size
    simplest: chunks of 512; cut at 24000
      first differs at sample 23999, channel 1: 0 instead of 0.5; off by up to -6.0 dBFS
      repeat: ./render samesound-out/run-1/bug-1.json samesound-out/run-1/input.wav samesound-out/run-1/bug-1.wav
    also: chunks of 512; reload at 24000 (sample 23999, channel 1)

Presets
  default: 1 matched, 1 failed
REPORT

export BUGS=long
echo '{"chunks":[[516]],"reloads":[[24000]]}' > plan.json
reports --renderer ./render --plan plan.json --pinpoint <<'REPORT'
NaN or infinite samples
  #1 default, caused by chunk size
    simplest: chunks of 516; reload at 24000
      first differs at sample 100, channel 2: 0.25 instead of 0.5; some samples aren't finite
      repeat: ./render samesound-out/run-1/bug-1.json samesound-out/run-1/input.wav samesound-out/run-1/bug-1.wav
    same start: chunks of 516
    edge: chunks of 515 show it, but not 514

Click
  #2 default, caused by chunk size
    simplest: chunks of 516
      first differs at sample 100, channel 2: 0.25 instead of 0.5; off by up to -12.0 dBFS
      repeat: ./render samesound-out/run-1/bug-2.json samesound-out/run-1/input.wav samesound-out/run-1/bug-2.wav
    edge: chunks of 515 show it, but not 514

Presets
  default: 2 matched, 2 failed
REPORT

export BUGS=wobbly
echo '{"presets":[{"name":"tape"},{"name":"clean"}],"chunks":[[64]],"reloads":[]}' > plan.json
reports --renderer ./render --plan plan.json <<'REPORT'
Presets
  tape: unrepeatable, so not judged
    two renders disagree with chunks of 512
      first differs at sample 7, channel 2: 0.25 instead of 0.5
  clean: 2 matched, 0 failed
REPORT

export BUGS='forgetful once'
echo '{"chunks":[[64]],"reloads":[[10000,30000]]}' > plan.json
reports --renderer ./render --plan plan.json <<'REPORT'
Missing tail
  #1 default, caused by save and reload
    simplest: chunks of 512; reload at 10000
      first differs at sample 48000, channel 1: 0 instead of 0.5; silent from sample 48000
      repeat: ./render samesound-out/run-1/bug-1.json samesound-out/run-1/input.wav samesound-out/run-1/bug-1.wav
    also: chunks of 512; reload at 10000; reload at 30000 (sample 48000, channel 1)
    also: chunks of 64; reload at 10000; reload at 30000 (sample 48000, channel 1)

Click
  #2 default, intermittent
    simplest: chunks of 64
      first differs at sample 63, channel 1: 0 instead of 0.5; off by up to -6.0 dBFS
      repeat: ./render samesound-out/run-1/bug-2.json samesound-out/run-1/input.wav samesound-out/run-1/bug-2.wav

Presets
  default: 1 matched, 3 failed
REPORT

faulty_renderer 441 'exec sleep 30'
echo '{"chunks":[[64],[441]],"reloads":[]}' > plan.json
reports --renderer ./render --plan plan.json --timeout 2s <<'REPORT'
Hang
  #1 default, caused by chunk size
    simplest: chunks of 441
      still running after 2s
      repeat: ./render samesound-out/run-1/bug-1.json samesound-out/run-1/input.wav samesound-out/run-1/bug-1.wav

Presets
  default: 2 matched, 1 failed
REPORT
