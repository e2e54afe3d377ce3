#!/bin/sh
# Checks that the built program holds trials and references to the tolerance in the plan.
set -eu
. "$(dirname "$0")/helpers.sh"

# It copies its input. The render whose number is $WRONG then ends its silent tail with $SAMPLE.
cat > render <<'PYTHON'
#!/usr/bin/env python3
import os, pathlib, struct, sys
sound = pathlib.Path(sys.argv[2]).read_bytes()
with open("renders", "a") as renders:
    renders.write(".")
    if renders.tell() == int(os.environ["WRONG"]):
        sound = sound[:-4] + struct.pack("<f", float(os.environ["SAMPLE"]))
pathlib.Path(sys.argv[3]).write_bytes(sound)
PYTHON
chmod +x render

# Expects exit code $3 and the text $4, when render $1 is off by $2. The first two are the reference's.
off_by() {
  rm -f renders
  export WRONG=$1 SAMPLE=$2
  expect "$3" "$4" --renderer ./render --plan plan.json
}

# Expects that a plan with the fields $1 allows a difference of $2, and not one of $3.
allows() {
  echo "{$1 \"chunks\": [[7]], \"reloads\": [], \"tail\": 100}" > plan.json
  for render in 2 3; do
    off_by $render "$2" 0 '2 matched, 0 failed'
    off_by $render "$3" 1 'first differs at sample 48099, channel 2'
    if [ $render = 2 ]; then grep -qF unrepeatable out; else grep -qF '1 matched, 1 failed' out; fi
  done
}

allows '"tolerance": 0,' 0 1e-45
allows '' 0.0000099 0.0000101
allows '"tolerance": 0.25,' -0.25 -0.2500001
