#!/bin/sh
# Runs renderers that exit before what they started has finished.
set -eu
. "$(dirname "$0")/helpers.sh"
echo '{"chunks": [[441]], "reloads": []}' > plan.json

# It runs ./render, and a slow logger passes the prints on.
cat > logged <<'SHELL'
#!/usr/bin/env bash
exec > >(sleep 0.2; cat)
exec ./render "$@"
SHELL

# Writes the input to the output, 32 samples late.
cat > delay <<'PYTHON'
#!/usr/bin/env python3
import struct, sys
wav = open(sys.argv[1], "rb").read()
sound = bytes(32 * 8) + wav[44:]
header = wav[:4] + struct.pack("<I", 36 + len(sound)) + wav[8:40] + struct.pack("<I", len(sound))
open(sys.argv[2], "wb").write(header + sound)
PYTHON
chmod +x logged delay

# A true latency passes, and a false one doesn't.
faulty_renderer 441 './delay "$2" "$3"; echo latency=32'
expect 0 'default: 2 matched, 0 failed' --renderer ./logged --plan plan.json

faulty_renderer 441 'echo latency=32'
reports --renderer ./logged --plan plan.json --out false <<'REPORT'
Wrong declared latency
  #1 default, caused by chunk size
    simplest: chunks of 441
      first differs at sample 0, channel 1: 0.08254763 instead of 0.10146092; 32 samples early
      repeat: ./logged false/run-1/bug-1.json false/run-1/input.wav false/run-1/bug-1.wav

Presets
  default: 1 matched, 1 failed
REPORT

# A helper that never finishes isn't a failure.
faulty_renderer 441 'sleep 30 &'
expect 0 'default: 2 matched, 0 failed' --renderer ./logged --plan plan.json

# The rest try each kind of helper. Each runs its argument after the renderer has exited.
cat > kinds <<'SHELL'
export input=$2 output=$3
in_background() { sh -c "sleep 0.3; $1" & }
orphaned() { (in_background "$1" &); }
in_own_session() { setsid sh -c "sleep 0.3; $1" & }
through_logger() { exec > >(sleep 0.3; cat) 2> >(sleep 0.3; cat >&2); sh -c "$1" & }
SHELL

# Expects the exit code $2 and the text $3 if the renderer ends with the command $1, and that
# nothing outlives the run. Any further arguments are options.
ends_with() {
  ending=$1
  faulty_renderer 441 ". ./kinds; $ending"
  shift
  : > pids
  expect "$@" --renderer ./render --plan plan.json
  for pid in $(cat pids); do
    if kill -0 "$pid" 2> /dev/null; then echo "'$ending' left a process running"; exit 1; fi
  done
}

# Whatever a helper does within the second is the renderer's doing, whether or not it then ends.
linger='echo $$ >> pids; exec sleep 60'
for helper in in_background orphaned in_own_session through_logger; do
  ends_with "$helper 'seq 50000; echo latency=5'" 1 '5 samples early'
  ends_with "echo latency=9; $helper 'printf latency=0; $linger'" 0 '2 matched, 0 failed'
  ends_with "$helper 'echo no room >&2'; exit 4" 1 'exited with code 4: no room'
  ends_with "rm \$output; $helper 'cp \$input \$output'" 0 '2 matched, 0 failed'
done

# A helper's own exit code doesn't count, and nor does what it would have printed later.
ends_with "in_background 'exit 4'" 0 '2 matched, 0 failed'
ends_with "in_background 'echo \$\$ >> pids; sleep 5; echo latency=5'" 0 '2 matched, 0 failed'

# The wait counts toward the timeout.
ends_with "sleep 2.2; in_own_session '$linger'" 1 'still running after 3s' --timeout 3s

# Nothing is waited for if nothing is left. Otherwise these 13 renders would take 13 seconds.
faulty_renderer 441 :
started=$(date +%s)
expect 0 '12 matched, 0 failed' --renderer ./render --jobs 1
[ $(($(date +%s) - started)) -lt 10 ]
