#!/bin/sh
# Runs renderers that exit before what they started has finished.
set -eu
. "$(dirname "$0")/helpers.sh"
echo '{"chunks": [[441]], "reloads": []}' > plan.json

# It copies its input, and runs $THEN if its chunks are of 441. A slow logger passes its prints on.
cat > logged <<'SHELL'
#!/usr/bin/env bash
exec > >(sleep 0.2; cat)
cp "$2" "$3"
if grep -qF '[441]' "$1"; then eval "$THEN"; fi
SHELL

# Writes the input to the output, 32 samples late.
cat > delay <<'PYTHON'
#!/usr/bin/env python3
import struct, sys
wav = open(sys.argv[1], "rb").read()
sound = bytes(32 * 8) + wav[44:]
header = wav[:4] + struct.pack("<I", 36 + len(sound)) + wav[8:40] + struct.pack("<I", len(sound))
open(sys.argv[2], "wb").write(header + sound)
PYTHON
chmod +x logged delay

# A true latency passes, and a false one doesn't.
export THEN='./delay "$2" "$3"; echo latency=32'
expect 0 'default: 2 matched, 0 failed' --renderer ./logged --plan plan.json

export THEN='echo latency=32'
expect 1 Presets --renderer ./logged --plan plan.json --out false
diff - out <<'REPORT'
Wrong declared latency
  #1 default, caused by chunk size
    simplest: chunks of 441
      first differs at sample 0, channel 1: 0.08254763 instead of 0.10146092; 32 samples early
      repeat: ./logged false/run-1/bug-1.json false/run-1/input.wav false/run-1/bug-1.wav

Presets
  default: 1 matched, 1 failed
REPORT

# A helper that never finishes isn't a failure.
export THEN='sleep 30 &'
expect 0 'default: 2 matched, 0 failed' --renderer ./logged --plan plan.json
