#!/bin/sh
# Finds one wrong sample at the very end of five minutes of stereo.
set -eu
. "$(dirname "$0")/helpers.sh"

python3 - <<'PYTHON'
import wave
with wave.open("long.wav", "wb") as file:
    file.setparams((2, 2, 48000, 0, "NONE", ""))
    file.writeframes(bytes(range(1, 241)) * 240_000)
PYTHON
faulty_renderer 7 'truncate -s -4 "$3"; printf "\000\000\200\077" >> "$3"'
echo '{"chunks": [[7], [9]], "reloads": []}' > plan.json

expect 1 'first differs at sample 14447999, channel 2: 1 instead of 0' \
  --renderer ./render --plan plan.json --input long.wav
grep -qF '2 matched, 1 failed' out
