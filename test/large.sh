#!/bin/sh
# Finds one wrong sample at the very end of five minutes of stereo.
set -eu
python3 - <<'PYTHON'
import wave
with wave.open("long.wav", "wb") as file:
    file.setparams((2, 2, 48000, 0, "NONE", ""))
    file.writeframes(bytes(range(1, 241)) * 240_000)
PYTHON
cat > render <<'SHELL'
#!/bin/sh
cp "$2" "$3"
if grep -qF '[7]' "$1"; then truncate -s -4 "$3"; printf '\000\000\200\077' >> "$3"; fi
SHELL
chmod +x render
echo '{"chunks": [[7], [9]], "reloads": []}' > plan.json

code=0
"$PROGRAM" --renderer ./render --plan plan.json --input long.wav > out || code=$?
[ "$code" = 1 ]
grep -qF 'first differs at sample 14447999, channel 2: 1 instead of 0' out
grep -qF '2 matched, 1 failed' out
