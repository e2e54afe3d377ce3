#!/bin/sh
# Checks that every render is given the developer's own sound, followed by the tail's silence.
set -eu
. "$(dirname "$0")/helpers.sh"

python3 - <<'PYTHON'
import struct, wave
samples = [1, -1, 0x7FFFFF, -0x800000, 0x123456, 0]
with wave.open("mine.wav", "wb") as file:
    file.setparams((3, 3, 44100, 0, "NONE", ""))
    file.writeframes(b"".join(sample.to_bytes(3, "little", signed=True) for sample in samples))

data = struct.pack("<18f", *(sample / 2**23 for sample in samples + [0] * 12))
with open("expected.wav", "wb") as file:
    file.write(struct.pack("<4sI8sI", b"RIFF", 36 + len(data), b"WAVEfmt ", 16))
    file.write(struct.pack("<HHIIHH4sI", 3, 3, 44100, 44100 * 12, 12, 32, b"data", len(data)) + data)
PYTHON
printf '#!/bin/sh\ncmp "$2" expected.wav >&2 && cp "$2" "$3"\n' > render
chmod +x render
echo '{"tail": 4}' > plan.json

expect 0 '12 matched, 0 failed' --renderer ./render --plan plan.json --input mine.wav
cmp samesound-out/run-1/input.wav expected.wav
