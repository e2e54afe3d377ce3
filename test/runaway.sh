#!/bin/sh
# Checks that a render that writes far too much doesn't use up what the other renders need. The
# large files here are sparse.
set -eu
. "$(dirname "$0")/helpers.sh"
echo '{"chunks": [[7], [9]], "reloads": []}' > plan.json

# With chunks of 7, it adds a gigabyte to the file $NAME ten times a second, and never ends.
faulty_renderer 7 'while truncate -s +1G "${3%/*}/$NAME"; do echo >> gigabytes; sleep 0.1; done'

# It's stopped soon after 4 GB, whichever of its files grows, and the space is given back.
for NAME in output.wav output.wav.part input.wav .log; do
  export NAME
  rm -f gigabytes
  expect 1 '2 matched, 1 failed' --renderer ./render --plan plan.json --timeout 10s --out "runs-$NAME"
  [ "$(wc -l < gigabytes)" -lt 40 ] || { echo "it wrote $(wc -l < gigabytes) GB"; exit 1; }
  grep -qF 'it wrote more than a WAV file can hold' out
  [ "$(ls -A "runs-$NAME/run-1" | wc -l)" -eq 3 ]  # the input, and the bug's two jobs
done

# This one matches, and then writes 400 MB too much. It notes how much the run has on disk.
cat > render <<'PYTHON'
#!/usr/bin/env python3
import pathlib, shutil, struct, sys
shutil.copy(sys.argv[2], sys.argv[3])
kept = sum(file.stat().st_size for file in pathlib.Path("excess").rglob("*") if file.is_file())
pathlib.Path("kept").write_text(str(kept))
with open(sys.argv[3], "r+b") as output:
    output.truncate(44 + 400_000_000)
    output.seek(40)
    output.write(struct.pack("<I", 400_000_000))
PYTHON
expect 0 '3 matched, 0 failed' --renderer ./render --plan plan.json --jobs 1 --out excess
[ "$(cat kept)" -lt 10000000 ] || { echo "the run kept $(cat kept) bytes"; exit 1; }
