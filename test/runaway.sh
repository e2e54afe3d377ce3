#!/bin/sh
# Checks that a render that writes far too much doesn't use up what the other renders need. The
# large files here are sparse.
set -eu
. "$(dirname "$0")/helpers.sh"
echo '{"chunks": [[7], [9]], "reloads": []}' > plan.json

# With chunks of 7, it adds a gigabyte to the file $NAME ten times a second, and never ends.
cat > render <<'SHELL'
#!/bin/sh
cp "$2" "$3"
grep -qF '[7]' "$1" || exit 0
while truncate -s +1G "${3%/*}/$NAME"; do echo >> gigabytes; sleep 0.1; done
SHELL
chmod +x render

# It's stopped soon after 4 GB, whichever of its files grows, and the space is given back.
for NAME in output.wav output.wav.part input.wav .log; do
  export NAME
  rm -f gigabytes
  expect 1 '2 matched, 1 failed' --renderer ./render --plan plan.json --timeout 10s --out "runs-$NAME"
  [ "$(wc -l < gigabytes)" -lt 40 ] || { echo "it wrote $(wc -l < gigabytes) GB"; exit 1; }
  grep -qF 'it wrote more than a WAV file can hold' out
  [ "$(ls -A "runs-$NAME/run-1" | wc -l)" -eq 3 ]  # the input, and the bug's two jobs
done
