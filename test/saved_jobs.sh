#!/bin/sh
# Checks that the jobs saved for each bug are those of its simplest setup and of that one's reference.
set -eu
. "$(dirname "$0")/helpers.sh"

# No planned setup is as simple as either bug needs, and the later preset's bug is reported first.
cat > plan.json <<'JSON'
{
  "presets": [{"name": "lossy"}, {"name": "fragile", "controls": {"mix": 0.5}}],
  "reference_chunk": 100,
  "chunks": [[5, 7], [7, 9, 11]],
  "changes": [[{"at": 10, "control": "gain", "value": 2}, {"at": 20, "control": "tone", "value": 3}]],
  "reloads": [[30, 40]]
}
JSON
cat > render <<'SHELL'
#!/bin/sh
echo "$(cat "$1")" >> rendered
if grep -q 'fragile.*"chunks":[^]]*7.*tone' "$1"; then exit 4; fi
if grep -q 'lossy.*"reloads".*40' "$1"; then exit 0; fi
cp "$2" "$3"
SHELL
chmod +x render
expect 1 'fragile: 8 matched, 4 failed' --renderer ./render --plan plan.json --out "my runs"
grep -qF 'lossy: 6 matched, 6 failed' out

# Expects that the file $1 holds the job $2, and that the run rendered that job $3 times.
saved() {
  [ "$(cat "my runs/run-1/$1")" = "$2" ] || { echo "$1 holds $(cat "my runs/run-1/$1")"; exit 1; }
  [ "$(grep -cxF "$2" rendered)" = "$3" ] || { echo "$1 wasn't rendered $3 times"; exit 1; }
}

fragile='"preset":"fragile","controls":{"mix":0.5}'
tone='"changes":[{"at":20,"control":"tone","value":3}]'
grep -qxF '    simplest: chunks of 7; tone=3 at 20' out
saved bug-1.json "{$fragile,\"chunks\":[7],$tone,\"reloads\":[]}" 2
saved bug-1-reference.json "{$fragile,\"chunks\":[100],$tone,\"reloads\":[]}" 2

lossy='"preset":"lossy","controls":{},"chunks":[100],"changes":[]'
grep -qxF '    simplest: chunks of 100; reload at 40' out
saved bug-2.json "{$lossy,\"reloads\":[40]}" 2
saved bug-2-reference.json "{$lossy,\"reloads\":[]}" 2

# Each line that's printed renders its own bug's job.
rm rendered
sed -n 's/^ *repeat: //p' out | while read -r line; do sh -c "$line" || echo "$?" >> rendered; done
printf '%s\n' "$(cat 'my runs/run-1/bug-1.json')" 4 "$(cat 'my runs/run-1/bug-2.json')" | cmp - rendered
