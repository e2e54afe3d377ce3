#!/bin/sh
# Checks that a crash that doesn't come back is reported, and isn't blamed on its setup.
set -eu
. "$(dirname "$0")/helpers.sh"
echo '{"chunks":[[64],[441]],"reloads":[]}' > plan.json

# It copies its input, but aborts the first time that it's given chunks of $ONCE, and whenever it's
# given chunks of $ALWAYS.
cat > render <<'SHELL'
#!/bin/sh
grep -o '"chunks":\[[0-9]*' "$1" | tr -dc '0-9\n' >> rendered
if grep -qF "[$ONCE]" "$1" && mkdir aborted 2> /dev/null; then kill -ABRT $$; fi
if grep -qF "[$ALWAYS]" "$1"; then kill -ABRT $$; fi
cp "$2" "$3"
SHELL
chmod +x render

# With $1 for ONCE and $2 for ALWAYS, expects renders with the chunks $3, and the report that's on
# standard input.
reports() {
  cat > expected
  rm -rf aborted rendered runs
  export ONCE=$1 ALWAYS=$2
  expect 1 Crash --renderer ./render --plan plan.json --out runs
  diff expected out
  [ "$(sort -n rendered | paste -sd " " -)" = "$3" ] || { echo "it rendered $(cat rendered)"; exit 1; }
  grep -qF "[$ONCE]" runs/run-1/bug-1.json
  grep -qF '[512]' runs/run-1/bug-1-reference.json
}

reports 64 none '64 64 441 512 512' <<'REPORT'
Crash
  #1 default, intermittent
    simplest: chunks of 64
      killed by SIGABRT
      repeat: ./render runs/run-1/bug-1.json runs/run-1/input.wav runs/run-1/bug-1.wav

Presets
  default: 2 matched, 1 failed
REPORT

reports 64 441 '64 64 441 441 512 512' <<'REPORT'
Crash
  #1 default, intermittent
    simplest: chunks of 64
      killed by SIGABRT
      repeat: ./render runs/run-1/bug-1.json runs/run-1/input.wav runs/run-1/bug-1.wav

  #2 default, caused by chunk size
    simplest: chunks of 441
      killed by SIGABRT
      repeat: ./render runs/run-1/bug-2.json runs/run-1/input.wav runs/run-1/bug-2.wav

Presets
  default: 1 matched, 2 failed
REPORT

# The very first render is the reference's.
reports 512 none '512 512' <<'REPORT'
Crash
  #1 default, intermittent
    simplest: chunks of 512
      killed by SIGABRT
      repeat: ./render runs/run-1/bug-1.json runs/run-1/input.wav runs/run-1/bug-1.wav

Presets
  default: 0 matched, 1 failed
    2 canceled, since this reference failed: chunks of 512
REPORT
