#!/bin/sh
# Checks that a crash that doesn't come back is reported, and isn't blamed on its setup.
set -eu
. "$(dirname "$0")/helpers.sh"
echo '{"chunks":[[64],[441]],"reloads":[]}' > plan.json

# It copies its input, but aborts the first time that it's given chunks of $ONCE, and whenever it's
# given chunks of $ALWAYS.
cat > render <<'SHELL'
#!/bin/sh
grep -o '"chunks":\[[0-9]*' "$1" | tr -dc '0-9\n' >> rendered
if grep -qF "[$ONCE]" "$1" && mkdir samesound-out/aborted 2> /dev/null; then kill -ABRT $$; fi
if grep -qF "[$ALWAYS]" "$1"; then kill -ABRT $$; fi
cp "$2" "$3"
SHELL
chmod +x render

# Expects that the run's renders had the chunks $1, and that its first bug is the one with $ONCE.
rendered_chunks() {
  [ "$(sort -n rendered | paste -sd " " -)" = "$1" ] || { echo "it rendered $(cat rendered)"; exit 1; }
  grep -qF "[$ONCE]" samesound-out/run-1/bug-1.json
  grep -qF '[512]' samesound-out/run-1/bug-1-reference.json
}

export ONCE=64 ALWAYS=none
reports --renderer ./render --plan plan.json <<'REPORT'
Crash
  #1 default, intermittent
    simplest: chunks of 64
      killed by SIGABRT
      repeat: ./render samesound-out/run-1/bug-1.json samesound-out/run-1/input.wav samesound-out/run-1/bug-1.wav

Presets
  default: 2 matched, 1 failed
REPORT
rendered_chunks '64 64 441 512 512'

export ONCE=64 ALWAYS=441
reports --renderer ./render --plan plan.json <<'REPORT'
Crash
  #1 default, intermittent
    simplest: chunks of 64
      killed by SIGABRT
      repeat: ./render samesound-out/run-1/bug-1.json samesound-out/run-1/input.wav samesound-out/run-1/bug-1.wav

  #2 default, caused by chunk size
    simplest: chunks of 441
      killed by SIGABRT
      repeat: ./render samesound-out/run-1/bug-2.json samesound-out/run-1/input.wav samesound-out/run-1/bug-2.wav

Presets
  default: 1 matched, 2 failed
REPORT
rendered_chunks '64 64 441 441 512 512'

# The very first render is the reference's.
export ONCE=512 ALWAYS=none
reports --renderer ./render --plan plan.json <<'REPORT'
Crash
  #1 default, intermittent
    simplest: chunks of 512
      killed by SIGABRT
      repeat: ./render samesound-out/run-1/bug-1.json samesound-out/run-1/input.wav samesound-out/run-1/bug-1.wav

Presets
  default: 0 matched, 1 failed
    2 canceled, since this reference failed: chunks of 512
REPORT
rendered_chunks '512 512'
