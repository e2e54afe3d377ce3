#!/bin/sh
# Runs the demo, and checks that each of its bugs is found and narrowed.
set -eu
. "$(dirname "$0")/helpers.sh"
demo=$(dirname "$0")/../demo

expect 1 Presets --renderer "$demo/echo.py" --plan "$demo/plan.json"

# Expects a bug under the heading $1, with the cause $2, the simplest setup $3 and the detail $4.
has_bug() {
  awk '/^[A-Z]/ { heading = $0 }
    /^  #/ { sub(/#[0-9]+/, ""); getline setup; getline detail; print heading, $0, setup, detail }' out |
    tr -s ' ' | grep -qF "$1 $2 simplest: $3 $4" || { echo "expected $*, but got: $(cat out)"; exit 1; }
}

# Each sample is where the bug strikes, less the declared latency of 32.
has_bug Crash 'fragile, caused by chunk size' 'chunks of 4096' 'killed by SIGABRT'
has_bug 'Missing tail' 'sleepy, caused by chunk size' 'chunks of 64' 'first differs at sample 47968,'
has_bug Drift 'sagging, caused by chunk size' 'chunks of 441' 'first differs at sample 0,'
has_bug Click 'clicky, caused by chunk size' 'chunks of 441' 'first differs at sample 408,'
has_bug 'Other difference' 'forgetful, caused by save and reload + control changes' \
  'chunks of 512; mix=0.9 at 10000; reload at 24000' 'first differs at sample 23968,'
grep -qF 'clean: 16 matched, 0 failed' out
grep -qF 'hissy: unrepeatable, so not judged' out
