#!/bin/sh
# Checks that a render isn't blamed for time in which the program was paused, as by Ctrl-Z.
set -eu
. "$(dirname "$0")/helpers.sh"

# Pauses the program for longer than its timeout, while a render runs the command $1. Expects the
# text $2 in the report.
paused() (
  cd "$(mktemp -d case.XXXXXX)"
  echo '{"chunks": [[7]], "reloads": []}' > plan.json
  faulty_renderer 7 "touch started; until [ -e paused ]; do sleep 0.05; done; $1"

  "$PROGRAM" --renderer ./render --plan plan.json --timeout 4s > out &
  for _ in $(seq 600); do [ -e started ] && break; sleep 0.05; done
  kill -STOP $!
  touch paused
  sleep 5
  kill -CONT $!
  touch resumed
  wait $! || true
  grep -qF "$2" out || { echo "after '$1', expected '$2', but got: $(cat out)"; exit 1; }
)

# Whatever a render does meanwhile, it's judged as if there had been no pause. It may end, wait for
# its prints to be read, or stand still too, as when a whole container is frozen.
cases=
for meanwhile in ':' 'seq 100000' 'until [ -e resumed ]; do sleep 0.05; done; sleep 0.2'; do
  paused "$meanwhile" '2 matched, 0 failed' & cases="$cases $!"
  paused "$meanwhile; echo latency=5" '5 samples early' & cases="$cases $!"
  paused "$meanwhile; exit 4" 'exited with code 4' & cases="$cases $!"
  paused "$meanwhile; sleep 60" 'still running after 4s' & cases="$cases $!"
done

# Nor is a line lost that a helper prints during the pause, after the renderer has exited.
paused '(sleep 0.2; echo latency=5) &' '5 samples early' & cases="$cases $!"

code=0
for case in $cases; do wait "$case" || code=1; done
exit $code
