#!/bin/sh
# Checks that a render isn't blamed for time in which the program was paused, as by Ctrl-Z.
set -eu

# Pauses the program for longer than its timeout, while a render runs the command $1. Expects the
# text $2 in the report.
paused() (
  cd "$(mktemp -d case.XXXXXX)"
  echo '{"chunks": [[7]], "reloads": []}' > plan.json
  cat > render <<SHELL
#!/bin/sh
cp "\$2" "\$3"
grep -qF '[7]' "\$1" || exit 0
touch started
until [ -e paused ]; do sleep 0.05; done
$1
SHELL
  chmod +x render

  "$PROGRAM" --renderer ./render --plan plan.json --timeout 4s > out &
  for _ in $(seq 600); do [ -e started ] && break; sleep 0.05; done
  kill -STOP $!
  touch paused
  sleep 5
  kill -CONT $!
  touch resumed
  wait $! || true
  grep -qF "$2" out || { echo "after '$1', expected '$2', but got: $(cat out)"; exit 1; }
)

paused 'echo latency=0' '2 matched, 0 failed'
