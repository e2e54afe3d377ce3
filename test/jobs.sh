#!/bin/sh
# Checks that the built program runs as many renders at once as it's told to, and no more.
set -eu
. "$(dirname "$0")/helpers.sh"

echo '{"presets": [{"name": "a"}, {"name": "b"}], "chunks": [[1], [2], [3], [4]], "reloads": []}' > plan.json

# Each render logs how many are running. A trial waits until that has reached $JOBS, so it hangs if
# there are too few, and then lingers so that one too many would be seen.
cat > render <<'SHELL'
#!/bin/sh
touch running/$$
ls running | wc -l | tr -d ' ' >> counts
if ! grep -qF '[512]' "$1"; then
  until grep -qx "$JOBS" counts; do sleep 0.05; ls running | wc -l | tr -d ' ' >> counts; done
  sleep 0.2
fi
cp "$2" "$3"
rm running/$$
SHELL
chmod +x render
mkdir running

# Expects $1 renders at once, given the remaining arguments.
at_once() {
  export JOBS=$1
  shift
  rm -f counts
  expect 0 'b: 5 matched, 0 failed' --renderer ./render --plan plan.json --timeout 10s "$@"
  most=$(sort -n counts | tail -1)
  [ "$most" = "$JOBS" ] || { echo "expected $JOBS renders at once, but saw $most"; exit 1; }
}

at_once 1 --jobs 1
at_once 3 --jobs 3
at_once 7 -j 7  # That's more than either preset has, so they have to overlap.

# The default is one for each core.
export STET_CORES=2
at_once 2
