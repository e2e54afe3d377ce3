#!/bin/sh
# Runs the built program on renderers that misbehave as processes.
set -eu
. "$(dirname "$0")/helpers.sh"
echo '{"chunks": [[7], [9]], "reloads": []}' > plan.json

# Expects that the command $1 fails one render with the text $2, and that the others match. Any
# further arguments are options.
contained() {
  faulty_renderer 7 "$1"
  shift
  expect 1 "$@" --renderer ./render --plan plan.json --timeout 5s
  grep -qF '2 matched, 1 failed' out
  grep -qF 'simplest: chunks of 7' out
}

nothing_is_left() {
  if kill -0 "$(cat pid)" 2> /dev/null; then echo "a process was left running"; exit 1; fi
  [ -z "$(ls -Ap samesound-out/* | grep '/$')" ]
  rm pid
}

contained 'kill -SEGV $$' 'killed by SIGSEGV'
contained 'echo no room >&2; exit 4' 'exited with code 4: no room'

# The line that's printed fails in the same way.
code=0
sh -c "$(sed -n 's/^ *repeat: //p' out)" 2> /dev/null || code=$?
[ "$code" = 4 ]

contained 'rm "$3"' 'it wrote no output file'
contained 'head -c 999 "$2" > "$3"' 'its output is cut short'
contained 'rm "$3"; mkfifo "$3"' "its output isn't a WAV file"
contained 'rm "$3"; mkdir "$3"' "its output isn't a WAV file"
contained 'mv "$3" outside.wav; ln -s "$PWD/outside.wav" "$3"' 'its output is a link'
contained 'ln -sf /nowhere "$3"' 'its output is a link'
contained 'rm "$3"; ln -s output.wav "$3"' 'its output is a link'
[ -s outside.wav ]  # Cleaning up doesn't follow a link either.
contained 'rm -r "$(dirname "$3")"' 'it wrote no output file'
contained 'printf "\001" | dd of="$3" bs=1 seek=22 conv=notrunc
  printf "\004" | dd of="$3" bs=1 seek=32 conv=notrunc' 'has 1 channel at 48000 Hz'
contained 'printf "\104\254" | dd of="$3" bs=1 seek=24 conv=notrunc' 'has 2 channels at 44100 Hz'
contained 'printf "\000\167\001" | dd of="$3" bs=1 seek=24 conv=notrunc' '2 channels at 96000 Hz'
contained 'printf "\004" | dd of="$3" bs=1 seek=22 conv=notrunc' 'has 4 channels at 48000 Hz'
contained 'echo latency=5' '5 samples early'
contained 'trap "" TERM; setsid sleep 60 & echo $! > pid; yes' 'still running after 5s'
nothing_is_left

# A render that spoils its input is the one to be blamed, whether the others follow it or run
# beside it. The input that's kept for the repeat lines stays whole.
for damage in ': > "$2"' 'rm "$2"' 'rm "$2"; mkfifo "$2"' 'ln -sf "$PWD/outside.wav" "$2"' \
  'echo >> "$2"' 'printf x | dd of="$2" bs=1 seek=700000 conv=notrunc'; do
  for jobs in 1 3; do
    rm -rf spoiled
    contained "$damage" 'it changed its input file' --jobs $jobs --out spoiled
    cmp spoiled/run-1/input.wav outside.wav
  done
done
contained ': > "$2"; exit 4' 'exited with code 4' --jobs 1

# A helper that outlives a good render is stopped, and isn't a failure.
faulty_renderer 7 'sleep 60 & echo $! > pid'
expect 0 '3 matched, 0 failed' --renderer ./render --plan plan.json
nothing_is_left

# Runs that start together each get a folder of their own.
faulty_renderer 7 'exit 1'
for _ in 1 2 3 4; do "$PROGRAM" --renderer ./render --plan plan.json --out together > /dev/null & done
wait
[ "$(ls together/*/bug-1.json | wc -l)" -eq 4 ]

# A link in place of the render's whole folder isn't followed to a good output.
mkdir elsewhere
contained 'mv "$2" "$3" elsewhere; rm -r "${3%/*}"; ln -s "$PWD/elsewhere" "${3%/*}"' \
  'it wrote no output file' --out swapped

# SIGHUP, SIGINT and SIGTERM each stop the renders, and give no verdict. A job in the background may
# start with a signal ignored, so Python undoes that.
faulty_renderer 7 'echo $$ > pid; exec sleep 60'
for number in 1 2 15; do
  python3 -c "import os, signal, sys
signal.signal($number, signal.SIG_DFL)
os.execv(sys.argv[1], sys.argv[1:])" "$PROGRAM" --renderer ./render --plan plan.json > out 2> /dev/null &
  for _ in $(seq 300); do [ -s pid ] && break; sleep 0.1; done
  kill -$number $!
  code=0
  wait $! || code=$?
  [ "$code" = $((128 + number)) ]
  [ ! -s out ]
  nothing_is_left
done
