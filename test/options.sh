#!/bin/sh
# Checks the help, and that a run with a wrong option, input or plan stops with 2 and says why.
set -eu
. "$(dirname "$0")/helpers.sh"
echo '{"chunks": [[7], [9]], "reloads": []}' > plan.json
faulty_renderer 7 'exit 1'

expect 0 'is a hang (60s by default)' --help
expect 2 "can't run ./missing" --renderer ./missing
expect 2 "plan.json isn't a WAV file" --renderer ./render --input plan.json
expect 2 'in the plan' --renderer ./render --plan render
expect 2 'no such file' --renderer ./render --plan missing.json
expect 2 'jobs' --renderer ./render --jobs 0
expect 2 'jobs' --renderer ./render --jobs 9223372036854775807
expect 2 "can't run" --renderer ./missing --jobs 72057594037927936  # the most that's allowed
echo '{"tail": 4000000000}' > plan.json
expect 2 'too long for a WAV file' --renderer ./render --plan plan.json
echo '{"tail": 100, "reloads": [[48100]]}' > plan.json
expect 2 'a reload at 48100 is past the last sample, which is 48099' --renderer false --plan plan.json
