# Shared by the scripts beside this file.

# Runs the program with the remaining arguments, and expects exit code $1 and the text $2.
expect() {
  expected_code=$1 text=$2 code=0
  shift 2
  "$PROGRAM" "$@" > out 2>&1 || code=$?
  if [ "$code" != "$expected_code" ] || ! grep -qF -- "$text" out; then
    echo "expected $expected_code and '$text', but got $code: $(cat out)"
    exit 1
  fi
}

# Runs the program with these arguments, and expects exit code 1. The run gets the folder run-1,
# and a renderer that logs its jobs in `rendered` starts a new log.
fails_afresh() {
  rm -rf samesound-out rendered
  expect 1 Presets "$@" < /dev/null
}

# Runs it in that way, and expects the report that's on standard input.
reports() {
  fails_afresh "$@"
  diff - out
}

# The same, but without each problem's details or the blank lines.
reports_in_outline() {
  fails_afresh "$@"
  grep -v -e '^      ' -e '^$' out > outline
  diff - outline
}

# Writes ./render, which copies its input, and then runs the command $2 if its chunks are of $1.
# That command has the job in $1, the input in $2 and the output in $3.
faulty_renderer() {
  cat > render <<SHELL
#!/usr/bin/env bash
cp "\$2" "\$3"
grep -qF '[$1]' "\$1" || exit 0
$2
SHELL
  chmod +x render
}
