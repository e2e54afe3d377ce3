# Shared by the scripts beside this file.

# Runs the program with the remaining arguments, and expects exit code $1 and the text $2.
expect() {
  expected_code=$1 text=$2 code=0
  shift 2
  "$PROGRAM" "$@" > out 2>&1 || code=$?
  if [ "$code" != "$expected_code" ] || ! grep -qF -- "$text" out; then
    echo "expected $expected_code and '$text', but got $code: $(cat out)"
    exit 1
  fi
}

# Writes ./render, which copies its input, and then runs the command $2 if its chunks are of $1.
# That command has the job in $1, the input in $2 and the output in $3.
faulty_renderer() {
  cat > render <<SHELL
#!/usr/bin/env bash
cp "\$2" "\$3"
grep -qF '[$1]' "\$1" || exit 0
$2
SHELL
  chmod +x render
}
