# Shared by the scripts beside this file.

# Runs the program with the remaining arguments, and expects exit code $1 and the text $2.
expect() {
  expected_code=$1 text=$2 code=0
  shift 2
  "$PROGRAM" "$@" > out 2>&1 || code=$?
  if [ "$code" != "$expected_code" ] || ! grep -qF -- "$text" out; then
    echo "expected $expected_code and '$text', but got $code: $(cat out)"
    exit 1
  fi
}
