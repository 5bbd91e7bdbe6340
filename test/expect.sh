# The checks that the scripts here share. Each script runs in an empty folder.

# Runs the built program, saves what it prints in the files out and err, and checks its exit code.
expect_exit() {
  expected_code=$1
  shift
  code=0
  "$PROGRAM" "$@" > out 2> err || code=$?
  if [ "$code" != "$expected_code" ]; then
    echo "$*: expected exit code $expected_code, but got $code: $(cat err)"
    exit 1
  fi
}

# Checks that a file has some text in it.
expect_text() {
  grep -qF -- "$2" "$1" || { echo "expected '$2' in $1, but got: $(cat "$1")"; exit 1; }
}

# Checks that a file has just this text.
expect_only() {
  [ "$(cat "$1")" = "$2" ] || { echo "expected just '$2' in $1, but got: $(cat "$1")"; exit 1; }
}
