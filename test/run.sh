#!/bin/sh
# Tests the output and exit codes of the built program, $PROGRAM. It runs in an empty folder.
set -eu

# Runs a command, saves what it prints in the files out and err, and checks its exit code.
expect_exit() {
  expected_code=$1
  shift
  code=0
  "$@" > out 2> err || code=$?
  if [ "$code" != "$expected_code" ]; then
    echo "$*: expected exit code $expected_code, but got $code: $(cat err)"
    exit 1
  fi
}

expect_text() {
  grep -qF -- "$2" "$1" || { echo "expected '$2' in $1, but got: $(cat "$1")"; exit 1; }
}

expect_exit 0 "$PROGRAM" az init --counts-per-turn 360 --min -540 --max 540
expect_exit 3 "$PROGRAM" az move 500
expect_exit 0 "$PROGRAM" az home 0
expect_exit 0 "$PROGRAM" az move 500
expect_exit 1 "$PROGRAM" az move 541
expect_exit 0 "$PROGRAM" az recover
expect_text out 'position 500 (turn 1, encoder 140)'

expect_exit 5 "$PROGRAM" az move -500 --crash-after 700
expect_exit 0 "$PROGRAM" az push -30
expect_exit 0 "$PROGRAM" az recover
expect_text out 'position -230 (turn -1, encoder 130)'

expect_exit 3 "$PROGRAM" az recover --encoder 310
expect_text err 'manual homing needed'

expect_exit 0 "$PROGRAM" --help
expect_text out usage
