#!/bin/sh
# Tries the built program, $PROGRAM, on the largest axis, and with real kills during a long slew.
set -eu
. "$(dirname "$0")/expect.sh"

expect_true_position() {
  expect_exit 0 "$1" recover
  expect_text out "position $(cat "$1/simulated-mount") ("
}

most=1000000000000000000

expect_exit 0 largest init --counts-per-turn $most --min -$most --max $most
expect_exit 0 largest home 0
expect_exit 0 largest move $most --via -$most
expect_exit 0 largest point 1 --way ccw
expect_exit 5 largest move -$most --crash-after 999999999999999999
expect_true_position largest
expect_text out 'position -999999999999999998 (turn -1, encoder 2)'

quarter=250000000000000000
expect_exit 0 loosest init --counts-per-turn $most --min -$most --max $most --tolerance $quarter
expect_exit 0 loosest push -$most
expect_exit 0 loosest home -$most
expect_exit 5 loosest move $most --crash-after $quarter
expect_exit 0 loosest push $quarter
expect_exit 0 loosest recover --encoder 500000000000000000
expect_exit 3 loosest recover --encoder 500000000000000001
expect_text err "$quarter-count tolerance"
expect_exit 0 loosest home -500000000000000000
expect_true_position loosest

# With four counts to a turn, each count is a leg. This move writes enough for a checkpoint.
expect_exit 0 long init --counts-per-turn 4 --min -$most --max $most --tolerance 0
expect_exit 0 long home 0
expect_exit 0 long move 1500
expect_true_position long

for delay in 0.02 0.03 0.05 0.07 0.11 0.13 0.17 0.19; do
  "$PROGRAM" long move $most &
  mover=$!
  sleep $delay
  kill -9 $mover
  wait $mover || true
  expect_true_position long
done

[ "$(cat long/journal.0 long/journal.1 | wc -c)" -lt 300000 ]
