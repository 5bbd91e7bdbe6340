#!/bin/sh
# Tries the built program, $PROGRAM, on the largest axis, and with real kills during a long slew.
set -eu

expect_true_position() {
  "$PROGRAM" "$1" recover > out
  grep -qF "position $(cat "$1/simulated-mount") (" out || {
    echo "the mount is at $(cat "$1/simulated-mount"), but got: $(cat out)"
    exit 1
  }
}

most=1000000000000000000

"$PROGRAM" largest init --counts-per-turn $most --min -$most --max $most
"$PROGRAM" largest home 0
"$PROGRAM" largest move $most --via -$most
"$PROGRAM" largest point 1 --way ccw
"$PROGRAM" largest move -$most --crash-after 999999999999999999 && exit 1
expect_true_position largest
grep -qF 'position -999999999999999998 (turn -1, encoder 2)' out

quarter=250000000000000000
"$PROGRAM" loosest init --counts-per-turn $most --min -$most --max $most --tolerance $quarter
"$PROGRAM" loosest push -$most
"$PROGRAM" loosest home -$most
"$PROGRAM" loosest move $most --crash-after $quarter && exit 1
"$PROGRAM" loosest push $quarter
"$PROGRAM" loosest recover --encoder 500000000000000000
"$PROGRAM" loosest recover --encoder 500000000000000001 2> err && exit 1
grep -qF "$quarter-count tolerance" err
"$PROGRAM" loosest home -500000000000000000
expect_true_position loosest

# With four counts to a turn, each count is a leg. This move writes enough for a checkpoint.
"$PROGRAM" long init --counts-per-turn 4 --min -$most --max $most --tolerance 0
"$PROGRAM" long home 0
"$PROGRAM" long move 1500
expect_true_position long

for delay in 0.02 0.03 0.05 0.07 0.11 0.13 0.17 0.19; do
  "$PROGRAM" long move $most &
  mover=$!
  sleep $delay
  kill -9 $mover
  wait $mover || true
  expect_true_position long
done

[ "$(cat long/journal.0 long/journal.1 | wc -c)" -lt 300000 ]
