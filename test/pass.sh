#!/bin/sh
# Tries the built program, $PROGRAM, on the longest pass of the largest axis, with real kills.
set -eu
. "$(dirname "$0")/expect.sh"

most=1000000000000000000
step=999000000000000
first=-999999999999999993
last=997001000000000007

# These 20,000 bearings go nearly from limit to limit. Each comes ten times, to keep this quick.
index=0
while [ $index -lt 20000 ]; do
  echo $(((7 + index / 10 * step) % most))
  index=$((index + 1))
done > pass

expect_exit 0 az init --counts-per-turn $most --min -$most --max $most --tolerance 0
expect_exit 0 az home 0
expect_exit 0 az plan pass
expect_only out "pass would run from $first to $last"
expect_exit 0 az track --until 1 pass
expect_text out "$last, 10 of 20000 bearings reached"
rm pass

# The simulated mount makes a whole leg at once, so a kill always leaves it on a bearing.
for delay in 0.02 0.03 0.05 0.07 0.11 0.13 0.17 0.19; do
  "$PROGRAM" az resume --until 19990 &
  follower=$!
  sleep $delay
  kill -9 $follower || true
  wait $follower || true

  reached=$((($(cat az/simulated-mount) - first) / step * 10 + 10))
  expect_exit 0 az recover
  expect_text out "pass from $first to $last, $reached of 20000 bearings reached"
done

expect_exit 0 az resume
expect_text out "$last, 20000 of 20000 bearings reached"
expect_only az/simulated-mount $last
expect_exit 1 az resume
[ "$(cat az/journal.0 az/journal.1 | wc -c)" -lt 1000000 ]
