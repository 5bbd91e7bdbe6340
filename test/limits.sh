#!/bin/sh
# Tries the built program, $PROGRAM, on the widest limits, and on a change during the longest pass.
set -eu
. "$(dirname "$0")/expect.sh"

most=1000000000000000000

expect_exit 0 az init --counts-per-turn $most --min 0 --max 0 --tolerance 0
expect_exit 0 az limits --min -$most --max $most
expect_only out "limits -$most to $most"
expect_exit 0 az home 0

seq 20000 > pass
expect_exit 0 az track --until 5 pass
expect_exit 1 az limits --max 19999
expect_text err 'the unfinished pass would go outside the new limits'
expect_exit 0 az limits --min 5 --max 20000
expect_only out "limits 5 to 20000"

# This writes enough for a checkpoint, whose pass has its first bearings outside the limits.
expect_exit 0 az resume --until 2000
expect_text out 'pass from 1 to 20000, 2000 of 20000 bearings reached'
expect_exit 0 az limits
expect_only out "limits 5 to 20000"
expect_exit 1 az move 4
expect_exit 0 az resume --until 2001
expect_only az/simulated-mount 2001
