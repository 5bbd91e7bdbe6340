#!/bin/sh
# Tests the output and exit codes of the built program, $PROGRAM.
set -eu
. "$(dirname "$0")/expect.sh"

expect_exit 0 az init --counts-per-turn 360 --min -540 --max 540
expect_exit 3 az move 500
expect_exit 0 az home 0
expect_exit 0 az move 500
expect_exit 1 az move 541
expect_exit 0 az recover
expect_text out 'position 500 (turn 1, encoder 140)'

expect_exit 5 az move -500 --crash-after 700
expect_exit 0 az push -30
expect_exit 0 az recover
expect_text out 'position -230 (turn -1, encoder 130)'

expect_exit 3 az recover --encoder 310
expect_text err 'manual homing needed'

# Output that can't be written is exit 101, and the command still takes effect.
expect_exit 0 az home -230
code=0
"$PROGRAM" az move 300 > /dev/full 2> err || code=$?
[ $code = 101 ]
expect_only az/simulated-mount 300

# The count isn't saved through a link.
mv az/journal.count az/linked
ln -s linked az/journal.count
expect_exit 4 az move 0
expect_text err 'access is denied'

expect_exit 0 --help
expect_text out usage
