#!/bin/sh
# Tries the built program, $PROGRAM, on the widest limits, and on a change during the longest pass.
set -eu

most=1000000000000000000

"$PROGRAM" az init --counts-per-turn $most --min 0 --max 0 --tolerance 0
[ "$("$PROGRAM" az limits --min -$most --max $most)" = "limits -$most to $most" ]
"$PROGRAM" az home 0

seq 20000 > pass
"$PROGRAM" az track --until 5 pass
"$PROGRAM" az limits --max 19999 2> err && exit 1
grep -qF 'the unfinished pass would go outside the new limits' err
[ "$("$PROGRAM" az limits --min 5 --max 20000)" = "limits 5 to 20000" ]

# This writes enough for a checkpoint, whose pass has its first bearings outside the limits.
"$PROGRAM" az resume --until 2000 | grep -qF 'pass from 1 to 20000, 2000 of 20000 bearings reached'
[ "$("$PROGRAM" az limits)" = "limits 5 to 20000" ]
"$PROGRAM" az move 4 && exit 1
"$PROGRAM" az resume --until 2001
[ "$(cat az/simulated-mount)" = 2001 ]
