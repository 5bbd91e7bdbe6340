# Notes

## Open questions about the spec

1. **When do the journal and the encoder "disagree by more than half a turn"?** Every reading of a
   single-turn encoder is within half a turn of every position, so taken literally they never do.
   We count only positions that the cables allow: the controller refuses when no position inside
   the limits has that reading and lies within half a turn of what the journal expects. It also
   refuses a tie, where two allowed positions are each exactly half a turn away.
   **So a mount that's turned more than half a turn behind the controller's back can be recovered
   a whole turn out,** and no reading can show it. Home it after any such work. With a leg open it
   takes less. In degrees, after a crash at the end of a leg from 0 to 90, a push of 140 is
   recovered as -130 and not 230. One false reading from the encoder can do the same. A tolerance
   well under half a turn would catch more of these. Does the owner want one?
2. **Which path to an allowed target could pass outside the limits?** A direct slew between two
   allowed positions never does. We take it to mean a move through waypoints, or a turn to a
   bearing in a given direction, and offer both.
3. **What if a disagreement can't be journaled?** If the disk refuses the entry, the command asks
   for homing and says that it couldn't record that. If it's killed first, it says nothing. The next
   command reads the encoder afresh, and refuses if they still disagree. **But if the encoder has
   come back into agreement, the mount moves without homing, against rule 5.** A restart can't tell
   this from an ordinary crash, which rule 3 has to recover from. Is that acceptable, or should a
   second store, or the drive itself, latch the fault?
4. **Can the drive still be turning when the controller starts?** We take it to be standing still,
   as the simulated one always is. If a real one finishes its leg after a crash, the next leg would
   start from a stale reading, and could pass a limit. The `Drive` port would then need a way to stop.

## Rules that must always hold

1. The drive is never sent a move until that move's entry is synced to the journal.
2. A recovered position has the encoder's remainder, and is within half a turn of the position that
   the journal expects.
3. Wherever a crash stops a slew, however long the slew was, the restart finds the true position.
4. The mount is never sent outside the cable wrap limits. A move whose target or path is outside
   them is refused before any of it is made.
5. Once the journal and the encoder disagree, nothing moves until an operator homes the mount.
6. After a `home` that's refused, nothing moves until a `home` succeeds.

## Other rules

- The mount may stand exactly on a limit. Past one, even by a count, it needs homing, and it has to
  be turned back inside by hand first.
- While a leg is open, the journal expects the middle of that leg. Otherwise it expects the last
  position that it recorded.
- An interrupted move isn't resumed.
- Every recovery that finds the mount somewhere new is journaled, so small drifts don't add up.
- A leg that doesn't end exactly where it was sent ends the move. The mount doesn't need homing.
- `home` gives up the old position before it looks at the new one. If the encoder then fails, the
  message says that the mount now needs homing, as a refusal's does.
- A `home` that's killed, or whose journal fails, may leave the old position, none, or the new one
  if that was allowed.
- `point` goes clockwise when both ways are as short. It never falls back on the other way, and
  doesn't move if the mount already faces the bearing. It chooses its target and starts its first
  leg from the same reading.
- A command that finds another one running fails, and doesn't wait.
- A damaged journal stops every command until its files are moved aside and `init` is run again. That
  includes a log with fewer entries than DIR/journal.count says. A journal that has no such file is
  trusted, and gets one with its next entry.
- An axis can't be changed after `init`. A turn is at least 4 counts, and neither a turn nor a limit
  can be more than 10^18 counts.
- The journal isn't a full history: it's cut back to its latest entry after 64 to about 100 KB.
- The simulated mount starts at 0, and its true position is in DIR/simulated-mount.
