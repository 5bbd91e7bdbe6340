# Notes

## Rules that must always hold

1. The drive is never sent a move until that move's entry is synced to the journal.
2. A recovered position has the encoder's remainder, and is within half a turn of the position that
   the journal expects. With a tolerance, it's also within that of the journal's position or its
   unfinished leg.
3. Wherever a crash stops a slew, however long the slew was, the restart finds the true position
   without homing. That's so whatever the tolerance, even 0.
4. The mount is never sent outside the cable wrap limits. A move whose target or path is outside
   them is refused before any of it is made.
5. Nothing moves until a `home` succeeds, even after a power cut, once the journal and the encoder
   disagree, `home` says that the mount needs homing, or the journal loses its count or a counted
   entry. Only a disagreement that never reaches the disk may be forgotten.
6. A pass that's accepted never leaves the limits or unwinds partway, and one that fits on some turn
   is never refused for the limits.
7. After a crash anywhere in a pass, `resume` visits just the bearings that remain, in order, at the
   positions first chosen. A pass that's dropped or finished never moves the mount again.
8. Limits that are printed stay in force until the next change, through restarts, power cuts and the
   journal's being cut back. A change that's cut short leaves the old pair or the new pair, never
   one of each.
9. `limits` never moves the mount.

## Other rules

### Recovering
- The journal expects the middle of an unfinished leg, or else the last position that it recorded.
  Every recovery that finds the mount somewhere new is journaled, so small drifts don't add up.
- The journal and the encoder disagree if no position inside the limits has the reading and is
  within half a turn of what the journal expects, or if two are each exactly half a turn away.
- The mount may stand on a limit, but past one it needs homing, and has to be turned back inside by
  hand first.
- The tolerance can only refuse more. It doesn't settle a tie or widen the limits, and doesn't apply
  to `home`. The message of every disagreement gives it.
- If the disk refuses a disagreement's entry, the command still asks for homing, and says that it
  couldn't record that.
- The recovery in `plan`, in a change of limits or in a `point` that's then refused is like any
  other. It's journaled, it can reach a bearing, and a disagreement in it drops the pass.

### Moving
- A path is a move through waypoints, or a turn to a bearing.
- When both ways are as short, `point` and a pass go clockwise. Of two starts that are as near, a
  pass takes the clockwise one.
- `point` never falls back on the other way, and doesn't move if the mount already faces the
  bearing. It chooses its target and starts its first leg from the same reading.
- A leg that doesn't end exactly where it was sent ends the move. The mount only needs homing if
  that's a disagreement. An interrupted `move` or `point` isn't resumed.

### Homing
- `home` gives up the old position before it looks at the new one. So the mount needs homing after a
  refusal (exit 1), a bad, missing or extra argument (exit 2), or a failure of the encoder (exit 4).
  `home` only says so once it has journaled that itself, so on a full disk it's exit 4, even if the
  position was already unknown.
- The arguments of `home` are all that follows that word. A `--help` or `-h` among them asks for
  help and changes nothing, and any other option is a bad argument. A mistake before the word, or in
  it, changes nothing. A journal that's missing, failing or damaged is reported ahead of a bad
  argument.
- A `home` that's killed, or whose journal fails, may leave the old position, none, or the new one
  if that was allowed. It takes the new one back if the disk lets it, and otherwise it counts as
  having succeeded for rule 5.

### Passes
- A bearing is from 0 to a count short of a turn. FILE may have blank lines, which count toward a
  line's number, surrounding spaces or tabs, and CRLF, but not a byte-order mark. A bad FILE or
  `--until` is reported ahead of the limits.
- A bearing is reached when the mount is found exactly on its position, with all earlier ones
  reached. `recover --encoder` reaches none, and shows those that were really reached.
- A `move`, `point` or `track` drops the pass once it has passed the limits and recovered the
  position, even with nowhere to go. That takes one entry, before any leg, and if the entry fails,
  nothing moves and the pass may remain. A refusal for the limits, or a failure of the drive or the
  disk, keeps the pass.
- `resume` succeeds if its own recovery finishes the pass. With no unfinished pass, only an
  `--until` below 1 is wrong usage, and a mount that needs homing is exit 3.

### Limits
- Showing the limits reads no encoder and journals nothing. A change, even to the same limits,
  recovers the position under the old ones, and needs no homing afterward. If the position is
  unknown, the limits are just set, and it stays unknown.
- A minimum above the maximum is wrong usage, and is reported ahead of the recovery.
- Limits that would cut off the rest of a pass are refused (exit 1) until it's finished or dropped.
  Any other change keeps the pass and its turn, and the pass's line still gives its first position,
  even if that's now outside the limits.

### The journal and the command line
- After a crash or a disk failure, the log has to be copied before it's sure to outlast a power cut.
  While the disk refuses that, `limits` is exit 4, and so is a `move` or a `point` with nowhere to
  go. A refusal for the limits is still exit 1, but doesn't give them.
- The count leaves out `init`'s own entry, so losing just that one looks like an `init` that
  stopped.
- If the count is lost, the first recovery, `home` or change of limits journals that the position is
  unknown, and writes a new count. Until then, putting the count back restores the position.
- The journal isn't a full history. It's cut back once it has grown by 64 to about 100 KB, or by the
  size of its unfinished pass if that's more.
- The counts per turn and the tolerance are kept for the journal's life. A turn is at least 4
  counts, and neither a turn nor a limit can be more than 10^18. A tolerance is from 0 to a quarter
  turn, rounded down.
- Giving any option but `--via` twice is wrong usage.
- A command that finds another one running fails, and doesn't wait, even to show the limits.
- The simulated mount starts at 0, and its true position is in DIR/simulated-mount.
