# Notes

## Rules that must always hold

1. The drive is never sent a move until that move's entry is synced to the journal.
2. A recovered position has the encoder's remainder, and is within half a turn of the position that
   the journal expects.
3. Wherever a crash stops a slew, however long the slew was, the restart finds the true position
   without homing. That's so whatever the tolerance, even 0.
4. The mount is never sent outside the cable wrap limits. A move whose target or path is outside
   them is refused before any of it is made.
5. Once the journal and the encoder disagree, nothing moves until an operator homes the mount. Only
   a disagreement that never reaches the disk may be forgotten, since there's no second store.
6. Once `home` says that the mount needs homing, as it does when it's refused or is wrong usage,
   nothing moves until a `home` succeeds, even after a power cut.
7. With a tolerance, no position is accepted that's farther than that from the journal's position or
   its open leg.
8. A pass that's accepted never leaves the limits or unwinds partway, and one that fits on some turn
   is never refused for the limits.
9. After a crash anywhere in a pass, `resume` visits just the bearings that remain, in order, at the
   positions first chosen.
10. A pass that's dropped or finished never moves the mount again.
11. Limits that are printed stay in force until the next change, through restarts, power cuts and
    the journal's being cut back.
12. A crash or a disk failure during a change leaves the old pair of limits or the new pair, never
    one of each.
13. `limits` never moves the mount.
14. A journal that has lost its count, or a counted entry, never moves the mount without a new
    homing.

## Other rules

- Every reading is within half a turn of some position, so only those inside the limits count. The
  journal and the encoder disagree if no such position has the reading and is within half a turn of
  what the journal expects, or if two are each exactly half a turn away.
- The tolerance is applied to the position that this gives, so it can only refuse more. It doesn't
  settle a tie or widen the limits, and doesn't apply to `home`. If a journal has a tolerance, the
  message of every disagreement gives it.
- If the disk refuses a disagreement's entry, the command asks for homing, and says that it couldn't
  record that. The next command reads the encoder afresh.
- A path is a move through waypoints (`--via`), or a turn to a bearing in a given direction
  (`--way`).
- The drive is taken to be standing still when the controller starts.
- The mount may stand exactly on a limit. Past one, even by a count, it needs homing, and it has to
  be turned back inside by hand first.
- While a leg is open, the journal expects the middle of that leg. Otherwise it expects the last
  position that it recorded.
- An interrupted `move` or `point` isn't resumed. Only a pass is.
- Every recovery that finds the mount somewhere new is journaled, so small drifts don't add up, even
  toward the tolerance.
- A leg that doesn't end exactly where it was sent ends the move. The mount only needs homing if
  that's a disagreement, as it is beyond the tolerance.
- `home` gives up the old position before it looks at the new one. If the encoder then fails, the
  message says that the mount now needs homing, as a refusal's does.
- The arguments of `home` are all that follows that word, and a `--help` or `-h` among them asks for
  help. A mistake before it, or in the word itself, isn't a `home`, and changes nothing. If there's
  no journal, or it fails or is damaged, that's reported in place of a bad argument. `home` has no
  options, so any other that it's given, once or twice, is a bad argument.
- A `home` only says that the mount needs homing once it has journaled that itself. So it's exit 4
  on a full disk, even if the position was already unknown.
- After a crash or a disk failure, the log has to be copied before it's sure to outlast a power cut.
  While the disk refuses that, `limits` is exit 4, and so is a `move` or a `point` with nowhere to
  go. A refusal for the limits is still exit 1, but doesn't give them.
- A `home` that's killed, or whose journal fails, may leave the old position, none, or the new one
  if that was allowed. It takes the new one back if the disk lets it, and otherwise it counts as
  having succeeded for rule 6.
- `point` goes clockwise when both ways are as short. It never falls back on the other way, and
  doesn't move if the mount already faces the bearing. It chooses its target and starts its first
  leg from the same reading.
- A `move`, `point` or `track` is accepted once it has passed the limits and recovered the position.
  So one whose first reading of the encoder fails leaves an unfinished pass as it was.
- A pass is dropped by an entry in the journal, which comes before any leg. If the disk refuses that
  entry, or the command is killed first, nothing moves and the pass may remain. `track` replaces one
  pass with the next in a single entry.
- The recovery in `plan` or `limits`, or in a `point` that's then refused, is like any other. It's
  journaled, it can reach a bearing, and a disagreement in it drops the pass.
- `recover --encoder` prints the pass line too, with the bearings that were really reached.
- `resume` succeeds if its own recovery finishes the pass. With no unfinished pass, only an
  `--until` below 1 is wrong usage, and a mount that needs homing is exit 3.
- A bearing in FILE is from 0 to a count short of a turn, as for `point`. Blank lines count toward a
  line's number, tabs count as spaces, and a byte-order mark makes line 1 bad. A bad FILE or
  `--until` is reported ahead of the limits.
- Limits that would cut off the rest of an unfinished pass are refused, with exit 1, until the pass
  is finished or dropped. A `move` to where the mount stands drops it.
- Only the bearings that a pass has left, after the recovery, have to be inside new limits. The pass
  keeps its turn, and its line still gives its first position, even if that's now outside them.
- A minimum above the maximum is reported ahead of the recovery. Giving the limits that are already
  in force is a change like any other, so it recovers the position.
- A change of limits doesn't alter what `recover` says the journal ends with, but its recovery may.
- A command that finds another one running fails, and doesn't wait, even to show the limits.
- A damaged journal stops every command, `init` included, until both logs and the count are moved
  aside. That includes logs that are gone, or have fewer entries than DIR/journal.count says. The
  count leaves out `init`'s own entry, so losing just that one looks like an `init` that stopped.
- A journal with no count opens with its log's limits, but no position or pass. The first recovery,
  `home` or change of limits journals that, and writes a new count. Until then, putting the count
  back restores the position.
- The counts per turn can't be changed after `init`, and nor can the tolerance, which is from 0 to a
  quarter turn, rounded down. A turn is at least 4 counts, and neither a turn nor a limit can be
  more than 10^18 counts.
- The journal isn't a full history: it's cut back to the limits in force, its latest entry about the
  position and any unfinished pass, once it has grown by 64 to about 100 KB, or by the size of that
  pass if that's more.
- The simulated mount starts at 0, and its true position is in DIR/simulated-mount.
