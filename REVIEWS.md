# Reviews

## 2027-01-07, at c7a7721

**No bug found.** The gaps below are for the owner to decide.

### What I tried, on the built program

- 118,000 random commands against a model written for this review, with turns of 4 to 10^17 counts,
  odd turns, ties, crashes, pushes, passes, changes of limits and checkpoints. Every exit code,
  position, pass and pair of limits matched, and so did where the mount really stood.
- 5,000 runs of `init`, `home`, `move`, `resume` and `limits`, each killed or given a disk error at
  a different system call, most of them with a checkpoint due. None left a wrong position, a mixed
  pair of limits or a journal that wouldn't open. I didn't try power cuts.
- A log cut, zeroed or changed at every byte. With journal.count in place, it always gave the right
  answer or was called damaged.
- Four callers at once, two `init`s at once, DIR replaced during a slew, DIR through a link and
  inside another DIR, odd numbers and names, and bearings from odd files, links and pipes.
- The longest pass on the largest axis. It took 33 s, mostly waiting for the disk, and a step of it
  or a change of limits took about 5 ms.

### Gaps that could hurt a user

Each case starts with `init --counts-per-turn 360 --min -540 --max 540 --tolerance 10` and `home 0`.
"Ends at 900" means that `move 540` then succeeds and prints 540, with the mount really at 900, a
whole turn past its cable limit. The first two weren't in README.md or NOTES.md.

1. **A `home` with a typo can leave the old position in force.** `push 360`, then `home 36O` (a
   letter O) or `home 360.0`: exit 2, with no word about the position. Ends at 900. A test shows
   that this is deliberate, but README.md said that a refusal "even for a typo" leaves the mount
   needing homing. The same follows a `home 360` that finds another command running (exit 4).
   Should these give up the position, or at least say that the old one still stands?
2. **Restoring a backup brings back its limits too.** Copy DIR, `limits --max 200`, restore the
   copy, and `home 0`, as README.md advised. `move 500` succeeds, into whatever the limit was
   narrowed for. Likewise, a damaged journal can't show its limits for the next `init`. Should
   `home` print the limits in force?
3. **With no tolerance, which is the default, half a turn gives a wrong position and no warning.**
   Leave out `--tolerance`. `move 540`, `push 180`, `recover` prints 360 for a mount at 720, and it
   ends at 900. With a leg open, `push 135` is enough. Narrow limits make this likelier, since they
   settle a tie that would have been refused: after `limits --max 170` and `push 180`, `recover`
   prints -180. Should `init` require a tolerance, or a tie always be refused?
4. **No reading shows a wrong whole turn.** `move 360`, `home 0` is accepted, and ends at 900. So
   does `move 500 --crash-after 90`, `push 260`. Should `home` warn when it changes the turn of a
   position that was known?
5. **A change of limits that fails may still take effect.** After `limits --max 200`, run
   `limits --max 540` with the disk too full for journal.count. It's exit 4, with no word about the
   limits, and the wider ones are in force. The ticket allows that. Should the message say so?
6. **A log that loses its end goes unnoticed if the count is missing or behind.** `move 360`, delete
   journal.count, and cut journal.0 to 73 bytes: `recover` prints 0, and it ends at 900. And if
   `limits --max 200` fails as in 5, `limits` shows 200, but shows 540 again once that record is cut
   off. Each takes two faults. Should a journal with no count need homing?
7. **A disagreement that the disk refuses is forgotten.** `push 50`, then `recover` with a failing
   sync, is exit 3, and says that it wasn't recorded. After `push 310`, `recover` prints 0 for a
   mount at 360.
8. **Trying a reading can end a real pass.** In a pass at 140, `recover --encoder 14` is exit 3. The
   mount needs homing, and the pass is gone for good, though the real encoder never disagreed.
9. **Limits can't be narrowed across an unfinished pass,** which is NOTES.md's open question. With a
   pass to 260 waiting at 140, `limits --max 200` is refused, and says why. If nobody reads that, a
   scheduled `resume` still goes to 260.

## 2027-01-07, at 03f718b

**One bug,** which is rare: it takes a disk that fails in two commands in a row, and then a power
cut.

### What I tried, where the review above didn't

- Power cuts. I traced 22,500 runs of the built program, in series of ten, with up to three kills or
  disk errors in each run. From the traces I rebuilt 93,000 disks that a cut could have left, with
  unsynced writes lost or torn. All opened, with no wrong position or limits. The bug took faults
  that I chose by hand.
- Journals written by five earlier builds, with an open leg or a checkpoint, and with a lost
  position or a pass from the later ones. All opened and took new limits.
- Each log missing or empty, an empty count, the two logs swapped or copied over each other,
  `init` on a log damaged at every byte, and backups taken during a slew.
- The longest pass, with one `resume` for each bearing and drift in between, and 21,000 more
  commands, many of them crashes. DIR stayed under 250 KB, and no step took over 20 ms.
- SIGTERM, SIGINT, SIGHUP and SIGSTOP in a slew, closed and full outputs, repeated options, and the
  program piped into itself.

Each case below starts with `init --counts-per-turn 360 --min -540 --max 540 --tolerance 10` and
`home 0`.

### Bug: a `home` is refused though the disk hasn't recorded it, and the mount later moves

After `move 400` and `push 360`, the mount is at 760. The operator tries to home it on a full disk,
and then tries again, as README.md advises:

    cp az/journal.0 before
    strace -o /dev/null -e inject=fdatasync:error=ENOSPC -e inject=ftruncate:error=ENOSPC:when=3+ \
      axis az home 760      # exit 4, "it may or may not have been saved", which is right
    strace -o /dev/null -e inject=pwrite64:error=ENOSPC \
      axis az home 760      # exit 1, "the mount now needs homing"
    cp before az/journal.0  # stands for a power cut, which loses the entry whose sync failed
    axis az move 540

**The right answer:** either the second `home` is exit 4, or the `move` is exit 3. NOTES.md's rule 6
says that after a `home` that's refused, nothing moves until a `home` succeeds. Its ticket (1742a9d)
adds: "If the disk won't record this, that's a journal failure, with exit 4."

**What it did:** the second `home` was exit 1, though it had logged that nothing could be written.
The `move` then printed `position 540` with exit 0, and drove the mount to 900, a whole turn past
its limit.

The same faults mislead `limits`. Run `limits --max 200` in place of the first `home`, and `limits`
in place of the second, as README.md advises. It prints `limits -540 to 200`, with exit 0. After the
power cut, `move 540` succeeds.

The power cut is simulated. A disk that saves a block again when the file is truncated only loses
the entry if it crosses a 4 KB boundary. Stet's `FakeDisk` is one of those, and in a test of the
controller on it, the mount went to 900 for 2 of 900 lengths of the log.

### More gaps that could hurt a user

10. **A pass may wait exactly on a limit, where one count of drift ends it.** `move 480`, then
    `track --until 1` on 180, 170 and 160 waits at 540, though the pass also fits from 180. After
    `push 1`, well within the tolerance, `resume` is exit 3 and the pass is gone. `home 541` is
    refused, but `home 181` is accepted, and ends at 900. Should a pass keep the tolerance's
    distance from the limits when it can?
11. **After a `track` that the journal fails, `resume` may follow either pass.** With one pass
    waiting, a second `track` is exit 4. If the log's sync failed, `resume` follows the old pass,
    and if journal.count couldn't be saved, the new one. Should the message say to run `recover`?
12. **A slow FILE locks out the operator.** While `track /dev/stdin` waits for its input,
    `limits --max 200` is exit 4. The pass then arrives, and runs to 260. For the same reason,
    `recover` piped into `plan` failed 99 times in 100. Should FILE be read before the journal is
    opened?
13. **A FILE that's cut short is followed.** If 140, 170, 200 is cut after the 2, the mount goes
    from 170 back to 2, with exit 0. Should the last line need its line end?
14. **A change that can't be printed is still made.** `limits --max 400 > /dev/full` and
    `move 300 > /dev/full` take effect, and exit with 101, which README.md doesn't list.
15. **An option that's given twice isn't refused.** `limits --min -200 --min 0`, with the second
    meant for `--max`, succeeds and prints `limits 0 to 540`. `move 500` is then allowed.
16. **`init` doesn't always stop at a journal that's lost or damaged.** After `limits --max 200`,
    empty both logs, or cut journal.0 to 20 bytes. `limits` calls that damaged, but `init` succeeds
    with nothing moved aside, though NOTES.md says that damage stops every command. If both logs are
    deleted, the message is "no journal here; run init", though journal.count shows that there was
    one. The mount needs homing, but a start-up script that runs `init` widens the limits again.
17. **An earlier build calls a sound journal damaged, and says to replace it.** README.md warns of
    this for passes and changes of limits. A build from before tolerances does it even to a journal
    with no tolerance. The files are unharmed, but following that advice loses its limits.
18. **The limits can't be shown on a read-only disk.** If the log can't be truncated, plain `limits`
    is exit 4. So they can't be read off a failed disk for the next `init`.
