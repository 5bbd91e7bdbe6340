# Reviews

## 2027-01-07, at c7a7721

**No bug found.** The gaps below are for the owner to decide.

### What I tried, on the built program

- 118,000 random commands against a model written for this review, with turns of 4 to 10^17 counts,
  odd turns, ties, crashes, pushes, passes, changes of limits and checkpoints. Every exit code,
  position, pass and pair of limits matched, and so did where the mount really stood.
- 5,000 runs of `init`, `home`, `move`, `resume` and `limits`, each killed or given a disk error at
  a different system call, most of them with a checkpoint due. None left a wrong position, a mixed
  pair of limits or a journal that wouldn't open. I didn't try power cuts.
- A log cut, zeroed or changed at every byte. With journal.count in place, it always gave the right
  answer or was called damaged.
- Four callers at once, two `init`s at once, DIR replaced during a slew, DIR through a link and
  inside another DIR, odd numbers and names, and bearings from odd files, links and pipes.
- The longest pass on the largest axis. It took 33 s, mostly waiting for the disk, and a step of it
  or a change of limits took about 5 ms.

### Gaps that could hurt a user

Each case starts with `init --counts-per-turn 360 --min -540 --max 540 --tolerance 10` and `home 0`.
"Ends at 900" means that `move 540` then succeeds and prints 540, with the mount really at 900, a
whole turn past its cable limit. The first two weren't in README.md or NOTES.md.

1. **A `home` with a typo can leave the old position in force.** `push 360`, then `home 36O` (a
   letter O) or `home 360.0`: exit 2, with no word about the position. Ends at 900. A test shows
   that this is deliberate, but README.md said that a refusal "even for a typo" leaves the mount
   needing homing. The same follows a `home 360` that finds another command running (exit 4).
   Should these give up the position, or at least say that the old one still stands?
2. **Restoring a backup brings back its limits too.** Copy DIR, `limits --max 200`, restore the
   copy, and `home 0`, as README.md advised. `move 500` succeeds, into whatever the limit was
   narrowed for. Likewise, a damaged journal can't show its limits for the next `init`. Should
   `home` print the limits in force?
3. **With no tolerance, which is the default, half a turn gives a wrong position and no warning.**
   Leave out `--tolerance`. `move 540`, `push 180`, `recover` prints 360 for a mount at 720, and it
   ends at 900. With a leg open, `push 135` is enough. Narrow limits make this likelier, since they
   settle a tie that would have been refused: after `limits --max 170` and `push 180`, `recover`
   prints -180. Should `init` require a tolerance, or a tie always be refused?
4. **No reading shows a wrong whole turn.** `move 360`, `home 0` is accepted, and ends at 900. So
   does `move 500 --crash-after 90`, `push 260`. Should `home` warn when it changes the turn of a
   position that was known?
5. **A change of limits that fails may still take effect.** After `limits --max 200`, run
   `limits --max 540` with the disk too full for journal.count. It's exit 4, with no word about the
   limits, and the wider ones are in force. The ticket allows that. Should the message say so?
6. **A log that loses its end goes unnoticed if the count is missing or behind.** `move 360`, delete
   journal.count, and cut journal.0 to 73 bytes: `recover` prints 0, and it ends at 900. And if
   `limits --max 200` fails as in 5, `limits` shows 200, but shows 540 again once that record is cut
   off. Each takes two faults. Should a journal with no count need homing?
7. **A disagreement that the disk refuses is forgotten.** `push 50`, then `recover` with a failing
   sync, is exit 3, and says that it wasn't recorded. After `push 310`, `recover` prints 0 for a
   mount at 360.
8. **Trying a reading can end a real pass.** In a pass at 140, `recover --encoder 14` is exit 3. The
   mount needs homing, and the pass is gone for good, though the real encoder never disagreed.
9. **Limits can't be narrowed across an unfinished pass,** which is NOTES.md's open question. With a
   pass to 260 waiting at 140, `limits --max 200` is refused, and says why. If nobody reads that, a
   scheduled `resume` still goes to 260.
