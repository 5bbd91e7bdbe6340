# Mount Axis Journal

An antenna mount can turn more than a full circle, but its encoder reports only the angle within one
turn. This controller journals each move before the drive gets it, so that after a crash it can
recover the true azimuth, with its whole turns. The `axis` command runs it on a simulated mount.

A slew is sent as legs of at most a quarter turn, and each leg's start and completion are journaled.
So wherever the mount stops, only one position near the journal's latest entry fits the encoder.

## Running it

Build it with `stet build`, and copy tmp/main to your PATH as `axis`. Angles are in encoder counts,
and clockwise is positive. With 360 counts to a turn, they're degrees:

    $ axis az init --counts-per-turn 360 --min -540 --max 540 --tolerance 10
    journal: journal wasn't in az, so a new empty one was created there
    journal started; home the mount before moving it
    $ axis az home 0
    position 0 (turn 0, encoder 0)
    $ axis az move 500 --crash-after 400
    axis: simulated crash, with the mount really at 400
    $ axis az recover
    journal ends in a leg from 360 to 450, of a move to 500
    position 400 (turn 1, encoder 40)
    $ axis az point 200 --way cw
    axis: the path would reach 560, outside the cable wrap limits, -540 to 540
    $ axis az move 530
    position 530 (turn 1, encoder 170)
    $ axis az recover --encoder 150
    axis: manual homing needed: the encoder reads 150, which doesn't single out an allowed position within half a turn of 530 and within the 10-count tolerance

| Command | What it does |
|-|-|
| `axis DIR init --counts-per-turn N --min A --max B [--tolerance COUNTS]` | Starts a journal in DIR. A and B are the cable wrap limits. They and the tolerance are kept for the journal's life |
| `axis DIR home POSITION` | Says where the mount really is. The encoder has to agree |
| `axis DIR move TARGET [--via POSITION]...` | Slews to an unwrapped position, through any waypoints |
| `axis DIR point BEARING [--way shortest\|cw\|ccw]` | Slews to an angle within one turn |
| `axis DIR recover [--encoder READING]` | Shows the recovered position. `--encoder` tries a simulated reading: the position isn't kept, but a disagreement is |
| `axis DIR push COUNTS` | Turns the simulated mount without the controller knowing |

`move` and `point` recover the position first. With `--crash-after COUNTS`, the program dies once
the mount has traveled that far.

The exit code is 1 for a refusal, 2 for wrong usage, 3 if the mount needs homing, 4 if the journal
or the drive failed, and 5 after a simulated crash.

**Set a tolerance,** a little more than your parked mount ever drifts. It can be from 0 to a quarter
turn. The mount then needs homing if it's found farther than that from the position that the journal
last recorded, or from the leg that it has open. Even 0 recovers from a crash anywhere in a slew.
Without one, a mount that's been turned half a turn can be recovered a whole turn out, and three
eighths of a turn is enough if a crash left a leg open.

**Home the mount if it may have been turned by hand, or if DIR was restored from a backup.** No
reading can show a mount that was turned by nearly a whole number of turns. "Nearly" is to within
the tolerance, plus the length of any open leg, which is at most a quarter turn. In the example,
that's a push of 350 degrees, or as little as 260 with a leg open.

If `home` is refused, even for a typo, or the encoder fails during it, the mount needs homing until
a `home` succeeds. If it's killed, or can't open or write the journal, the old position may still be
in force, so run it again before you move the mount.

**A real drive must ensure that it's standing still when the controller starts,** as the simulated
one always is. If it went on with its leg after a crash, the next leg would start from a stale
reading, and could pass a limit.

## What's proved

The proofs cover the controller, from the `Drive` port on one side to the log library on the other.
They're about where the controller believes the mount is. That can be a whole turn out, and a move
can then pass a cable limit, if the encoder misreads or something else turns the mount too far. The
section above says how far that is.

**Sending**
- A leg is only sent to the drive just after the log has confirmed that leg's entry.
- Each leg starts at the position just recovered, is at most a quarter turn, and stays inside the
  limits. Nothing is sent for a move whose target or any waypoint is outside them.
- A move goes straight to each waypoint in order, and then to its target. No leg follows one that
  failed or ended in the wrong place.
- `point` goes to where the mount first faces the bearing, and every leg turns the way that was
  asked for.
- An allowed move or bearing is never refused. It only fails if the mount needs homing, the disk or
  the drive fails, or a leg ends in the wrong place.

**Recovering**
- A recovered position has the encoder's remainder, is inside the limits, and is within half a turn
  of what the journal expects.
- With a tolerance, it's also at most that far from the journal's position or its open leg. It's the
  true position if the encoder reads truly, and the mount is nearer to those than a whole turn, less
  the tolerance and the open leg's length.
- If the mount is anywhere on the leg that the journal has open, or is standing where the journal
  has it, and the encoder reads truly, recovery finds its true position. It never asks for homing
  then, whatever the tolerance, and only a failing disk can stop it. That's still so after a crash
  in the recovery itself.
- A reading that fits no allowed position, or two, or one beyond the tolerance, is always a
  disagreement, and no other is. It's journaled unless the disk refuses that entry, and then the
  failure says so.
- A position that comes from `recover --encoder` is never journaled.
- While the journal says that the position is unknown, recovery fails and nothing is sent. Only the
  `home` command ends that, with the position that the operator gave, and only if the encoder and
  the limits agree with it.
- Once the journal is open, a `home` that fails leaves the position unknown, unless it fails because
  the disk refused an entry.

**The journal**
- Every entry reads back as it was written. A checkpoint is given the axis and the latest entry.
- Opening the journal gives the axis and the last entry that the log library replays, and fails
  rather than pass over one that can't be read.
- Each entry is counted once the log has it, and a log that has fewer entries than were counted
  isn't opened. Keeping the count in its file, and counting the log's entries, are only tested.

## What's only tested

- That the log library syncs an entry before it confirms it, and replays what it confirmed. This
  joins one run's proofs to the next's. It's tested with kills, power cuts, a failing disk and
  damaged bytes, in slews, recoveries and checkpoints, with a leg open and with the position lost.
- That a log whose end is cut off or overwritten never gives a wrong position.
- That journals from before there were tolerances open with none.
- The command line, its output and exit codes, the simulated mount, and two commands at once.
- That a command comes to an end, and doesn't panic.

## What's checked as it runs

- Each reading of the encoder is within one turn, and each leg ended where it was sent.
- Each record that's replayed is an entry, and the axis comes first and only once.

A disagreement that never reached the disk is forgotten at the next start. If the encoder has come
back into agreement by then, the mount moves without homing.

## The code

src/axis/ has the arithmetic, and can't do any I/O. src/journal/ keeps entries in a write-ahead log.
src/controller.stet joins them to a `Drive` port, which src/simulator.stet provides, and
src/main.stet is the command. NOTES.md has the rules.
