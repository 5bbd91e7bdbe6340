# Mount Axis Journal

An antenna mount can turn more than a full circle, but its encoder reports only the angle within one
turn. This controller journals each move before the drive gets it, so that after a crash it can
recover the true azimuth, with its whole turns. The `axis` command runs it on a simulated mount.

A slew is sent as legs of at most a quarter turn, and each leg's start and completion are journaled.
So wherever the mount stops, only one position near the journal's latest entry fits the encoder.

## Running it

Build it with `stet build`, and copy tmp/main to your PATH as `axis`. Angles are in encoder counts,
and clockwise is positive. With 360 counts to a turn, they're degrees:

    $ axis az init --counts-per-turn 360 --min -540 --max 540 --tolerance 10
    journal: journal wasn't in az, so a new empty one was created there
    journal started; home the mount before moving it
    $ axis az home 0
    position 0 (turn 0, encoder 0)
    $ axis az move 500 --crash-after 400
    axis: simulated crash, with the mount really at 400
    $ axis az recover
    journal ends in a leg from 360 to 450, of a move to 500
    position 400 (turn 1, encoder 40)
    $ axis az point 200 --way cw
    axis: the path would reach 560, outside the cable wrap limits, -540 to 540
    $ axis az move 530
    position 530 (turn 1, encoder 170)
    $ axis az recover --encoder 150
    axis: manual homing needed: the encoder reads 150, which doesn't single out an allowed position within half a turn of 530 and within the 10-count tolerance

| Command | What it does |
|-|-|
| `axis DIR init --counts-per-turn N --min A --max B [--tolerance COUNTS]` | Starts a journal in DIR. A and B are the cable wrap limits. N and the tolerance are kept for the journal's life |
| `axis DIR home POSITION` | Says where the mount really is. The encoder has to agree |
| `axis DIR move TARGET [--via POSITION]...` | Slews to an unwrapped position, through any waypoints |
| `axis DIR point BEARING [--way shortest\|cw\|ccw]` | Slews to an angle within one turn |
| `axis DIR track FILE [--until N]` | Starts a pass through the bearings in FILE, and follows it |
| `axis DIR resume [--until N]` | Goes on with the unfinished pass |
| `axis DIR plan FILE` | Shows where `track` would run that pass, and starts and moves nothing |
| `axis DIR recover [--encoder READING]` | Shows the recovered position, and any unfinished pass. `--encoder` tries a simulated reading: the position isn't kept, but a disagreement is |
| `axis DIR limits [--min A] [--max B]` | Shows the cable wrap limits, after setting any that are given |
| `axis DIR push COUNTS` | Turns the simulated mount without the controller knowing |

`move`, `point`, `track`, `resume` and `plan` recover the position first. All but `plan` take
`--crash-after COUNTS`, and the program then dies once the mount has traveled that far.

The exit code is 1 for a refusal, 2 for wrong usage, 3 if the mount needs homing, 4 if the journal
or the drive failed, and 5 after a simulated crash. Giving any option but `--via` twice is wrong
usage.

**Set a tolerance,** a little more than your parked mount ever drifts. It can be from 0 to a quarter
turn. The mount then needs homing if it's found farther than that from the position that the journal
last recorded, or from the leg that it has open. Even 0 recovers from a crash anywhere in a slew.
Without one, a mount that's been turned half a turn can be recovered a whole turn out, and three
eighths of a turn is enough if a crash left a leg open.

**Home the mount if it may have been turned by hand, or if DIR was restored from a backup.** No
reading can show a mount that was turned by nearly a whole number of turns. "Nearly" is to within
the tolerance, plus the length of any open leg, which is at most a quarter turn. In the example,
that's a push of 350 degrees, or as little as 260 with a leg open. A backup also brings back its
own limits and pass, so check the limits with `limits`.

If `home` is refused (exit 1), has a bad, missing or extra argument (exit 2), or the encoder fails
during it, it says that the mount now needs homing. That lasts until a `home` succeeds, even through
a power cut. If it's killed, or can't open or write the journal (exit 4), **the old position may
still be in force,** so run it again before you move the mount. Asking for help changes nothing.

The journal is three files in DIR: the logs journal.0 and journal.1, and journal.count, which counts
their entries. If the count is lost, the mount needs homing, and any pass is dropped. Check the
limits then too, since the log may have lost a change. If the logs lack entries that were counted,
or are gone, the journal is damaged. Every command is then exit 4, even `init`, until you move all
three files aside. A damaged journal whose count alone is moved aside can't be told from one that has
lost its count, so it's treated as one. If its logs have no entries, `init` then succeeds.

**A real drive must ensure that it's standing still when the controller starts,** as the simulated
one always is. If it went on with its leg after a crash, the next leg would start from a stale
reading, and could pass a limit.

## Following a pass

A pass is a file of 1 to 20,000 bearings, one on each line. Blank lines, surrounding spaces and CRLF
are fine. The mount turns the short way from each bearing to the next, and clockwise for half a
turn. The pass starts on the nearest turn that keeps all of it inside the limits, or the clockwise
one of two as near, and is refused if there's none.

Here the mount is at 480. Starting from 500 would meet the limit, so it unwinds to 140 beforehand:

    $ printf '140\n170\n200\n260\n' > pass.txt
    $ axis az plan pass.txt
    pass would run from 140 to 260
    $ axis az track pass.txt --until 1
    pass from 140 to 260, 1 of 4 bearings reached
    position 140 (turn 0, encoder 140)
    $ axis az resume --crash-after 40
    axis: simulated crash, with the mount really at 180
    $ axis az recover
    journal ends in a leg from 170 to 200, of a move to 200
    pass from 140 to 260, 2 of 4 bearings reached
    position 180 (turn 0, encoder 180)
    $ axis az resume
    pass from 140 to 260, 4 of 4 bearings reached
    position 260 (turn 0, encoder 260)

A bearing is reached when the mount is found exactly on its position, with all earlier ones reached.
`--until N` stops once N are, so a station can wait at the start, and then step by its own clock.

The pass is kept in the journal, so `resume` doesn't need the file, and never chooses the turn
again. An unfinished pass outlasts crashes, failures of the drive or the disk, and a `move`, `point`
or `track` that's refused for the limits. It's dropped by one of those that's accepted, even with
nowhere to go, by a disagreement, by any `home`, and by the loss of journal.count.

A build from before there were passes takes a journal that has held one for a damaged journal.

## Changing the limits

With no option, `limits` only shows them, and doesn't read the encoder. A limit that's left out
stays as it is. Here the mount is at 260:

    $ axis az limits
    limits -540 to 540
    $ axis az limits --max 200
    axis: the mount is at 260, outside the new limits, -540 to 200
    $ axis az limits --min -90 --max 260
    limits -90 to 260

A change recovers the position first, under the old limits, and needs no homing afterward. If the
position isn't known, the limits are just set, and the mount still needs homing. A minimum above the
maximum is wrong usage. If a change is killed, or the journal fails, either pair of limits may be in
force, so run `limits` to see which. It only prints a pair that will outlast a power cut, and is
exit 4 while a failing disk leaves that in doubt.

**A change is refused if an unfinished pass still has a bearing to reach outside the new limits.**
Finish the pass, or drop it with a `move` to where the mount stands, and then try again. Any other
change keeps the pass.

A build from before there was `limits` takes a journal that holds a change for a damaged journal.

## What's proved

The proofs cover the controller, but not the drive or the log library that stores the journal's
entries. Two gaps apply to every rule below:

- **They're about where the controller believes the mount is.** That can be a whole turn out, and a
  move can then pass a cable limit. It happens if `home` is given the wrong turn, which the encoder
  can't check, if the encoder misreads, or if something else turns the mount too far.
  [Running it](#running-it) says how far that is.
- **They cover one command at a time.** That the next command finds what this one journaled, after a
  crash or not, is only tested.

**Sending**
- A leg is only sent to the drive just after the log has confirmed that leg's entry.
- Each leg starts at the position just recovered, is at most a quarter turn, and stays inside the
  limits. Nothing is sent for a move whose target or any waypoint is outside them.
- A move goes straight to each waypoint in order, and then to its target. No leg follows one that
  failed or ended in the wrong place.
- `point` goes to where the mount first faces the bearing, and every leg turns the way that was
  asked for.
- Once the journal is open, an allowed move or bearing only fails if the mount needs homing, the
  disk, the drive or the encoder fails, the log can't confirm what it has, or a leg ends in the
  wrong place.

**Recovering**
- A recovered position has the encoder's remainder, is inside the limits, and is within half a turn
  of the journal's position, or of the middle of its open leg (one started and not completed).
- With a tolerance, it's also within that tolerance of the journal's position or its open leg. It's
  then the true position, unless the encoder misreads or something has turned the mount too far: by
  at least a whole turn, less the tolerance and the open leg's length.
- If the mount is anywhere on the leg that the journal has open, or is standing where the journal
  has it, and the encoder reads truly, recovery finds its true position. It never asks for homing
  then, whatever the tolerance, and only a failing disk can stop it. That's still so after a crash
  in the recovery itself.
- A reading is a disagreement just when it fits no allowed position within half a turn, or two, or
  one beyond the tolerance. The position is then journaled as unknown, unless the disk refuses that
  entry, and then the failure says so.
- A position that comes from `recover --encoder` is never journaled.
- While the journal says that the position is unknown, recovery fails and nothing is sent. Only the
  `home` command ends that, with the position that the operator gave, and only if the encoder and
  the limits agree with it.
- Once the journal is open, a `home` that fails, even for a bad argument, leaves the position
  unknown, unless it fails because the disk refused an entry. It only says that the mount needs
  homing once the log has confirmed an entry of its own that says so.

**Passes**
- The positions that `plan` and `track` choose face the bearings, are inside the limits, and are
  each the short way from the one before.
- A pass that fits on some turn is never refused for the limits. It starts on the nearest turn that
  it fits on, or the clockwise one of two as near.
- `track` journals the pass's positions before it moves the mount. Nothing else starts a pass.
- Each slew of `track` or `resume` goes straight to the first bearing that isn't reached, at the
  position in the journal. They pass over none, start no slew once `--until` is met, and only stop
  short if a slew fails.
- A bearing is counted just when a recovery finds the mount on it, with all earlier ones reached.
- `resume` sends nothing unless the journal had an unfinished pass.
- No unfinished pass is left once a `move` or a `point` starts to slew, or succeeds. Losing the
  position drops the pass too, and so does `home`, unless the disk refuses its entry.
- As long as the position stays known, the pass is kept by `plan`, `resume`, a recovery, and a
  `move`, `point` or `track` that's refused for the limits.

**Changing the limits**
- `limits` only prints a pair once the log has confirmed the change, or has said that what it gave
  back is on the disk. The same goes for the pair in the message that refuses a move or a pass.
- `limits` sends nothing to the drive, and with no option it journals nothing. No other command
  changes the limits, and none changes the counts per turn or the tolerance.
- A change only succeeds once the log has confirmed one entry with both limits, each as it was given
  or as it stood. A refusal or a failed recovery writes no such entry.
- If the position was known, it's recovered under the old limits, and after a change it's still
  known, and inside the new ones. If it wasn't, the encoder isn't read, and it stays unknown.
- A change keeps any pass, unless its recovery loses the position. It only succeeds if the bearings
  that remain are inside the new limits.
- Limits that have room for the mount and the rest of its pass are never refused. The change only
  fails if the recovery or the disk does.

**The journal**
- Every entry decodes to what was written. When the journal is cut back (a checkpoint), the log is
  given the settings and limits in force, the latest entry about the position, and any unfinished
  pass with its progress.
- When the journal is opened, each entry that the log gives back does to the position, the pass and
  the limits what it did when it was written. Opening fails rather than skip one that can't be read.
- A journal with no count opens with no position and no pass. It only gets a count again by an entry
  that says that the position is lost.
- Each entry is counted once the log has it, and a log that has fewer entries than were counted
  isn't opened. If any were counted, `init` doesn't start afresh, and no command says that there's
  no journal. Keeping the count in DIR/journal.count, and counting the log's entries, are only
  tested. Losing an entry that a crash or a disk failure left uncounted goes unnoticed.

## What's only tested

- That the log library syncs an entry before it confirms it, and replays what it confirmed. This
  joins one run's proofs to the next's. It's tested with kills, power cuts, a failing disk and
  damaged bytes, in slews, recoveries and checkpoints, with a leg open and with the position lost.
- That a log whose end is cut off or overwritten never gives a wrong position, if its count is up to
  date or missing. That logs which are cut, zeroed or gone are called damaged by every command.
- That a power cut doesn't undo what `home`, `limits` or a move has said, even if the disk failed in
  that command and in the one before. That a `home` which one disk error stops leaves no new
  position.
- That a pass is the same after a restart. It's tested with kills, power cuts, a failing disk and
  checkpoints, and so is that losing the log's end doesn't bring back one that's over.
- That a restart finds the limits that were printed, or one whole pair if the change was cut short.
  It's tested with kills, power cuts, a failing disk, checkpoints and a log that has lost its end.
- That showing the limits doesn't read the encoder.
- Reading a file of bearings.
- That journals from before there were tolerances open with none.
- The command line, its output and exit codes, the simulated mount, and two commands at once.
- That a command comes to an end, and doesn't panic.

## What's checked as it runs

- Each reading of the encoder is within one turn, and each leg ended where it was sent.
- Each record that's replayed is an entry, the axis comes first and only once, and the bearings that
  a pass has left are inside the limits.

A disagreement that never reached the disk is forgotten at the next start. If the encoder has come
back into agreement by then, the mount moves without homing.

## The code

src/axis/ has the arithmetic, and can't do any I/O. src/journal/ keeps entries in a write-ahead log.
src/controller.stet joins them to a `Drive` port, which src/simulator.stet provides.
src/bearing_file.stet reads a pass's file, and src/main.stet is the command. NOTES.md has the rules.
