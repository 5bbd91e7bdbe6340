# Mount Axis Journal

An antenna mount can turn more than a full circle before its cables bind, but its encoder reports
only the angle within one turn. This controller writes each move to a journal before the drive gets
it, so that after a crash it can recover the true position, with its whole turns. If the journal and
the encoder disagree, it refuses to move until an operator *homes* the mount, by saying where it is.

The `axis` command runs the controller on a simulated mount. Before you rely on it, read
[Protecting the cables](#protecting-the-cables) and [Gaps in the proofs](#gaps-in-the-proofs).

## Moving the mount, and recovering from a crash

Build the program with `stet build`, and copy tmp/main to your PATH as `axis`. The examples run in
order, from an empty folder. Angles are in encoder counts, and clockwise is positive. With 360
counts to a turn, they're degrees.

Start a journal in the folder az, with the mount's cable wrap limits, and home the mount:

    $ axis az init --counts-per-turn 360 --min -540 --max 540 --tolerance 10
    journal: journal wasn't in az, so a new empty one was created there
    journal started; home the mount before moving it
    $ axis az home 0
    position 0 (turn 0, encoder 0)

Now crash partway through a move. A move is sent as *legs* of at most a quarter turn, and each is
journaled, so the controller can tell that a reading of 40 means 400:

    $ axis az move 500 --crash-after 400
    axis: simulated crash, with the mount really at 400
    $ axis az recover
    journal ends in a leg from 360 to 450, of a move to 500
    position 400 (turn 1, encoder 40)

A move that would pass a limit is refused. So is any move once the mount is found too far from where
the journal has it, until you home it:

    $ axis az point 200 --way cw
    axis: the path would reach 560, outside the cable wrap limits, -540 to 540
    $ axis az push 80
    the mount is really at 480
    $ axis az move 0
    axis: manual homing needed: the encoder reads 120, which doesn't single out an allowed position within half a turn of 400 and within the 10-count tolerance
    $ axis az home 480
    position 480 (turn 1, encoder 120)

## Protecting the cables

- **Set a tolerance,** a little more than your parked mount ever drifts. The mount needs homing if
  it's found farther than that from the journal's position or its unfinished leg. Without one, a
  mount that's pushed half a turn can be recovered a whole turn out, and three eighths of a turn is
  enough after a crash.
- **Home the mount if it may have been turned by hand.** No reading shows a push of nearly a whole
  turn. In the example that's 350 degrees, or as little as 260 with a leg unfinished.
- **Give `home` the right turn,** since the encoder can only check the angle within it.
- **If `home` is killed or the journal fails, run it again before you move,** since the old position
  may still be in force. If it says that the mount now needs homing, nothing moves until it's homed.
- **Home the mount and check its limits after you restore a backup or lose journal.count.** Either
  can bring back old limits, and a backup brings back its own position and pass.
- **Run `limits` after a change of limits that's killed or fails,** to see which pair is in force.
- **A real drive must be standing still when the controller starts.** If it went on with its leg
  after a crash, the next leg would start from a stale reading, and could pass a limit.

## Following a pass

A *pass* is a file of 1 to 20,000 bearings, one on each line. The mount turns the short way from
each to the next, and starts on the nearest turn that keeps the whole pass inside the limits. Here,
starting from 500 would meet the limit, so it unwinds to 140 first:

    $ printf '140\n170\n200\n260\n' > pass.txt
    $ axis az plan pass.txt
    pass would run from 140 to 260
    $ axis az track pass.txt --until 1
    pass from 140 to 260, 1 of 4 bearings reached
    position 140 (turn 0, encoder 140)
    $ axis az resume --crash-after 40
    axis: simulated crash, with the mount really at 180
    $ axis az resume
    pass from 140 to 260, 4 of 4 bearings reached
    position 260 (turn 0, encoder 260)

`--until N` stops once N bearings are reached, so a station can step by its own clock. The journal
keeps the pass, so `resume` doesn't need the file. Homing the mount, losing its position or sending
it somewhere else drops the pass.

## Changing the limits

New limits need room for the mount, and for the rest of any unfinished pass. A limit that's left out
stays as it is.

    $ axis az limits
    limits -540 to 540
    $ axis az limits --max 200
    axis: the mount is at 260, outside the new limits, -540 to 200
    $ axis az limits --min -90 --max 260
    limits -90 to 260

## Commands and exit codes

| `axis DIR …` | What it does |
|-|-|
| `init --counts-per-turn N --min A --max B [--tolerance COUNTS]` | Starts a journal in DIR |
| `home POSITION` | Says where the mount really is. The encoder and the limits have to agree |
| `move TARGET [--via POSITION]...` | Slews to a position, through any waypoints |
| `point BEARING [--way shortest\|cw\|ccw]` | Slews to an angle within one turn |
| `track FILE [--until N]` | Starts the pass in FILE, and follows it |
| `resume [--until N]` | Goes on with the unfinished pass |
| `plan FILE` | Shows where `track` would run that pass, and moves nothing |
| `recover [--encoder READING]` | Shows the position and any unfinished pass. A simulated reading's position isn't kept, but its disagreement is |
| `limits [--min A] [--max B]` | Shows the cable wrap limits, after setting any that are given |
| `push COUNTS` | Turns the simulated mount without the controller knowing |

Each command that slews recovers the position first, and takes `--crash-after COUNTS`.

| Exit code | Meaning |
|-|-|
| 1 | The command was refused. |
| 2 | The usage was wrong. |
| 3 | The mount needs homing. |
| 4 | The journal or the drive failed. |
| 5 | The simulated crash happened. |
| 101 | The output couldn't be written. The command may still have taken effect. |

## If the journal is damaged

The journal is three files in DIR: the logs journal.0 and journal.1, and journal.count, which counts
their entries. If the logs lack entries that were counted, the journal is damaged, and every command
exits with 4. Move all three files aside, run `init`, and home the mount.

If only the count is lost, the mount needs homing. A damaged journal whose count alone is moved
aside can't be told from one that has lost its count, so it's treated as one. It opens with its
log's limits, which may be old ones, and if its logs have no entries, `init` starts afresh.

## What's proved

- **Sending.** A leg is only sent just after the log has confirmed its entry. It starts where the
  mount was just found, is at most a quarter turn, and stays inside the limits. Nothing is sent for
  a move whose target or path is outside them.
- **Moving.** A move goes straight through its waypoints to its target, and `point` turns the way
  that was asked for. Once the journal is open, one that's allowed only fails if the mount needs
  homing, the disk, the drive or the encoder fails, or a leg ends in the wrong place. No leg follows
  such a failure.
- **Recovering.** A recovered position has the encoder's remainder, is inside the limits, and is
  within half a turn of what the journal expects. It's also within any tolerance of the journal's
  position or its unfinished leg. A mount that stopped anywhere on that leg is found there, if the
  encoder reads truly and the disk works.
- **Homing.** A reading that fits no such position, or two, makes the position unknown, unless the
  disk refuses to record that. Nothing is then sent until a `home` that the encoder and the limits
  agree with. Once the journal is open, a `home` that fails leaves the position unknown, unless the
  disk refused an entry.
- **Passes.** A pass that fits on some turn is never refused for the limits, and starts on the
  nearest such turn. It's journaled before the mount moves, and is followed in order from the first
  bearing that isn't reached. `resume` sends nothing without an unfinished pass.
- **Limits.** Only `limits` changes them, with both in one entry, and it never moves the mount. New
  limits have room for a homed mount and the rest of its pass. The limits in force are only printed
  once the log has said that they're on the disk.
- **The journal.** Each entry decodes to what was written, and replays to the same effect. When the
  log is cut back, it's given the limits, the position and any unfinished pass. A log with fewer
  entries than were counted isn't opened, and one with no count gives no position.

### Gaps in the proofs

- **They're about where the controller believes the mount is.** That can be a whole turn out, and a
  move can then pass a cable limit. It happens if the encoder misreads, or in the ways that
  [Protecting the cables](#protecting-the-cables) gives.
- **They cover one command at a time.** That the next command finds what this one journaled is only
  tested.
- **They don't cover the drive, or the library that stores the log.** That each reading is within
  one turn, each leg ends where it was sent and each record is sound is checked as the program runs.
- **They can't cover what wasn't saved.** A disagreement that never reached the disk is forgotten,
  so the mount moves without homing if the encoder comes back into agreement. And losing an entry
  that a crash or a disk failure left uncounted goes unnoticed.

## What's only tested

- The position, the pass and the limits outlast kills, power cuts, a failing disk and the log's
  being cut back. A power cut doesn't undo what a command has said.
- A log that's cut, overwritten or gone never gives a wrong position, if its count is up to date or
  missing. Counting the entries, and keeping that count, are tested too.
- Journals from before there were tolerances still open.
- Tests also cover the command line, its output and exit codes, the file of bearings, the simulated
  mount, two commands at once, and the examples above. Nothing proves that a command comes to an
  end, or doesn't panic.

## The code

src/axis/ has the arithmetic, and src/journal/ keeps entries in a write-ahead log.
src/controller.stet joins them to a `Drive` port, which src/simulator.stet provides, and
src/main.stet is the command. The tests in src/tests/ run it on a simulated machine, and the scripts
in test/ run the built program. NOTES.md has the rules that this page leaves out.
