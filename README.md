# Mount Axis Journal

An antenna mount can turn more than a full circle, but its encoder reports only the angle within one
turn. This controller journals each move before the drive gets it, so that after a crash it can
recover the true azimuth, with its whole turns. The `axis` command runs it on a simulated mount.

A slew is sent as legs of at most a quarter turn, and each leg's start and completion are journaled.
So wherever the mount stops, only one position near the journal's latest entry fits the encoder.

## Running it

Build it with `stet build`, and copy tmp/main to your PATH as `axis`. Angles are in encoder counts,
and clockwise is positive. With 360 counts to a turn, they're degrees:

    $ axis az init --counts-per-turn 360 --min -540 --max 540
    journal: journal wasn't in az, so a new empty one was created there
    journal started; home the mount before moving it
    $ axis az home 0
    position 0 (turn 0, encoder 0)
    $ axis az move 500 --crash-after 400
    axis: simulated crash, with the mount really at 400
    $ axis az recover
    journal ends in a leg from 360 to 450, of a move to 500
    position 400 (turn 1, encoder 40)
    $ axis az point 200 --way cw
    axis: the path would reach 560, outside the cable wrap limits, -540 to 540
    $ axis az move 530
    position 530 (turn 1, encoder 170)
    $ axis az recover --encoder 190
    axis: manual homing needed: the encoder reads 190, which doesn't single out an allowed position within half a turn of 530

| Command | What it does |
|-|-|
| `axis DIR init --counts-per-turn N --min A --max B` | Starts a journal in DIR. A and B are the cable wrap limits |
| `axis DIR home POSITION` | Says where the mount really is. The encoder has to agree |
| `axis DIR move TARGET [--via POSITION]...` | Slews to an unwrapped position, through any waypoints |
| `axis DIR point BEARING [--way shortest\|cw\|ccw]` | Slews to an angle within one turn |
| `axis DIR recover [--encoder READING]` | Shows the recovered position. `--encoder` simulates a reading |
| `axis DIR push COUNTS` | Turns the simulated mount without the controller knowing |

`move` and `point` recover the position first. With `--crash-after COUNTS`, the program dies once
the mount has traveled that far.

The exit code is 1 for a refusal, 2 for wrong usage, 3 if the mount needs homing, 4 if the journal
or the drive failed, and 5 after a simulated crash.

**Home the mount if it may have been turned by hand, or if the journal was restored or cut short.**
A single-turn encoder can't show that the mount is a whole turn from where the journal has it.

## What's proved

- A leg is only sent to the drive just after the log has confirmed that leg's entry. That the log
  syncs before it confirms is the log library's promise, and is tested here.
- A recovered position has the encoder's remainder, is inside the limits, and is within half a turn
  of what the journal expects.
- If the mount stopped anywhere on the leg that the journal has open, the recovered position is the
  true one. That the journal has that leg open again after a restart is only tested.
- Each leg starts at the position just recovered, is at most a quarter turn, and stays inside the
  limits. Nothing is sent for a move whose target or any waypoint is outside them.
- While the journal says that the position is unknown, recovery fails and nothing is sent.

## What's only tested

- Recovery after a kill, a power cut, a failing disk or a damaged byte, and checkpoints.
- That allowed moves are carried out, through their waypoints, and that `point` turns the right way.
- That a disagreement is journaled, and so outlasts a restart.
- The command line, its output, the simulated mount, and two commands at once.

## The code

src/axis/ has the arithmetic, and can't do any I/O. src/journal/ keeps entries in a write-ahead log.
src/controller.stet joins them to a `Drive` port, which src/simulator.stet provides, and
src/main.stet is the command. NOTES.md has the open questions and the smaller rules.
