// axis DIR COMMAND
//
// Each run is one life of the controller: it opens the journal in DIR, does one thing to the
// simulated mount, and ends.
import cli
import error
import io
import system
import axis/axis { Axis, CountsPerTurn, Position, is_tolerance }
import axis/slew { OutsideLimits, Way }
import journal/journal { Journal, OpenError }
import journal/whereabouts { says_at }
import ./bearing_file { BadFile }
import ./controller {
  BadLimits, Drive, DriveFault, NeedsHoming, NoPass, NotABearing, PastEndOfPass, WrongHome,
}
import ./failures { Failure }
import ./loss
import ./output { describe_ends, describe_limits, describe_whereabouts, print_pass, print_position }
import ./simulator { Mount }

// Each slew starts where the mount was just found, and none follows a recovery that failed.
claim before controller.slew_to(_, from) {
  last controller.recover returned from and controller.recover never failed
}

// There's no way to the drive but `slew_to`, whose claims say what it may send, and no way into the
// journal but through these functions.
claim never uses Drive.send except [controller.slew_to]

claim never uses Journal.append except [
  controller.slew_to,
  controller.recover,
  controller.locate,
  controller.last_known,
  controller.home,
  controller.set_limits,
  controller.track,
  controller.drop_pass,
  loss.give_up_position,
]

claim never uses controller.home except [perform]

// A `home` only says that the mount needs homing once it has journaled that itself.
claim before failures.now_needs_homing {
  any Journal.append(_, entry) returned _ { entry is :lost }
}

// The limits are only given out once the log has confirmed that they're on the disk.
claim before describe_limits {
  Journal.is_durable returned true
    or any Journal.append(_, entry) returned _ { entry is :limits_set(_) }
}

// Journals the azimuth moves of a simulated antenna mount, and recovers its position after a crash.
// Angles are in encoder counts, and clockwise is positive.
data Options { folder: cli.File, command: Command }

type Command =
  | init(Init)  // start a journal
  | home(position: HomeArguments)  // say where the mount really is: one position, with its turns
  | move(target: Int, Move)  // slew to an unwrapped position
  | point(bearing: Int, Point)  // slew to an angle within one turn
  | track(file: cli.File, Follow)  // start a pass through the bearings in a file, and follow it
  | plan(file: cli.File)  // show where that pass would run
  | resume(Follow)  // go on with the unfinished pass
  | recover(Recover)  // work out the position from the journal and the encoder
  | limits(NewLimits)  // show or change the cable wrap limits
  | push(counts: Int)  // simulate wind or a hand turning the mount, unknown to the controller

data Init {
  counts_per_turn: CountsPerTurn,  // the encoder's counts in one turn
  min: Position,                   // the counterclockwise cable wrap limit
  max: Position,                   // the clockwise cable wrap limit
  tolerance: Int?,                 // need homing if the mount is found farther off than this
}
  where min <= max, "--min is above --max",
    is_tolerance(tolerance, counts_per_turn), "--tolerance is from 0 to a quarter turn"

data Move {
  via: List<Int>,          // pass through this position first
  crash_after: Distance?,  // simulate a crash once the mount has traveled this far
}

data Point {
  way: Way = :shortest,    // which way to turn
  crash_after: Distance?,  // simulate a crash once the mount has traveled this far
}

data Follow {
  until: BearingCount?,    // stop once this many bearings are reached
  crash_after: Distance?,  // simulate a crash once the mount has traveled this far
}

data Recover {
  encoder: Int?,  // simulate this reading in place of the mount's own
}

data NewLimits {
  min: Position?,  // set the counterclockwise cable wrap limit
  max: Position?,  // set the clockwise cable wrap limit
}

// Even a wrong use of `home` has to reach the journal, and package.stet only allows DIR if cli
// accepts the command line. So `home` takes any arguments, and `position_in` checks them.
type HomeArguments = List<cli.AnyText>

type Distance = Int where it >= 0
type BearingCount = Int where it >= 1

Options is cli.Cli { folder as "DIR", command as "COMMAND" }
Init is cli.Cli { tolerance as "--tolerance COUNTS" }

Move is cli.Cli {
  via as "--via POSITION", crash_after as "--crash-after COUNTS"
}

Point is cli.Cli { way as "--way", crash_after as "--crash-after COUNTS" }
Follow is cli.Cli { until as "--until N", crash_after as "--crash-after COUNTS" }
Recover is cli.Cli { encoder as "--encoder READING" }
NewLimits is cli.Cli { min as "--min A", max as "--max B" }

data NotAPosition {}

fn main() -> u8 {
  options = cli.read<Options>("axis", reject_repeats: true) catch e { return cli.report(e) }
  run(options.folder.path(), options.command) catch e {
    failure = if options.command is :home(_) { failures.with_home_warning(e) } else { e }
    return io.report(failure.kind.exit_code, "axis: {system.unquoted_line(failure.message)}")
  }

  0
}

fn run(folder: Path, command: Command) fails Failure {
  var log = open_journal(folder, command)
  mount = mount_for(command, folder, log.axis)
  with Drive = copy mount { perform(edit log, mount, command) } catch e {
    fail match e {
      OutsideLimits(outside) => failures.outside_limits(outside, log)
      BadLimits(problem) => failures.bad_limits(problem)
      NotAPosition(_) => failures.not_a_position()
      WrongHome(wrong) => failures.wrong_home(wrong, log.axis)
      NotABearing(_) => failures.not_a_bearing(log.axis)
      BadFile(problem) => failures.bad_file(problem, log.axis)
      NoPass(_) => failures.no_pass()
      PastEndOfPass(end) => failures.past_end_of_pass(end)
      NeedsHoming(reason) => failures.needs_homing(reason, log.axis)
      DriveFault(fault) => failures.drive_fault(fault)
      error.Error(reason) => failures.journal_error(reason)
    }
  }
}

fn open_journal(folder: Path, command: Command) -> Journal fails Failure {
  {
    if command is :init(init) { journal.create(folder, init.axis()) } else { journal.open(folder) }
  } catch e {
    fail match e {
      OpenError(reason) => failures.not_opened(reason)
      io.Error(reason) => failures.unreadable_journal(reason)
      error.Error(reason) => failures.journal_error(reason)
    }
  }
}

fn Init.axis(self) -> Axis {
  Axis { counts_per_turn: @counts_per_turn, min: @min, max: @max, tolerance: @tolerance }
}

fn mount_for(command: Command, folder: Path, axis: Axis) -> Mount {
  match command {
    :move(_, move) => Mount { folder, axis, crash_after: move.crash_after }
    :point(_, point) => Mount { folder, axis, crash_after: point.crash_after }
    :track(_, follow) | :resume(follow) => Mount { folder, axis, crash_after: follow.crash_after }
    :recover(recover) => Mount { folder, axis, forced_reading: recover.encoder }
    :init(_) | :home(_) | :plan(_) | :limits(_) | :push(_) => Mount { folder, axis }
  }
}

fn perform(edit log: Journal, mount: Mount, command: Command) {
  // The mount is only homed or moved at an operator's word, and just as they gave it.
  claim before controller.home(_, position) {
    command is :home([word]) and word.text().to_int() == position
  }

  claim before controller.move(_, waypoints, target) {
    command is :move(given, options) and given == target and options.via == waypoints
  }

  claim before controller.point(_, bearing, way) {
    command is :point(given, options) and given == bearing and options.way == way
  }

  // Only `track` starts a pass, with the bearings in its file, and only it and `resume` follow one.
  claim before Journal.append(_, entry) { entry is not :pass_started(_) or command is :track(_, _) }
  claim before controller.track(_, bearings, until) {
    command is :track(_, options)
      and options.until == until
      and last bearing_file.load returned loaded
      and loaded == bearings
  }

  claim before controller.resume(_, until) {
    command is :resume(options) and options.until == until
  }

  claim before Drive.send(_) {
    command is :move(_, _) | :point(_, _) | :track(_, _)
      or command is :resume(_) and (old log).has_unfinished_pass()
  }

  // The limits only change at an operator's word, and showing them journals nothing.
  claim before controller.set_limits(_, min, max) {
    command is :limits(given) and given.min == min and given.max == max
  }

  claim before Journal.append(_, entry) { entry is not :limits_set(_) or command is :limits(_) }
  claim before Journal.append { command is not :limits(NewLimits { min: none, max: none }) }

  claim if succeeds and command is :limits(given) {
    log.axis.min == (given.min else old log.axis.min)
      and log.axis.max == (given.max else old log.axis.max)
  }

  // After any use of `home`, the old position is gone, unless the disk refuses to say so.
  claim if command is :home(arguments) {
    if succeeds {
      arguments is [word] and word.text().to_int() is some(given) and says_at(log.latest, given)
    } else {
      if fails error.Error { Journal.append failed _ } else { log.latest is none }
    }
  }

  // What the log replayed may not be on the disk, so a `home` only relies on an entry of its own.
  claim if command is :home(_) and not fails error.Error and fails {
    any Journal.append(_, entry) returned _ { entry is :lost }
  }

  // A simulated reading isn't where the mount is, so it never gives the journal a position.
  claim before Journal.append(_, entry) {
    if command is :recover(options) and options.encoder is not none { entry is :lost }
  }

  match command {
    :init(_) => Console.print("journal started; home the mount before moving it")
    :home(arguments) => {
      position = position_in(arguments) else {
        loss.give_up_position(edit log)
        fail NotAPosition {}
      }

      controller.home(edit log, position)
      print_position(log.axis, position)
    }
    :move(target, move) => {
      controller.move(edit log, move.via, target)
      print_position(log.axis, target)
    }
    :point(bearing, point) => {
      position = controller.point(edit log, bearing, point.way)
      print_position(log.axis, position)
    }
    :track(file, follow) => {
      bearings = bearing_file.load(file.path(), log.axis)
      position = controller.track(edit log, bearings, follow.until)
      print_pass(log)
      print_position(log.axis, position)
    }
    :plan(file) => {
      (_, positions) = controller.plan(edit log, bearing_file.load(file.path(), log.axis))
      Console.print("pass would run {describe_ends(positions)}")
    }
    :resume(follow) => {
      position = controller.resume(edit log, follow.until)
      print_pass(log)
      print_position(log.axis, position)
    }
    :limits(given) => {
      if given.min is not none or given.max is not none {
        controller.set_limits(edit log, given.min, given.max)
      } else {
        log.check_durable()
      }

      Console.print("limits {describe_limits(log.axis)}")
    }
    :push(counts) => {
      position = mount.turn_by(counts) catch e { fail DriveFault.failed("{e}") }

      Console.print("the mount is really at {position}")
    }
    :recover(recover) => {
      found = controller.last_known(edit log)
      position = if recover.encoder is none {
        controller.recover(edit log)
      } else {
        controller.locate(edit log)
      }

      Console.print("journal {describe_whereabouts(found)}")
      if log.has_unfinished_pass() { print_pass(log) }
      print_position(log.axis, position)
    }
  }
}

fn position_in(arguments: HomeArguments) -> Int? {
  [word] = arguments else return none
  word.text().to_int()
}
