// axis DIR COMMAND
//
// Each run is one life of the controller: it opens the journal in DIR, does one thing to the
// simulated mount, and ends.
import cli
import error
import io
import system
import axis/axis { Axis, CountsPerTurn, Position, is_tolerance }
import axis/slew { OutsideLimits, Way }
import journal/journal { Journal, OpenError }
import journal/whereabouts { Whereabouts, says_at }
import ./bearing_file { BadFile, max_bearings }
import ./controller {
  BadLimits, Drive, DriveFault, NeedsHoming, NoPass, NotABearing, PastEndOfPass, WrongHome,
}
import ./loss
import ./simulator { Mount }

// Each slew starts where the mount was just found, and none follows a recovery that failed.
claim before controller.slew_to(_, from) {
  last controller.recover returned from and controller.recover never failed
}

// There's no way to the drive but `slew_to`, whose claims say what it may send, and no way into the
// journal but through the controller.
claim never uses Drive.send except [controller.slew_to]

claim never uses Journal.append except [
  controller.slew_to,
  controller.recover,
  controller.locate,
  controller.last_known,
  controller.home,
  controller.set_limits,
  controller.track,
  controller.drop_pass,
  loss.give_up_position,
]

claim never uses controller.home except [perform]

// A `home` only says that the mount needs homing once it has journaled that itself.
claim before now_needs_homing {
  any Journal.append(_, entry) returned _ { entry is :lost }
}

// The limits are only given out once the log has confirmed that they're on the disk.
claim before describe_limits {
  Journal.is_durable returned true
    or any Journal.append(_, entry) returned _ { entry is :limits_set(_) }
}

// Journals the azimuth moves of a simulated antenna mount, and recovers its position after a crash.
// Angles are in encoder counts, and clockwise is positive.
data Options { folder: cli.File, command: Command }

type Command =
  | init(Init)  // start a journal
  | home(position: HomeArguments)  // say where the mount really is: one position, with its turns
  | move(target: Int, Move)  // slew to an unwrapped position
  | point(bearing: Int, Point)  // slew to an angle within one turn
  | track(file: cli.File, Follow)  // start a pass through the bearings in a file, and follow it
  | plan(file: cli.File)  // show where that pass would run
  | resume(Follow)  // go on with the unfinished pass
  | recover(Recover)  // work out the position from the journal and the encoder
  | limits(NewLimits)  // show or change the cable wrap limits
  | push(counts: Int)  // simulate wind or a hand turning the mount, unknown to the controller

data Init {
  counts_per_turn: CountsPerTurn,  // the encoder's counts in one turn
  min: Position,                   // the counterclockwise cable wrap limit
  max: Position,                   // the clockwise cable wrap limit
  tolerance: Int?,                 // need homing if the mount is found farther off than this
}
  where min <= max, "--min is above --max",
    is_tolerance(tolerance, counts_per_turn), "--tolerance is from 0 to a quarter turn"

data Move {
  via: List<Int>,          // pass through this position first
  crash_after: Distance?,  // simulate a crash once the mount has traveled this far
}

data Point {
  way: Way = :shortest,    // which way to turn
  crash_after: Distance?,  // simulate a crash once the mount has traveled this far
}

data Follow {
  until: BearingCount?,    // stop once this many bearings are reached
  crash_after: Distance?,  // simulate a crash once the mount has traveled this far
}

data Recover {
  encoder: Int?,  // simulate this reading in place of the mount's own
}

data NewLimits {
  min: Position?,  // set the counterclockwise cable wrap limit
  max: Position?,  // set the clockwise cable wrap limit
}

// Even a wrong use of `home` has to reach the journal, and package.stet only allows DIR if cli
// accepts the command line. So `home` takes any arguments, and `position_in` checks them.
type HomeArguments = List<cli.AnyText>

type Distance = Int where it >= 0
type BearingCount = Int where it >= 1

Options is cli.Cli { folder as "DIR", command as "COMMAND" }
Init is cli.Cli { tolerance as "--tolerance COUNTS" }

Move is cli.Cli {
  via as "--via POSITION", crash_after as "--crash-after COUNTS"
}

Point is cli.Cli { way as "--way", crash_after as "--crash-after COUNTS" }
Follow is cli.Cli { until as "--until N", crash_after as "--crash-after COUNTS" }
Recover is cli.Cli { encoder as "--encoder READING" }
NewLimits is cli.Cli { min as "--min A", max as "--max B" }

table Exit     | code: u8 {
  refused      | 1
  wrong_usage  | 2
  needs_homing | 3
  fault        | 4
}

data Failure { exit: Exit, message: Text }
data NotAPosition {}

fn main() -> u8 {
  options = cli.read<Options>("axis", reject_repeats: true) catch e { return cli.report(e) }
  run(options.folder.path(), options.command) catch failure {
    return io.report(failure.exit.code, "axis: {system.unquoted_line(failure.message)}")
  }

  0
}

fn run(folder: Path, command: Command) fails Failure {
  is_home = command is :home(_)
  var log = open_journal(folder, command) catch e {
    fail match e {
      OpenError(:not_created) => Failure {
        exit: :wrong_usage,
        message: "no journal here; run init",
      }
      OpenError(:already_created) => Failure {
        exit: :refused,
        message: "there's already a journal",
      }
      io.Error(reason) => journal_fault("{reason}", is_home)
      error.Error(reason) => journal_failure(reason, is_home)
    }
  }

  axis = log.axis
  with Drive = mount_for(command, folder, axis) { perform(edit log, folder, command) } catch e {
    failure = match e {
      OutsideLimits(outside) => limits_failure(outside, log)
      BadLimits(problem) => new_limits_failure(problem)
      WrongHome(wrong) => wrong_home_failure(wrong, axis)
      NotAPosition(_) => Failure {
        exit: :wrong_usage,
        message: "home takes one POSITION, an integer",
      }
      NotABearing(_) => Failure {
        exit: :wrong_usage,
        message: "a bearing is from 0 to {axis.counts_per_turn - 1}",
      }
      NoPass(_) => Failure { exit: :refused, message: "there's no unfinished pass" }
      PastEndOfPass(end) => Failure {
        exit: :wrong_usage,
        message: "--until is from 1 to {end.bearing_count}, the number of bearings",
      }
      BadFile(problem) => file_failure(problem, axis)
      NeedsHoming(reason) => homing_failure(reason, axis)
      DriveFault(fault) => drive_failure(fault)
      error.Error(reason) => fail journal_failure(reason, is_home)
    }

    fail if is_home { now_needs_homing(failure) } else { failure }
  }
}

fn open_journal(folder: Path, command: Command) -> Journal {
  :init(init) = command else return journal.open(folder)
  journal.create(folder, Axis {
    counts_per_turn: init.counts_per_turn,
    min: init.min,
    max: init.max,
    tolerance: init.tolerance,
  })
}

fn mount_for(command: Command, folder: Path, axis: Axis) -> Mount {
  match command {
    :move(_, move) => Mount { folder, axis, crash_after: move.crash_after }
    :point(_, point) => Mount { folder, axis, crash_after: point.crash_after }
    :track(_, follow) | :resume(follow) => Mount { folder, axis, crash_after: follow.crash_after }
    :recover(recover) => Mount { folder, axis, forced_reading: recover.encoder }
    :init(_) | :home(_) | :plan(_) | :limits(_) | :push(_) => Mount { folder, axis }
  }
}

fn perform(edit log: Journal, folder: Path, command: Command) {
  // The mount is only homed or moved at an operator's word, and just as they gave it.
  claim before controller.home(_, position) {
    command is :home([word]) and word.text().to_int() == position
  }

  claim before controller.move(_, waypoints, target) {
    command is :move(given, options) and given == target and options.via == waypoints
  }

  claim before controller.point(_, bearing, way) {
    command is :point(given, options) and given == bearing and options.way == way
  }

  // Only `track` starts a pass, with the bearings in its file, and only it and `resume` follow one.
  claim before Journal.append(_, entry) { entry is not :pass_started(_) or command is :track(_, _) }
  claim before controller.track(_, bearings, until) {
    command is :track(_, options)
      and options.until == until
      and last bearing_file.load returned loaded
      and loaded == bearings
  }

  claim before controller.resume(_, until) {
    command is :resume(options) and options.until == until
  }

  claim before Drive.send(_) {
    command is :move(_, _) | :point(_, _) | :track(_, _)
      or command is :resume(_) and (old log).has_unfinished_pass()
  }

  // The limits only change at an operator's word, and showing them journals nothing.
  claim before controller.set_limits(_, min, max) {
    command is :limits(given) and given.min == min and given.max == max
  }

  claim before Journal.append(_, entry) { entry is not :limits_set(_) or command is :limits(_) }
  claim before Journal.append { command is not :limits(NewLimits { min: none, max: none }) }

  claim if succeeds and command is :limits(given) {
    log.axis.min == (given.min else old log.axis.min)
      and log.axis.max == (given.max else old log.axis.max)
  }

  // After any use of `home`, the old position is gone, unless the disk refuses to say so.
  claim if command is :home(arguments) {
    if succeeds {
      arguments is [word] and word.text().to_int() is some(given) and says_at(log.latest, given)
    } else {
      if fails error.Error { Journal.append failed _ } else { log.latest is none }
    }
  }

  // What the log replayed may not be on the disk, so a `home` only relies on an entry of its own.
  claim if command is :home(_) and not fails error.Error and fails {
    any Journal.append(_, entry) returned _ { entry is :lost }
  }

  // A simulated reading isn't where the mount is, so it never gives the journal a position.
  claim before Journal.append(_, entry) {
    if command is :recover(options) and options.encoder is not none { entry is :lost }
  }

  match command {
    :init(_) => Console.print("journal started; home the mount before moving it")
    :home(arguments) => {
      position = position_in(arguments) else {
        loss.give_up_position(edit log)
        fail NotAPosition {}
      }

      controller.home(edit log, position)
      print_position(log.axis, position)
    }
    :move(target, move) => {
      controller.move(edit log, move.via, target)
      print_position(log.axis, target)
    }
    :point(bearing, point) => {
      position = controller.point(edit log, bearing, point.way)
      print_position(log.axis, position)
    }
    :track(file, follow) => {
      bearings = bearing_file.load(file.path(), log.axis)
      position = controller.track(edit log, bearings, follow.until)
      print_pass(log)
      print_position(log.axis, position)
    }
    :plan(file) => {
      (_, positions) = controller.plan(edit log, bearing_file.load(file.path(), log.axis))
      Console.print("pass would run {describe_ends(positions)}")
    }
    :resume(follow) => {
      position = controller.resume(edit log, follow.until)
      print_pass(log)
      print_position(log.axis, position)
    }
    :limits(given) => {
      if given.min is not none or given.max is not none {
        controller.set_limits(edit log, given.min, given.max)
      } else {
        log.check_durable()
      }

      Console.print("limits {describe_limits(log.axis)}")
    }
    :push(counts) => {
      position = Mount { folder, axis: log.axis }.turn_by(counts) catch e {
        fail DriveFault.failed("{e}")
      }

      Console.print("the mount is really at {position}")
    }
    :recover(recover) => {
      found = controller.last_known(edit log)
      position = if recover.encoder is none {
        controller.recover(edit log)
      } else {
        controller.locate(edit log)
      }

      Console.print("journal {describe(found)}")
      if log.has_unfinished_pass() { print_pass(log) }
      print_position(log.axis, position)
    }
  }
}

fn position_in(arguments: HomeArguments) -> Int? {
  [word] = arguments else return none
  word.text().to_int()
}

fn print_position(axis: Axis, position: Int) {
  Console.print(
    "position {position} (turn {axis.turn_at(position)}, encoder {axis.reading_at(position)})"
  )
}

fn print_pass(log: Journal) {
  pass = log.pass else panic("the journal has a pass")
  progress = "{pass.reached} of {pass.positions.size} bearings reached"
  Console.print("pass {describe_ends(pass.positions)}, {progress}")
}

fn describe_limits(axis: Axis) -> Text { "{axis.min} to {axis.max}" }

fn describe_ends(positions: [Position]) -> Text {
  "from {positions[0]} to {positions[positions.size - 1]}"
}

fn describe(latest: Whereabouts) -> Text {
  match latest {
    :standing(at, :homed) => "ends with homing at {at}"
    :standing(at, :completed) => "ends with a leg completed at {at}"
    :standing(at, :recovered) => "ends with a recovery at {at}"
    :on_leg(leg, target) => "ends in a leg from {leg.from} to {leg.to}, of a move to {target}"
  }
}

fn limits_failure(outside: OutsideLimits, log: Journal) -> Failure {
  what = match outside {
    :target(position) => "{position} is"
    :path(position) => "the path would reach {position},"
    :every_turn => "on every turn, the pass would go"
  }

  limits = if log.is_durable() { describe_limits(log.axis) } else { "which may not be on the disk" }
  Failure { exit: :refused, message: "{what} outside the cable wrap limits, {limits}" }
}

fn new_limits_failure(problem: BadLimits) -> Failure {
  match problem {
    :crossed(min, max) => Failure {
      exit: :wrong_usage,
      message: "the minimum, {min}, would be above the maximum, {max}",
    }
    :mount_outside(limits, mount) => Failure {
      exit: :refused,
      message: "the mount is at {mount}, outside the new limits, {limits.min} to {limits.max}",
    }
    :pass_outside(limits, mount) => Failure {
      exit: :refused,
      message: "the unfinished pass would go outside the new limits, {limits.min} to {limits.max}"
        + "; finish it with resume, or drop it with move {mount}",
    }
  }
}

fn file_failure(problem: BadFile, axis: Axis) -> Failure {
  message = match problem {
    :unreadable(reason) => "the bearings can't be read: {reason}"
    :not_a_bearing(line) => "line {line}: a bearing is from 0 to {axis.counts_per_turn - 1}"
    :too_many(line) => "line {line}: a pass has at most {max_bearings} bearings"
    :empty => "the file has no bearings"
  }

  Failure { exit: :wrong_usage, message }
}

fn wrong_home_failure(wrong: WrongHome, axis: Axis) -> Failure {
  would_read = axis.reading_at(wrong.position)
  Failure {
    exit: :refused,
    message: "the encoder reads {wrong.reading}, but at {wrong.position} it would read {would_read}",
  }
}

fn homing_failure(reason: NeedsHoming, axis: Axis) -> Failure {
  why = match reason {
    :not_homed => "the position isn't known"
    :disagreement(
      expected, reading, is_journaled,
    ) => "the encoder reads {reading}, which doesn't single out an allowed position within half a turn of {expected}"
      + (axis.tolerance.map(counts => " and within the {counts}-count tolerance") else "")
      + if is_journaled { "" } else { ", and the journal couldn't record that" }
  }

  Failure { exit: :needs_homing, message: "manual homing needed: {why}" }
}

fn drive_failure(fault: DriveFault) -> Failure {
  message = match fault {
    :failed(reason) => "the drive failed: {reason}"
    :no_answer => "the drive didn't answer"
    :impossible_reading(reading) => "the encoder gave {reading}, which isn't within one turn"
    :missed(leg, stopped_at) => "the mount was sent to {leg.to}, but stopped at {stopped_at}"
  }

  Failure { exit: :fault, message }
}

fn now_needs_homing(failure: Failure) -> Failure {
  Failure { ..failure, message: "{failure.message}; the mount now needs homing" }
}

fn journal_failure(reason: error.Error, is_home: Bool) -> Failure {
  if reason.cause is not :damaged {
    return journal_fault("the journal failed: {reason.operator_message()}", is_home)
  }

  // The log's own message advises restoring a backup, but an old journal may be whole turns out.
  Failure {
    exit: :fault,
    message: "the journal is damaged; move journal.0, journal.1 and journal.count aside, run init, and home the mount",
  }
}

// Reports a journal that can't be used now, but may work again.
fn journal_fault(message: Str, is_home: Bool) -> Failure {
  warning = if is_home { "; the old position may still be in force" } else { "" }
  Failure { exit: :fault, message: "{message}{warning}" }
}
