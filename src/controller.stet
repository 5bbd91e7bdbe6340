// The mount's controller, which is the only code that talks to both the journal and the drive.
// It keeps no position of its own. Each action works that out from the journal and the encoder.
import error
import axis/axis { Axis, Limits, Position }
import axis/course
import axis/pass { Pass, advances, continues }
import axis/slew { Leg, Way }
import journal/entries { Entry, is_in_step }
import journal/journal { Journal }
import journal/whereabouts { Whereabouts, covers, is_within, says_at }
import ./loss

pub port Drive {
  // Returns the angle within one turn.
  read_encoder() readonly within 5s -> reads(Int) | failed(Text)

  // Turns the mount by the leg's length, and returns once it's standing still.
  send(leg: Leg) within forever -> stopped | failed(Text)
}

// The reasons that the mount can't move until it's homed.
pub type NeedsHoming =
  | not_homed
  // `is_journaled` is false if the disk failed, so that a restart may not remember this.
  | disagreement(expected: Position, reading: Int, is_journaled: Bool)

pub type DriveFault =
  | failed(Text)
  | no_answer
  | impossible_reading(Int)
  | missed(leg: Leg, stopped_at: Position)

// The reasons that new limits aren't set.
pub type BadLimits =
  | crossed(min: Position, max: Position)
  | mount_outside(limits: Limits, mount: Position)
  | pass_outside(limits: Limits, mount: Position)

pub data WrongHome { position: Int, reading: Int }
pub data NotABearing {}
pub data NoPass {}
pub data PastEndOfPass { bearing_count: Int }

fn read_encoder(axis: Axis) -> Int {
  claim if succeeds {
    axis.is_reading(result) and last Drive.read_encoder returned :reads(result)
  }

  match Drive.read_encoder() {
    :reads(reading) if axis.is_reading(reading) => reading
    :reads(reading) => fail DriveFault.impossible_reading(reading)
    :failed(reason) => fail DriveFault.failed(reason)
    :timed_out | :canceled | :malformed | :cut_short(_) => fail DriveFault.no_answer
  }
}

// Whether the encoder has answered every time, with the reading that it has at `position`.
spec fn encoder_shows(axis: Axis, position: Int) -> Bool {
  every Drive.read_encoder returned answer {
    answer is :reads(reading) and reading == position.floor_mod(axis.counts_per_turn)
  }
}

// Whether `journal` still has the pass `earlier`, and is no less far along it. A pass outlasts any
// failure but a disagreement, which loses the position.
spec fn keeps_pass(earlier: Pass?, journal: Journal, has_failed: Bool) -> Bool {
  continues(earlier, journal.pass) or has_failed and journal.latest is none
}

// Returns the mount's position, and journals it if it's news, so that small drifts don't add up.
pub fn recover(edit journal: Journal) -> Position {
  claim journal.axis == old journal.axis
  claim if succeeds {
    old journal.latest is some(known)
      and last Drive.read_encoder returned :reads(reading)
      and journal.axis.agrees(result, known.expected(), reading)
  }

  claim if succeeds {
    says_at(journal.latest, result) and journal.axis.allows(result)
  }

  claim if succeeds and journal.axis.tolerance is some(tolerance) {
    is_within(old journal.latest, tolerance, result)
  }

  // With a tolerance, the mount is found truly or not at all, unless it's nearly a whole turn away.
  claim if succeeds and journal.axis.tolerance is some(tolerance) {
    open_leg = if old journal.latest is some(:on_leg(leg, _)) {
      (leg.to - leg.from).abs()
    } else {
      0
    }

    safe_distance = journal.axis.counts_per_turn - tolerance - open_leg - 1
    every truth: Position {
      if encoder_shows(journal.axis, truth)
          and is_within(old journal.latest, safe_distance, truth) {
        result == truth
      }
    }
  }

  // Wherever a crash left the mount, it's found there. Only a failing disk can prevent that.
  claim every stop: Position {
    if covers(old journal.latest, journal.axis, stop) and encoder_shows(journal.axis, stop) {
      if succeeds { result == stop } else { fails error.Error and Journal.append failed _ }
    }
  }

  // That stays so after a crash or a failure in the recovery itself.
  claim before Journal.append(_, entry) {
    every stop: Position {
      if covers((old journal).latest, (old journal).axis, stop)
          and encoder_shows((old journal).axis, stop) {
        covers(entry.whereabouts(), (old journal).axis, stop)
      }
    }
  }

  // Only homing can make a lost position known again.
  claim if old journal.latest is none {
    fails NeedsHoming.not_homed and journal.latest == old journal.latest
  }

  claim before Journal.append(_, entry) { entry is not :homed(_) and entry.is_about_position() }

  // A reading is a disagreement just when it fits no allowed position, or two, or one that's beyond
  // the tolerance.
  claim if old journal.latest is some(known)
      and last Drive.read_encoder returned :reads(reading)
      and journal.axis.is_reading(reading) {
    if journal.axis.unwrap(known.expected(), reading) is some(found)
        and known.tolerates(journal.axis, found) {
      never fails NeedsHoming.disagreement(_, _, _)
    } else {
      fails NeedsHoming.disagreement(_, _, _)
    }
  }

  // So a mount that has drifted is found too, if its reading fits.
  claim if fails and old journal.latest is not none {
    Journal.append failed _
      or last Drive.read_encoder returned answer
        and not (answer is :reads(reading) and journal.axis.is_reading(reading))
      or Drive.read_encoder called and fails NeedsHoming.disagreement(_, _, _)
  }

  // A disagreement goes unjournaled only if the disk refuses that very entry.
  claim if fails NeedsHoming.disagreement(_, _, is_journaled) {
    if is_journaled {
      journal.latest is none and any Journal.append(_, entry) returned _ { entry is :lost }
    } else {
      any Journal.append(_, entry) failed _ { entry is :lost }
    }
  }

  // Every recovery counts toward a pass, and only a disagreement drops one.
  claim if succeeds { advances(old journal.pass, result, journal.pass) }
  claim if fails { journal.pass == old journal.pass or journal.latest is none }

  position = locate(edit journal)
  if entry_for(position, journal.latest) is some(entry) { journal.append(entry) }
  position
}

// Returns the position that the encoder shows, and journals nothing but the loss of one.
pub fn locate(edit journal: Journal) -> Position {
  claim journal.axis == old journal.axis
  claim if succeeds {
    old journal.latest is some(known)
      and last Drive.read_encoder returned :reads(reading)
      and journal.axis.agrees(result, known.expected(), reading)
      and Journal.append never called
  }

  claim if succeeds and journal.axis.tolerance is some(tolerance) {
    is_within(old journal.latest, tolerance, result)
  }

  claim if succeeds { journal.pass == old journal.pass }

  known = last_known(edit journal)
  expected = known.expected()
  reading = read_encoder(journal.axis)
  if journal.axis.unwrap(expected, reading) is some(position)
      and known.tolerates(journal.axis, position) {
    return position
  }

  loss.give_up_position(edit journal) catch _ {
    fail NeedsHoming.disagreement(expected, reading, false)
  }

  fail NeedsHoming.disagreement(expected, reading, true)
}

// Returns where the journal has the mount, or fails if it needs homing.
pub fn last_known(edit journal: Journal) -> Whereabouts {
  claim before Journal.append(_, entry) { entry is :lost and (old journal).latest is none }

  journal.latest else {
    // If this write fails, the count is still missing, so the mount needs homing either way.
    loss.record_if_unwritten(edit journal) catch _ {}
    fail NeedsHoming.not_homed
  }
}

// Returns the entry that records finding the mount at `position`, or none if `latest` says so.
fn entry_for(position: Position, latest: Whereabouts?) -> Entry? {
  match latest {
    some(:standing(at, _)) if at == position => none
    some(:on_leg(leg, _)) if leg.to == position => :completed(position)
    else => :recovered(position)
  }
}

// Takes an operator's word for the whole turns, if the limits and the encoder allow `position`.
// Whether or not they do, the old position is given up.
pub fn home(edit journal: Journal, position: Int) {
  claim if succeeds {
    says_at(journal.latest, position)
      and journal.axis.allows(position)
      and last Drive.read_encoder returned :reads(reading)
      and journal.axis.reading_at(position) == reading
  }

  // The old position goes first, so a crash while waiting for the encoder can't leave it in force.
  claim before Drive.read_encoder {
    (old journal).latest is none or last Journal.append(_, entry) returned _ and entry is :lost
  }

  // A position that's refused is never journaled, and one that fits is never refused.
  claim before Journal.append(_, entry) {
    entry is :lost
      or says_at(entry.whereabouts(), position)
        and (old journal).axis.allows(position)
        and encoder_shows((old journal).axis, position)
        and Drive.read_encoder called
  }

  claim if fails and journal.axis.allows(position) and encoder_shows(journal.axis, position) {
    Journal.append failed _
  }

  claim journal.pass is none or Journal.append failed _

  if journal.may_hold_position() {
    // The log may drop its last record, so a second copy or the new position follows this entry.
    loss.record(edit journal)
    check_home(journal.axis, position) catch refusal {
      loss.add_second_copy(edit journal)
      fail refusal
    }
  } else {
    // There's nothing to give up, but a refusal says that the mount needs homing, and has to last.
    check_home(journal.axis, position) catch refusal {
      loss.record(edit journal)
      fail refusal
    }
  }

  journal.append(:homed(position)) catch failure {
    // The log may have the position, though it wasn't counted. If that can't be taken back, the
    // operator is still told that the journal failed.
    loss.record(edit journal) catch _ {}
    fail failure
  }
}

fn check_home(axis: Axis, position: Int) {
  if not axis.allows(position) { fail slew.OutsideLimits.target(position) }
  reading = read_encoder(axis)
  if axis.reading_at(position) != reading { fail WrongHome { position, reading } }
}

// Changes the cable wrap limits. One that's none stays as it is.
pub fn set_limits(edit journal: Journal, new_min: Position?, new_max: Position?) {
  spec low = new_min else (old journal).axis.min
  spec high = new_max else (old journal).axis.max
  spec was_known = (old journal).latest is not none

  claim never uses Drive.send

  // Both limits go in one entry, and a change only succeeds once the journal has that.
  claim before Journal.append(_, entry) {
    if entry is :limits_set(limits) {
      limits.min == low and limits.max == high
    } else {
      entry is :completed(_) | :recovered(_) | :lost
    }
  }

  claim if succeeds {
    last Journal.append(_, entry) returned _
      and entry is :limits_set(_)
      and journal.axis.min == low
      and journal.axis.max == high
  } else {
    journal.axis == old journal.axis
  }

  // A refusal or a failed recovery doesn't get as far as that entry.
  claim if fails BadLimits or recover failed _ {
    fails
      and every Journal.append(_, entry) returned _ { entry is not :limits_set(_) }
      and every Journal.append(_, entry) failed _ { entry is not :limits_set(_) }
  }

  claim if low > high {
    fails BadLimits.crossed(_, _) and Journal.append never called
  }

  claim if low > high or not was_known { Drive.read_encoder never called }
  claim before recover(log) { log.axis == (old journal).axis }

  // A mount that was homed stays so, inside the limits, and one that wasn't still needs homing.
  claim if succeeds and was_known {
    last recover returned found and covers(journal.latest, journal.axis, found)
  }

  claim if not was_known { journal.latest == old journal.latest }

  // No pass is given up, or left with a bearing that it can't go to.
  claim keeps_pass(old journal.pass, journal, has_failed: fails)
  claim if journal.pass is some(pass) {
    every i in pass.reached..pass.positions.size { journal.axis.allows(pass.positions[i]) }
  }

  // It refuses no limits that have room for the mount and the rest of its pass.
  claim if fails and low <= high {
    Journal.append failed _
      or recover failed _
      or last recover returned found and not low <= found <= high
      or journal.pass is some(pass)
        and any i in pass.reached..pass.positions.size { not low <= pass.positions[i] <= high }
  }

  min = new_min else journal.axis.min
  max = new_max else journal.axis.max
  if min > max { fail BadLimits.crossed(min, max) }

  limits = Limits { min, max }
  if journal.latest is not none {
    position = recover(edit journal)
    axis = journal.axis.with_limits(limits)
    if not axis.allows(position) { fail BadLimits.mount_outside(limits, position) }

    // A pass that's accepted has to be able to finish, at the positions first chosen.
    if journal.pass is some(pass) and not pass.fits(axis) {
      fail BadLimits.pass_outside(limits, position)
    }
  } else {
    loss.record_if_unwritten(edit journal)  // The change's count would vouch for the whole log.
  }

  journal.append(:limits_set(limits))
}

// Slews through each waypoint to `target`. The whole route is checked before any of it is sent.
pub fn move(edit journal: Journal, waypoints: [Int], target: Int) {
  // Nothing at all is sent for a route that leaves the limits, or for a mount that needs homing.
  claim before Drive.send(_) {
    (old journal).axis.allows(target)
      and waypoints.all(waypoint => (old journal).axis.allows(waypoint))
      and (old journal).latest is not none
      and recover never failed
  }

  // It slews to each waypoint in the order given, and then to the target. None is left out, and
  // each slew starts only once the one before it has arrived.
  claim never uses Drive.send except [slew_to]
  claim before slew_to(_, from, stop) {
    slew_to.calls.size <= waypoints.size
      and stop == (waypoints.get(slew_to.calls.size) else target)
      and slew_to never failed
      and last recover returned from
  }

  claim if succeeds {
    slew_to.calls.size == waypoints.size + 1
      and slew_to never failed
      and says_at(journal.latest, target)
  }

  // An allowed move is never refused. It only fails if the recovery, the disk or a slew does.
  claim if fails
      and journal.axis.allows(target)
      and waypoints.all(waypoint => journal.axis.allows(waypoint)) {
    recover failed _ or drop_pass failed _ or slew_to failed _
  }

  // It drops any pass once it's accepted, even with nowhere to go, and not if it's refused.
  claim before slew_to(log) { not log.has_unfinished_pass() }
  claim if succeeds { not journal.has_unfinished_pass() }
  claim if slew.route failed _ { journal.pass == old journal.pass }

  stops = slew.route(journal.axis, waypoints, target)
  var position = recover(edit journal)
  drop_pass(edit journal)
  for index, stop in stops {
    invariant last recover returned position and says_at(journal.latest, position)
    invariant slew_to.calls.size == index and slew_to never failed and recover never failed
    invariant journal.axis == old journal.axis and journal.axis.allows(position)
    invariant index == 0 or position == stops[index - 1]

    slew_to(edit journal, position, stop, target)
    position = stop
  }
}

// Slews straight from `from`, where the mount was just found, to `stop`, on the way to `target`.
fn slew_to(edit journal: Journal, from: Position, stop: Position, target: Position) {
  proved require says_at(journal.latest, from)
  proved require journal.axis.allows(from) and journal.axis.allows(stop)

  claim journal.axis == old journal.axis

  // The latest entry that was synced is the one for this very leg.
  claim before Drive.send(leg) {
    last Journal.append(_, entry) returned _ and entry is :started(started, _) and started == leg
  }

  // Only a reading of the encoder closes a leg.
  claim never uses Journal.append except [send, recover]
  claim before Journal.append(_, entry) { entry.is_about_position() }

  // No leg is too long to recover from, or can take the mount outside the limits.
  claim before Drive.send(leg) { leg.is_safe((old journal).axis) }

  // Each leg starts where the mount was just found.
  claim before Drive.send(leg) {
    recover never failed
      and if recover called {
        last recover returned found and found == leg.from
      } else {
        leg.from == from
      }
  }

  // Each leg takes up where the last one ended, and gets closer to `stop` without passing it.
  claim before Drive.send(leg) {
    leg.heads_for(stop)
      and if Drive.send called {
        last Drive.send(previous) returned :stopped and leg.from == previous.to
      } else {
        leg.from == from
      }
  }

  // So every leg is on the straight way from `from` to `stop`.
  claim before Drive.send(leg) { Leg { from, to: stop }.passes(leg.from) }

  claim if from == stop { succeeds and recover never called }
  claim if succeeds and from != stop {
    last Drive.send(leg) returned :stopped and leg.to == stop and last recover returned stop
  }

  claim if succeeds { says_at(journal.latest, stop) and recover never failed }

  // It only gives up if the disk or the drive fails, or the mount isn't where it was sent.
  claim if fails {
    Journal.append failed _
      or recover failed _
      or last Drive.send returned answer and answer is not :stopped
      or last Drive.send(leg) returned _ and last recover returned found and found != leg.to
  }

  claim is_in_step(journal.axis, journal.latest, journal.pass)

  claim if not (old journal).has_unfinished_pass() { not journal.has_unfinished_pass() }
  claim keeps_pass(old journal.pass, journal, has_failed: fails)

  // If `stop` is a pass's next position, then arriving reaches that bearing and its repeats, and no
  // other is reached on the way.
  claim if succeeds and old journal.pass is some(pass) and pass.is_next(stop) {
    advances(pass, stop, journal.pass)
  }

  var position = from
  while position != stop {
    invariant continues(old journal.pass, journal.pass)
    invariant if old journal.pass is some(pass) and pass.is_next(stop) {
      advances(pass, position, journal.pass)
    }

    invariant journal.axis == old journal.axis and says_at(journal.latest, position)
    invariant recover never failed and Leg { from, to: stop }.passes(position)
    invariant if Drive.send called {
      last Drive.send(previous) returned :stopped
        and previous.to == position
        and last recover returned position
    } else {
      position == from and recover never called
    }

    leg = slew.next_leg(journal.axis, position, stop)
    send(edit journal, leg, target)
    position = recover(edit journal)
    if position != leg.to { fail DriveFault.missed(leg, position) }
  }
}

// Journals the leg, and then sends it. After a failure the leg stays open in the journal, just as
// it does after a crash.
fn send(edit journal: Journal, leg: Leg, target: Position) {
  proved require says_at(journal.latest, leg.from) and leg.is_safe(journal.axis)

  claim before Journal.append(_, entry) { entry == :started(leg, target) }

  journal.append(:started(leg, target))
  match Drive.send(leg) {
    :stopped => {}
    :failed(reason) => fail DriveFault.failed(reason)
    :timed_out | :canceled | :malformed => fail DriveFault.no_answer
  }
}

// Turns to face `bearing`, an angle within one turn, and returns the new position.
pub fn point(edit journal: Journal, bearing: Int, way: Way) -> Position {
  // It makes one slew, from where the mount was found to where it first faces the bearing.
  claim never uses Drive.send except [slew_to]
  claim slew_to.calls.size <= 1
  claim before slew_to(_, from, stop) {
    last recover returned from
      and (old journal).axis.reading_at(stop) == bearing
      and way.allows_turn((old journal).axis, stop - from)
  }

  // Every leg turns the way that was asked for.
  claim before Drive.send(leg) { way.allows_turn((old journal).axis, leg.to - leg.from) }

  claim if succeeds {
    last slew_to(_, _, stop) returned _
      and stop == result
      and says_at(journal.latest, result)
      and journal.axis.reading_at(result) == bearing
  }

  // It refuses nothing that `target_for` allows.
  claim if fails and journal.axis.is_reading(bearing) {
    recover failed _ or slew.target_for failed _ or drop_pass failed _ or slew_to failed _
  }

  claim before slew.target_for(axis, from, to_face, turning) {
    axis == (old journal).axis
      and last recover returned from
      and to_face == bearing
      and turning == way
  }

  // It drops any pass once it's accepted, even with nowhere to go, and not if it's refused.
  claim before slew_to(log) { not log.has_unfinished_pass() }
  claim if succeeds { not journal.has_unfinished_pass() }
  claim if slew.target_for failed _ { continues(old journal.pass, journal.pass) }

  if not journal.axis.is_reading(bearing) { fail NotABearing {} }
  position = recover(edit journal)
  target = slew.target_for(journal.axis, position, bearing, way)
  drop_pass(edit journal)

  // `move` would read the encoder again, and a different reading could reverse a short turn.
  slew_to(edit journal, position, target, target)
  target
}

// Gives up any unfinished pass, since the mount has been told to go somewhere else.
fn drop_pass(edit journal: Journal) {
  proved require journal.latest is some(:standing(_, _))

  claim journal.axis == old journal.axis and journal.latest == old journal.latest
  claim if succeeds {
    not journal.has_unfinished_pass()
      and (Journal.append returned _ or Journal.is_durable returned true)
  } else {
    Journal.append failed _ or Journal.check_durable failed _
  }

  claim before Journal.append(_, entry) { entry is :pass_dropped }

  if journal.has_unfinished_pass() {
    journal.append(:pass_dropped)
  } else {
    journal.check_durable()
  }
}

// Returns where the mount is, and where it would face each bearing on the nearest turn that the
// pass fits on. The limits are checked before the position is recovered.
pub fn plan(edit journal: Journal, bearings: [Int]) -> (Position, List<Position>) {
  require bearings.size > 0, bearings.all(bearing => journal.axis.is_reading(bearing))

  claim never uses Drive.send
  claim never uses Journal.append except [recover]
  claim journal.axis == old journal.axis
  claim keeps_pass(old journal.pass, journal, has_failed: fails)

  claim if succeeds {
    last recover returned found and found == result.0 and recover never failed
  }

  claim if succeeds {
    says_at(journal.latest, result.0) and journal.axis.allows(result.0)
  }

  claim if succeeds { course.follows(journal.axis, bearings, result.1) }

  // A pass that fits on some turn is never refused, and none that fits starts nearer the mount.
  claim every other: List<Position> {
    if course.follows(journal.axis, bearings, other) {
      if succeeds { course.is_preferred(result.0, result.1[0], other[0]) } else { recover failed _ }
    }
  }

  claim before recover { course.through returned _ }

  shape = course.through(journal.axis, bearings)
  position = recover(edit journal)
  (position, shape.nearest(position))
}

// Starts a pass in place of any other, and follows it. Returns the new position.
pub fn track(edit journal: Journal, bearings: [Int], until: Int?) -> Position {
  require bearings.size > 0, bearings.all(bearing => journal.axis.is_reading(bearing))

  // The pass that's journaled and followed is the one that `plan` chose for these bearings.
  claim before Journal.append(_, entry) {
    if entry is :pass_started(pass) {
      last plan returned chosen and pass.positions == chosen.1 and pass.reached == 0
    } else {
      entry is not :limits_set(_)
    }
  }

  claim never uses Drive.send except [follow]
  claim before plan(_, planned) { planned == bearings and (until else 1) <= bearings.size }
  claim before follow(log, from, goal) {
    last plan returned chosen
      and from == chosen.0
      and advances(Pass { positions: chosen.1 }, from, log.pass)
      and goal == (until else bearings.size)
  }

  claim if succeeds { last follow returned result }
  claim if fails and (until else 1) <= bearings.size {
    plan failed _ or Journal.append failed _ or follow failed _
  }

  claim if plan failed _ { keeps_pass(old journal.pass, journal, has_failed: true) }

  goal = bearings_to_reach(until, bearings.size)
  (position, positions) = plan(edit journal, bearings)
  journal.append(:pass_started(Pass { positions }))
  follow(edit journal, position, goal)
}

// Goes on with the unfinished pass, and returns the new position.
pub fn resume(edit journal: Journal, until: Int?) -> Position {
  // It follows the pass that's in the journal, and never one that's dropped or finished.
  claim never uses Journal.append except [recover, follow]
  claim never uses Drive.send except [follow]
  claim before follow(log, from, goal) {
    (old journal).pass is some(pass)
      and not pass.is_finished()
      and last recover returned from
      and advances(pass, from, log.pass)
      and goal == (until else pass.positions.size)
  }

  claim if succeeds { last follow returned result }
  claim if fails and old journal.pass is some(pass) and not pass.is_finished() {
    if (until else 1) <= pass.positions.size {
      recover failed _ or follow failed _
    } else {
      recover never called
    }
  }

  claim keeps_pass(old journal.pass, journal, has_failed: fails)

  // This comes first, since the recovery may finish the pass, and wrong usage changes nothing.
  goal = if journal.pass is some(pass) and not pass.is_finished() {
    bearings_to_reach(until, pass.positions.size)
  } else {
    _ = recover(edit journal)
    fail NoPass {}
  }

  position = recover(edit journal)
  follow(edit journal, position, goal)
}

fn bearings_to_reach(until: Int?, bearing_count: Int) -> Int {
  goal = until else bearing_count
  if goal > bearing_count { fail PastEndOfPass { bearing_count } }
  goal
}

// Slews from `from`, where the mount was just found, to each position that the journal's pass has
// left, until `goal` bearings are reached. Returns the new position.
fn follow(edit journal: Journal, from: Position, goal: Int) -> Position {
  proved require says_at(journal.latest, from) and journal.axis.allows(from)
  proved require journal.pass is some(pass) and goal <= pass.positions.size

  claim never uses Journal.append except [slew_to]
  claim before Journal.append(_, entry) { entry.is_about_position() }
  claim never uses Drive.send except [slew_to]
  claim keeps_pass(old journal.pass, journal, has_failed: fails)

  // Each slew is a move to the first bearing that isn't reached, at the position first chosen.
  claim before slew_to(log, _, stop, target) {
    continues((old journal).pass, log.pass)
      and log.pass is some(pass)
      and pass.is_next(stop)
      and pass.reached < goal
      and target == stop
      and slew_to never failed
  }

  // It stops for nothing but a slew that fails, and passes over no bearing.
  claim if fails { slew_to failed _ }
  claim if succeeds {
    says_at(journal.latest, result) and journal.pass is some(pass) and pass.reached >= goal
  }

  claim if succeeds and old journal.pass is some(was) and journal.pass is some(now) {
    every i in was.reached..now.reached {
      any slew_to(_, _, stop) returned _ { stop == now.positions[i] }
    }
  }

  var position = from
  while journal.pass is some(pass) and pass.reached < goal {
    invariant says_at(journal.latest, position) and journal.axis.allows(position)

    stop = pass.positions[pass.reached]
    slew_to(edit journal, position, stop, stop)
    position = stop
  }

  position
}
