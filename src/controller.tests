import bytes
import error
import system { FakeDisk }

const degrees = Axis { counts_per_turn: 360, min: -540, max: 540 }

// The mount jams if a leg would take it clockwise past `jams_at`.
shared type FakeMount { position: Int = 0, jams_at: Int? = none }

FakeMount is Drive {
  fn read_encoder(self) -> Drive.read_encoder { :reads(@position.floor_mod(360)) }

  fn send(edit self, leg: Leg) -> Drive.send {
    @position += leg.to - leg.from
    if @jams_at is some(jam) { @position = min(@position, jam) }
    :stopped
  }
}

with Drive = FakeMount {}, Fs, Disk, FileInfo, FileControl = FakeDisk.new()

// An entry has one sync for the log, and then two for its count.
const syncs_per_entry = 3

fn homed_at(position: Int, tolerance: Int? = none) -> Journal {
  var log = journal.create("az", Axis { ..degrees, tolerance })
  Drive.position = position
  home(edit log, position)
  log
}

test "a new journal needs homing" {
  var log = journal.create("az", degrees)
  expect recover(edit log) fails NeedsHoming.not_homed
}

test "homing has to agree with the encoder and the limits" {
  var log = homed_at(400)
  expect home(edit log, 41) fails WrongHome { position: 41, reading: 40 }
  expect home(edit log, 760) fails slew.OutsideLimits.target(760)
  expect recover(edit log) fails NeedsHoming.not_homed

  home(edit log, -320)
  expect recover(edit log) == -320
}

test "an encoder that fails during homing leaves the position unknown" {
  var log = homed_at(400)
  Drive.read_encoder.answer_next(each(:reads(360), :reads(-1), :failed("no signal"), :timed_out))
  expect home(edit log, 400) fails DriveFault
  expect recover(edit log) fails NeedsHoming.not_homed
}

test "a refused homing is journaled even if its second copy can't be" {
  var log = homed_at(400)
  Disk.syncs_before_failure = syncs_per_entry
  expect home(edit log, 760) fails slew.OutsideLimits.target(760)
  expect log.latest is none
}

test "a mount that hasn't moved adds nothing to the journal" {
  var log = homed_at(400)
  expect recover(edit log) == 400
  expect log.latest == :standing(400, :homed)
}

test "drifts that add up to over a turn are followed" {
  var log = homed_at(-400)
  for _ in 0..5 {
    Drive.position += 170
    expect recover(edit log) == Drive.position
  }
}

test "drifts that are each within the tolerance are followed" {
  var log = homed_at(0, tolerance: 10)
  for _ in 0..5 {
    Drive.position += 10
    expect recover(edit log) == Drive.position
  }
}

test "the tolerance doesn't widen the limits" {
  var log = homed_at(535, tolerance: 10)
  Drive.position = 541
  expect recover(edit log) fails NeedsHoming.disagreement(535, 181, true)
}

test "the tolerance doesn't apply to homing" {
  var log = homed_at(0, tolerance: 0)
  Drive.position = 500
  home(edit log, 500)
  expect recover(edit log) == 500
}

test "an unfinished leg is closed where the mount stopped" {
  var log = homed_at(300)
  log.append(:started(Leg { from: 300, to: 390 }, 500))
  stop = each(300, 345, 389, 390)
  Drive.position = stop
  expect recover(edit log) == stop
  expect log.latest == :standing(stop, if stop == 390 { :completed } else { :recovered })
}

test "a disagreement lasts until homing, even if the encoder comes back" {
  var log = homed_at(530)
  Drive.position = 545
  expect recover(edit log) fails NeedsHoming.disagreement(530, 185, true)

  Drive.position = 530
  expect recover(edit log) fails NeedsHoming.not_homed
  home(edit log, 530)
  expect recover(edit log) == 530
}

test "a failing disk doesn't hide a disagreement" {
  var log = homed_at(0)
  Drive.position = 180
  Disk.failing_syncs = 1
  expect recover(edit log) fails NeedsHoming.disagreement(0, 180, false)
}

test "a disagreement is journaled even if its second copy can't be" {
  var log = homed_at(0)
  Drive.position = 180
  Disk.syncs_before_failure = syncs_per_entry
  expect recover(edit log) fails NeedsHoming.disagreement(0, 180, true)
  expect log.latest is none
}

test "a faulty encoder changes nothing" {
  var log = homed_at(400)
  Drive.read_encoder.answer_next(each(:reads(360), :reads(-1), :failed("no signal"), :timed_out))
  expect recover(edit log) fails DriveFault
  expect log.latest == :standing(400, :homed)
}

fn leg_ends() -> List<Int> { Drive.send.calls.map(call => call.args.leg.to) }

test "a move goes through its waypoints in quarter turns" {
  var log = homed_at(0)
  move(edit log, [200, 200], 100)
  expect leg_ends() == [90, 180, 200, 110, 100]
  expect Drive.position == 100 and log.latest == :standing(100, :completed)
}

type Allowed = Int where -540 <= it <= 540
type Waypoints = List<Allowed> where it.size <= 4

// Adds each count that the mount passes on its way from the end of `path` to `stop`.
fn walk(edit path: List<Int>, stop: Int) {
  var position = path.last() else panic("a path has a start")
  while position != stop {
    position += (stop - position).sign()
    path.push(position)
  }
}

test "the mount's path is the straight one through its waypoints, count by count" (
  start: Allowed,
  waypoints: Waypoints,
  target: Allowed,
) {
  var log = homed_at(start)
  move(edit log, waypoints.map(waypoint => Int(waypoint)), target)

  var wanted: List<Int> = [start], driven: List<Int> = [start]
  for stop in waypoints + [target] { walk(edit wanted, stop) }
  for end in leg_ends() { walk(edit driven, end) }
  expect driven == wanted and Drive.position == target
}

test "a jam on the way to a waypoint ends the whole move" {
  var log = homed_at(0)
  Drive.jams_at = 50
  expect move(edit log, [80], -100) fails DriveFault.missed(Leg { from: 0, to: 80 }, 50)
  expect leg_ends() == [80]
}

test "a move starts from where the mount has drifted to" {
  var log = homed_at(350)
  Drive.position = 370
  move(edit log, [], 400)
  expect Drive.position == 400
}

// Whether a write to the disk has this entry in it. The log escapes a record's newlines.
fn has_entry(data: [u8], entry: Entry) -> Bool {
  record = bytes.encode(entry)
  record.split('\n').all(piece => data.contains(piece))
}

test "each leg is written and then synced before it reaches the drive" {
  var log = homed_at(0)
  move(edit log, [-100], 500)
  expect Drive.send.calls.size == 9

  expect before Drive.send(leg) {
    any Disk.write_at(_, _, data) returned :done { has_entry(data, :started(leg, 500)) }
  }

  expect before Drive.send(leg) {
    after Disk.write_at(_, _, data) returned _ {
      not has_entry(data, :started(leg, 500)) or Disk.sync returned :done
    }
  }
}

test "a leg whose entry can't be synced is never sent" {
  var log = homed_at(0)
  legs_sent = each(0..3)

  // A leg has one entry for its start and one for its end.
  Disk.syncs_before_failure = 2 * syncs_per_entry * legs_sent + each(0..syncs_per_entry)
  expect move(edit log, [], 500) fails error.Error { .. }
  expect Drive.send.calls.size == legs_sent
}

test "a route that leaves the limits sends nothing, not even its allowed part" {
  var log = homed_at(0)
  expect move(edit log, [], 541) fails slew.OutsideLimits.target(541)
  expect move(edit log, [100, -541], 0) fails slew.OutsideLimits.path(-541)
  expect Drive.send never called
  expect log.latest == :standing(0, :homed)
}

test "a mount that needs homing isn't moved" {
  var log = homed_at(0)
  Drive.position = 180
  expect move(edit log, [], 90) fails NeedsHoming.disagreement(0, 180, true)
  expect move(edit log, [], 90) fails NeedsHoming.not_homed
  expect Drive.send never called
}

test "a jam ends the move, and the position is still known" {
  var log = homed_at(0)
  Drive.jams_at = 100
  expect move(edit log, [], 500) fails DriveFault.missed(Leg { from: 90, to: 180 }, 100)
  expect leg_ends() == [90, 180] and log.latest == :standing(100, :recovered)
}

test "a jam is accepted anywhere on its leg, whatever the tolerance" {
  var log = homed_at(0, tolerance: 0)
  Drive.jams_at = 100
  expect move(edit log, [], 500) fails DriveFault.missed(Leg { from: 90, to: 180 }, 100)
  expect log.latest == :standing(100, :recovered)
}

test "a leg that ends too far off is a disagreement, and one that doesn't only ends the move" {
  var log = homed_at(0, tolerance: 10)
  end = each(-11, -10, 100, 101)
  for reading in [0, end.floor_mod(360)] { Drive.read_encoder.answer_next(:reads(reading)) }
  if end is -10 | 100 {
    expect move(edit log, [], 500) fails DriveFault.missed(Leg { from: 0, to: 90 }, end)
    expect log.latest == :standing(end, :recovered)
  } else {
    expect move(edit log, [], 500) fails NeedsHoming.disagreement(45, end.floor_mod(360), true)
    expect log.latest is none
  }

  expect leg_ends() == [90]
}

test "a drive that fails leaves its leg open, to be recovered later" {
  var log = homed_at(350)
  Drive.send.answer_next(each(:failed("overcurrent"), :timed_out))
  expect move(edit log, [], 500) fails DriveFault
  expect leg_ends() == [440]

  Drive.position = 420
  expect recover(edit log) == 420
}

test "pointing never turns the wrong way, even if the encoder's last count flickers" {
  var log = homed_at(0)
  (way, bearing, flicker) = each((Way.cw, 1, 2), (Way.ccw, 359, 358))
  Drive.read_encoder.answer_next(:reads(0))
  Drive.read_encoder.answer_next(:reads(flicker))
  _ = point(edit log, bearing, way) catch _ { 0 }
  expect leg_ends().size == 1
  expect before Drive.send(leg) { (leg.to > leg.from) == (way == :cw) }
}

test "pointing at the bearing that the mount faces sends nothing, even if the encoder flickers" {
  var log = homed_at(400)
  Drive.read_encoder.answer_next(:reads(41))
  expect point(edit log, 41, each(Way.all)) == 401
  expect Drive.send never called
}

test "a pass is sent as one straight move after another, on the turn that it fits on" {
  var log = homed_at(480)
  expect track(edit log, [140, 170, 170, 300, 290], none) == 290
  expect leg_ends() == [390, 300, 210, 140, 170, 260, 300, 290]
  expect log.pass?.reached == 5
}

test "a pass is written and then synced before the mount moves for it" {
  var log = homed_at(0)
  _ = track(edit log, [20, 40], none)

  entry = Entry.pass_started(Pass { positions: [20, 40] })
  expect before Drive.send(_) {
    any Disk.write_at(_, _, data) returned :done { has_entry(data, entry) }
  }

  expect before Drive.send(_) {
    after Disk.write_at(_, _, data) returned _ {
      not has_entry(data, entry) or Disk.sync returned :done
    }
  }
}

test "a pass whose entry can't be synced moves nothing" {
  var log = homed_at(0)
  Disk.syncs_before_failure = each(0..syncs_per_entry)
  expect track(edit log, [20, 40], none) fails error.Error { .. }
  expect Drive.send never called
}

test "a pass outlasts a jam, a failed drive and a failed encoder" {
  var log = homed_at(0, tolerance: 0)
  _ = track(edit log, [20, 40, 60, 30], 1)
  match each(0..3) {
    0 => Drive.jams_at = 30
    1 => Drive.send.answer_next(:failed("overcurrent"))
    else => {
      Drive.read_encoder.answer_next(:reads(20))
      Drive.read_encoder.answer_next(:timed_out)
    }
  }

  expect resume(edit log, none) fails DriveFault
  expect leg_ends() == [20, 40] and log.pass?.reached == 1

  is_on_bearing = Drive.position == 40
  Drive.jams_at = none
  expect resume(edit log, none) == 30
  expect leg_ends()[2..] == if is_on_bearing { [60, 30] } else { [40, 60, 30] }
}

test "resume keeps to the turn that was chosen, even once another is nearer" {
  var log = homed_at(0)
  Drive.send.answer_next(:failed("overcurrent"))
  expect track(edit log, [170, 175], none) fails DriveFault
  Drive.position = -50
  expect resume(edit log, none) == 175
}
