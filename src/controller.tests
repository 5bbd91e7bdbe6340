import system { FakeDisk }

const degrees = Axis { counts_per_turn: 360, min: -540, max: 540 }

shared type FakeMount { position: Int = 0 }

FakeMount is Drive {
  fn read_encoder(self) -> Drive.read_encoder { :reads(@position.floor_mod(360)) }
}

with Drive = FakeMount {}, Fs, Disk, FileInfo, FileControl = FakeDisk.new()

fn homed_at(position: Int) -> Journal {
  var log = journal.create("az", degrees)
  Drive.position = position
  home(edit log, position)
  log
}

test "a new journal needs homing" {
  var log = journal.create("az", degrees)
  expect recover(edit log) fails NeedsHoming.not_homed
}

test "homing has to agree with the encoder and the limits" {
  var log = homed_at(400)
  expect home(edit log, 41) fails WrongHome { position: 41, reading: 40 }
  expect home(edit log, 760) fails slew.OutsideLimits.target(760)
  expect recover(edit log) == 400

  home(edit log, -320)
  expect recover(edit log) == -320
}

test "a mount that hasn't moved adds nothing to the journal" {
  var log = homed_at(400)
  expect recover(edit log) == 400
  expect log.latest == :homed(400)
}

test "drifts that add up to over a turn are followed" {
  var log = homed_at(-400)
  for _ in 0..5 {
    Drive.position += 170
    expect recover(edit log) == Drive.position
  }
}

test "an unfinished leg is closed where the mount stopped" {
  var log = homed_at(300)
  log.append(:started(slew.Leg { from: 300, to: 390 }, 500))
  stop = each(300, 345, 389, 390)
  Drive.position = stop
  expect recover(edit log) == stop
  expect log.latest == if stop == 390 { Entry.completed(390) } else { Entry.recovered(stop) }
}

test "a disagreement lasts until homing, even if the encoder comes back" {
  var log = homed_at(530)
  Drive.position = 545
  expect recover(edit log) fails NeedsHoming.disagreement(530, 185, true)

  Drive.position = 530
  expect recover(edit log) fails NeedsHoming.not_homed
  home(edit log, 530)
  expect recover(edit log) == 530
}

test "a failing disk doesn't hide a disagreement" {
  var log = homed_at(0)
  Drive.position = 180
  Disk.failing_syncs = 1
  expect recover(edit log) fails NeedsHoming.disagreement(0, 180, false)
}

test "a faulty encoder changes nothing" {
  var log = homed_at(400)
  Drive.read_encoder.answer_next(each(:reads(360), :reads(-1), :failed("no signal"), :timed_out))
  expect recover(edit log) fails DriveFault
  expect log.latest == :homed(400)
}
