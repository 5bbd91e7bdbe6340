import error
import system { FakeDisk }

with Fs, Disk, FileInfo, FileControl = FakeDisk.new()

const degrees = Axis { counts_per_turn: 360, min: -540, max: 540 }

// Ends the journal's process, and cuts the power.
pub fn crash(take journal: Journal, seed: Int = 0) {
  wal.ended(journal.log)
  _ = take journal
  Disk.restart(seed)
}

test "the journal expects the middle of an unfinished leg, and nothing before homing" {
  expect Entry.started(Leg { from: 100, to: 190 }, 500).expected() == 145
  expect each(Entry.homed(7), :completed(7), :recovered(7)).expected() == 7
  expect each(Entry.configured(degrees), :lost).expected() is none
}

test "an appended entry survives a power cut" {
  entry = each(Entry.homed(-400), :started(Leg { from: 0, to: 90 }, 500), :completed(90), :lost)
  var journal = create("az", degrees)
  journal.append(entry)
  crash(journal, each(0..4))

  reopened = open("az")
  expect reopened.axis == degrees and reopened.latest == entry
}

test "opening doesn't create a journal" {
  expect open("az") fails OpenError.not_created
  expect not io.exists("az")
}

test "creating doesn't replace a journal" {
  crash(create("az", degrees))
  expect create("az", Axis { ..degrees, max: 900 }) fails OpenError.already_created
}

test "a journal that's open is busy" {
  first = create("az", degrees)
  expect open("az") fails error.Error { cause: :busy, .. }
  expect first.axis == degrees
}

test "an entry that can't be synced isn't taken as the latest" {
  var journal = create("az", degrees)
  journal.append(:homed(0))
  Disk.failing_syncs = 1
  expect journal.append(:homed(360)) fails error.Error { .. }
  expect journal.latest == :homed(0)
}

test "checkpoints keep the log small, and keep the axis and the latest entry" {
  var journal = create("az", degrees)
  journal.log.set_checkpoint_size(200)
  for at in 0..=500 { journal.append(:recovered(at)) }
  crash(journal)

  // The log pads its file with zeros, to reserve room for later records.
  expect Fs.files.values().sum(contents => contents.count(byte => byte != 0)) < 1_000
  reopened = open("az")
  expect reopened.axis == degrees and reopened.latest == :recovered(500)
}

test "records that are unreadable or out of order are damage" {
  configured = bytes.encode(Entry.configured(degrees))
  var log = wal.open_blocking("az", log_name, _ => true)
  match each(0..3) {
    0 => log.append(bytes.encode(Entry.homed(0)))
    1 => for _ in 0..2 { log.append(configured) }
    else => for record in [configured, [0xff, 0xff, 0xff]] { log.append(record) }
  }

  wal.ended(log)
  _ = take log
  expect open("az") fails error.Error { cause: :damaged, .. }
}
