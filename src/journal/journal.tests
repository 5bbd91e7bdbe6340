import codec
import error
import system { FakeDisk }
import axis/axis { Limits, Position }
import axis/slew { Leg }

with Fs, Disk, FileInfo, FileControl = FakeDisk.new()

const degrees = Axis { counts_per_turn: 360, min: -540, max: 540 }

// Ends the journal's process, and cuts the power.
fn crash(take journal: Journal, seed: Int = 0) {
  wal.ended(journal.log)
  _ = take journal
  Disk.restart(seed)
}

// Has the log make a checkpoint as often as it will, which is about every other entry.
fn checkpoint_often(edit journal: Journal) { journal.log.set_checkpoint_size(1) }

// Ends the journal's process, and leaves the machine running.
fn kill(take journal: Journal) {
  wal.ended(journal.log)
  _ = take journal
  Disk.kill_process()
}

// Leaves a log of these records, whatever they hold, with no count.
fn write_raw_log(records: [List<u8>]) {
  var log = wal.open_blocking("az", log_name, _ => true)
  for record in records { log.append(record) }
  wal.ended(log)
}

test "an appended entry survives a power cut" {
  entry = each(Entry.homed(-400), :started(Leg { from: 0, to: 90 }, 500), :completed(90), :lost)
  var journal = create("az", degrees)
  journal.append(entry)
  crash(journal, each(0..4))

  reopened = open("az")
  expect reopened.axis == degrees and reopened.latest == entry.whereabouts()
}

test "opening doesn't create a journal" {
  expect open("az") fails OpenError.not_created
  expect not io.exists("az")
}

test "creating doesn't replace a journal" {
  crash(create("az", degrees))
  expect create("az", Axis { ..degrees, max: 900 }) fails OpenError.already_created
}

test "a journal that's open is busy" {
  first = create("az", degrees)
  expect open("az") fails error.Error { cause: :busy, .. }
  expect first.axis == degrees
}

test "an entry that can't be synced isn't taken as the latest" {
  var journal = create("az", degrees)
  journal.append(:homed(0))
  Disk.failing_syncs = 1
  expect journal.append(:homed(360)) fails error.Error { .. }
  expect journal.latest == :standing(0, :homed)
}

test "checkpoints keep the log small, and keep the axis and the latest entry" {
  var journal = create("az", degrees)
  journal.log.set_checkpoint_size(200)
  for at in 0..=500 { journal.append(:recovered(at)) }
  crash(journal)

  // The log pads its file with zeros, to reserve room for later records.
  expect Fs.files.values().sum(contents => contents.count(byte => byte != 0)) < 1_000
  reopened = open("az")
  expect reopened.axis == degrees
    and reopened.latest == :standing(500, :recovered)
    and reopened.count == 501
}

test "records that are unreadable, out of order or past a limit are damage" {
  configured = bytes.encode(Entry.configured(degrees))
  past_limit = bytes.encode(Entry.pass_started(Pass { positions: [540, 541] }))
  records: List<List<u8>> = each(
    [bytes.encode(Entry.homed(0))],
    [configured, configured],
    [configured, past_limit],
    [configured, [0xff, 0xff, 0xff]],
  )

  write_raw_log(records)
  expect open("az") fails error.Error { cause: :damaged, .. }
}

fn record_count() -> Int {
  var count = 0
  wal.read("az", log_name, _ => {
    count += 1
    true
  })

  count
}

const before_checkpoint = Entry.recovered(100)

// Returns a journal that ends with `before_checkpoint`, and whose next append makes a checkpoint.
fn due_for_checkpoint(axis: Axis = degrees) -> Journal {
  var journal = create("az", axis)
  journal.append(:homed(-400))
  journal.append(before_checkpoint)
  checkpoint_often(edit journal)
  journal
}

const checkpointed: List<Entry> = [
  :started(Leg { from: 100, to: 190 }, 500),
  :lost,
  :homed(460),
  :completed(190),
]

// An append and its checkpoint change the disk fewer times than this, as the next test checks.
const most_changes = 19

test "a checkpoint holds just the axis, a count and the latest entry, of whatever kind" {
  entry = each(checkpointed)
  var journal = due_for_checkpoint()
  changes_before = Disk.changes_tried
  journal.append(entry)
  expect Disk.changes_tried - changes_before < most_changes
  expect record_count() == 3
  crash(journal)

  reopened = open("az")
  expect reopened.axis == degrees and reopened.latest == entry.whereabouts()
}

// Expects the journal to end with `entry`, or with the one before it if `entry` wasn't confirmed,
// and then to keep a new entry through a power cut.
fn expect_intact(entry: Entry, was_confirmed: Bool) {
  var journal = open("az")
  expect journal.axis == degrees
  expect journal.latest == entry.whereabouts()
    or not was_confirmed and journal.latest == before_checkpoint.whereabouts()

  journal.append(:recovered(7))
  crash(journal)
  reopened = open("az")
  expect reopened.axis == degrees and reopened.latest == :standing(7, :recovered)
}

fn try_append(edit journal: Journal, entry: Entry) -> Bool {
  journal.append(entry) catch _ { return false }
  true
}

test "a power cut at any point in a checkpoint loses no confirmed entry" {
  entry = each(checkpointed)
  var journal = due_for_checkpoint()
  Disk.garbles_torn_writes = each(false, true)
  Disk.power_loss_after = each(0..most_changes)
  was_confirmed = try_append(edit journal, entry)
  crash(journal, each(0..6))
  expect_intact(entry, was_confirmed)
}

test "a disk error at any point in a checkpoint loses no confirmed entry" {
  entry = each(checkpointed)
  var journal = due_for_checkpoint()
  Disk.failing_changes = [each(0..most_changes)]
  was_confirmed = try_append(edit journal, entry)
  Disk.failing_changes = []
  if each(false, true) { kill(journal) } else { crash(journal, each(0..4)) }
  expect_intact(entry, was_confirmed)
}

test "an entry that's confirmed after a failed checkpoint survives a power cut" {
  var journal = due_for_checkpoint()
  Disk.failing_changes = [each(0..most_changes)]
  _ = try_append(edit journal, :started(Leg { from: 100, to: 190 }, 500))
  Disk.failing_changes = []
  was_confirmed = try_append(edit journal, :lost)
  latest = journal.latest
  crash(journal, each(0..4))
  reopened = open("az")
  expect reopened.latest is none or not was_confirmed and reopened.latest == latest
}

test "a damaged byte after a checkpoint never brings back an older position" {
  var journal = due_for_checkpoint()
  journal.append(:lost)
  expect record_count() == 3
  crash(journal)

  intact = copy Fs.files
  for name, contents in intact {
    for at in 0..=(contents.find_last_where(byte => byte != 0) else 0) {
      for other, other_contents in intact { Disk.write_file(other, other_contents) }
      Fs.files[name][at] ^= 1
      reopened = open("az") catch e {
        expect e is error.Error { cause: :damaged, .. }
        continue
      }

      expect reopened.latest is none
      crash(reopened)
    }
  }
}

test "an older copy of the log is damage, whatever checkpoints and restarts came between" {
  var journal = create("az", degrees)
  if each(false, true) { checkpoint_often(edit journal) }
  for at in 0..each(0..6) { journal.append(:recovered(at)) }
  crash(journal)
  older = ["az/journal.0", "az/journal.1"].map(name => (name, copy Fs.files[name]))

  var later = open("az")
  if each(false, true) { checkpoint_often(edit later) }
  for at in 0..each(1..4) { later.append(:recovered(at)) }
  crash(later)

  for (name, contents) in older { Disk.write_file(name, contents) }
  expect open("az") fails error.Error { cause: :damaged, .. }
}

test "a count that isn't a number is damage" {
  crash(create("az", degrees))
  io.save("az/journal.count", each("", "-1", "x"))
  expect open("az") fails error.Error { cause: :damaged, .. }
}

test "a journal that has no count gets one with its next entry" {
  var journal = create("az", degrees)
  journal.append(:homed(0))
  crash(journal)
  io.remove("az/journal.count")

  var reopened = open("az")
  reopened.append(:lost)
  expect io.read_text("az/journal.count") == "2\n"
}

test "a journal from before there were tolerances opens with none" {
  configured = codec.from_hex("c1aa1183bb344178d88c191c02196801391b02") else panic("it's hex")
  write_raw_log([configured])

  reopened = open("az")
  expect reopened.axis == Axis { counts_per_turn: 360, min: -540, max: 540, tolerance: none }
}

test "a checkpoint keeps the tolerance" {
  var journal = due_for_checkpoint(Axis { ..degrees, tolerance: 10 })
  journal.append(:lost)
  expect record_count() == 3
  crash(journal)

  reopened = open("az")
  expect reopened.axis.tolerance == 10
}

const short_pass = Pass { positions: [100, 100, 130, 100, 160] }

// Returns a journal that has the mount at 100, at the start of `short_pass`.
fn with_pass() -> Journal {
  var journal = create("az", degrees)
  journal.append(:homed(100))
  journal.append(:pass_started(short_pass))
  journal
}

test "a pass follows the positions that are journaled, through restarts and checkpoints" {
  has_checkpoints = each(false, true)
  var journal = with_pass()
  expect journal.latest == :standing(100, :homed) and journal.pass?.reached == 2

  for (entry, reached) in [
    (Entry.started(Leg { from: 100, to: 130 }, 130), 2),
    (Entry.recovered(160), 2),
    (Entry.recovered(130), 3),
    (Entry.started(Leg { from: 130, to: 100 }, 100), 3),
    (Entry.completed(100), 4),
  ] {
    if has_checkpoints { checkpoint_often(edit journal) }
    journal.append(entry)
    expect journal.pass?.reached == reached
    count = journal.count
    crash(journal)

    journal = open("az")
    expect journal.latest == entry.whereabouts() and journal.count == count
    expect journal.pass == Pass { ..short_pass, reached }
  }
}

test "a pass that's dropped, lost or finished doesn't come back" {
  var journal = with_pass()
  if each(false, true) { checkpoint_often(edit journal) }
  ending: List<Entry> = each(
    [:pass_dropped],
    [:lost, :homed(100)],
    [:recovered(130), :recovered(100), :recovered(160), :recovered(100)],
    [:pass_started(Pass { positions: [100] })],
  )

  for entry in ending { journal.append(entry) }
  expect not journal.has_unfinished_pass()
  crash(journal)

  reopened = open("az")
  expect not reopened.has_unfinished_pass() and reopened.latest?.expected() == 100
}

test "a checkpoint holds a pass only while it's unfinished" {
  (positions, records): (List<Position>, Int) = each(([100, 130], 3), ([100, 130, 160], 4))
  var journal = with_pass()
  journal.append(:pass_started(Pass { positions }))
  checkpoint_often(edit journal)
  changes_before = Disk.changes_tried
  journal.append(:recovered(130))
  expect Disk.changes_tried - changes_before < most_changes
  expect record_count() == records
}

test "a power cut at any point in a checkpoint keeps the pass in step with the position" {
  var journal = with_pass()
  checkpoint_often(edit journal)
  Disk.power_loss_after = each(0..most_changes)
  was_confirmed = try_append(edit journal, :recovered(130))
  crash(journal, each(0..4))
  reopened = open("az")
  if reopened.latest == :standing(130, :recovered) {
    expect reopened.pass == Pass { ..short_pass, reached: 3 }
  } else {
    expect not was_confirmed and reopened.pass == Pass { ..short_pass, reached: 2 }
  }
}

const narrower = Limits { min: 100, max: 200 }

test "new limits last through restarts and checkpoints, and change nothing else" {
  has_checkpoints = each(false, true)
  var journal = create("az", Axis { ..degrees, tolerance: 10 })
  journal.append(:homed(100))
  for (min, max) in [(100, 100), (-900, 900), (0, 200), (-1, 201)] {
    if has_checkpoints { checkpoint_often(edit journal) }
    journal.append(:limits_set(Limits { min, max }))
    axis = Axis { counts_per_turn: 360, min, max, tolerance: 10 }
    expect journal.axis == axis
    count = journal.count
    crash(journal)

    journal = open("az")
    expect journal.axis == axis
      and journal.latest == :standing(100, :homed)
      and journal.count == count
  }

  // Three records are just a checkpoint, so no change has an entry of its own any more.
  checkpoint_often(edit journal)
  while record_count() > 3 { journal.append(:recovered(7)) }
  crash(journal)
  reopened = open("az")
  expect reopened.axis == Axis { counts_per_turn: 360, min: -1, max: 201, tolerance: 10 }
}

test "a journal that was never homed can be cut back" {
  var journal = create("az", degrees)
  for max in 1..=10 {
    checkpoint_often(edit journal)
    journal.append(:limits_set(Limits { min: 0, max }))
    crash(journal)

    journal = open("az")
    expect journal.axis.max == max and journal.count == max and journal.latest is none
  }

  expect record_count() < 7
}

test "a checkpoint keeps a pass whose reached bearings are outside new limits" {
  pass = Pass { positions: [0, 100, 160], reached: 2 }
  var journal = create("az", degrees)
  journal.append(:homed(0))
  journal.append(:pass_started(Pass { ..pass, reached: 0 }))
  journal.append(:recovered(100))
  has_checkpoint = each(false, true)
  if has_checkpoint { checkpoint_often(edit journal) }
  journal.append(:limits_set(narrower))
  expect record_count() == if has_checkpoint { 4 } else { 5 }
  crash(journal)

  reopened = open("az")
  expect reopened.axis.min == 100 and reopened.pass == pass
}

test "limits that come before the axis, or cut off a pass, are damage" {
  cut_off = Entry.pass_started(Pass { positions: [100, 201] })
  entries: List<Entry> = each(
    [:limits_set(narrower), :configured(degrees)],
    [:configured(degrees), :homed(100), cut_off, :limits_set(narrower)],
    [:configured(degrees), :homed(100), :limits_set(narrower), cut_off],
  )

  write_raw_log(entries.map(entry => bytes.encode(entry)))
  expect open("az") fails error.Error { cause: :damaged, .. }
}

test "a power cut or a disk error at any point in a change leaves one pair of limits" {
  var journal = due_for_checkpoint()
  if each(false, true) {
    Disk.garbles_torn_writes = each(false, true)
    Disk.power_loss_after = each(0..most_changes)
  } else {
    Disk.failing_changes = [each(0..most_changes)]
  }

  was_confirmed = try_append(edit journal, :limits_set(narrower))
  Disk.failing_changes = []
  crash(journal, each(0..4))
  reopened = open("az")
  expect reopened.latest == before_checkpoint.whereabouts()
  expect reopened.axis == Axis { ..degrees, min: 100, max: 200 }
    or not was_confirmed and reopened.axis == degrees
}
