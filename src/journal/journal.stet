// The journal of one axis, which is a write-ahead log in a folder.
pub module

import bytes { Bytes }
import io
import axis/axis { Axis, Position }
import axis/slew { Leg }
import server/wal

// Each entry says all that's known of the position, so only the latest is needed to recover.
pub type Entry =
  | configured(axis: Axis)               // always the first entry, and only the first
  | homed(at: Position)                  // an operator has said where the mount is
  | started(leg: Leg, target: Position)  // this leg is about to be sent to the drive
  | completed(at: Position)              // the encoder shows that the leg is finished
  | recovered(at: Position)              // the mount was found here, and not by finishing a leg
  | lost                                 // the position is unknown until the mount is homed

pub Entry is Bytes { is_saved = true }

claim every entry: Entry { bytes.try_decode<Entry>(bytes.encode(entry)) == entry }

// Returns where the mount should be if this is the latest entry, or none if it has to be homed.
pub fn Entry.expected(self) -> Position? {
  claim (result is none) == (self is :configured(_) | :lost)
  claim if self is :homed(at) | :completed(at) | :recovered(at) { result == at }
  claim if self is :started(leg, _) {
    result is some(middle) and -1 <= 2 * middle - (leg.from + leg.to) <= 1
  }

  match self {
    :homed(at) | :completed(at) | :recovered(at) => at
    :started(leg, _) => leg.middle()
    :configured(_) | :lost => none
  }
}

// Whether this entry has the mount standing at `position`, with no leg open.
pub spec fn Entry.says_at(self, position: Int) -> Bool {
  self is :homed(at) | :completed(at) | :recovered(at) and at == position
}

// Whether a crash can leave the mount at `position` while this is the latest entry, provided that
// only the drive has turned it.
pub spec fn Entry.covers(self, axis: Axis, position: Int) -> Bool {
  match self {
    :homed(at) | :completed(at) | :recovered(at) => position == at and axis.min <= at <= axis.max
    :started(leg, _) => leg.is_safe(axis) and leg.passes(position)
    :configured(_) | :lost => false
  }
}

// Whether this entry may be appended when `previous` is the latest.
pub spec fn Entry.may_follow(self, previous: Entry, axis: Axis) -> Bool {
  match self {
    :configured(_) => false
    :homed(at) => previous is :configured(_) | :lost and axis.min <= at <= axis.max
    :started(leg, _) => previous.says_at(leg.from) and leg.is_safe(axis)
    :completed(at) => previous is :started(leg, _) and at == leg.to
    :recovered(at) => previous is not :configured(_) | :lost and axis.min <= at <= axis.max
    :lost => true
  }
}

claim never uses wal.BlockingLog.append except [create, Journal.append]

pub type OpenError = not_created | already_created

// An open journal. No other process can open it until this one ends.
pub unique type Journal {
  log: wal.BlockingLog,
  pub readonly axis: Axis,
  pub readonly latest: Entry,
}

const log_name = "journal"

// Every start replays the log, so it's cut back to its latest entry after about this much growth.
const checkpoint_bytes = 64 * 1024

// Starts a journal in `folder`, which is made if it's missing.
pub fn create(folder: Path, axis: Axis) -> Journal {
  claim if succeeds {
    result.axis == axis
      and result.latest == :configured(axis)
      and last wal.BlockingLog.append(_, record) returned _
      and record == bytes.encode(Entry.configured(axis))
  }

  // It never adds to a log that has entries.
  claim before wal.BlockingLog.append { Replay.add never returned true }

  var replay = Replay {}
  var log = wal.open_blocking(folder, log_name, record => replay.add(record))
  if replay.axis is not none { fail OpenError.already_created }

  first = Entry.configured(axis)
  log.append(bytes.encode(first))
  Journal.of(log, axis, first)
}

// Returns the journal with the axis of the log's first record, and the entry of its last.
pub fn open(folder: Path) -> Journal {
  claim if succeeds {
    last Replay.add(_, record) returned true and bytes.try_decode<Entry>(record) == result.latest
  }

  claim if succeeds {
    any Replay.add(_, record) returned true {
      bytes.try_decode<Entry>(record) == :configured(result.axis)
    }
  }

  // It never passes over a record that it can't read, or takes a log with entries for a new one.
  claim if succeeds { Replay.add never returned false }
  claim if fails OpenError { Replay.add never returned true }

  // Opening a log creates it, and a mistyped folder shouldn't get one.
  if not io.exists("{folder}/{log_name}.0") and not io.exists("{folder}/{log_name}.1") {
    fail OpenError.not_created
  }

  var replay = Replay {}
  log = wal.open_blocking(folder, log_name, record => replay.add(record))

  // Without these steps, the proof takes a long search.
  prove if Replay.add called {
    last Replay.add(_, record) returned true and bytes.try_decode<Entry>(record) == replay.latest
  } else {
    replay.latest is none
  }

  prove if replay.axis is some(found) {
    any Replay.add(_, record) returned true {
      bytes.try_decode<Entry>(record) == :configured(found)
    }
  }

  (some(axis), some(latest)) = (replay.axis, replay.latest) else fail OpenError.not_created
  Journal.of(log, axis, latest)
}

fn Journal.of(take log: wal.BlockingLog, axis: Axis, latest: Entry) -> Journal {
  log.set_checkpoint_size(checkpoint_bytes)
  Journal { log, axis, latest }
}

// Returns once `entry` is on the disk. After a failure, a restart may or may not find it.
pub fn Journal.append(edit self, entry: Entry) {
  require entry is not :configured(_)
  proved require entry.may_follow(@latest, @axis)

  claim @axis == old @axis
  claim @latest == if succeeds { entry } else { old @latest }
  claim if succeeds {
    last wal.BlockingLog.append(_, record) returned _ and record == bytes.encode(entry)
  }

  claim fails == wal.BlockingLog.append failed _
  claim wal.BlockingLog.append.calls.size == 1
  claim before write_checkpoint(axis, latest) { axis == (old self).axis and latest == entry }

  @log.append(bytes.encode(entry))
  @latest = entry

  axis = @axis
  @log.checkpoint_if_due(put => {
    claim write_checkpoint.calls.size == 1

    write_checkpoint(axis, entry, put)
  })
}

// Gives `put` the records that take the place of the whole log.
fn write_checkpoint(axis: Axis, latest: Entry, put: fn([u8])) {
  claim put_record.calls.size == 2
  claim before put_record(record) {
    record == bytes.encode(if put_record called { latest } else { Entry.configured(axis) })
  }

  put_record(bytes.encode(Entry.configured(axis)), put)
  put_record(bytes.encode(latest), put)
}

// This is here because a claim can't name the calls of a parameter.
fn put_record(record: [u8], put: fn([u8])) { put(record) }

// What the records of a log have said so far.
data Replay { axis: Axis? = none, latest: Entry? = none }

// Returns false for a record that this program wouldn't have written here.
fn Replay.add(edit self, record: [u8]) -> Bool {
  claim result
    == (bytes.try_decode<Entry>(record) is some(entry)
      and (entry is :configured(_)) == (old @axis is none))
  claim if result {
    @latest == bytes.try_decode<Entry>(record)
      and @axis == if @latest is some(:configured(axis)) { axis } else { old @axis }
  } else {
    self == old self
  }

  entry = bytes.try_decode<Entry>(record) else return false
  if (entry is :configured(_)) != (@axis is none) { return false }
  if entry is :configured(axis) { @axis = axis }
  @latest = entry
  true
}
