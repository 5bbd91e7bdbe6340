// The journal of one axis, which is a write-ahead log in a folder.
//
// A log that has lost its end looks like a shorter one, whose last entry may be whole turns out. So
// a second file keeps count of the entries, and a log that has fewer is damaged. Without that file,
// the log is only trusted for its axis.
pub module

import bytes
import error
import io
import axis/axis { Axis }
import axis/pass { Pass }
import server/wal
import ./checkpoint { write_checkpoint }
import ./entries { Entry, apply, is_in_step }
import ./replay { Replay }
import ./whereabouts { Whereabouts }

claim never uses wal.BlockingLog.append except [create, Journal.append]

pub type OpenError = not_created | already_created

// An open journal. No other process can open it until this one ends.
pub unique type Journal {
  folder: Path,
  log: wal.BlockingLog,
  count: Size,  // how many entries have followed the first, including any that were dropped
  pub readonly is_count_missing: Bool,  // if so, the log may not yet say `:lost`
  pub readonly axis: Axis,  // with the limits that were set last
  pub readonly latest: Whereabouts?,  // none while the mount needs homing
  pub readonly pass: Pass?,  // a finished pass may stay here until the next checkpoint
}
  claim is_in_step(@axis, @latest, @pass)
  claim if @is_count_missing { @latest is none and @pass is none }

pub fn Journal.has_unfinished_pass(self) -> Bool { @pass is some(pass) and not pass.is_finished() }

// Whether the log has a position, or would give one if its count were put back.
pub fn Journal.may_hold_position(self) -> Bool { @latest is not none or @is_count_missing }

// Whether the entries that were replayed will outlast a power cut. One whose sync failed still
// reads back, so the log copies itself after a failure or a crash, and takes no entry until it has.
pub fn Journal.is_durable(self) -> Bool {
  claim last wal.BlockingLog.is_ok returned result

  @log.is_ok()
}

// Call this before giving an answer that has to last, unless an append has just succeeded.
pub fn Journal.check_durable(self) {
  claim succeeds == (Journal.is_durable returned true)

  if not @is_durable() { fail error.new(500, "its last entry may not be on the disk") }
}

const log_name = "journal"

// Every start replays the log, so it's cut back after about this much growth.
const checkpoint_bytes = 64 * 1024

// Starts a journal in `folder`, which is made if it's missing.
pub fn create(folder: Path, axis: Axis) -> Journal {
  claim if succeeds {
    result.axis == axis
      and result.latest is none
      and last wal.BlockingLog.append(_, record) returned _
      and record == bytes.encode(Entry.configured(axis))
  }

  // It never adds to a log that has entries, or replaces a count that shows some.
  claim before wal.BlockingLog.append { Replay.add never returned true }
  claim before save_count { last read_count returned counted and (counted else 0) <= 0 }

  _ = has_log(folder)  // This stops at a log that's gone, before opening would make a new one.
  var replay = Replay()
  var log = wal.open_blocking(folder, log_name, record => replay.add(record))
  check_count(read_count(folder), replay.count)
  if replay.axis is not none { fail OpenError.already_created }

  save_count(folder, 0)  // This comes first, so that no crash leaves a journal without its count.
  log.append(bytes.encode(Entry.configured(axis)))
  Journal.of(folder, log, 0, false, axis, none, none)
}

// Returns the journal that the log's records add up to.
pub fn open(folder: Path) -> Journal {
  claim if succeeds {
    last Replay.add(seen, record) returned true
      and seen.axis == result.axis
      and (result.is_count_missing or seen.latest == result.latest and seen.pass == result.pass)
      and bytes.try_decode<Entry>(record) is some(entry)
      and (not entry.is_about_position() or entry.whereabouts() == seen.latest)
  }

  claim if succeeds {
    any Replay.add(_, record) returned true {
      bytes.try_decode<Entry>(record) is some(:configured(first))
        and first.counts_per_turn == result.axis.counts_per_turn
        and first.tolerance == result.axis.tolerance
    }
  }

  // It never takes a log that has fewer entries than were counted, or a position without a count.
  claim if succeeds {
    last read_count returned counted
      and (counted else 0) <= result.count
      and result.is_count_missing == (counted is none)
  }

  // It never passes over a record that it can't read, or takes a log with entries for a new one.
  claim if succeeds { Replay.add never returned false }
  claim if fails OpenError { Replay.add never returned true }

  // It never says that there's no journal if the count shows entries.
  claim if fails OpenError.not_created {
    last read_count returned counted and (counted else 0) <= 0
  }

  // Opening a log creates it, and a mistyped folder shouldn't get one.
  if not has_log(folder) { fail OpenError.not_created }

  var replay = Replay()
  log = wal.open_blocking(folder, log_name, record => replay.add(record))

  // Without this step, the proof takes a long search.
  prove if Replay.add called {
    last Replay.add(seen, record) returned true
      and seen.axis == replay.axis
      and seen.latest == replay.latest
      and seen.pass == replay.pass
      and bytes.try_decode<Entry>(record) is some(entry)
      and (not entry.is_about_position() or entry.whereabouts() == replay.latest)
  } else {
    replay.axis is none
  }

  counted = read_count(folder)
  check_count(counted, replay.count)

  axis = replay.axis else fail OpenError.not_created
  if counted is none {
    return Journal.of(folder, log, replay.count, true, axis, none, none)
  }

  Journal.of(folder, log, replay.count, false, axis, replay.latest, replay.pass)
}

fn Journal.of(
  folder: Path,
  take log: wal.BlockingLog,
  count: Size,
  is_count_missing: Bool,
  axis: Axis,
  latest: Whereabouts?,
  take pass: Pass?,
) -> Journal {
  proved require is_in_step(axis, latest, pass)
  proved require if is_count_missing { latest is none and pass is none }

  log.set_checkpoint_size(checkpoint_bytes)
  Journal { folder, log, count, is_count_missing, axis, latest, pass }
}

// Whether `folder` has either file of a log. Fails if it has neither, though entries were counted.
fn has_log(folder: Path) -> Bool {
  // Nothing is locked yet, so this is read first, or a brand new journal could look lost.
  counted = read_count(folder)
  if io.exists("{folder}/{log_name}.0") or io.exists("{folder}/{log_name}.1") { return true }

  check_count(counted, 0)
  false
}

// A crash between an entry and its count leaves the log ahead, which is fine.
fn check_count(counted: Int?, in_log: Size) {
  if in_log < (counted else 0) { fail damaged("the log has lost entries that were counted") }
}

fn count_file(folder: Path) -> Path { "{folder}/{log_name}.count" }

fn save_count(folder: Path, count: Size) {
  io.save(count_file(folder), "{count}\n") catch e { fail e.error() }
}

// Returns none if the count was lost, or the journal is from before there were counts.
fn read_count(folder: Path) -> Int? {
  saved = io.read(count_file(folder)) catch io.Error { reason: :missing | :not_folder, .. } {
    return none
  }

  count = saved.trim().parse_digits(10) else fail damaged("the count of entries isn't a number")
  count
}

fn damaged(take reason: error.Sentence) -> error.Error {
  error.new_with_cause(500, reason, :damaged)
}

// Returns once `entry` is on the disk, and counted. After a failure, a restart may or may not find
// it.
pub fn Journal.append(edit self, entry: Entry) {
  require entry is not :configured(_) | :dropped(_)
  proved require entry.may_follow(@latest, @axis, @pass)

  // A new count vouches for the whole log, so the log first has to say that the position is lost.
  proved require not @is_count_missing or entry is :lost

  claim @is_count_missing == (fails and old @is_count_missing)
  claim @axis == if succeeds { entry.axis_after(old @axis) } else { old @axis }
  claim @latest == if succeeds { entry.latest_after(old @latest) } else { old @latest }
  claim if succeeds { entry.turns_pass(old @latest, old @pass, @pass) } else { @pass == old @pass }
  claim if succeeds {
    last wal.BlockingLog.append(_, record) returned _ and record == bytes.encode(entry)
  }

  // An entry is counted once the log has it, and never before, so a crash can't look like damage.
  claim before save_count(_, count) {
    wal.BlockingLog.append returned _ and count == (old self).count + 1
  }

  claim if succeeds { @count == old @count + 1 and save_count returned _ }
  claim fails == (wal.BlockingLog.append failed _ or save_count failed _)
  claim wal.BlockingLog.append.calls.size == 1
  claim before write_checkpoint(axis, count, latest, pass) {
    axis == entry.axis_after((old self).axis)
      and entry.turns_pass((old self).latest, (old self).pass, pass)
      and count == (old self).count + 1
      and latest == entry.latest_after((old self).latest)
  }

  @log.append(bytes.encode(entry))
  @count += 1
  save_count(@folder, @count)
  @is_count_missing = false
  @axis = entry.axis_after(@axis)
  apply(entry, edit @latest, edit @pass)

  @log.checkpoint_if_due(put => {
    claim write_checkpoint.calls.size == 1

    write_checkpoint(@axis, @count, @latest, @pass, put)
  })
}
