// The journal of one axis, which is a write-ahead log in a folder, and a count of its entries.
// Without that count, the log is only trusted for its axis.
pub module

import bytes
import error
import io
import axis/axis { Axis }
import axis/pass { Pass }
import server/wal
import ./checkpoint { write_checkpoint }
import ./count_file { is_short, lost_entries, read_count, save_count }
import ./entries { Entry, apply, is_in_step }
import ./replay { Replay }
import ./whereabouts { Whereabouts }

claim never uses wal.BlockingLog.append except [create, Journal.append]

pub type OpenError = not_created | already_created

// An open journal. No other process can open it until this one ends.
pub unique type Journal {
  folder: Path,
  log: wal.BlockingLog,
  count: Size,  // how many entries have followed the first, including any that were dropped
  pub readonly is_count_missing: Bool,  // if so, the log may not yet say `:lost`
  pub readonly axis: Axis,  // with the limits that were set last
  pub readonly latest: Whereabouts?,  // none while the mount needs homing
  pub readonly pass: Pass?,  // a finished pass may stay here until the next checkpoint
}
  claim is_in_step(@axis, @latest, @pass)
  claim if @is_count_missing { @latest is none and @pass is none }

pub fn Journal.has_unfinished_pass(self) -> Bool { @pass is some(pass) and not pass.is_finished() }

// Whether the log has a position, or would give one if its count were put back.
pub fn Journal.may_hold_position(self) -> Bool { @latest is not none or @is_count_missing }

// Whether the entries that were replayed will outlast a power cut. One whose sync failed still
// reads back, so the log copies itself after a failure or a crash, and takes no entry until it has.
pub fn Journal.is_durable(self) -> Bool {
  claim last wal.BlockingLog.is_ok returned result

  @log.is_ok()
}

// Call this before giving an answer that has to last, unless an append has just succeeded.
pub fn Journal.check_durable(self) {
  claim succeeds == (Journal.is_durable returned true)

  if not @is_durable() { fail error.new(500, "its last entry may not be on the disk") }
}

const log_name = "journal"

// Every start replays the log, so it's cut back after about this much growth.
const checkpoint_bytes = 64 * 1024

// Starts a journal in `folder`, which is made if it's missing.
pub fn create(folder: Path, axis: Axis) -> Journal {
  claim if succeeds {
    result.axis == axis
      and result.latest is none
      and last wal.BlockingLog.append(_, record) returned _
      and record == bytes.encode(Entry.configured(axis))
  }

  // It never adds to a log that has entries, or replaces a count that shows some.
  claim before wal.BlockingLog.append { Replay.add never returned true }
  claim before save_count { last read_count returned counted and (counted else 0) <= 0 }

  // Opening the log would put an empty one in the place of one that's gone.
  if look_for_log(folder) is :gone { fail lost_entries() }

  var replay = Replay()
  var log = open_log(folder, edit replay)
  if is_short(replay.count, read_count(folder)) { fail lost_entries() }
  if replay.axis is not none { fail OpenError.already_created }

  save_count(folder, 0)  // This comes first, so that no crash leaves a journal without its count.
  log.append(bytes.encode(Entry.configured(axis)))
  Journal { folder, log, count: 0, is_count_missing: false, axis, latest: none, pass: none }
}

// Returns the journal that the log's records add up to.
pub fn open(folder: Path) -> Journal {
  claim if succeeds {
    last Replay.add(seen, record) returned true
      and seen.axis == result.axis
      and (result.is_count_missing or seen.latest == result.latest and seen.pass == result.pass)
      and bytes.try_decode<Entry>(record) is some(entry)
      and (not entry.is_about_position() or entry.whereabouts() == seen.latest)
  }

  claim if succeeds {
    any Replay.add(_, record) returned true {
      bytes.try_decode<Entry>(record) is some(:configured(first))
        and first.counts_per_turn == result.axis.counts_per_turn
        and first.tolerance == result.axis.tolerance
    }
  }

  // It never takes a log that has fewer entries than were counted, or a position without a count.
  claim if succeeds {
    last read_count returned counted
      and (counted else 0) <= result.count
      and result.is_count_missing == (counted is none)
  }

  // It never passes over a record that it can't read, or takes a log with entries for a new one.
  claim if succeeds { Replay.add never returned false }
  claim if fails OpenError { Replay.add never returned true }

  // It never says that there's no journal if the count shows entries.
  claim if fails OpenError.not_created {
    last read_count returned counted and (counted else 0) <= 0
  }

  // Opening a log creates it, and a mistyped folder shouldn't get one.
  match look_for_log(folder) {
    :present => {}
    :never_made => fail OpenError.not_created
    :gone => fail lost_entries()
  }

  var replay = Replay()
  log = open_log(folder, edit replay)
  counted = read_count(folder)
  if is_short(replay.count, counted) { fail lost_entries() }

  axis = replay.axis else fail OpenError.not_created
  count = replay.count
  is_count_missing = counted is none
  (latest, pass) = if is_count_missing { (none, none) } else { replay.into_position_and_pass() }
  Journal { folder, log, count, is_count_missing, axis, latest, pass }
}

// A log is `gone` if neither of its files is there, though entries were counted.
type LogFiles = present | never_made | gone

fn look_for_log(folder: Path) -> LogFiles {
  // Nothing is locked yet, so this is read first, or a brand new journal could look lost.
  counted = read_count(folder)
  if io.exists("{folder}/{log_name}.0") or io.exists("{folder}/{log_name}.1") { return :present }
  if is_short(0, counted) { :gone } else { :never_made }
}

// Locks the log, which is made if it's missing, and adds each of its records to `replay`.
fn open_log(folder: Path, edit replay: Replay) -> wal.BlockingLog {
  proved require replay.axis is none

  claim if succeeds {
    Replay.add never returned false
      and if Replay.add called {
        last Replay.add(seen, record) returned true
          and seen.axis == replay.axis
          and seen.latest == replay.latest
          and seen.pass == replay.pass
          and bytes.try_decode<Entry>(record) is some(entry)
          and (not entry.is_about_position() or entry.whereabouts() == replay.latest)
      }
  }

  claim if succeeds and replay.axis is none { Replay.add never called }
  claim if succeeds and replay.axis is some(axis) {
    any Replay.add(_, record) returned true {
      bytes.try_decode<Entry>(record) is some(:configured(first))
        and first.counts_per_turn == axis.counts_per_turn
        and first.tolerance == axis.tolerance
    }
  }

  var log = wal.open_blocking(folder, log_name, record => replay.add(record))
  log.set_checkpoint_size(checkpoint_bytes)
  log
}

// Returns once `entry` is on the disk, and counted. After a failure, a restart may or may not find
// it.
pub fn Journal.append(edit self, entry: Entry) {
  require entry is not :configured(_) | :dropped(_)
  proved require entry.may_follow(@latest, @axis, @pass)

  // A new count vouches for the whole log, so the log first has to say that the position is lost.
  proved require not @is_count_missing or entry is :lost

  claim @is_count_missing == (fails and old @is_count_missing)
  claim @axis == if succeeds { entry.axis_after(old @axis) } else { old @axis }
  claim @latest == if succeeds { entry.latest_after(old @latest) } else { old @latest }
  claim if succeeds { entry.turns_pass(old @latest, old @pass, @pass) } else { @pass == old @pass }
  claim if succeeds {
    last wal.BlockingLog.append(_, record) returned _ and record == bytes.encode(entry)
  }

  // An entry is counted once the log has it, and never before, so a crash can't look like damage.
  claim before save_count(_, count) {
    wal.BlockingLog.append returned _ and count == (old self).count + 1
  }

  claim if succeeds { @count == old @count + 1 and save_count returned _ }
  claim fails == (wal.BlockingLog.append failed _ or save_count failed _)
  claim wal.BlockingLog.append.calls.size == 1
  claim before write_checkpoint(axis, count, latest, pass) {
    axis == entry.axis_after((old self).axis)
      and entry.turns_pass((old self).latest, (old self).pass, pass)
      and count == (old self).count + 1
      and latest == entry.latest_after((old self).latest)
  }

  @log.append(bytes.encode(entry))
  @count += 1
  save_count(@folder, @count)
  @is_count_missing = false
  @axis = entry.axis_after(@axis)
  apply(entry, edit @latest, edit @pass)

  @log.checkpoint_if_due(put => {
    claim write_checkpoint.calls.size == 1

    write_checkpoint(@axis, @count, @latest, @pass, put)
  })
}
