// The message and the exit code for each way that a command can fail.
import error
import io
import axis/axis { Axis, Limits }
import axis/slew { OutsideLimits }
import journal/journal { Journal, OpenError }
import ./bearing_file { BadFile, max_bearings }
import ./controller { BadLimits, DriveFault, NeedsHoming, PastEndOfPass, WrongHome }
import ./output

pub table Kind    | exit_code: u8 {
  refused         | 1
  wrong_usage     | 2
  needs_homing    | 3
  drive_failed    | 4
  journal_exists  | 1
  journal_missing | 2
  journal_failed  | 4  // It can't be used now, but may work again.
  journal_damaged | 4
}

pub data Failure { kind: Kind, message: Text }

fn Failure.new(kind: Kind, take message: Text) -> Failure { Failure { kind, message } }

// Adds what a `home` that has failed in this way leaves of the old position.
pub fn with_home_warning(take failure: Failure) -> Failure {
  match failure.kind {
    :refused | :wrong_usage | :needs_homing | :drive_failed => now_needs_homing(failure)
    :journal_failed =>
      Failure(failure.kind, "{failure.message}; the old position may still be in force")
    // No command can get a position from a journal that's missing or damaged, and only `init` minds
    // that one exists.
    :journal_missing | :journal_damaged | :journal_exists => failure
  }
}

fn now_needs_homing(failure: Failure) -> Failure {
  Failure(failure.kind, "{failure.message}; the mount now needs homing")
}

pub fn not_opened(reason: OpenError) -> Failure {
  match reason {
    :not_created => Failure(:journal_missing, "no journal here; run init")
    :already_created => Failure(:journal_exists, "there's already a journal")
  }
}

pub fn unreadable_journal(reason: io.Error) -> Failure { Failure(:journal_failed, "{reason}") }

pub fn journal_error(reason: error.Error) -> Failure {
  if reason.cause is not :damaged {
    return Failure(:journal_failed, "the journal failed: {reason.operator_message()}")
  }

  // The log's own message advises restoring a backup, but an old journal may be whole turns out.
  Failure(
    :journal_damaged,
    "the journal is damaged; move journal.0, journal.1 and journal.count aside, run init, and home the mount",
  )
}

pub fn outside_limits(outside: OutsideLimits, log: Journal) -> Failure {
  what = match outside {
    :target(position) => "{position} is"
    :path(position) => "the path would reach {position},"
    :every_turn => "on every turn, the pass would go"
  }

  limits = if log.is_durable() {
    output.describe_limits(log.axis)
  } else {
    "which may not be on the disk"
  }

  Failure(:refused, "{what} outside the cable wrap limits, {limits}")
}

pub fn bad_limits(problem: BadLimits) -> Failure {
  match problem {
    :crossed(min, max) =>
      Failure(:wrong_usage, "the minimum, {min}, would be above the maximum, {max}")
    :mount_outside(limits, mount) =>
      Failure(:refused, "the mount is at {mount}, outside {describe_refused(limits)}")
    :pass_outside(limits, mount) => Failure(
      :refused,
      "the unfinished pass would go outside {describe_refused(limits)}"
        + "; finish it with resume, or drop it with move {mount}",
    )
  }
}

// This doesn't use `output.describe_limits`, which is only for limits that are sure to be on the
// disk. These were never journaled.
fn describe_refused(limits: Limits) -> Text { "the new limits, {limits.min} to {limits.max}" }

pub fn not_a_position() -> Failure { Failure(:wrong_usage, "home takes one POSITION, an integer") }

pub fn wrong_home(wrong: WrongHome, axis: Axis) -> Failure {
  would_read = axis.reading_at(wrong.position)
  Failure(
    :refused,
    "the encoder reads {wrong.reading}, but at {wrong.position} it would read {would_read}",
  )
}

pub fn not_a_bearing(axis: Axis) -> Failure { Failure(:wrong_usage, bearing_range(axis)) }

pub fn bad_file(problem: BadFile, axis: Axis) -> Failure {
  message = match problem {
    :unreadable(reason) => "the bearings can't be read: {reason}"
    :not_a_bearing(line) => "line {line}: {bearing_range(axis)}"
    :too_many(line) => "line {line}: a pass has at most {max_bearings} bearings"
    :empty => "the file has no bearings"
  }

  Failure(:wrong_usage, message)
}

fn bearing_range(axis: Axis) -> Text { "a bearing is from 0 to {axis.counts_per_turn - 1}" }

pub fn no_pass() -> Failure { Failure(:refused, "there's no unfinished pass") }

pub fn past_end_of_pass(end: PastEndOfPass) -> Failure {
  Failure(:wrong_usage, "--until is from 1 to {end.bearing_count}, the number of bearings")
}

pub fn needs_homing(reason: NeedsHoming, axis: Axis) -> Failure {
  why = match reason {
    :not_homed => "the position isn't known"
    :disagreement(expected, reading, is_journaled) => {
      tolerance = axis.tolerance.map(counts => " and within the {counts}-count tolerance") else ""
      warning = if is_journaled { "" } else { ", and the journal couldn't record that" }
      "the encoder reads {reading}, which doesn't single out an allowed position"
        + " within half a turn of {expected}{tolerance}{warning}"
    }
  }

  Failure(:needs_homing, "manual homing needed: {why}")
}

pub fn drive_fault(fault: DriveFault) -> Failure {
  message = match fault {
    :failed(reason) => "the drive failed: {reason}"
    :no_answer => "the drive didn't answer"
    :impossible_reading(reading) => "the encoder gave {reading}, which isn't within one turn"
    :missed(leg, stopped_at) => "the mount was sent to {leg.to}, but stopped at {stopped_at}"
  }

  Failure(:drive_failed, message)
}
