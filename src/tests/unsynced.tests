// Entries that read back though their sync failed, so that a power cut can still undo them.
import axis/pass { Pass }
import server/scenarios { CommandResult, main_host, power_loss, run_command }
import ../main {
  homed_and_recovered, no_pass, printed, run_on_failing_disk, run_on_full_disk, true_position,
  with_entries,
}

// The mount is at 0, in a pass that goes on to 100. The log is of just the length that its next
// entry reaches a new block of the disk. If that entry's sync fails, it still reads back, but a
// power cut loses it.
fn with_log_at_end_of_block(scene: fn()) {
  pass = Pass { positions: [0] + List.filled(16, 1) + [100] }
  with_entries("end of block", homed_and_recovered(184) + [:pass_started(pass)], scene)
}

// A command changes the disk this many times as it opens that log and writes its first entry. The
// next change is that entry's sync.
const changes_before_sync = 7

// This is more failures in a row than the log ever retries, so it can't take the entry out again.
const lasting_failures = 9

// Runs a command whose entry can be neither synced nor removed, and returns its exit code.
fn leave_unsynced_entry(command: Str) -> Int {
  answer = run_on_failing_disk(command, changes_before_sync, lasting_failures)
  expect main_host().edit_disk(disk => disk.has_lost_writes())
  answer.exit_code
}

test "home doesn't say that the mount needs homing if a power cut would undo that" with scenarios {
  with_log_at_end_of_block(() => {
    expect leave_unsynced_entry("home 760") == 4
    second_try = run_on_full_disk("home 760")
    expect second_try.exit_code == 4 and not second_try.stderr.contains("needs homing")

    expect run_command("az home 760").exit_code == 1
    power_loss()
    expect run_command("az move 540").exit_code == 3 and true_position() == 0
  })
}

test "limits that a power cut would undo aren't printed" with scenarios {
  with_log_at_end_of_block(() => {
    expect leave_unsynced_entry("limits --max 200") == 4
    shown = run_on_full_disk("limits")
    expect shown.exit_code == 4 and shown.stdout == ""
    refusal = run_on_full_disk("move 300")
    expect refusal.exit_code == 1 and not refusal.stderr.contains("-540 to 200")

    expect run_command("az limits") == printed("limits -540 to 200")
    power_loss()
    expect run_command("az limits") == printed("limits -540 to 200")
  })
}

test "a move doesn't succeed if a power cut would bring back the pass" with scenarios {
  with_log_at_end_of_block(() => {
    expect leave_unsynced_entry("move 0") == 4
    expect run_on_full_disk("move 0").exit_code == 4

    expect run_command("az move 0").exit_code == 0
    power_loss()
    expect run_command("az resume") == no_pass()
  })
}

// The second command of each pair reports on what the first one tried to journal.
const try_and_ask: List<(Text, Text)> = [
  ("home 760", "home 760"),
  ("home 0", "home 5"),
  ("home 760", "home 36O"),
  ("home 36O", "home"),
  ("recover --encoder 180", "home 5"),
  ("limits --max 200", "limits"),
  ("limits --max 200", "move 300"),
  ("move 0", "point 0"),
]

// Expects all that `answer` said of the limits, the position and the pass to be so still.
fn expect_as_told(command: Str, answer: CommandResult) {
  said = answer.stdout + answer.stderr
  for limits in ["-540 to 540", "-540 to 200"] {
    if said.contains(limits) {
      expect run_command("az limits") == printed("limits {limits}")
    }
  }

  if said.contains("now needs homing") {
    expect run_command("az move 10").exit_code == 3 and true_position() == 0
  }

  if answer.exit_code == 0 and command != "limits" { expect run_command("az resume") == no_pass() }
}

test "wherever the disk fails in one command, a power cut undoes nothing that the next one said"
    with scenarios {
  (first, second) = each(try_and_ask)
  with_log_at_end_of_block(() => {
    _ = run_on_failing_disk(first, changes: each(0..14), failures: each(1, lasting_failures))
    answer = if each(false, true) { run_on_full_disk(second) } else { run_command("az {second}") }
    power_loss()
    expect_as_told(second, answer)
  })
}

test "whatever fails after an unsynced entry, a power cut undoes nothing that was said"
    with scenarios {
  (first, second) = each(try_and_ask)
  with_log_at_end_of_block(() => {
    _ = leave_unsynced_entry(first)
    answer = simulate(() => run_command("az {second}"))
    power_loss()
    expect_as_told(second, answer)
  })
}
