// Homing the mount, and what a `home` that fails leaves behind.
import server/scenarios { main_host, power_loss, run_command, write_file }
import ../main {
  count_name, failed, first_log, init, journal_files, no_pass, not_homed, printed, progress,
  recovers_true_position, run_on_failing_disk, run_on_full_disk, true_position, with_journal,
  with_machine, with_mount, with_pass, with_tolerance, write_bearings,
}

// Refusals

test "a new mount has to be homed where the encoder agrees" with scenarios {
  with_machine(() => {
    expect run_command(init).stdout == "journal started; home the mount before moving it\n"
    expect run_command("az move 1") == not_homed()
    expect run_command("az home 5")
      == failed(1, "the encoder reads 0, but at 5 it would read 5; the mount now needs homing")
    expect run_command("az push 360") == printed("the mount is really at 360")
    expect run_command("az home 360") == printed("position 360 (turn 1, encoder 0)")
  })
}

test "a refused homing doesn't leave the old position in force" with scenarios {
  with_mount(() => {
    expect run_command("az move 400").exit_code == 0
    expect run_command("az push 360").exit_code == 0
    expect run_command("az home 760").exit_code == 1

    refusal = run_command("az move 540")
    expect true_position() == 760
    expect refusal == not_homed()
  })
}

test "homing ends a disagreement, and a refused one then brings back the need" with scenarios {
  with_tolerance(10, () => {
    expect run_command("az move 500 --crash-after 400").exit_code == 5
    expect run_command("az recover --encoder 101").exit_code == 3
    expect run_command("az home 400") == printed("position 400 (turn 1, encoder 40)")
    expect run_command("az home 760")
      == failed(1, "760 is outside the cable wrap limits, -540 to 540; the mount now needs homing")
    expect run_command("az move 540") == not_homed()
  })
}

test "whatever stops a homing, it says so, and nothing moves until one succeeds" with scenarios {
  (position, mount, exit_code, why) = each(
    (760, "40", 1, "760 is outside the cable wrap limits, -540 to 540"),
    (41, "40", 1, "the encoder reads 40, but at 41 it would read 41"),
    (40, "north", 4, "the drive failed: simulated-mount doesn't hold a number"),
  )

  has_open_leg = each(false, true)
  with_mount(() => {
    _ = run_command(if has_open_leg { "az move 90 --crash-after 40" } else { "az move 40" })
    write_file("az/simulated-mount", mount)
    expect run_command("az home {position}")
      == failed(exit_code, "{why}; the mount now needs homing")

    write_file("az/simulated-mount", "40")
    power_loss()
    for command in ["move 10", "point 10", "recover", "recover --encoder 40"] {
      expect run_command("az {command}").exit_code == 3 and true_position() == 40
    }

    expect run_command("az home 40").exit_code == 0
    expect run_command("az move 10").exit_code == 0 and true_position() == 10
  })
}

// Wrong usage

test "a typo in home gives up the old position" with scenarios {
  with_tolerance(10, () => {
    expect run_command("az push 360").exit_code == 0
    expect run_command("az home 36O")
      == failed(2, "home takes one POSITION, an integer; the mount now needs homing")
    expect run_command("az move 540") == not_homed()
    expect true_position() == 360
  })
}

test "a typo in home stops the next move, though the old position was right" with scenarios {
  with_tolerance(10, () => {
    expect run_command("az move -300").exit_code == 0
    expect run_command("az home 6O").exit_code == 2 and run_command("az move 540").exit_code == 3
  })
}

table Word   | text: Str {
  right      | "20"
  wrong      | "21"
  name       | "north"
  fraction   | "20.0"
  too_large  | "99999999999999999999"
  empty      | "''"
  dash       | "-"
  dashes     | "--"
  letter     | "-O"
  option     | "--force"
  with_value | "--min=0"
  help       | "--help"
}

type Words = List<Word> where it.size <= 3

test "whatever home is given, it homes the mount, gives up the position or shows the help" (
  words: Words,
) with scenarios {
  arguments = words.map(word => " {word.text}").join("")
  with_pass(() => {
    answer = run_command("az home{arguments}")
    power_loss()
    if answer.stdout.starts_with("usage: ") {
      expect words.has(:help) and answer.exit_code == 0 and progress() == 3
      return
    }

    if answer.exit_code != 0 {
      expect answer.exit_code is 1 | 2 and answer.stderr.ends_with("; the mount now needs homing\n")
      expect run_command("az move 10").exit_code == 3 and run_command("az home 20").exit_code == 0
    } else {
      expect words.filter(word => word != :dashes) == [:right]
    }

    expect run_command("az resume") == no_pass() and true_position() == 20
  })
}

test "asking for help, or a wrong use of another command, changes nothing" with scenarios {
  (arguments, exit_code) = each(
    ("az home --help", 0),
    ("az home 36O -h", 0),
    ("az help home", 0),
    ("az --help home", 0),
    ("az move home", 2),
    ("az hone 0", 2),
    ("az --force home 0", 2),
    ("home 0", 2),
    ("home az 0", 2),
    ("'' home 0", 2),
  )

  with_mount(() => {
    files = journal_files()
    answer = run_command(arguments)
    expect answer.exit_code == exit_code and not answer.stderr.contains("homing")
    expect journal_files() == files
  })
}

test "with no journal, a wrong use of home creates nothing" with scenarios {
  with_machine(() => {
    expect run_command("az home 36O") == failed(2, "no journal here; run init")
    expect not main_host().edit_disk(disk => disk.is_folder("az"))
  })
}

// A journal that fails

const position_may_remain = "; the old position may still be in force\n"

test "a home that can't open or write the journal says what that may leave" with scenarios {
  position = each("0", "760", "36O")
  with_mount(() => {
    failure = match each(0..3) {
      0 => run_on_full_disk("home {position}")
      1 => {
        main_host().edit_disk(disk => { disk.denied = [each(first_log, count_name)] })
        run_command("az home {position}")
      }
      else => {
        write_bearings("pass", [10])
        scenarios.set_disk_fault(:stalled("pass"))
        other = scenarios.start_command("az plan pass")
        expect other.wait_for_exit(1s) is none
        run_command("az home {position}")
      }
    }

    expect failure.exit_code == 4 and failure.stderr.ends_with(position_may_remain)
    expect not failure.stderr.contains("needs homing")
  })
}

test "a home that one disk error stops doesn't end the need for homing" with scenarios {
  with_mount(() => {
    expect run_command("az home 760").exit_code == 1
    second_try = run_on_failing_disk("home 0", changes: each(0..20), failures: 1)
    if each(false, true) { power_loss() }
    expect run_command("az move 10").exit_code == if second_try.exit_code == 0 { 0 } else { 3 }
  })
}

// This doesn't use check_all_or_nothing, which would take the log's notice that it has trimmed a
// torn write for a change of state.
test "whatever fails, the mount is homed completely or not at all" with scenarios {
  with_machine(() => {
    expect run_command(init).exit_code == 0
    first_try = simulate(() => run_command("az home 0"))
    if first_try.exit_code != 0 and run_command("az recover").exit_code == 3 {
      expect run_command("az home 0").exit_code == 0
    }

    power_loss()
    expect recovers_true_position()
  })
}

test "whatever fails, a homing is only refused once the old position is gone" with scenarios {
  has_checkpoint = each(false, true)
  with_journal(has_checkpoint, () => {
    first_try = simulate(() => run_command("az home 760"))
    if first_try.exit_code != 1 { expect run_command("az home 760").exit_code == 1 }

    power_loss()
    expect run_command("az move 10").exit_code == 3 and true_position() == 0
  })
}
