// Showing and changing the cable wrap limits.
import server/scenarios {
  CommandResult, check_concurrent, power_loss, read_file, run_command, write_file,
}
import ../main {
  expect_rest_of_pass, failed, init, journal_files, out_and_back, printed, progress,
  recovers_true_position, true_position, with_journal, with_machine, with_mount, with_pass,
  with_tolerance, write_bearings,
}

// Showing

test "showing the limits doesn't read the encoder, and changes nothing" with scenarios {
  mount = each("45", "180", "north")
  with_pass(() => {
    expect run_command("az resume --crash-after 20").exit_code == 5
    write_file("az/simulated-mount", mount)
    files = journal_files()
    expect run_command("az limits") == printed("limits -540 to 540")
    expect journal_files() == files and read_file("az/simulated-mount") == mount
  })
}

test "showing the limits needs a journal, but no homing" with scenarios {
  with_machine(() => {
    expect run_command("az limits") == failed(2, "no journal here; run init")
    expect run_command(init).exit_code == 0
    expect run_command("az limits") == printed("limits -540 to 540")
  })
}

// Changing

test "limits are changed before and after homing, if they leave the mount inside" with scenarios {
  with_machine(() => {
    expect run_command("{init} --tolerance 10").stdout
      == "journal started; home the mount before moving it\n"
    expect run_command("az limits --min -400") == printed("limits -400 to 540")
    expect run_command("az home 360") == printed("position 360 (turn 1, encoder 0)")
    expect run_command("az limits --max 359")
      == failed(1, "the mount is at 360, outside the new limits, -400 to 359")
    expect run_command("az limits --min 360 --max 600") == printed("limits 360 to 600")
    expect run_command("az move 600") == printed("position 600 (turn 1, encoder 240)")
  })
}

test "a minimum above the maximum in force is wrong usage" with scenarios {
  with_tolerance(10, () => {
    expect run_command("az move 360").exit_code == 0
    expect run_command("az limits --min 360 --max 600").exit_code == 0
    expect run_command("az limits --min 601")
      == failed(2, "the minimum, 601, would be above the maximum, 600")
    expect run_command("az limits") == printed("limits 360 to 600")
  })
}

test "a wrong use of limits changes nothing, and comes before the recovery" with scenarios {
  options = each(
    "--min 541",
    "--max -541",
    "--min 1 --max 0",
    "--min north",
    "--max 1000000000000000001",
    "--min -1000000000000000001",
    "--tolerance 5",
    "--counts-per-turn 400",
    "7",
  )

  with_mount(() => {
    expect run_command("az push 180").exit_code == 0
    files = journal_files()
    refusal = run_command("az limits {options}")
    expect refusal.exit_code == 2 and refusal.stdout == "" and journal_files() == files
  })
}

test "a change whose recovery fails ends as recover does, and leaves the old limits"
    with scenarios {
  (mount, exit_code) = each(("541", 3), ("524", 3), ("north", 4))
  with_tolerance(10, () => {
    expect run_command("az move 535").exit_code == 0
    write_file("az/simulated-mount", mount)
    refusal = run_command("az limits --max 600")
    expect refusal.exit_code == exit_code and refusal.stdout == ""
    expect run_command("az limits") == printed("limits -540 to 540")

    write_file("az/simulated-mount", "535")
    expect run_command("az recover").exit_code == if exit_code == 3 { 3 } else { 0 }
  })
}

test "with the position unknown, limits are set without the encoder, and homing is still needed"
    with scenarios {
  with_mount(() => {
    expect run_command("az home 1").exit_code == 1
    write_file("az/simulated-mount", "north")
    expect run_command("az limits --min 600 --max 900") == printed("limits 600 to 900")

    write_file("az/simulated-mount", "0")
    expect run_command("az move 700").exit_code == 3
    expect run_command("az home 360").exit_code == 1
    expect run_command("az home 720").exit_code == 0
  })
}

test "a change closes an open leg, and goes by where the mount stopped on it" with scenarios {
  with_tolerance(0, () => {
    expect run_command("az move 500 --crash-after 370").exit_code == 5
    if each(false, true) { expect run_command("az limits --min 371").exit_code == 1 }
    expect run_command("az limits --min 370 --max 370") == printed("limits 370 to 370")
    expect run_command("az recover")
      == printed("journal ends with a recovery at 370\nposition 370 (turn 1, encoder 10)")
  })
}

test "every command keeps to the new limits, and to the old tolerance" with scenarios {
  with_tolerance(10, () => {
    write_bearings("pass", [170, 190])
    expect run_command("az limits --max 180") == printed("limits -540 to 180")
    expect run_command("az recover").stdout.starts_with("journal ends with homing at 0\n")
    expect run_command("az plan pass") == printed("pass would run from -190 to -170")
    for command in ["move 181", "move 0 --via 181", "point 181 --way cw"] {
      expect run_command("az {command}").stderr.ends_with("the cable wrap limits, -540 to 180\n")
    }

    expect run_command("az move 180").exit_code == 0
    expect run_command("az push {each(1, -11)}").exit_code == 0
    expect run_command("az recover").exit_code == 3
  })
}

// Changing them in a pass

test "limits that would cut off the rest of a pass are refused, until it's over" with scenarios {
  ending = each("resume", "move 20")
  with_pass(() => {
    expect run_command("az limits --max 149") == failed(
      1,
      "the unfinished pass would go outside the new limits, -540 to 149; finish it with resume, or drop it with move 20",
    )

    expect run_command("az limits") == printed("limits -540 to 540")
    expect progress() == 3 and run_command("az {ending}").exit_code == 0
    if ending == "resume" { expect run_command("az push -1").exit_code == 0 }
    expect run_command("az limits --max 149") == printed("limits -540 to 149")
  })
}

test "a pass goes on under limits that only leave out what it has reached" with scenarios {
  with_pass(() => {
    expect run_command("az limits --min 20 --max 150") == printed("limits 20 to 150")
    expect run_command("az resume") == printed(
      "pass from -10 to 150, 5 of 5 bearings reached\nposition 150 (turn 0, encoder 150)"
    )
  })
}

// Faults and other commands

// Expects the new limits after a power cut, or the old ones if `change` wasn't printed.
fn expect_one_pair(change: CommandResult, new_limits: Str) {
  power_loss()
  shown = run_command("az limits")
  expect shown.exit_code == 0
  if change.stdout != "" {
    expect change.stdout == "limits {new_limits}\n" and shown.stdout == change.stdout
  } else {
    expect change.exit_code != 0
    expect shown.stdout == "limits {new_limits}\n" or shown.stdout == "limits -540 to 540\n"
  }
}

test "whatever fails, a change leaves one pair of limits, and needs no homing" with scenarios {
  with_journal(each(false, true), () => {
    change = simulate(() => run_command("az limits --min -10 --max 600"))
    expect_one_pair(change, "-10 to 600")
    expect true_position() == 0 and recovers_true_position()
  })
}

test "whatever fails, a change before homing leaves one pair of limits" with scenarios {
  with_machine(() => {
    expect run_command(init).exit_code == 0
    change = simulate(() => run_command("az limits --min 600 --max 700"))
    expect_one_pair(change, "600 to 700")
    expect run_command("az recover").exit_code == 3
  })
}

test "whatever fails in a change, a pass that crashed can be finished" with scenarios {
  with_tolerance(0, () => {
    write_bearings("pass", out_and_back)
    expect run_command("az track pass --crash-after 30").exit_code == 5
    change = simulate(() => run_command("az limits --min 20 --max 50"))
    expect_one_pair(change, "20 to 50")
    expect true_position() == 30 and progress() == 1
    expect_rest_of_pass(1)
  })
}

test "a change that the disk refuses is the journal's failure" with scenarios {
  with_mount(() => {
    scenarios.set_disk_fault(:full)
    failure = run_command("az limits --max 10")
    expect failure.exit_code == 4 and failure.stdout == ""
    expect failure.stderr.contains("axis: the journal failed: ")

    scenarios.set_disk_fault(:ok)
    expect run_command("az limits") == printed("limits -540 to 540")
  })
}

test "a change of limits and another command at once act as if one ran after the other"
    with scenarios {
  second = each("az limits --min -50", "az limits --min 60", "az move 100", "az limits")
  with_mount(() => {
    reads: List<Text> = ["az limits", "az push 0"]
    check_concurrent("az limits --max 50", second, reads: reads, busy: ["another"])
    expect recovers_true_position()
  })
}
