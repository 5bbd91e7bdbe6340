// Planning a pass, following it, and resuming it.
import server/scenarios { check_concurrent, power_loss, remove_file, run_command, write_file }
import ../main {
  expect_rest_of_pass, failed, no_pass, out_and_back, printed, progress, recovers_true_position,
  too_long, true_position, with_journal, with_mount, with_pass, with_short_cables, with_tolerance,
  write_bearings,
}

// Planning

test "a plan is made from where the mount is found, and moves nothing" with scenarios {
  with_mount(() => {
    write_bearings("pass", [180, 190])
    expect run_command("az plan pass") == printed("pass would run from 180 to 190")
    expect run_command("az push -1").exit_code == 0
    expect run_command("az plan pass") == printed("pass would run from -180 to -170")
    expect true_position() == -1
  })
}

test "a pass that fits on no turn is refused before the position is recovered" with scenarios {
  command = each("plan", "track")
  with_mount(() => {
    write_bearings("pass", too_long)
    expect run_command("az push 180").exit_code == 0
    expect run_command("az {command} pass")
      == failed(1, "on every turn, the pass would go outside the cable wrap limits, -540 to 540")

    expect run_command("az push -180").exit_code == 0
    expect recovers_true_position()
  })
}

// The file of bearings

test "a file may have blank lines, spaces and CRLF, and up to 20,000 bearings" with scenarios {
  contents = each("\r\n  10 \r\n \n\t359\r\n\n", "10\n359", "10\n\n".repeat(19_999) + "359\n\n")
  with_mount(() => {
    write_file("pass", contents)
    expect run_command("az plan pass") == printed("pass would run from 10 to -1")
  })
}

test "any other file is wrong usage, and changes nothing" with scenarios {
  bad_line = each("360", "-1", "1.5", "1 2", "1\r2", "north", "99999999999999999999")
  command = each("plan", "track")
  with_mount(() => {
    expect run_command("az push 180").exit_code == 0
    write_file("pass", "10\n\n{bad_line}\n20\n")
    expect run_command("az {command} pass") == failed(2, "line 3: a bearing is from 0 to 359")

    expect run_command("az push -180").exit_code == 0
    expect recovers_true_position()
  })
}

test "a file that's empty, too long, not text or unreadable is wrong usage" with scenarios {
  with_mount(() => {
    for (contents, message) in [
      (concat([""]), "the file has no bearings"),
      (concat([" \r\n\n"]), "the file has no bearings"),
      (concat(["\n", "7\n".repeat(20_001)]), "line 20002: a pass has at most 20000 bearings"),
      (concat(["7\n", [0xff]]), "line 2: a bearing is from 0 to 359"),
      (concat([[0xef, 0xbb, 0xbf], "7\n"]), "line 1: a bearing is from 0 to 359"),
    ] {
      write_file("pass", contents)
      expect run_command("az plan pass") == failed(2, message)
    }

    for name in ["missing", "az"] {
      refusal = run_command("az plan {name}")
      expect refusal.exit_code == 2 and refusal.stderr.contains("the bearings can't be read")
    }
  })
}

// Following

test "a pass is tracked on the turn that it fits on" with scenarios {
  with_tolerance(10, () => {
    write_bearings("first.txt", [170, 260, 350, 80, 120])
    expect run_command("az track first.txt") == printed(
      "pass from 170 to 480, 5 of 5 bearings reached\nposition 480 (turn 1, encoder 120)"
    )

    write_bearings("second.txt", [140, 170, 200, 260])
    expect run_command("az plan second.txt") == printed("pass would run from 140 to 260")
  })
}

test "a pass is resumed after a crash, even once its file holds one that's refused" with scenarios {
  with_tolerance(10, () => {
    expect run_command("az move 480").exit_code == 0
    write_bearings("second.txt", [140, 170, 200, 260])
    expect run_command("az track second.txt --crash-after 380")
      == failed(5, "simulated crash, with the mount really at 180")
    expect run_command("az recover") == printed(
      "journal ends in a leg from 170 to 200, of a move to 200\npass from 140 to 260, 2 of 4 bearings reached\nposition 180 (turn 0, encoder 180)"
    )

    write_bearings("second.txt", too_long)
    expect run_command("az track second.txt")
      == failed(1, "on every turn, the pass would go outside the cable wrap limits, -540 to 540")
    expect run_command("az resume --until 3") == printed(
      "pass from 140 to 260, 3 of 4 bearings reached\nposition 200 (turn 0, encoder 200)"
    )
  })
}

test "a pass below 0 is started after a push, and then holds the minimum" with scenarios {
  with_short_cables(() => {
    expect run_command("az move -80").exit_code == 0
    expect run_command("az push -20") == printed("the mount is really at -100")
    write_file("pass", "\r\n 250 \r\n\r\n200\r\n100\r\n")
    expect run_command("az track pass --until 1") == printed(
      "pass from -110 to -260, 1 of 3 bearings reached\nposition -110 (turn -1, encoder 250)"
    )

    expect run_command("az limits --min -200") == failed(
      1,
      "the unfinished pass would go outside the new limits, -200 to 270; finish it with resume, or drop it with move -110",
    )
  })
}

test "a pass that starts where the mount stands has reached its first bearing" with scenarios {
  with_mount(() => {
    write_bearings("pass", [0, 0, 10])
    expect run_command("az track pass --until 1 --crash-after 0")
      == printed("pass from 0 to 10, 2 of 3 bearings reached\nposition 0 (turn 0, encoder 0)")
    expect run_command("az recover").stdout.starts_with("journal ends with homing at 0\npass from")
  })
}

test "a pass is stepped through without its file, and ends for good" with scenarios {
  with_pass(() => {
    remove_file("pass")
    expect run_command("az push -3").exit_code == 0
    expect run_command("az resume --until 3")
      == printed("pass from -10 to 150, 3 of 5 bearings reached\nposition 17 (turn 0, encoder 17)")
    expect run_command("az resume --until 6")
      == failed(2, "--until is from 1 to 5, the number of bearings")
    expect run_command("az resume --until 4")
      == printed("pass from -10 to 150, 4 of 5 bearings reached\nposition 25 (turn 0, encoder 25)")
    expect run_command("az resume --until 5") == printed(
      "pass from -10 to 150, 5 of 5 bearings reached\nposition 150 (turn 0, encoder 150)"
    )

    expect run_command("az push 3").exit_code == 0
    expect run_command("az resume") == no_pass() and true_position() == 153
  })
}

test "a real recovery reaches a bearing, and a simulated one doesn't" with scenarios {
  with_pass(() => {
    expect run_command("az recover --encoder 25") == printed(
      "journal ends with a leg completed at 20\npass from -10 to 150, 3 of 5 bearings reached\nposition 25 (turn 0, encoder 25)"
    )

    expect run_command("az push 5").exit_code == 0
    expect run_command("az {each("recover", "plan pass")}").exit_code == 0
    expect run_command("az push -1").exit_code == 0
    expect progress() == 4
  })
}

test "an --until outside the pass is wrong usage, even if the pass doesn't fit" with scenarios {
  until = each(0, -1, 9, Int.max_value())
  with_pass(() => {
    write_bearings("other", too_long)
    expect run_command("az push 5").exit_code == 0
    command = each("track pass", "track other", "resume")
    expect run_command("az {command} --until {until}").exit_code == 2
    expect run_command("az push -5").exit_code == 0
    expect progress() == 3
  })
}

test "with no pass, resume is only refused once it has recovered the position" with scenarios {
  with_tolerance(10, () => {
    expect run_command("az push 10").exit_code == 0
    expect run_command("az resume --until 0").exit_code == 2
    expect run_command("az resume --until 7") == no_pass()
    expect run_command("az recover").stdout.starts_with("journal ends with a recovery at 10\n")

    expect run_command("az push 11").exit_code == 0
    expect run_command("az resume").exit_code == 3
  })
}

// What drops a pass

test "a pass is dropped by a disagreement, by homing and by any move that's accepted"
    with scenarios {
  (command, exit_code) = each(
    ("recover --encoder 31", 3),
    ("home 20", 0),
    ("home 21", 1),
    ("home 740", 1),
    ("home north", 2),
    ("move 20", 0),
    ("move 25", 0),
    ("move 100 --crash-after 0", 5),
    ("point 20", 0),
    ("point 100 --crash-after 5", 5),
    ("track here", 0),
  )

  with_pass(() => {
    write_bearings("here", [20])
    expect run_command("az {command}").exit_code == exit_code
    power_loss()
    if exit_code is 1..=3 { expect run_command("az home 20").exit_code == 0 }
    expect progress() is none

    position = true_position()
    expect run_command("az resume") == no_pass() and true_position() == position
  })
}

test "a pass outlasts wrong usage, a plan and a refusal for the limits" with scenarios {
  (command, exit_code) = each(
    ("move 541", 1),
    ("move 0 --via 541", 1),
    ("point 200 --way cw", 1),
    ("track too_long", 1),
    ("plan too_long", 1),
    ("plan pass", 0),
    ("point 360", 2),
    ("track missing", 2),
  )

  with_mount(() => {
    write_bearings("too_long", too_long)
    write_bearings("pass", [180, 0, 170, 100])
    expect run_command("az track pass --until 3").exit_code == 0
    expect run_command("az {command}").exit_code == exit_code
    expect progress() == 3 and true_position() == 530
  })
}

test "a move that the encoder or the disk stops from starting leaves the pass" with scenarios {
  command = each("move 30", "point 30", "track pass")
  with_pass(() => {
    if each(false, true) {
      write_file("az/simulated-mount", "north")
      expect run_command("az {command}").exit_code == 4
      write_file("az/simulated-mount", "20")
    } else {
      scenarios.set_disk_fault(:full)
      expect run_command("az {command}").exit_code == 4
      scenarios.set_disk_fault(:ok)
    }

    expect progress() == 3 and true_position() == 20
  })
}

test "dropping a pass doesn't change what recover says the journal ends with" with scenarios {
  with_pass(() => {
    expect run_command("az move 20").exit_code == 0
    expect run_command("az recover")
      == printed("journal ends with a leg completed at 20\nposition 20 (turn 0, encoder 20)")
  })
}

// Crashes, faults and other commands

test "after a crash on the last bearing, the next recovery finishes the pass" with scenarios {
  with_pass(() => {
    expect run_command("az resume --crash-after 130").exit_code == 5
    if each(false, true) {
      expect progress() is none
    } else {
      expect run_command("az resume --crash-after 0") == printed(
        "pass from -10 to 150, 5 of 5 bearings reached\nposition 150 (turn 0, encoder 150)"
      )
    }

    expect run_command("az resume") == no_pass()
  })
}

test "a crash at any count of a pass leaves just the bearings that remain" with scenarios {
  travel = each(0..=80)
  with_tolerance(0, () => {
    write_bearings("pass", out_and_back)
    expect run_command("az track pass --crash-after {travel}").exit_code == 5
    power_loss()

    reached = [20, 50, 80].count(distance => distance <= travel)
    expect (progress() else 3) == reached
    expect_rest_of_pass(reached)
  })
}

test "whatever fails, a mount that has moved for a pass can finish it" with scenarios {
  with_journal(each(false, true), () => {
    write_bearings("pass", out_and_back)
    first_try = simulate(() => run_command("az track pass --until 2"))
    power_loss()

    reached = progress() else {
      expect first_try.exit_code != 0 and true_position() == 0
      return
    }

    expect reached == out_and_back[..2].count(position => position <= true_position())
    expect_rest_of_pass(reached)
  })
}

test "whatever fails, a move only turns the mount once the pass is gone" with scenarios {
  with_pass(() => {
    first_try = simulate(() => run_command("az move 10"))
    power_loss()
    if progress() is some(reached) {
      expect reached == 3 and first_try.exit_code != 0 and true_position() == 20
    }
  })
}

test "two commands at once in a pass act as if one ran after the other" with scenarios {
  second = each("az resume", "az resume --until 4", "az track pass --until 1", "az move 0")
  with_pass(() => {
    check_concurrent("az resume", second, reads: ["az push 0"], busy: ["another"])
    expect recovers_true_position()
  })
}
