// Moving and pointing the mount.
import server/scenarios { check_concurrent, run_command, write_file }
import ../main {
  failed, printed, recovers_true_position, true_position, with_mount, with_short_cables,
}

test "the whole turns are remembered from one run to the next" with scenarios {
  with_mount(() => {
    expect run_command("az move 500") == printed("position 500 (turn 1, encoder 140)")
    expect run_command("az move -400 --via 540") == printed("position -400 (turn -2, encoder 320)")
    expect run_command("az recover")
      == printed("journal ends with a leg completed at -400\nposition -400 (turn -2, encoder 320)")
    expect true_position() == -400
  })
}

test "a target or a path outside the limits is refused" with scenarios {
  with_mount(() => {
    expect run_command("az move 541")
      == failed(1, "541 is outside the cable wrap limits, -540 to 540")
    expect run_command("az move 10 --via 20 --via -600")
      == failed(1, "the path would reach -600, outside the cable wrap limits, -540 to 540")
    expect true_position() == 0
  })
}

test "pointing is refused the way that passes a limit, and allowed the other way" with scenarios {
  with_mount(() => {
    expect run_command("az move 350").exit_code == 0
    expect run_command("az point 140") == printed("position 500 (turn 1, encoder 140)")
    expect run_command("az point 200 --way cw")
      == failed(1, "the path would reach 560, outside the cable wrap limits, -540 to 540")
    expect true_position() == 500
    expect run_command("az point 200 --way ccw") == printed("position 200 (turn 0, encoder 200)")
  })
}

test "pointing the short way doesn't fall back on the long way" with scenarios {
  with_short_cables(() => {
    expect run_command("az point 180") == printed("position 180 (turn 0, encoder 180)")
    expect run_command("az point 280")
      == failed(1, "the path would reach 280, outside the cable wrap limits, -270 to 270")
    expect run_command("az point 280 --way ccw") == printed("position -80 (turn -1, encoder 280)")
  })
}

test "a bearing that isn't within one turn is wrong usage" with scenarios {
  with_mount(() => {
    expect run_command("az move 500").exit_code == 0
    expect run_command("az point 360") == failed(2, "a bearing is from 0 to 359")
    expect true_position() == 500
  })
}

test "pointing again after a crash ends on the same turn" with scenarios {
  with_mount(() => {
    expect run_command("az move 500").exit_code == 0
    expect run_command("az point 200 --way ccw --crash-after 100").exit_code == 5
    expect run_command("az point 200 --way ccw") == printed("position 200 (turn 0, encoder 200)")
    expect true_position() == 200
  })
}

test "a mount that can't be read is a fault of the drive" with scenarios {
  with_mount(() => {
    write_file("az/simulated-mount", "north")
    expect run_command("az move 1")
      == failed(4, "the drive failed: simulated-mount doesn't hold a number")
  })
}

test "the simulated mount can't be pushed out of range" with scenarios {
  with_mount(() => {
    expect run_command("az push 1").exit_code == 0
    expect run_command("az push {each(Int.max_value(), Int.min_value())}")
      == failed(4, "the drive failed: the simulated mount can't turn that far")
    expect true_position() == 1
  })
}

test "an entry that the disk refuses is reported as the journal's failure" with scenarios {
  command = each("move 10", "point 10", "home 360", "home 760", "home 5", "recover")
  with_mount(() => {
    expect run_command("az push 1").exit_code == 0 and run_command("az recover").exit_code == 0
    expect run_command("az push -1").exit_code == 0
    scenarios.set_disk_fault(:full)
    failure = run_command("az {command}")
    expect failure.exit_code == 4 and failure.stderr.contains("axis: the journal failed: ")
  })
}

table Concurrent | arguments: Str {
  move_out       | "az move 100"
  move_back      | "az move -10"
  push           | "az push 30"
  recover        | "az recover"
}

test "two commands at once act as if one ran after the other" (
  first: Concurrent,
  second: Concurrent,
) with scenarios {
  with_mount(() => {
    // `recover` can't serve as the read, because it journals what it finds.
    check_concurrent(first.arguments, second.arguments, reads: ["az push 0"], busy: ["another"])
    expect recovers_true_position()
  })
}
