// Finding the position again, after a crash, a fault or a push.
import server/scenarios { power_loss, run_command }
import ../main {
  Angle, Gust, failed, is_journal_small, not_homed, printed, recovers_true_position, true_position,
  with_full_journal, with_mount, with_tolerance,
}

// Crashes

test "a crash partway through a long slew is recovered on the right turn" with scenarios {
  with_mount(() => {
    expect run_command("az move 500 --crash-after 400")
      == failed(5, "simulated crash, with the mount really at 400")
    expect run_command("az recover") == printed(
      "journal ends in a leg from 360 to 450, of a move to 500\nposition 400 (turn 1, encoder 40)"
    )
    expect true_position() == 400  // The move isn't resumed.
  })
}

test "a crash at the start, middle or end of any leg is recovered" with scenarios {
  travel = each(0, 1, 89, 90, 91, 180, 359, 360, 361, 539, 540)
  direction = each(1, -1)
  with_tolerance(each(none, 0), () => {
    expect run_command("az move {540 * direction} --crash-after {travel}").exit_code == 5
    expect true_position() == travel * direction
    expect run_command("az recover").stdout.contains("position {travel * direction} (")
    expect run_command("az move 7").exit_code == 0 and true_position() == 7
  })
}

test "a move that ends before its crash is due finishes" with scenarios {
  with_mount(() => {
    expect run_command("az move 100 --crash-after 101").exit_code == 0
  })
}

type Step = move(Angle) | crash(target: Angle, after: u8, gust: Gust)

// The model is just the true position. A gust turns the mount while the controller is down.
test "matches a simple model" (steps: List<Step>) with scenarios {
  with_mount(() => {
    var position = 0
    for step in steps {
      (target, crash_after, gust) = match step {
        :move(to) => (to, 2_000, 0)
        :crash(to, after, counts) => (to, 3 * Int(after), counts)
      }

      exit_code = run_command("az move {target} --crash-after {crash_after}").exit_code
      if target.abs() > 540 {
        expect exit_code == 1
      } else if target == position or crash_after > (target - position).abs() {
        expect exit_code == 0
        position = target
      } else {
        expect exit_code == 5
        position += crash_after * (target - position).sign()
      }

      expect run_command("az push {gust}").exit_code == 0
      position += gust
      expect true_position() == position
      if position.abs() > 540 {
        expect run_command("az recover").exit_code == 3
        return
      }

      expect recovers_true_position()
    }
  })
}

// Disagreements and simulated readings

test "a mount that's blown past its limit needs homing" with scenarios {
  with_mount(() => {
    expect run_command("az move 530").exit_code == 0
    expect run_command("az push 20").exit_code == 0
    expect run_command("az move 0") == failed(
      3,
      "manual homing needed: the encoder reads 190, which doesn't single out an allowed position within half a turn of 530",
    )

    expect run_command("az push -20").exit_code == 0
    expect run_command("az move 0").exit_code == 3 and true_position() == 530
    expect run_command("az home 530").exit_code == 0
    expect run_command("az move 0").exit_code == 0 and true_position() == 0
  })
}

test "a disagreement that the disk refuses is still reported, as not recorded" with scenarios {
  with_mount(() => {
    expect run_command("az push 180").exit_code == 0
    scenarios.set_disk_fault(:full)
    refusal = run_command("az move 10")
    expect refusal.exit_code == 3 and refusal.stderr.ends_with("the journal couldn't record that\n")

    scenarios.set_disk_fault(:ok)
    expect run_command("az move 10").exit_code == 3 and true_position() == 180
  })
}

test "a simulated reading is unwrapped or refused as a real one is" with scenarios {
  with_mount(() => {
    expect run_command("az recover --encoder 350")
      == printed("journal ends with homing at 0\nposition -10 (turn -1, encoder 350)")
    expect run_command("az recover --encoder 360")
      == failed(4, "the encoder gave 360, which isn't within one turn")
    expect run_command("az recover --encoder 180").exit_code == 3
    expect run_command("az recover").exit_code == 3
  })
}

test "trying out readings doesn't put a mount that never moved on another turn" with scenarios {
  with_mount(() => {
    for reading in [120, 240] {
      expect run_command("az recover --encoder {reading}").exit_code == 0
    }

    expect run_command("az move -540").exit_code == 0
    expect true_position() == -540
  })
}

// The tolerance

test "a reading is accepted up to the tolerance beyond an open leg" with scenarios {
  with_tolerance(10, () => {
    expect run_command("az move 500 --crash-after 400").exit_code == 5
    expect run_command("az recover --encoder 100") == printed(
      "journal ends in a leg from 360 to 450, of a move to 500\nposition 460 (turn 1, encoder 100)"
    )

    expect run_command("az recover --encoder 101") == failed(
      3,
      "manual homing needed: the encoder reads 101, which doesn't single out an allowed position within half a turn of 405 and within the 10-count tolerance",
    )
  })
}

test "a push after a crash doesn't put a mount with a tolerance on another turn" with scenarios {
  with_tolerance(10, () => {
    expect run_command("az move 90 --crash-after 90").exit_code == 5
    expect run_command("az push 140").exit_code == 0
    expect run_command("az recover").exit_code == 3
    expect run_command("az move 540").exit_code == 3 and true_position() == 230
  })
}

test "every command that recovers stops beyond the tolerance, until homing" with scenarios {
  command = each("recover", "move 50", "point 50")
  push = each(11, -11, 180)
  with_tolerance(10, () => {
    expect run_command("az push {push}").exit_code == 0
    refusal = run_command("az {command}")
    expect refusal.exit_code == 3 and true_position() == push
    expect refusal.stderr.contains("reads {push.floor_mod(360)},")
    expect refusal.stderr.contains("10-count tolerance")

    expect run_command("az push {-push}").exit_code == 0
    expect run_command("az {command}").exit_code == 3 and true_position() == 0
    expect run_command("az home 0").exit_code == 0
    expect run_command("az push 10").exit_code == 0
    expect run_command("az {command}").exit_code == 0
  })
}

type Tolerance = Int where 0 <= it <= 90
type Travel = Int where 1 <= it <= 540

// The model looks for the mount's reading among the positions that the tolerance accepts.
test "with a tolerance, a push after a crash matches a simple model" (
  tolerance: Tolerance,
  travel: Travel,
  is_clockwise: Bool,
  is_leg_open: Bool,
  push: Angle,
) with scenarios {
  with_tolerance(tolerance, () => {
    direction = if is_clockwise { 1 } else { -1 }
    expect run_command("az move {540 * direction} --crash-after {travel}").exit_code == 5
    if not is_leg_open { expect recovers_true_position() }
    expect run_command("az push {push}").exit_code == 0

    leg_end = travel.round_up(90)
    (first, last) = if is_leg_open { (leg_end - 90, leg_end) } else { (travel, travel) }
    truth = true_position()
    var fits = List<Int>()
    for distance in first - tolerance..=min(last + tolerance, 540) {
      if (distance * direction - truth) % 360 == 0 { fits.push(distance * direction) }
    }

    recovery = run_command("az recover")
    if fits is [only] {
      expect recovery.exit_code == 0 and recovery.stdout.contains("\nposition {only} (")
    } else {
      expect recovery.exit_code == 3 and recovery.stderr.contains("tolerance")
    }
  })
}

// Faults and checkpoints

test "whatever fails during a slew, the restart finds the true position" with scenarios {
  with_tolerance(each(none, 0), () => {
    simulate(() => { _ = run_command("az move 400 --via -20") })
    expect recovers_true_position()
    expect run_command("az move -100").exit_code == 0 and true_position() == -100
  })
}

test "whatever fails during a recovery, the next one finds the true position" with scenarios {
  with_tolerance(each(none, 0), () => {
    expect run_command("az move 500 --crash-after 400").exit_code == 5
    simulate(() => { _ = run_command("az recover") })
    expect true_position() == 400 and recovers_true_position()
  })
}

test "a crash just after a checkpoint finds its leg still open" with scenarios {
  with_full_journal(() => {
    expect run_command("az move 500 --crash-after 40").exit_code == 5
    expect is_journal_small()
    power_loss()
    expect run_command("az recover") == printed(
      "journal ends in a leg from 0 to 90, of a move to 500\nposition 40 (turn 0, encoder 40)"
    )
  })
}

test "whatever fails in a slew's checkpoint, the restart finds the true position" with scenarios {
  with_full_journal(() => {
    simulate(() => { _ = run_command("az move 100") })
    expect recovers_true_position()
    expect run_command("az move -300").exit_code == 0
    power_loss()
    expect true_position() == -300 and recovers_true_position()
  })
}

test "whatever fails in a checkpoint, a journaled disagreement lasts" with scenarios {
  with_full_journal(() => {
    refusal = simulate(() => run_command("az recover --encoder 180"))
    power_loss()
    if refusal.exit_code == 3 and not refusal.stderr.contains("couldn't record") {
      expect run_command("az move 10").exit_code == 3 and true_position() == 0
    } else {
      expect run_command("az recover").exit_code == 3 or recovers_true_position()
    }

    expect run_command("az home 0").exit_code == 0 and recovers_true_position()
  })
}
