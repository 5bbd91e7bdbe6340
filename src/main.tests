// These tests run the real main on a simulated machine.
import server/scenarios { CommandResult, read_file, run_command, write_file }

const init = "az init --counts-per-turn 360 --min -540 --max 540"

// Runs a scene with a mount that counts in degrees, and has been homed at 0.
fn with_mount(scene: fn()) {
  scenarios.run(main, autostart: false, () => {
    expect run_command(init).exit_code == 0
    expect run_command("az home 0") == printed("position 0 (turn 0, encoder 0)")
    scene()
  })
}

fn printed(lines: Str) -> CommandResult { CommandResult { stdout: "{lines}\n" } }

fn failed(exit_code: Int, message: Str) -> CommandResult {
  CommandResult { exit_code, stderr: "axis: {message}\n" }
}

// Where the simulated mount really is.
fn true_position() -> Int {
  text = read_file("az/simulated-mount") else return 0
  text.trim().to_int() else panic("the simulator writes a number")
}

test "the whole turns are remembered from one run to the next" with scenarios {
  with_mount(() => {
    expect run_command("az move 500") == printed("position 500 (turn 1, encoder 140)")
    expect run_command("az move -400 --via 540") == printed("position -400 (turn -2, encoder 320)")
    expect run_command("az recover")
      == printed("journal ends with a leg completed at -400\nposition -400 (turn -2, encoder 320)")
    expect true_position() == -400
  })
}

test "a target or a path outside the limits is refused" with scenarios {
  with_mount(() => {
    expect run_command("az move 541")
      == failed(1, "541 is outside the cable wrap limits, -540 to 540")
    expect run_command("az move 10 --via 20 --via -600")
      == failed(1, "the path would reach -600, outside the cable wrap limits, -540 to 540")
    expect true_position() == 0
  })
}

test "a new mount has to be homed where the encoder agrees" with scenarios {
  scenarios.run(main, autostart: false, () => {
    expect run_command(init).stdout == "journal started; home the mount before moving it\n"
    expect run_command("az move 1") == failed(3, "manual homing needed: the position isn't known")
    expect run_command("az home 5") == failed(1, "the encoder reads 0, but at 5 it would read 5")
    expect run_command("az home 360") == printed("position 360 (turn 1, encoder 0)")
  })
}

test "a journal is started just once, and with a sound axis" with scenarios {
  with_mount(() => {
    expect run_command(init) == failed(1, "there's already a journal")
    expect run_command("el recover") == failed(2, "no journal here; run init")
    expect run_command("el init --counts-per-turn 3 --min 0 --max 9").exit_code == 2
    expect run_command("el init --counts-per-turn 8 --min 1 --max 0").exit_code == 2
    expect read_file("el/journal.0") is none
  })
}

test "a mount that can't be read is a fault of the drive" with scenarios {
  with_mount(() => {
    write_file("az/simulated-mount", "north")
    expect run_command("az move 1")
      == failed(4, "the drive failed: simulated-mount doesn't hold a number")
  })
}
