// What the tests in src/tests share. They run the real main on a simulated machine, and only this
// file can name it.
import bytes
import sim
import system { FakeDisk }
import journal/entries { Entry }
import server/wal
import server/scenarios {
  CommandResult, main_host, read_file, read_file_bytes, run_command, write_file,
}

pub const init = "az init --counts-per-turn 360 --min -540 --max 540"

pub const first_log = "az/journal.0"  // A log starts in this file, and a checkpoint changes files.
pub const second_log = "az/journal.1"
pub const log_names: List<Text> = [first_log, second_log]
pub const count_name = "az/journal.count"

pub type Angle = Int where -600 <= it <= 600
pub type Gust = Int where -135 < it < 135

// Scenes to start a test in

// Runs a scene on a machine that has no files.
pub fn with_machine(scene: fn()) { with_files([], scene) }

pub fn with_files(files: [(Str, [u8])], scene: fn()) {
  scenarios.run(main, autostart: false, files: files, scene)
}

// Runs a scene with a mount that counts in degrees, and has been homed at 0.
pub fn with_mount(scene: fn()) { with_tolerance(none, scene) }

pub fn with_tolerance(tolerance: Int?, scene: fn()) {
  option = tolerance.map(counts => " --tolerance {counts}") else ""
  with_machine(() => {
    expect run_command("{init}{option}").exit_code == 0
    expect run_command("az home 0") == printed("position 0 (turn 0, encoder 0)")
    scene()
  })
}

// Runs a scene with a mount at 0 whose cables only allow a turn and a half.
pub fn with_short_cables(scene: fn()) {
  with_machine(() => {
    expect run_command("az init --counts-per-turn 360 --min -270 --max 270").stdout
      == "journal started; home the mount before moving it\n"
    expect run_command("az home 0") == printed("position 0 (turn 0, encoder 0)")
    scene()
  })
}

// Runs a scene with the mount at 20, and the first three bearings of this pass reached.
pub fn with_pass(scene: fn()) {
  with_tolerance(10, () => {
    write_bearings("pass", [350, 20, 20, 25, 150])
    expect run_command("az track pass --until 2")
      == printed("pass from -10 to 150, 3 of 5 bearings reached\nposition 20 (turn 0, encoder 20)")

    scene()
  })
}

pub fn with_journal(is_full: Bool, scene: fn()) {
  if is_full { with_full_journal(scene) } else { with_mount(scene) }
}

// The mount is at 0, and the log is so long that the next entry brings on a checkpoint.
pub fn with_full_journal(scene: fn()) {
  with_entries("full log", homed_and_recovered(5_000), () => {
    expect recovers_true_position() and not is_journal_small()
    scene()
  })
}

// Runs a scene with a journal of these entries, whose log is cached under `name`.
pub fn with_entries(name: Str, entries: [Entry], scene: fn()) {
  saved = sim.cached(name, () => log_of(entries) catch e { panic("{e}") })
  (first, second) = bytes.try_decode<(List<u8>, List<u8>)>(saved) else panic("it was just encoded")
  count = "{entries.size}\n"
  files = [(first_log, first[..]), (second_log, second[..]), (count_name, count.bytes)]

  with_files(files, scene)
}

// Returns the two files of a log that has these entries after its axis.
fn log_of(entries: [Entry]) -> List<u8> {
  with Fs, Disk, FileInfo, FileControl = FakeDisk.new() {
    var log = wal.open_blocking("az", "journal", _ => true)
    axis = Axis { counts_per_turn: 360, min: -540, max: 540 }
    log.append(bytes.encode(Entry.configured(axis)))
    for entry in entries { log.append(bytes.encode(entry)) }
    bytes.encode((io.read(first_log), io.read(second_log)))
  }
}

pub fn homed_and_recovered(times: Size) -> List<Entry> {
  [Entry.homed(0)] + List.filled(times, Entry.recovered(0))
}

// Answers to expect

pub fn printed(lines: Str) -> CommandResult { CommandResult { stdout: "{lines}\n" } }

pub fn failed(exit_code: Int, message: Str) -> CommandResult {
  CommandResult { exit_code, stderr: "axis: {message}\n" }
}

pub fn not_homed() -> CommandResult { failed(3, "manual homing needed: the position isn't known") }

pub fn no_pass() -> CommandResult { failed(1, "there's no unfinished pass") }

// Looking at the mount and the journal

// Where the simulated mount really is.
pub fn true_position() -> Int {
  text = read_file("az/simulated-mount") else return 0
  text.trim().to_int() else panic("the simulator writes a number")
}

pub fn recovers_true_position() -> Bool {
  recovery = run_command("az recover")
  recovery.exit_code == 0 and recovery.stdout.contains("\nposition {true_position()} (")
}

// Recovers the position, and returns how many bearings are reached if a pass is still unfinished.
pub fn progress() -> Int? {
  recovery = run_command("az recover")
  expect recovery.exit_code == 0 and recovery.stdout.contains("\nposition {true_position()} (")
  [_, pass_line, _] = recovery.stdout.lines() else return none
  (pass_line.words().get(5) else panic("it gives the progress")).to_int()
}

pub fn journal_files() -> List<List<u8>?> {
  (log_names + [count_name]).map(name => read_file_bytes(name))
}

pub fn is_journal_small() -> Bool {
  log_names.all(name => {
    (read_file_bytes(name) else []).count(byte => byte != 0) < 1_000
  })
}

// Passes

pub fn write_bearings(name: Str, bearings: [Int]) {
  write_file(name, bearings.map(bearing => "{bearing}\n").join(""))
}

// This pass turns clockwise for three and a half turns.
pub const too_long: List<Int> = [0, 180, 0, 180, 0, 180, 0, 180]

// The mount goes out and back, so only the journal can tell how much of this pass is left.
pub const out_and_back: List<Int> = [20, 50, 20]

// Expects what's left of `out_and_back` to be visited in order, with no travel but that.
pub fn expect_rest_of_pass(reached: Int) {
  for index in reached..out_and_back.size {
    travel = (out_and_back[index] - true_position()).abs()
    step = run_command("az resume --until {index + 1} --crash-after {travel + 1}")
    expect step.stdout.starts_with("pass from 20 to 20, {index + 1} of 3 bearings reached\n")
    expect true_position() == out_and_back[index]
  }

  expect run_command("az resume") == no_pass()
}

// Disks that fail

// Runs a command on a disk that lets `changes` changes through, and then fails `failures` in a row.
pub fn run_on_failing_disk(command: Str, changes: Int, failures: Int) -> CommandResult {
  main_host().edit_disk(disk => {
    disk.failing_changes = [changes] + List.filled(failures - 1, 0)
  })

  answer = run_command("az {command}")
  main_host().edit_disk(disk => { disk.failing_changes = [] })
  answer
}

pub fn run_on_full_disk(command: Str) -> CommandResult {
  scenarios.set_disk_fault(:full)
  answer = run_command("az {command}")
  scenarios.set_disk_fault(:ok)
  answer
}
