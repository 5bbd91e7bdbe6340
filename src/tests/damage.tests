// Journals whose logs are damaged, or whose count is lost.
import server/scenarios {
  CommandResult, power_loss, read_file, read_file_bytes, remove_file, run_command, write_file,
}
import ../main {
  Angle, Gust, count_name, failed, first_log, init, is_journal_small, journal_files, log_names,
  no_pass, not_homed, printed, recovers_true_position, second_log, true_position, with_full_journal,
  with_journal, with_mount, with_pass, with_tolerance, write_bearings,
}
import ./station { Orders, run_order }

fn damaged() -> CommandResult {
  failed(
    4,
    "the journal is damaged; move journal.0, journal.1 and journal.count aside, run init, and home the mount",
  )
}

type KeptBytes = Int where 0 <= it <= 200
type LostBytes = Int where 1 <= it <= 400

// What can happen to one file of the log.
type Harm =
  | unharmed
  | removed
  | cut(KeptBytes)
  | zeroed_from(KeptBytes)
  | end_lost(LostBytes, filler: u8?)  // the last bytes written are overwritten, or else cut off
  | bit_flipped(at: Size)
  | garbage

// These can be done to either file, even one with nothing in it.
type Ruin = Harm where it is :unharmed | :removed | :cut(_) | :zeroed_from(_)

// An entry that's appended is followed by a mark of the log's own, which is this long.
const mark_bytes = 17

// In the log that `with_tolerance(10, …)` leaves, the entry for the axis has this byte in it, and
// the one for homing at 0 ends after this many.
const inside_first_entry = 20
const end_of_homing = 73

fn read_log(name: Str) -> List<u8> { read_file_bytes(name) else panic("the log has two files") }

// The zeros at the end of a file are only reserved space.
fn written_size(contents: [u8]) -> Size {
  contents.find_last_where(byte => byte != 0).map(at => at + 1) else 0
}

fn do_harm(name: Str, harm: Harm) {
  if harm is :removed { return remove_file(name) }  // It may be gone already.

  var contents = read_log(name)
  match harm {
    :unharmed | :removed => return
    :cut(size) => contents.truncate(size)
    :zeroed_from(start) => for at in start..contents.size { contents[at] = 0 }
    :end_lost(size, filler) => {
      end = written_size(contents)
      expect end > 0
      start = max(end - size, 0)
      if filler is some(byte) {
        for at in start..end { contents[at] = byte }
      } else {
        contents.truncate(start)
      }
    }
    :bit_flipped(at) => contents[at] ^= 1
    :garbage => contents = copy "garbage".bytes
  }

  write_file(name, contents)
}

fn harm_both_logs(harm: Harm) {
  for name in log_names { do_harm(name, harm) }
}

fn log_in_use() -> Text {
  log_names.max_by(name => read_log(name).size) else panic("there are two")
}

// Runs `check` once for each byte of the log, with just that byte damaged. One byte mustn't mislead
// the controller even if the count is no help.
fn for_each_damaged_byte(check: fn()) {
  power_loss()
  count = if each(true, false) { read_file(count_name) else panic("it has a count") } else { "0" }

  intact = log_names.map(name => (name, read_log(name)))
  for (name, contents) in intact {
    // A file with nothing written in it gets its first byte damaged.
    for at in 0..max(written_size(contents), 1) {
      for (other, other_contents) in intact { write_file(other, other_contents) }
      do_harm(name, :bit_flipped(at))
      write_file(count_name, count)
      check()
    }
  }
}

// Each of these leaves the journal knowing where the mount is, or knowing that it needs homing.
type Event =
  | move(Angle)
  | crash(target: Angle, after: u8)
  | drift(Gust)
  | half_turn_and_back
  | whole_turn_and_home

type History = List<Event> where it.size <= 6

fn play(event: Event) {
  inward = if true_position() > 0 { -1 } else { 1 }
  commands = match event {
    :move(target) => ["move {target}"]
    :crash(target, after) => ["move {target} --crash-after {3 * Int(after)}"]
    :drift(counts) => ["push {counts}", "recover"]
    :half_turn_and_back => [
      "recover",
      "push {180 * inward}",
      "recover",
      "push {-180 * inward}",
      "recover",
    ]
    :whole_turn_and_home => ["push {360 * inward}", "home {true_position() + 360 * inward}"]
  }

  for command in commands { _ = run_command("az {command}") }
}

// One damaged byte

test "a damaged byte in the journal never brings back a turn that homing corrected" with scenarios {
  with_mount(() => {
    expect run_command("az push 360").exit_code == 0
    expect run_command("az home 360").exit_code == 0
    for_each_damaged_byte(() => {
      recovery = run_command("az recover")
      expect recovery.exit_code is 3 | 4 or recovery.stdout.contains("\nposition 360 (")
    })
  })
}

test "a damaged byte never undoes a disagreement or a refused homing" with scenarios {
  (command, exit_code) = each(("recover --encoder 180", 3), ("home 760", 1), ("home 36O", 2))
  with_mount(() => {
    expect run_command("az {command}").exit_code == exit_code
    for_each_damaged_byte(() => {
      expect run_command("az move 10").exit_code is 3 | 4 and true_position() == 0
    })
  })
}

test "a damaged byte after a crash never puts the mount on the wrong turn" with scenarios {
  with_mount(() => {
    expect run_command("az move 500 --crash-after 450").exit_code == 5
    for_each_damaged_byte(() => {
      recovery = run_command("az recover")
      expect recovery.exit_code == 4 or recovery.stdout.contains("\nposition 450 (")
    })
  })
}

test "a checkpoint keeps a disagreement, even through a damaged byte" with scenarios {
  with_full_journal(() => {
    expect run_command("az recover --encoder 180").exit_code == 3
    expect is_journal_small()
    for_each_damaged_byte(() => {
      expect run_command("az move 10").exit_code is 3 | 4 and true_position() == 0
    })
  })
}

// A log that has lost its end

test "a journal whose last entries are wiped is damaged" with scenarios {
  with_mount(() => {
    expect run_command("az move 500").exit_code == 0
    do_harm(first_log, :end_lost(151, 0))  // This takes the entries of the last few legs.

    refusal = run_command("az move 540")
    expect true_position() == 500
    expect refusal.exit_code == 4 and refusal.stderr.contains("the journal is damaged")
  })
}

test "however much of the log's end is lost, the mount is found truly or not at all" (
  history: History,
  size: LostBytes,
  filler: u8?,
  has_checkpoint: Bool,
) with scenarios {
  with_journal(has_checkpoint, () => {
    for event in history { play(event) }
    needs_homing = run_command("az point 0 --crash-after 0").exit_code == 3
    do_harm(log_in_use(), :end_lost(size, filler))

    recovery = run_command("az recover")
    if recovery.exit_code == 0 {
      expect not needs_homing and recovery.stdout.contains("\nposition {true_position()} (")
    } else {
      expect recovery.exit_code == 4 and recovery.stderr.contains("the journal is damaged")
        or recovery.exit_code == 3 and needs_homing
    }
  })
}

test "losing the log's end doesn't bring back a pass that's over" with scenarios {
  command = each("move 20", "track here", "resume")
  with_pass(() => {
    write_bearings("here", [20])
    expect run_command("az {command}").exit_code == 0
    position = true_position()
    size = each(1, 10, 20, 40, 100)
    do_harm(log_in_use(), :end_lost(size, each(none, 0)))

    (exit_code, why) = if size < mark_bytes {
      (1, "no unfinished pass")
    } else {
      (4, "journal is damaged")
    }

    refusal = run_command("az resume")
    expect refusal.exit_code == exit_code and refusal.stderr.contains(why)
    expect true_position() == position
  })
}

test "losing the log's end doesn't bring back the old limits" with scenarios {
  size = each(1, 10, 20, 40, 100)
  has_checkpoint = each(false, true)
  with_journal(has_checkpoint, () => {
    expect run_command("az limits --max 10").exit_code == 0
    do_harm(log_in_use(), :end_lost(size, each(none, 0)))

    // The log has no mark after a checkpoint.
    is_intact = size < mark_bytes and not has_checkpoint
    (exit_code, why) = if is_intact { (1, "-540 to 10") } else { (4, "journal is damaged") }
    refusal = run_command("az move 11")
    expect refusal.exit_code == exit_code and refusal.stderr.contains(why)
  })
}

// Logs that are ruined or gone

test "a damaged journal stops the mount until it's replaced and homed" with scenarios {
  with_mount(() => {
    expect run_command("az move 400").exit_code == 0
    harm_both_logs(:garbage)
    expect run_command("az move 0") == damaged()

    for name in log_names + [count_name] { remove_file(name) }
    expect run_command(init).exit_code == 0
    expect run_command("az home 400").exit_code == 0
    expect true_position() == 400 and recovers_true_position()
  })
}

test "init doesn't start afresh on a journal whose logs are emptied, cut or gone" with scenarios {
  with_tolerance(10, () => {
    expect run_command("az limits --max 200").exit_code == 0
    match each(0..3) {
      0 => harm_both_logs(:cut(0))
      1 => do_harm(first_log, :cut(inside_first_entry))
      else => harm_both_logs(:removed)
    }

    for command in [init, "az limits", init] {
      refusal = run_command(command)
      expect refusal.exit_code == 4 and refusal.stderr.ends_with(damaged().stderr)
    }

    harm_both_logs(:removed)
    expect run_command(init) == damaged() and journal_files() == [none, none, copy "2\n".bytes]

    remove_file(count_name)
    expect run_command(init).exit_code == 0 and run_command("az move 10").exit_code == 3
  })
}

const every_command: List<Text> = [
  "init --counts-per-turn 360 --min -540 --max 540",
  "limits",
  "limits --max 540",
  "home 0",
  "home 36O",
  "move 10",
  "point 10",
  "track pass",
  "plan pass",
  "resume",
  "recover",
  "push 1",
]

test "whatever happens to the logs, the limits are kept or every command calls them damaged" (
  first_harm: Ruin,
  second_harm: Ruin,
  has_checkpoint: Bool,
  is_init_first: Bool,
) with scenarios {
  with_journal(has_checkpoint, () => {
    write_bearings("pass", [10])
    expect run_command("az limits --max 200").exit_code == 0
    count = read_file(count_name)
    do_harm(first_log, first_harm)
    do_harm(second_log, second_harm)

    if run_command(if is_init_first { init } else { "az limits" }).exit_code != 4 {
      expect run_command("az limits") == printed("limits -540 to 200")
      return
    }

    for command in every_command {
      refusal = run_command("az {command}")
      expect refusal.exit_code == 4 and refusal.stderr.ends_with(damaged().stderr)
    }

    expect read_file(count_name) == count and true_position() == 0
  })
}

// A count that is lost

test "a journal that has lost its count needs homing, even after a change of limits"
    with scenarios {
  with_tolerance(10, () => {
    expect run_command("az move 360").exit_code == 0
    remove_file(count_name)
    do_harm(first_log, :cut(end_of_homing))  // What's left has the mount a whole turn out.

    if each(false, true) { expect run_command("az recover") == not_homed() }
    expect run_command("az limits") == printed("limits -540 to 540")
    expect run_command("az limits --min 100") == printed("limits 100 to 540")
    expect run_command("az move 540") == not_homed() and true_position() == 360

    expect run_command("az home 360").exit_code == 0
    expect run_command("az move 540").exit_code == 0 and true_position() == 540
  })
}

test "a damaged journal whose count alone is moved aside is taken to have lost its count"
    with scenarios {
  with_tolerance(10, () => {
    expect run_command("az limits --max 200").exit_code == 0
    do_harm(first_log, :cut(end_of_homing))
    expect run_command("az limits").exit_code == 4

    remove_file(count_name)
    expect run_command("az limits") == printed("limits -540 to 540")
    expect run_command("az move 10") == not_homed()
  })
}

test "with no count and no entries, a damaged journal can be started afresh" with scenarios {
  with_mount(() => {
    harm_both_logs(:cut(0))
    expect run_command(init).exit_code == 4

    remove_file(count_name)
    expect run_command(init).exit_code == 0 and run_command("az move 10") == not_homed()
  })
}

test "putting a lost count back doesn't end the need for homing" with scenarios {
  with_mount(() => {
    remove_file(count_name)
    expect run_command("az move 10").exit_code == 3
    write_file(count_name, "1\n")
    expect run_command("az move 10").exit_code == 3
  })
}

// A damaged log may be refused outright, so this only expects that the mount stays where it is.
test "without its count, no part of a log moves the mount" (
  history: History,
  size: LostBytes?,
  orders: Orders,
) with scenarios {
  with_pass(() => {
    for event in history { play(event) }
    remove_file(count_name)
    if size is some(lost) { do_harm(log_in_use(), :end_lost(lost, none)) }

    for order in orders.filter(order => order is not :home | :push_and_recover(_)) {
      position = true_position()
      answer = run_order(order)
      expect true_position() == position and not answer.stdout.contains("position")
    }
  })
}

test "whatever fails once the count is lost, only homing ends that, and no pass comes back"
    with scenarios {
  command = each("limits --max 50", "recover", "home 5", "home 0")
  has_checkpoint = each(false, true)
  with_journal(has_checkpoint, () => {
    write_bearings("pass", [0, 100])
    if not has_checkpoint { expect run_command("az track pass --until 1").exit_code == 0 }
    remove_file(count_name)
    _ = simulate(() => run_command("az {command}"))
    power_loss()

    if command != "home 0" or run_command("az recover").exit_code != 0 {
      expect run_command("az move 10").exit_code == 3
      expect run_command("az home 0").exit_code == 0
    }

    expect run_command("az resume") == no_pass() and true_position() == 0
  })
}
