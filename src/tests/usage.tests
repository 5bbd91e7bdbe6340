// Starting a journal, and the command line that every command shares.
import server/scenarios { power_loss, read_file, run_command, write_file }
import ../main {
  count_name, failed, first_log, init, journal_files, log_names, printed, true_position, with_files,
  with_machine, with_mount, with_pass, with_tolerance,
}

// init

test "a journal is started just once" with scenarios {
  with_mount(() => {
    expect run_command(init) == failed(1, "there's already a journal")
  })
}

test "a journal is only started with a sound axis" with scenarios {
  with_machine(() => {
    expect run_command("az init --counts-per-turn 3 --min 0 --max 9").exit_code == 2
    expect run_command("az init --counts-per-turn 8 --min 1 --max 0").exit_code == 2
    expect read_file(first_log) is none
  })
}

test "a tolerance is from 0 to a quarter turn, rounded down" with scenarios {
  with_machine(() => {
    start = "init --counts-per-turn 363 --min -540 --max 540 --tolerance"
    for counts in [-1, 91, Int.max_value(), Int.min_value()] {
      expect run_command("az {start} {counts}")
        == failed(2, "--tolerance is from 0 to a quarter turn (see --help)")
    }

    expect run_command("az {start} 1.5").exit_code == 2
    expect read_file(first_log) is none
    expect run_command("az {start} 90").exit_code == 0
    expect run_command("el {start} 0").exit_code == 0
  })
}

// This doesn't use check_all_or_nothing, which would take the log's notice that it has trimmed a
// torn write for a change of state.
test "whatever fails, a journal is started completely or not at all" with scenarios {
  with_machine(() => {
    first_try = simulate(() => run_command(init))
    if first_try.exit_code != 0 and run_command("az recover").exit_code == 2 {
      expect run_command(init).exit_code == 0
    }

    power_loss()
    expect run_command("az recover").exit_code == 3
    expect run_command("az home 0").exit_code == 0
  })
}

test "an init that stopped before its first entry can be run again" with scenarios {
  has_logs = each(false, true)
  with_files([(count_name, "0\n".bytes)], () => {
    if has_logs {
      for name in log_names { write_file(name, "") }
    }

    expect run_command("az limits").exit_code == 2
    expect run_command(init).exit_code == 0 and run_command("az home 0").exit_code == 0
  })
}

// The command line

test "a DIR that's missing has no journal, and isn't given one" with scenarios {
  with_mount(() => {
    expect run_command("el recover") == failed(2, "no journal here; run init")
    expect read_file("el/journal.0") is none
  })
}

test "a DIR that's a file has no journal" with scenarios {
  with_files([("az", "0\n".bytes)], () => {
    expect run_command("az limits") == failed(2, "no journal here; run init")
  })
}

test "an option that's given twice is wrong usage, and changes nothing" with scenarios {
  (command, option, value) = each(
    ("limits", "--min", "0"),
    ("limits --min 0", "--max", "200"),
    ("init --min -540 --max 540", "--counts-per-turn", "360"),
    ("init --counts-per-turn 360 --max 540", "--min", "-540"),
    ("init --counts-per-turn 360 --min -540", "--max", "540"),
    ("init --counts-per-turn 360 --min -540 --max 540", "--tolerance", "10"),
    ("move 100", "--crash-after", "5"),
    ("point 100", "--way", "cw"),
    ("point 100", "--crash-after", "5"),
    ("track pass", "--until", "4"),
    ("track pass", "--crash-after", "5"),
    ("resume", "--until", "4"),
    ("resume", "--crash-after", "5"),
    ("recover", "--encoder", "200"),
  )

  between = each(" ", "=")
  with_pass(() => {
    files = journal_files()
    expect run_command("az {command} {option} {value} {option}{between}{value}")
      == failed(2, "{option} was given twice (see --help)")
    expect journal_files() == files and true_position() == 20
  })
}

test "a second --min is refused, even with another value and before homing" with scenarios {
  with_machine(() => {
    expect run_command("{init} --tolerance 10").exit_code == 0
    expect run_command("az limits --min -200 --min 0")
      == failed(2, "--min was given twice (see --help)")
    expect run_command("az home -360") == printed("position -360 (turn -1, encoder 0)")
  })
}

test "--via may be given twice" with scenarios {
  with_tolerance(10, () => {
    expect run_command("az move -300 --via -400 --via -400")
      == printed("position -300 (turn -1, encoder 60)")
  })
}
