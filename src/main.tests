// Starting the game from the command line.
import server/scenarios { run_command }

test "it says so if there's no terminal" with main {
  Terminal.attached = false
  expect main() == 1 and Log.lines.any(line => line.contains("can't use the terminal"))
}

test "--field chooses the field" with main {
  run_as_written()
  Env.arguments = ["--field", "4294967295"]
  Stdin.after(1s, "q")
  expect main() == 0 and Stdout.out.contains("4294967295")
}

test "a field that's out of range is refused" with main {
  Env.arguments = ["--field", each("-1", "4294967296", "dunes")]
  expect main() == 2
}

test "the game starts in summer, unless --season names another" with main {
  run_as_written()
  (arguments, season) = each(("--field 7", "summer"), ("--season winter", "winter"))
  Env.arguments = arguments.words().map(word => "{word}")
  Stdin.after(1s, "q")
  expect main() == 0 and last_screen().contains("It's {season}")
}

test "any other season is refused before the screen is taken over" with main {
  Env.arguments = ["--season", each("spring", "sum", "")]
  expect main() == 2 and Stdout.out.is_empty() and not Terminal.has_set_mode
}

test "the field after the last one is field 0" with main {
  run_as_written()
  Env.arguments = ["--field", "4294967295", "--season", "winter"]
  Stdin.after(1s, "\rlnl")
  Stdin.after(2s, "q")
  expect main() == 0
  expect last_screen().starts_with(" Trip log, field 0, in winter. It's 12:00, with 116.0 m to go.")
}

test "with no --field, a field from 0 to 9999 is picked, and not always the same" with main {
  run_as_written()
  var seen = Set<Int>()
  for _ in 0..20 {
    Stdout.out = []
    Stdin.after(1s, "q")
    expect main() == 0
    screen = last_screen()
    rest = screen.cut_text("SAND   field ").1 else panic("the briefing names no field")
    seed = rest.words().first()?.to_int() else panic("the field has no number")
    expect 0 <= seed <= 9999
    seen.add(seed)
  }

  expect seen.size > 1
}

// The help ends the process from inside main, so this needs a whole simulated machine.
test "--help needs no terminal, and says what the game is and what its options are" with scenarios {
  scenarios.run(main, autostart: false, () => {
    help = run_command("--help")
    expect help.exit_code == 0 and help.stdout.starts_with("usage: six-wheels [options]")
    expect help.stdout.contains("Drive a rover across the dunes to a sunny ridge before nightfall.")
    expect help.stdout.contains("--field NUMBER") and help.stdout.contains("--season SEASON")
  })
}
