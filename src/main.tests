// Starting the game from the command line.
with main

test "it says so if there's no terminal" {
  Terminal.attached = false
  expect main() == 1 and Log.lines.any(line => line.contains("can't use the terminal"))
}

test "--field chooses the field" {
  run_as_written()
  Env.arguments = ["--field", "4294967295"]
  Stdin.after(1s, "q")
  expect main() == 0 and Stdout.out.contains("4294967295")
}

test "a field that's out of range is refused" {
  Env.arguments = ["--field", each("-1", "4294967296", "dunes")]
  expect main() == 2
}

test "the game starts in summer, unless --season names another" {
  run_as_written()
  (arguments, season) = each(("--field 7", "summer"), ("--season winter", "winter"))
  Env.arguments = arguments.words().map(word => "{word}")
  Stdin.after(1s, "q")
  expect main() == 0 and last_screen().contains("It's {season}")
}

test "any other season is refused before the screen is taken over" {
  Env.arguments = ["--season", each("spring", "sum", "")]
  expect main() == 2 and Stdout.out.is_empty() and not Terminal.has_set_mode
}
