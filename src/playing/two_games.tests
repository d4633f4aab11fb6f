// This runs two copies of the real main on a simulated machine.
import server/scenarios { HostProcess, read_file_bytes, set_disk_fault, start_command, wait }
import ../main
import ../testing/wins { best_file, data_home }
import ../win { Win }

fn start_game(season: Str) -> HostProcess {
  game = start_command("--field 186 --season {season}", has_terminal: true)
  game.resize(10, 8)
  game
}

test "a signal lets a slow save finish, and a second game's slower win leaves it alone"
    with scenarios {
  set_time_limit(120s)
  scenarios.run(main.main, autostart: false, settings: ["XDG_DATA_HOME={data_home}"], () => {
    (first, second) = (start_game("summer"), start_game("autumn"))
    wait(1s)
    first.type_text("\rddddd")
    second.type_text("\r")
    wait(2s)
    second.type_text("ddddd")
    set_disk_fault(:slow(100ms))
    wait(203_300ms)
    expect read_file_bytes(best_file(186)) is none
    first.signal(:hup)
    wait(15s)
    second.type_text("q")
    expect first.exit_code() is not none and second.wait_for_exit(5s) == 0

    saved = read_file_bytes(best_file(186)) else panic("nothing was saved")
    expect Win.decode(186, saved)?.ticks == 10_252
  })
}
