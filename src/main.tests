// These tests run the real main on a simulated machine.
import server/scenarios { becomes_true, run_command, start_command }

fn with_game(scene: fn()) { scenarios.run(main, autostart: false, scene) }

test "a town is won from the command line, and nothing is read after quit" with scenarios {
  with_game(() => {
    game = run_command("1", input: "oops\r\nbbbbl bbbbb\r\nllffff\r\nquit\r\nhelp\r\n")
    expect game.exit_code == 0 and game.stderr == ""
    expect game.stdout.contains("Town 1 (small).") and game.stdout.contains("I didn't follow that.")
    expect game.stdout.ends_with("Type new for the next town.\nGood night.\n")
  })
}

test "each line is answered before the next is typed" with scenarios {
  with_game(() => {
    game = start_command("5 --size medium")
    expect becomes_true(1s, () => game.stdout().contains("Town 5 (medium)."))
    game.type_bytes([0xff, '\n'])
    expect becomes_true(1s, () => game.stdout().contains("I didn't follow that."))
    game.close_input()
    expect game.wait_for_exit(1s) == 0
  })
}

test "a town is chosen if none is named, and a wrong option is refused" with scenarios {
  with_game(() => {
    expect run_command("").stdout.contains("(small). The rain drives in")
    expect run_command("seven").exit_code == 2
    expect run_command("--size huge").exit_code == 2
  })
}
