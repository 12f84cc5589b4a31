// These tests run the real main on a simulated machine.
import server/scenarios { becomes_true, run_command, start_command }

fn with_game(scene: fn()) { scenarios.run(main, autostart: false, scene) }

test "a town is won from the command line, and nothing is read after quit" with scenarios {
  with_game(() => {
    game = run_command("1", input: "oops\r\nbbbbl bbbbb\r\nllffff\r\nquit\r\nhelp\r\n")
    expect game.exit_code == 0 and game.stderr == ""
    expect game.stdout.contains("Town 1 (small).") and game.stdout.contains("I didn't follow that.")
    expect game.stdout.ends_with("Type new for the next town.\nGood night.\n")
  })
}

test "each line is answered before the next is typed" with scenarios {
  with_game(() => {
    game = start_command("5 --size medium")
    expect becomes_true(1s, () => game.stdout().contains("Town 5 (medium)."))
    game.type_bytes([0xff, '\n'])
    expect becomes_true(1s, () => game.stdout().contains("I didn't follow that."))
    game.close_input()
    expect game.wait_for_exit(1s) == 0
  })
}

test "a town is chosen if none is named, and a wrong option is refused" with scenarios {
  with_game(() => {
    expect run_command("").stdout.contains("(small). The rain drives in")
    expect run_command("seven").exit_code == 2
    expect run_command("--size huge").exit_code == 2
  })
}

test "a shifting wind is chosen on the command line, and new keeps it until told otherwise"
    with scenarios {
  with_game(() => {
    game = run_command(
      "5 --wind shifting",
      input: "new\nnew large\nnew steady 1 small\nbbbbl bbbbb llffff\n",
    )
    [_, first, second, third, fourth] =
      game.stdout.split_text("\nTown ").list() else panic("there are four towns")
    expect first.starts_with("5 (small, shifting). The rain") and first.count(" from move ") == 1
    expect second.starts_with("6 (small, shifting).")
    expect third.starts_with("7 (large, shifting).") and third.count(" from move ") == 2
    expect fourth.starts_with("1 (small). The rain drives in from the west.\n")
    expect not fourth.contains("Wind:") and fourth.contains("Drums!")
    expect run_command("1 --wind steady", input: "bbbbl bbbbb llffff\n").stdout.ends_with(fourth)
  })
}

test "two winds, or an unknown one, are refused" with scenarios {
  with_game(() => {
    advice = "Type new, with a number, size or wind if you like, as in new 12 large shifting.\n"
    game = run_command("5 --wind shifting", input: "w\nnew steady shifting\nmap\n")
    expect game.stdout.contains(advice)
    expect game.stdout.replace(advice, "")
      == run_command("5 --wind shifting", input: "w\nmap\n").stdout

    refused = run_command("--wind gusty")
    expect refused.exit_code == 2 and refused.stdout == ""
    expect refused.stderr == "paper-ox: --wind has to be one of steady, shifting (see --help)\n"
  })
}

test "wind without exactly one side is refused with advice, and changes nothing" with scenarios {
  with_game(() => {
    advice = "Type wind and one side, as in wind north. The others are east, south and west.\n"
    game = run_command("3", input: "lfff\nwind\nwind up\nwind shifting\nwind north east\nmap\n")
    expect game.stdout.count(advice) == 4
    expect game.stdout.replace(advice, "") == run_command("3", input: "lfff\nmap\n").stdout
  })
}

test "undo with two numbers isn't understood, and takes nothing back" with scenarios {
  with_game(() => {
    expect run_command("1", input: "bb\nundo 1 2\nhint\n").stdout
      == run_command("1", input: "bb\n").stdout
        + "I didn't follow that. Type moves such as ffrfl, or help.\n"
        + "Try b (step south). The festival is 14 moves away.\n"
  })
}

test "look, h and u print what map, help and undo do" with scenarios {
  (alias, usual) = each(("look\n", "map\n"), ("h\n", "help\n"), ("bbb\nu 2\n", "bbb\nundo 2\n"))
  with_game(() => {
    expect run_command("1", input: alias) == run_command("1", input: usual)
  })
}

test "q and exit end the game" with scenarios {
  word = each("q", "exit")
  with_game(() => {
    game = run_command("1", input: "{word}\nhelp\n")
    expect game.exit_code == 0 and game.stdout == run_command("1").stdout + "Good night.\n"
  })
}

test "-s is short for --size" with scenarios {
  with_game(() => {
    game = run_command("5 -s medium")
    expect game.stdout.contains("Town 5 (medium).") and game == run_command("5 --size medium")
  })
}
