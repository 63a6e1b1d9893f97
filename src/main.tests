// These tests run the real main on a simulated machine.
import server/scenarios { becomes_true, run_command, start_command }

fn with_tool(scene: fn()) { scenarios.run(main, autostart: false, scene) }

test "plays a game from its input, and stops at the end of it" with scenarios {
  moves = puzzle.Puzzle(2).solution.map(swipe => "{swipe}").join("\r\n")
  with_tool(() => {
    run = run_command("2", input: moves)
    expect run.exit_code == 0 and run.stderr == ""
    expect run.stdout.count("Thicket 2\n") == 3 and run.stdout.contains("You win!")
  })
}

test "--tangle starts with tangle 1, or with the one whose number is given" with scenarios {
  with_tool(() => {
    first = run_command("--tangle", input: "next\n").stdout
    expect first.contains("\nTangle 1\n    a  b  c  d  e  f  g  h  i  j  k  l  m\n 8 ")
    expect first.contains("Nests aloft: 1.") and first.contains(" in 2 swipes.")

    (_, some(second)) = first.cut_text("\nTangle 2\n") else panic("next didn't show tangle 2")
    expect run_command(each("--tangle 2", "2 --tangle")).stdout.ends_with("\nTangle 2\n{second}")
  })
}

test "answers each line as it arrives, until the player quits" with scenarios {
  with_tool(() => {
    game = start_command("", has_terminal: true)
    game.type_text("z9 n\n")
    expect becomes_true(1s, () => game.terminal_output().contains("isn't in this thicket"))
    game.type_text("quit\n")
    expect game.wait_for_exit(1s) == 0
  })
}

test "refuses a thicket that doesn't exist" with scenarios {
  with_tool(() => {
    run = run_command(each("0", "-1", "oak", "1 2", "--tangle 0"))
    expect run.exit_code == 2 and run.stdout == ""
  })
}

test "leaves are green in a terminal, and plain in a pipe" with scenarios {
  with_tool(() => {
    expect not run_command("").stdout.contains("\u{1b}")
    game = start_command("", has_terminal: true)
    expect becomes_true(1s, () => game.terminal_output().contains("\u{1b}[32m♣\u{1b}[0m"))
    game.type_text("quit\n")
    expect game.wait_for_exit(1s) == 0
  })
}

test "nothing is colored if NO_COLOR is set, whatever its value" with scenarios {
  with_tool(() => {
    game = start_command(each("NO_COLOR=1", "NO_COLOR=0", "NO_COLOR="), has_terminal: true)
    game.type_text("aim c4 n\nquit\n")
    expect game.wait_for_exit(1s) == 0

    output = game.terminal_output()
    expect output.contains("♣") and output.contains("Ü") and output.contains("×")
    expect not output.contains("\u{1b}")
  })
}

test "a lost game exits with 0, and nothing is read after quit" with scenarios {
  with_tool(() => {
    run = run_command("", input: each("a1 s\na1 s\n", "a1 s\na1 s\nquit\nrestart\n"))
    expect run.exit_code == 0 and run.stderr == ""
    expect run.stdout.ends_with("13 leaves short. Type undo or restart.\n\n")
  })
}
