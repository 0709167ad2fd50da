import server/scenarios { becomes_true, run_command, start_command }

fn with_game(scene: fn()) { scenarios.run(main, autostart: false, scene) }

test "each line is answered before the next is read" with scenarios {
  with_game(() => {
    process = start_command("--seed 1")
    process.type_text("fly F5 1\n")
    expect becomes_true(1s, () => process.stdout().contains("Over F5 at height 1. Power 5/8"))
    process.type_text("quit\n")
    expect process.wait_for_exit(1s) == 0
  })
}

test "nonsense is answered, and the game goes on until the input ends" with scenarios {
  with_game(() => {
    played = run_command("--seed 1", input: concat([[0xff, 0], "\n\nfly L2 4\r\nnext"]))
    expect played.exit_code == 0
    expect played.stdout.count("The court doesn't understand.") == 1
    expect played.stdout.contains("That takes 11 power, and you have 8.")
    expect played.stdout.contains("week 2 of 20")
  })
}

test "a bad option is refused" with scenarios {
  with_game(() => { expect run_command("--seed x").exit_code == 2 })
}
