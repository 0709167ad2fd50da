import server/scenarios { becomes_true, run_command, start_command }
import ./pages { unwrapped }

const readme: [u8] = embed "../README.md"

fn with_game(scene: fn()) { scenarios.run(main, autostart: false, scene) }

test "each line is answered before the next is read" with scenarios {
  with_game(() => {
    process = start_command("--seed 1")
    process.type_text("fly F5 1\n")
    expect becomes_true(1s, () => process.stdout().contains("Over F5 at height 1. Power 5/8"))
    process.type_text("quit\n")
    expect process.wait_for_exit(1s) == 0
  })
}

test "nonsense is answered, and the game goes on until the input ends" with scenarios {
  with_game(() => {
    played = run_command("--seed 1", input: concat([[0xff, 0], "\n\nfly L2 4\r\nnext"]))
    expect played.exit_code == 0
    expect played.stdout.count("The court doesn't understand.") == 1
    expect played.stdout.contains("That takes 11 power, and you have 8.")
    expect played.stdout.contains("week 2 of 20")
  })
}

test "the README's example plays as it says, in a reign of three years" with scenarios {
  with_game(() => {
    orders = "n\n".repeat(6) + "fly H5 1\nsell yarrow 10\npay nettlebed 14\n"
    stdout = run_command("--seed 1", input: orders).stdout
    expect readme.contains("```text\n{stdout.lines().last_items(27).join("\n")}```")

    printed = unwrapped(stdout)
    expect printed.contains("Year 1 of 3: June, week 7 of 20 == Weather: drought.")
    expect printed.contains("Yarrow pays you 730 crowns for 73 bushels at 10.")
    expect printed.contains("You pay Nettlebed 42 crowns for 3 bushels at 14.")
  })
}

test "no order is taken after the verdict" with scenarios {
  with_game(() => {
    played = run_command("--seed 7 --years 1", input: "next\n".repeat(25))
    expect played.exit_code == 0
    expect played.stdout.count("Your reign ends") == 1 and not played.stdout.contains("Year 2")
  })
}

test "a bad option is refused" with scenarios {
  with_game(() => { expect run_command("--seed x").exit_code == 2 })
}

test "a reign of no years is refused" with scenarios {
  with_game(() => {
    played = run_command("--years 0")
    expect played.exit_code == 2 and played.stdout == ""
    expect played.stderr.contains("--years must be at least 1")
  })
}
