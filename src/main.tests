// These tests run the real main on a simulated machine.
import server/scenarios { run_command }

fn with_tool(scene: fn()) { scenarios.run(main, autostart: false, scene) }

test "quitting names the seed, and nothing after it is read" with scenarios {
  with_tool(() => {
    played = run_command("7", input: "next\r\nquit\nnext\n")
    expect played.exit_code == 0 and played.stderr == ""
    expect played.stdout.contains("LATE RAINS") and not played.stdout.contains("DRY SEASON")
    expect played.stdout.ends_with("This decade's seed was 7.\n")
  })
}

test "a seed that was chosen for the player can be played again" with scenarios {
  with_tool(() => {
    input = "next\n".repeat(12) + "quit\n"
    first = run_command("", input: input)
    seed = first.stdout.words().last() else panic("something is printed")
    expect run_command(seed.trim_suffix("."), input: input) == first
  })
}

test "the game ends with its input, even if that isn't text" with scenarios {
  with_tool(() => {
    played = run_command("7", input: [0xff, 0x1b, 0])
    expect played.exit_code == 0 and played.stdout.ends_with("Type help for a list.\n")
  })
}

test "a seed has to be a whole number that isn't negative" with scenarios {
  with_tool(() => {
    refused = run_command(each("soon", "-1", "18446744073709551616", "1 2"))
    expect refused.exit_code == 2 and refused.stdout == ""
  })
}
