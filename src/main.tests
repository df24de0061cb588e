// These tests run the real main on a simulated machine.
import server/scenarios { becomes_true, run_command, start_command }

fn with_tool(scene: fn()) { scenarios.run(main, autostart: false, scene) }

fn goodbye(seed: u64) -> Text { "You hand in the keys. This decade's seed was {seed}.\n" }

test "quitting names the seed, and nothing after it is read" with scenarios {
  with_tool(() => {
    played = run_command("7", input: "next\r\nquit\nnext\n")
    expect played.exit_code == 0 and played.stderr == ""
    expect played.stdout.contains("LATE RAINS") and not played.stdout.contains("DRY SEASON")
    expect played.stdout.ends_with("This decade's seed was 7.\n")
  })
}

test "a seed that was chosen for the player can be played again" with scenarios {
  with_tool(() => {
    input = "next\n".repeat(12) + "quit\n"
    first = run_command("", input: input)
    seed = first.stdout.words().last() else panic("something is printed")
    expect run_command(seed.trim_suffix("."), input: input) == first
  })
}

test "the game ends with its input, even if that isn't text" with scenarios {
  with_tool(() => {
    played = run_command("7", input: [0xff, 0x1b, 0])
    expect played.exit_code == 0 and played.stdout.ends_with("Type help for a list.\n{goodbye(7)}")
  })
}

test "the end of the input names the seed, after whatever was printed last" with scenarios {
  (input, last_heading) = each(
    ("", "NOTICE TO ALL EPIPHYTES"),
    ("next", "YEAR 1 OF 10, LATE RAINS"),
    ("next\n".repeat(40), "YOUR MOST DISTINGUISHED GRAIN"),  // the final report's second heading
    ("quit\nnext\n", "NOTICE TO ALL EPIPHYTES"),
  )
  with_tool(() => {
    played = run_command("7", input: input)
    heading = played.stdout.lines().last_where(it => it.starts_with("== ")) else panic("it has one")
    expect played.exit_code == 0 and played.stderr == "" and heading.contains(last_heading)
    expect played.stdout.count(goodbye(7)) == 1 and played.stdout.ends_with("\n{goodbye(7)}")
  })
}

test "the end of the input names the seed that was chosen for the player" with scenarios {
  with_tool(() => {
    played = run_command("", input: "next\n")
    aside = played.stdout.cut_text("= seed ").1 else panic("the notice has the seed")
    seed = aside.cut(' ').0.to_u64() else panic("a seed is a number")
    expect played.stdout.ends_with("\n{goodbye(seed)}")
  })
}

table Typing | text: Text {
  order      | "house wisp B\n"
  undo       | "undo\n"
  season     | "next\r\n"
  decade     | "next\n".repeat(40)
  reading    | "grain\n"
  blank      | "\n"
  mistake    | "quit now\n"
  retry      | "retry\n"
  quit       | "quit\n"
}

test "however and whenever a player leaves, the seed comes last, and once" (
  seed: u64,
  typings: List<Typing>,
  ends_mid_line: Bool,
) with scenarios {
  set_time_limit(120s)
  typed = typings.map(it => it.text).join("")
  input = if ends_mid_line { typed + "look" } else { typed }
  with_tool(() => {
    ended = run_command("{seed}", input: input)
    expect ended.exit_code == 0 and ended.stderr == ""
    expect ended.stdout.count("You hand in the keys.") == 1
    expect ended.stdout.ends_with("\n{goodbye(seed)}")

    quit = if ends_mid_line { "\nquit" } else { "quit\n" }
    expect run_command("{seed}", input: input + quit) == ended
  })
}

test "a game that's waiting for a line names the seed at Ctrl-D, but not at Ctrl-C" with scenarios {
  is_interrupted = each(false, true)
  with_tool(() => {
    waiting = start_command("7")
    expect becomes_true(1s, () => waiting.stdout().contains("Press Enter"))
    notice = waiting.stdout()
    if is_interrupted { waiting.signal(:int) } else { waiting.close_input() }

    expect waiting.wait_for_exit(1s) == if is_interrupted { 130 } else { 0 }
    expect waiting.stdout() == if is_interrupted { notice } else { notice + goodbye(7) }
  })
}

test "a seed has to be a whole number that isn't negative" with scenarios {
  with_tool(() => {
    refused = run_command(each("soon", "-1", "18446744073709551616", "1 2"))
    expect refused.exit_code == 2 and refused.stdout == ""
  })
}
