// These tests run the real main on a simulated machine.
import server/scenarios { becomes_true, run_command, start_command }

fn with_tool(scene: fn()) { scenarios.run(main, autostart: false, scene) }

test "each line is answered before the next is typed" with scenarios {
  with_tool(() => {
    player = start_command("--seed 1")
    expect becomes_true(1s, () => player.stdout().contains("Week 1 of 16"))
    player.type_text("close\n")
    expect becomes_true(1s, () => player.stdout().contains("Week 2 of 16"))
    player.type_text("quit\n")
    expect player.wait_for_exit(1s) == 0
  })
}

test "the seed that a game prints plays it again" with scenarios {
  with_tool(() => {
    first = run_command("", input: "close\nclose\n")
    seed = first.stdout.lines()[0].trim_prefix("THE WARDROBE HERD (seed ").trim_suffix(")")
    expect first.exit_code == 0
    expect run_command("--seed {seed}", input: "close\nclose\n") == first
  })
}

test "each seed has its own wardrobe, and a game without one gets a new seed" with scenarios {
  with_tool(() => {
    expect run_command("--seed 1").stdout.lines()[1..]
      != run_command("--seed 2").stdout.lines()[1..]
    expect run_command("").stdout != run_command("").stdout
  })
}

test "a line that isn't text is refused, and the game goes on" with scenarios {
  with_tool(() => {
    played = run_command("--seed 1", input: concat([[0xff], "\r\nclose"]))
    expect played.stdout.contains("plain letters") and played.stdout.contains("Week 2 of 16")
  })
}

test "only a plain quit ends the game, and no line is answered after it" with scenarios {
  with_tool(() => {
    played = run_command("--seed 1", input: "quit now\nquit\nlook\n")
    expect played.exit_code == 0
    expect played.stdout.ends_with(
      "Put it like this: quit\n\nYou walk away. Behind you, something jingles.\n\n"
    )
  })
}

test "a seed has to be a number" with scenarios {
  with_tool(() => {
    refused = run_command("--seed oak")
    expect refused.exit_code == 2 and refused.stdout == "" and refused.stderr.contains("integer")
  })
}
