import server/scenarios { run_command }

fn with_tool(scene: fn()) { scenarios.run(main, autostart: false, scene) }

test "quitting and the end of input both end the game" with scenarios {
  with_tool(() => {
    quit = run_command("--seed 1", input: "study 1\nquit\nstudy 2\n")
    expect quit.exit_code == 0 and quit.stderr == ""
    expect quit.stdout.ends_with("To play this stone again, use --seed 1.\n")
    expect run_command("--seed 1", input: "study 1") == quit
  })
}

test "the seed that's printed replays a random stone" with scenarios {
  with_tool(() => {
    first = run_command("", input: "study 1\n")
    (_, some(seed)) = first.stdout.cut_text("use --seed ") else panic("no seed was printed")
    expect run_command("--seed {seed.trim_suffix(".\n")}", input: "study 1\n") == first
  })
}

test "a seed has to be a number" with scenarios {
  with_tool(() => { expect run_command("--seed granite").exit_code == 2 })
}
