import server/scenarios { run_command }

fn with_tool(scene: fn()) { scenarios.run(main, autostart: false, scene) }

test "quitting and the end of input both end the game" with scenarios {
  with_tool(() => {
    quit = run_command("--seed 1", input: "study 1\nquit\nstudy 2\n")
    expect quit.exit_code == 0 and quit.stderr == ""
    expect quit.stdout.ends_with("To play this stone again, use --seed 1.\n")
    expect run_command("--seed 1", input: "study 1") == quit
  })
}

test "the seed that's printed replays a random stone" with scenarios {
  with_tool(() => {
    first = run_command("", input: "study 1\n")
    (_, some(seed)) = first.stdout.cut_text("use --seed ") else panic("no seed was printed")
    expect run_command("--seed {seed.trim_suffix(".\n")}", input: "study 1\n") == first
  })
}

test "all that's printed is the session's replies, and then the seed" with scenarios {
  with_tool(() => {
    typed = ["study 1", "publish ba ##", "hint", "dig", "quit"]
    var session = Session(1), expected = "{session.opening()}\n"
    for line in typed { expected.add("{session.respond(line)}\n") }

    played = run_command("--seed 1", input: typed.join("\n"))
    expect played.stdout == "{expected}To play this stone again, use --seed 1.\n"
    expect played.stderr == ""
  })
}

test "a seed has to be a number" with scenarios {
  with_tool(() => { expect run_command("--seed granite").exit_code == 2 })
}
