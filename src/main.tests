import server/scenarios { HostProcess, becomes_true, run_command, start_command }

fn with_tool(scene: fn()) { scenarios.run(main, autostart: false, scene) }

test "quitting and the end of input both end the game" with scenarios {
  with_tool(() => {
    quit = run_command("--seed 1", input: "study 1\nquit\nstudy 2\n")
    expect quit.exit_code == 0 and quit.stderr == ""
    expect quit.stdout.ends_with("To play this stone again, use --seed 1.\n")
    expect run_command("--seed 1", input: "study 1") == quit
  })
}

test "the seed that's printed replays a random stone" with scenarios {
  with_tool(() => {
    first = run_command("", input: "study 1\n")
    (_, some(seed)) = first.stdout.cut_text("use --seed ") else panic("no seed was printed")
    expect run_command("--seed {seed.trim_suffix(".\n")}", input: "study 1\n") == first
  })
}

test "all that's printed is the session's replies, and then the seed" with scenarios {
  with_tool(() => {
    typed = ["study 1", "publish ba ##", "hint", "dig", "quit"]
    var session = Session(1), expected = "{session.opening()}\n"
    for line in typed { expected.add("{session.respond(line)}\n") }

    played = run_command("--seed 1", input: typed.join("\n"))
    expect played.stdout == "{expected}To play this stone again, use --seed 1.\n"
    expect played.stderr == ""
  })
}

// Presses Ctrl-C at the prompt of this round, and returns all that was printed.
fn interrupt(tool: HostProcess, round: Int) -> Text {
  expect becomes_true(1s, () => tool.stdout().contains("-- Round {round}:"))
  expect not tool.stdout().contains("--seed")
  tool.signal(:int)
  expect tool.wait_for_exit(100ms) == 130 and tool.stderr() == ""
  tool.stdout()
}

test "Ctrl-C at the first prompt prints the seed, and no glossary" with scenarios {
  with_tool(() => {
    expect interrupt(start_command("--seed 1"), round: 1)
      == "{Session(1).opening()}\n\nTo play this stone again, use --seed 1.\n"
  })
}

test "the seed that Ctrl-C prints replays a random stone" with scenarios {
  with_tool(() => {
    tool = start_command("")
    tool.type_text("study 1\n")
    printed = interrupt(tool, round: 2)
    (played, some(seed)) =
      printed.cut_text("\nTo play this stone again, use --seed ") else panic("no seed was printed")
    again = run_command("--seed {seed.trim_suffix(".\n")}", input: "study 1\n")
    expect again.stdout.starts_with("{played}THE GLOSSARY\n")
  })
}

table Typed | line: Str {
  blank     | ""
  study     | "study 1"
  guess     | "publish ba ##"
  question  | "why ba ##"
  mistake   | "dig"
}

type TypedLines = List<Typed> where it.size <= 12
type Exit = quit | end_of_input | interrupt

test "however you leave a game, you're told its seed once, and no sooner" (
  seed: Int,
  typed: TypedLines,
  exit: Exit,
) with scenarios {
  set_time_limit(120s)
  with_tool(() => {
    tool = start_command("--seed {seed}")
    var session = Session(seed), played = "{session.opening()}\n"
    for entry in typed {
      tool.type_text("{entry.line}\n")
      played.add("{session.respond(entry.line)}\n")
    }

    expect becomes_true(1s, () => tool.stdout() == played)
    match exit {
      :quit => tool.type_text("quit\n")
      :end_of_input => tool.close_input()
      :interrupt => tool.signal(:int)
    }

    (code, ending) = if exit == :interrupt { (130, "") } else { (0, session.finish()) }
    expect tool.wait_for_exit(100ms) == code and tool.stderr() == ""
    expect tool.stdout() == "{played}{ending}\nTo play this stone again, use --seed {seed}.\n"
  })
}

test "a seed has to be a number" with scenarios {
  with_tool(() => { expect run_command("--seed granite").exit_code == 2 })
}

test "a seed may be negative or the largest Int, and no larger" with scenarios {
  with_tool(() => {
    negative = run_command("--seed -1", input: "study 1\nquit\n")
    expect negative.stdout.contains("You study fragment 1:  mu ra  has the same words as  <> >>\n")
    expect negative.stdout.ends_with("\nTo play this stone again, use --seed -1.\n")

    largest = run_command("--seed 9223372036854775807", input: "study 1\nquit\n")
    expect largest.exit_code == 0 and largest.stdout.contains("You study fragment 1:")

    too_large = run_command("--seed 9223372036854775808")
    expect too_large.exit_code == 2 and too_large.stdout == ""
    expect too_large.stderr.contains("out of range")
  })
}

test "lines may end in CR LF" with scenarios {
  with_tool(() => {
    expect run_command("--seed 1", input: "study 1\r\nwhy ba <>\r\n\r\nquit\r\n")
      == run_command("--seed 1", input: "study 1\nwhy ba <>\n\nquit\n")
  })
}
