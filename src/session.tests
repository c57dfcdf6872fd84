import ./deduction
import ./helpers { Odds, after_three_studies, random_move, session_after, squeezed_lines }
import ./outlook { Outlook }

test "the example in README.md plays as it's shown" {
  var session = Session(1)
  expect session.respond("study 2") == """
    You study fragment 2:  ke mu  has the same words as  == |+
    Dr. Orlo studies fragment 10.
    Prof. Quill studies fragment 12.

    -- Round 2: You 0, Dr. Orlo 0, Prof. Quill 0 --
    You can't prove anything new yet. Your move?
    """

  expect session.respond("study 3") == """
    You study fragment 3:  ke li  has the same words as  <> ==
    Dr. Orlo studies fragment 9.
    Prof. Quill studies fragment 9.

    -- Round 3: You 0, Dr. Orlo 0, Prof. Quill 0 --
    You could prove 3 unpublished matches. Your move?
    """

  expect session.respond("why mu |+") == """
    Your evidence proves that mu means |+.
    That rests on:
      fragment 2:  ke mu  has the same words as  == |+
      fragment 3:  ke li  has the same words as  <> ==
    Step by step:
      1. mu means == or |+, because mu is on fragment 2.
      2. mu doesn't mean <> or ==, because fragment 3 has <> and == but not mu.
      3. mu means |+, the only Wedge sign left for mu by steps 1 and 2.
    """

  expect session.respond("publish mu |+") == """
    You publish that mu means |+, and your evidence proves it.
      A new link: +2.
    Dr. Orlo publishes that mu means AX, and calls it proven.
      "By my estimate this gives away 1 match. So be it."
      A breakthrough: +5. The word is read at last, and it's "heron".
      That unlocks 1 match for you!
    Prof. Quill publishes that so means UL, and calls it proven.
      "By my estimate this gives away 1 match. So be it."
      A new link: +2.

    -- Round 4: You 2, Dr. Orlo 5, Prof. Quill 2 --
    You could prove 3 unpublished matches. Your move?
    """
}

test "a round shows your find, and only which fragments the rivals took" {
  var session = Session(1)
  expect session.respond("study 1") == """
    You study fragment 1:  li ra  has the same words as  <> ##
    Dr. Orlo studies fragment 10.
    Prof. Quill studies fragment 12.

    -- Round 2: You 0, Dr. Orlo 0, Prof. Quill 0 --
    You can't prove anything new yet. Your move?
    """

  listing = squeezed_lines(session.respond("fragments"))
  expect listing[1] == "1 li ra <> ## You"
  expect listing[10] == "10 AX EZ UL (River) Dr. Orlo"
}

test "a rival's paper comes with an estimate, and says what it unlocks for you" {
  var session = session_after(1, ["study 1", "study 2"])
  expect session.respond("study 3").contains("""
    Prof. Quill publishes that mu means AX, and calls it proven.
      "By my estimate this gives away 1 match. So be it."
      A new link: +2.
      That unlocks 1 match for you!
    """)
}

test "a rival's estimate counts a match that's new to you, though the other rival had it" {
  // You study nothing, and Prof. Quill takes the fragments that Dr. Orlo took, so she can be sure.
  var session = session_after(7, ["publish ra ==", "publish do |+"])
  expect session.respond("publish |+ ET").contains("""
    Dr. Orlo publishes that == means EZ, and calls it proven.
      "By my estimate this gives away 1 match. So be it."
      A breakthrough: +5. The word is read at last, and it's "fox".
      That unlocks 1 match for you!
    """)
}

test "a rival's estimate may be contradicted by what their paper unlocks for you" {
  var session = session_after(10, ["study 3", "study 8"])
  expect session.respond("study 11").contains("""
    Dr. Orlo publishes that mu means |+, and calls it proven.
      "I doubt this helps either of you."
      A new link: +2.
      That unlocks 1 match for you!
    """)
}

test "a hint sees that a rival has a match which takes a search to prove" {
  // Dr. Orlo takes the fragments that you take, so she can prove whatever you can.
  var session = Session(3312)
  moves: List<Move> = [
    :study(2),
    :study(2),
    :publish(helpers.pair("::", "YR")),
    :study(11),
    :study(11),
    :publish(helpers.pair("|+", "ET")),
    :study(6),
    :study(6),
    :study(6),
  ]

  for move in moves { session.play(move) }
  expect squeezed_lines(session.respond("hint"))[1..].sorted()
    == ["## means IV +2 about 1.0 100% likely", `/\ means EZ +2 about 1.0 100% likely`]
}

test "looking things up, a mistake or a refused move doesn't use the turn" {
  var session = after_three_studies()
  var untouched = copy session
  _ = session.respond(
    each(
      "",
      "help",
      "fragments",
      "notes",
      "hint",
      "journal",
      "dig",
      "study 1",
      "publish AX mu",
      "nudge",
      "why mu |+",
      "why ba >>",
      "why",
      "why ke",
      "why zz ==",
      "why ke mu",
    )
  )
  expect session.game == untouched.game
  expect session.respond("study 4") == untouched.respond("study 4")
}

test "a short command gets the same reply as its long form" {
  var session = after_three_studies()
  (short, long) = each(("f", "fragments"), ("n", "notes"), ("j", "journal"), ("?", "help"))
  expect session.respond(short) == session.respond(long)
}

test "a line that's nearly a command is unknown, and the game goes on" {
  var session = Session(1)
  expect session.respond(each("q", "h", "exit", "notes 1", "quit now"))
    == "I don't know that command. Type help for the list."
  expect session.respond("study 1").starts_with("You study fragment 1:")
}

test "a player who publishes only what's proven reaches the glossary" (seed: Int) {
  set_time_limit(120s)
  var session = Session(seed), reply = ""
  while not session.is_finished {
    view = session.game.view(:you)
    reply = session.respond(match view.provable().first() {
      some(pair) => "publish {pair}"
      none => "study {view.unstudied()[0] + 1}"
    })
  }

  expect session.game.is_over() and reply.contains("settles every sign.\n\nTHE GLOSSARY")
  expect session.game.papers.last() is some(last) and session.backstories[last.pair].unlocked == 0
  for paper in session.game.papers {
    expect reply.lines().any(line => line.contains("{paper.pair}  {paper.author.title}"))
  }
}

test "after any moves, it's your turn or the game has ended" (seed: Int, moves: List<Move>) {
  set_time_limit(120s)
  var session = Session(seed)
  for move in moves {
    _ = session.respond(match move {
      :study(id) => "study {id + 1}"
      :publish(pair) => "publish {pair}"
    })

    expect session.is_finished == session.game.is_over()
    if session.is_finished { return }
    expect session.game.turn == :you
  }
}

test "with the whole stone read, an estimate is what happens" (seed: Int) {
  set_time_limit(120s)
  var session = Session(seed), rng = random.new(seed)
  while not session.game.is_over() {
    game = session.game
    move = random_move(game, Odds { study: 0.4, true_match: 0.4 }, edit rng)
    session.play(move)
    :publish(pair) = move else continue

    estimates = Outlook(helpers.all_seeing_view(game, game.turn), edit rng)
    others = Scholar.all.filter(scholar => scholar != game.turn)
    is_known_to_others = others.any(scholar => game.view(scholar).provable().has(pair))
    expect estimates.giveaway(pair).matches == F64(session.backstories[pair].unlocked)
    expect estimates.chance_of_scoop(pair) == if is_known_to_others { 1.0 } else { 0.0 }
    expect session.game.papers.last() is some(paper)
      and estimates.credit(pair) == F64(paper.verdict.credit)
  }
}

test "the rivals play as they would if each had only their own view" (seed: Int) {
  set_time_limit(120s)
  var session = Session(seed), game = copy session.game, rng = random.stream(seed, 1)
  while not game.is_over() {
    // Studying first leaves the player with plenty that a rival could peek at.
    view = game.view(:you)
    move: Move = match view.unstudied().first() {
      some(id) => :study(id)
      none => :publish(view.provable()[0])
    }

    game.play(move)
    for (scholar, temper) in [(Scholar.orlo, rival.guarded), (Scholar.quill, rival.bold)] {
      if not game.is_over() {
        game.play(rival.decide(game.view(scholar), temper, edit rng).move)
      }
    }

    _ = session.respond_to_move(move)
    expect session.game == game
  }
}

test "the journal lists each paper, and a refusal says why" {
  expect session_after(1, []).respond("journal") == "Nothing has been published yet."

  var session = session_after(1, ["study 1", "study 2", "study 3", "publish ba ##"])
  listing = squeezed_lines(session.respond("journal"))
  expect listing.size == session.game.papers.size
  expect listing[..2]
    == ["mu means AX Prof. Quill proven +2 link", "ba means ## You conjecture -3 wrong"]
  expect session.respond("publish ba ##") == "That has already been refuted."
  expect session.respond("publish mu AX")
    == "Prof. Quill published that already, and only the first claim counts."
  expect session.respond("study 2") == "You've studied that one. Type fragments to see it again."
}

test "you can't repeat your own paper, and a fragment's readers are listed as they came" {
  var session = session_after(1, ["study 1", "study 2", "study 3", "publish mu |+"])
  expect session.respond("publish |+ mu")
    == "You published that already, and only the first claim counts."

  _ = session.respond("study 10")
  listing = session.respond("fragments").lines()
  expect listing[2] == "   2   ke mu     == |+            You, Prof. Quill"
  expect listing[10] == "  10   AX EZ UL  li mu so         Dr. Orlo, You"
}

test "a game is the same with questions before each move" {
  var plain = Session(1), curious = Session(1)
  for typed in [
    "study 1",
    "study 2",
    "study 3",
    "publish mu |+",
    "study 7",
    `publish so /\`,
    "quit",
  ] {
    for question in ["nudge", "why ba >>", "why mu |+"] { _ = curious.respond(question) }
    expect curious.respond(typed) == plain.respond(typed)
  }
}

test "nothing is called open but a pair that your evidence doesn't settle" (seed: Int) {
  set_time_limit(120s)
  var rng = random.new(seed), session = Session(seed)
  for id in rng.sample(List.filled_by(stone.fragment_count, id => id), rng.below(5)) {
    _ = session.respond("study {id + 1}")
  }

  for typed in ["", "help", "fragments", "notes", "journal", "hint", "nudge"] {
    expect not session.respond(typed).contains("open")
  }

  evidence = session.game.evidence(:you)
  for pair in rng.sample(helpers.all_pairs(), 5) {
    is_settled = deduction.forces(evidence, pair) or deduction.rules_out(evidence, pair)
    expect session.respond("why {pair}").contains("open") == not is_settled
  }
}
