import ./helpers {
  after_three_guesses, after_three_studies, new_game, session_after, squeezed_lines,
}

test "the glossary credits each discovery, and lists wrong claims apart" {
  var game = new_game(1)
  matches = game.stone.truth.matches_for(0)
  wrong = Match { first: matches[0].first, second: game.stone.truth.sign(1, 1) }
  for pair in [matches[2], wrong, matches[0]] { game.play(:publish(pair)) }

  backstories = Map.of_pairs([(matches[2], Backstory { held: [], unlocked: 2 })])
  lines = squeezed_lines(page(game, backstories))
  expect lines[2] == "{game.stone.text.nouns[0]} {matches[2]} You conjecture +2 link 2"
  expect lines[3] == "{matches[0]} Prof. Quill conjecture +5 breakthrough"
  expect lines[4] == "{matches[1]} nobody"
  expect lines[23] == "(errata) {wrong} Dr. Orlo conjecture -3 wrong"
  expect lines.last_items(2)
    == ["Final credit: You 2, Dr. Orlo -3, Prof. Quill 5.", "You left early, so nobody wins."]
}

test "after only wrong claims, every match is nobody's, and the errata follow in order" {
  var session = session_after(1, ["publish ba ##", "publish ba <>"])
  lines = squeezed_lines(session.respond("quit"))
  expect lines[2..23].all(line => line.ends_with(" nobody"))
  expect lines[23..27] == [
    "(errata) ba means ## You conjecture -3 wrong",
    "ba means <> You conjecture -3 wrong",
    "",
    "THE STONE READS",
  ]

  expect not lines.has("HOW IT WAS READ")
  expect lines.has("Final credit: You -6, Dr. Orlo 0, Prof. Quill 0.")
}

test "the most credit wins, and a tie is shared" {
  pair = helpers.pair("ba", "##")
  yours = Paper { author: :you, pair, verdict: :link, is_proven: true }
  expect who_won([yours]).starts_with("You win.")
  expect who_won([yours, Paper { ..yours, author: :orlo, verdict: :breakthrough }])
    .starts_with("Dr. Orlo wins")
  expect who_won([yours, Paper { ..yours, author: :quill }])
    == "You and Prof. Quill share the honor."
}

test "whoever ties, they're listed with commas and one last and" {
  tied = Scholar.all.filter(_ => each(true, false))
  if tied.size < 2 { return }
  pair = helpers.pair("ba", "##")
  papers = tied.map(author => Paper { author, pair, verdict: :link, is_proven: true })
  (others, last) = who_won(papers).cut_text(" and ")
  expect others.split_text(", ").list() == tied[..tied.size - 1].map(scholar => scholar.title)
  expect last == "{tied[tied.size - 1].title} share the honor."
}

test "a game that ends in a three-way tie lists the three with a comma" {
  var session = session_after(603, ["s 10", "s 4", "s 11", "s 6", "p so ::", "p ba UL", "p ## IV"])
  expect session.respond("p do <>").lines().last_items(2) == [
    "Final credit: You 14, Dr. Orlo 14, Prof. Quill 14.",
    "You, Dr. Orlo and Prof. Quill share the honor.",
  ]
}

test "a game that ends in a two-way tie needs no comma" {
  var session = session_after(71, ["s 3", "s 9", "s 5", "p so OK", "s 7", "p |+ EZ", "p mu YR"])
  expect session.respond("p ba AX").lines().last_items(2) == [
    "Final credit: You 11, Dr. Orlo 16, Prof. Quill 16.",
    "Dr. Orlo and Prof. Quill share the honor.",
  ]
}

fn how_it_was_read_in(ending: Str) -> List<Text> {
  (_, some(rest)) = ending.cut_text("\n\nHOW IT WAS READ\n") else panic("there's no heading")
  (section, some(_)) = rest.cut_text("\n\nTHE STONE READS\n") else panic("it's out of place")
  section.replace("\n    ", " ").lines().map(line => "{line.trim()}")
}

test "each proven link and breakthrough is traced to what its author held at the time" {
  var session = after_three_studies()
  for typed in ["publish mu |+", "study 7", `publish so /\`] { _ = session.respond(typed) }
  lines = how_it_was_read_in(session.respond("quit"))
  expect lines.size == 5
  expect lines[0] == "mu means AX, by Prof. Quill, from fragments 9 and 12."
  expect lines[1] == "mu means |+, by You, from fragments 2 and 3."
  expect lines[2] == "so means UL, by Prof. Quill, from fragments 9 and 12."
  expect lines[3].replace("3 and 7", "1 and 7")
    == `so means /\, by You, from fragments 1 and 7, and Prof. Quill's paper that so means UL.`
  expect lines[4] == "ke means ==, by Dr. Orlo, from fragments 3 and 4."
}

test "a conjecture isn't traced, even if it was right" {
  var session = after_three_guesses()
  expect how_it_was_read_in(session.respond("quit")) == [
    "== means EZ, by Dr. Orlo, from fragments 6 and 8.",
    ">> means UL, by Prof. Quill, from fragments 6 and 8.",
  ]
}

test "with nothing to trace, there's no heading" {
  var session = session_after(1, [])
  ending = session.respond("quit")
  expect not ending.contains("HOW IT WAS READ") and ending.contains("nobody\n\nTHE STONE READS\n")
}
