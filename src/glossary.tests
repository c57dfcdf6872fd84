import ./helpers { new_game }

fn squeezed_lines(text: Str) -> List<Text> {
  text.lines().map(line => line.words().list().join(" "))
}

test "the glossary credits each discovery, and lists wrong claims apart" {
  var game = new_game(1)
  matches = game.stone.truth.matches_for(0)
  wrong = Match { first: matches[0].first, second: game.stone.truth.sign(1, 1) }
  for pair in [matches[2], wrong, matches[0]] { game.play(:publish(pair)) }

  lines = squeezed_lines(page(game, Map.of_pairs([(matches[2], 2)])))
  expect lines[2] == "{game.stone.text.nouns[0]} {matches[2]} You conjecture +2 link 2"
  expect lines[3] == "{matches[0]} Prof. Quill conjecture +5 breakthrough"
  expect lines[4] == "{matches[1]} nobody"
  expect lines[23] == "(errata) {wrong} Dr. Orlo conjecture -3 wrong"
  expect lines.last_items(2)
    == ["Final credit: You 2, Dr. Orlo -3, Prof. Quill 5.", "You left early, so nobody wins."]
}

test "the most credit wins, and a tie is shared" {
  pair = helpers.pair("ba", "##")
  yours = Paper { author: :you, pair, verdict: :link, is_proven: true }
  expect verdict([yours]).starts_with("You win.")
  expect verdict([yours, Paper { ..yours, author: :orlo, verdict: :breakthrough }])
    .starts_with("Dr. Orlo wins")
  expect verdict([yours, Paper { ..yours, author: :quill }])
    == "You and Prof. Quill share the honor."
}
