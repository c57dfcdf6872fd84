import ./helpers { new_game }
import ./reading { Word }

fn true_match(game: Game, word: Word, index: Int) -> Match {
  game.stone.truth.matches_for(word)[index]
}

fn false_match(game: Game) -> Match {
  Match { first: game.stone.truth.sign(0, 0), second: game.stone.truth.sign(1, 1) }
}

fn scores(game: Game) -> List<Int> { Scholar.all.map(who => journal.score(game.papers, who)) }

test "a word's matches are a link, a breakthrough and a footnote, in any order" {
  var game = new_game(1)
  order = each([0, 1, 2], [0, 2, 1], [1, 0, 2], [1, 2, 0], [2, 0, 1], [2, 1, 0])
  for index in order { game.play(:publish(true_match(game, 0, index))) }
  expect scores(game) == [2, 5, 1]
  expect game.papers.map(paper => paper.is_proven) == [false, false, true]
}

test "a match of another word is no breakthrough" {
  var game = new_game(1)
  for word in 0..3 { game.play(:publish(true_match(game, word, word))) }
  expect scores(game) == [2, 2, 2]
}

test "a wrong claim costs credit, and tells everyone" {
  var game = new_game(1)
  wrong = false_match(game)
  game.play(:publish(wrong))
  expect scores(game) == [-3, 0, 0]
  expect game.evidence(:quill) == [Clue.refuted(wrong)]
}

test "a second claim earns nothing, and keeps the turn" {
  var game = new_game(1)
  pair = each(true_match(game, 0, 0), false_match(game))
  game.play(:publish(pair))
  expect game.play(:publish(pair)) fails :already_published(Paper { author: :you, .. })
  expect game.turn == :orlo and scores(game)[1] == 0
}

test "a study is private, and each scholar may make it once" {
  var game = new_game(1)
  game.play(:study(4))
  expect game.evidence(:you) == [game.stone.clue(4)]
  expect game.evidence(:orlo).is_empty()
  game.play(:study(4))
  game.play(:study(5))
  expect game.play(:study(4)) fails :already_studied
}

test "the game ends when the journal leaves only one reading" {
  var game = new_game(1)
  for word in 0..6 {  // The last word follows by elimination.
    for index in 0..2 {
      expect not game.is_over()
      game.play(:publish(true_match(game, word, index)))
    }
  }

  expect game.is_over()
  expect game.play(:study(0)) fails :game_over
}
