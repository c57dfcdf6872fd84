import ./game { Game }
import ./helpers { new_game, pair, paper }
import ./sources { conclude, held_by }
import ./stone { FragmentId }

// You study these fragments of stone 1, while the rivals study others.
fn game_after(studies: [FragmentId]) -> Game {
  var game = new_game(1)
  for at, id in studies {
    for fragment in [id, 11 - at, 11 - at] { game.play(:study(fragment)) }
  }

  game
}

fn chosen(game: Game, a: Str, b: Str) -> List<Text> {
  held = held_by(game.view(:you))
  conclusion = conclude(held, pair(a, b)) else panic("the pair is open")
  choose(held, conclusion).map(source => match source {
    :fragment(id, _) => "{id + 1}"
    :paper(paper) => "{paper.pair}"
  })
}

test "the order of study doesn't change the sources" {
  expect chosen(game_after([2, 1, 0]), "ke", "==") == chosen(game_after([0, 1, 2]), "ke", "==")
  expect chosen(game_after([2, 1, 0]), "mu", "|+") == ["2", "3"]
}

test "fragments alone are preferred to a mix, the journal to both, and the pair's paper to all" {
  var game = game_after([0, 1, 2])
  game.play(:publish(pair("ke", "==")))
  expect chosen(game, "mu", "|+") == ["2", "3"]  // Fragment 2 and the paper would do too.
  game.play(:publish(pair("|+", "AX")))
  game.play(:publish(pair("mu", "AX")))
  expect chosen(game, "mu", "|+") == ["|+ means AX", "mu means AX"]
  game.play(:publish(pair("mu", "|+")))
  expect chosen(game, "mu", "|+") == ["mu means |+"]
}

test "a chain of two papers is preferred to ruling out six other signs, wherever it comes" {
  chain = [paper("ba", "AX", :link), paper("<>", "AX", :breakthrough)]
  wrong = helpers.line("<>").others().signs().map(sign => paper("ba", sign.glyph(), :wrong))
  held: List<Source> = if each(true, false) { chain + wrong } else { wrong + chain }
  expect choose(held, Conclusion { pair: pair("ba", "<>"), is_match: true }) == chain
}
