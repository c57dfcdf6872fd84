import ./game { Game }
import ./helpers { line, new_game, orlo_view, pair }
import ./stone { Exhibit }

test "a rival publishes the match that gives least away" (seed: Int) {
  var rng = random.new(seed)
  decision = decide(orlo_view(["ba li", "do mu"], [2, 3]), each(guarded, bold), edit rng)
  expect decision == Decision { move: :publish(pair("ke", "<>")), giveaway: 0.0 }
}

test "when every match would help you, only the bold rival publishes" (seed: Int) {
  var rng = random.new(seed)
  view = orlo_view(["ba li", "do mu", "ke ra"], [2, 3, 4])
  expect decide(view, guarded, edit rng) is Decision { move: :study(_), is_holding_back: true, .. }
  expect decide(view, bold, edit rng).move is :publish(_)
}

test "rivals finish every game, and the guarded one proves all it publishes" (seed: Int) {
  set_time_limit(120s)
  var game = new_game(seed), rng = random.new(seed)
  while not game.is_over() {
    temper = if game.turn == :orlo { guarded } else { bold }
    game.play(decide(game.view(game.turn), temper, edit rng).move)
  }

  expect game.papers.all(paper => paper.author != :orlo or paper.is_proven)
}

test "a footnote that takes a search to prove isn't called a held-back paper" {
  // The journal alone forces ke ==.
  papers = helpers.papers_that_take_a_search().filter_map(source => match source {
    :paper(paper) => some(paper)
    :fragment(_, _) => none
  })

  // You can match == to Tower, so as a link it would hand you a breakthrough.
  var faces: List<Text> = ["== ::", "== >>"]
  faces.grow_to(stone.fragment_count, "<> ##")
  view = View {
    me: :orlo,
    exhibits: faces.map(face => Exhibit { face: line(face), crusted_script: 2 }),
    cleaned: List.filled(stone.fragment_count, none),
    studies: [0, 1].map(fragment => Study { scholar: :you, fragment }),
    papers,
  }

  var rng = random.new(1)
  expect view.provable() == [pair("ke", "==")]
  expect not has_more_than_footnotes(view, view.provable())
  expect decide(view, guarded, edit rng)
    == Decision { move: :publish(pair("ke", "==")), giveaway: 0.0 }
}
