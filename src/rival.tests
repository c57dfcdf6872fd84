import ./game { Game }
import ./helpers { line, new_game, pair, parallel }
import ./journal { Paper }
import ./stone { Exhibit }

// Dr. Orlo can prove do ##, ba == and ke <>, and you've studied every fragment with these faces.
fn view_when_you_hold(faces: [Text]) -> View {
  var all_faces: List<Text> = ["ba do", "do ke"] + faces
  all_faces.grow_to(stone.fragment_count, "do so")
  var studies = [0, 1].map(fragment => Study { scholar: :orlo, fragment })
  for at in 0..faces.size { studies.push(Study { scholar: :you, fragment: 2 + at }) }

  View {
    me: :orlo,
    exhibits: all_faces.map(face => Exhibit { face: line(face), crusted_script: 1 }),
    studies,
    papers: [],
    evidence: [parallel("ba do", "## =="), parallel("do ke", "<> ##")],
  }
}

test "a rival publishes the match that gives least away" (seed: Int) {
  var rng = random.new(seed)
  decision = decide(view_when_you_hold(["ba li", "do mu"]), each(guarded, bold), edit rng)
  expect decision == Decision { move: :publish(pair("ke", "<>")), giveaway: 0.0 }
}

test "when every match would help you, only the bold rival publishes" (seed: Int) {
  var rng = random.new(seed)
  view = view_when_you_hold(["ba li", "do mu", "ke ra"])
  expect decide(view, guarded, edit rng) is Decision { move: :study(_), is_holding_back: true, .. }
  expect decide(view, bold, edit rng).move is :publish(_)
}

test "rivals finish every game, and the guarded one proves all it publishes" (seed: Int) {
  set_time_limit(120s)
  var game = new_game(seed), rng = random.new(seed)
  while not game.is_over() {
    temper = if game.turn == :orlo { guarded } else { bold }
    game.play(decide(game.view(game.turn), temper, edit rng).move)
  }

  expect game.papers.all(paper => paper.author != :orlo or paper.is_proven)
}

test "a footnote that takes a search to prove isn't called a held-back paper" {
  // Wrong claims leave <> and ## to ba and do, so the journal alone forces ke ==.
  var wrong: List<Match> = [pair("ba", "=="), pair("do", "==")]
  for glyph in ["/\\", ">>", "|+", "::"] {
    for river in ["ba", "do", "ke"] { wrong.push(pair(river, glyph)) }
  }

  // You can match == to Tower, so as a link it would hand you a breakthrough.
  var faces: List<Text> = ["== ::", "== >>"]
  faces.grow_to(stone.fragment_count, "<> ##")
  papers =
    wrong.map(claimed => Paper { author: :you, pair: claimed, verdict: :wrong, is_proven: false })
  view = View {
    me: :orlo,
    exhibits: faces.map(face => Exhibit { face: line(face), crusted_script: 2 }),
    studies: [0, 1].map(fragment => Study { scholar: :you, fragment }),
    papers,
    evidence: journal.public_evidence(papers),
  }

  var rng = random.new(1)
  expect view.provable() == [pair("ke", "==")]
  expect not has_more_than_footnotes(view, view.provable())
  expect decide(view, guarded, edit rng)
    == Decision { move: :publish(pair("ke", "==")), giveaway: 0.0 }
}
