import ./helpers { orlo_view, pair }
import ./journal { Paper }

fn outlook(view: View) -> Outlook {
  var rng = random.new(1)
  Outlook(view, edit rng)
}

test "a claim gives nothing away to scholars who know nothing" {
  expect outlook(orlo_view([], [])).giveaway(pair("ba", "=="))
    == Giveaway { matches: 0.0, credit: 0.0 }
}

test "a claim gives away the other half of a fragment that someone else holds" {
  estimates = outlook(orlo_view(["ba li"], [2]))
  expect estimates.giveaway(pair("ba", "==")) == Giveaway { matches: 1.0, credit: 2.0 }
  expect estimates.giveaway(pair("ke", "<>")).matches == 0.0
}

test "a word's second link gives away its third, as a footnote" {
  var view = orlo_view([], [])
  view.papers.push(Paper { author: :you, pair: pair("##", "OK"), verdict: :link, is_proven: false })
  expect outlook(view).giveaway(pair("do", "##")) == Giveaway { matches: 1.0, credit: 1.0 }
}

test "a word's first link hands a breakthrough to whoever holds another" {
  var view = orlo_view(["## ::", "## >>"], [2, 3])
  for id in [2, 3] { view.exhibits[id].crusted_script = 2 }

  // Your match from ## to Tower goes from a link to a breakthrough.
  expect outlook(view).giveaway(pair("do", "##")) == Giveaway { matches: 1.0, credit: 3.0 }
}

test "someone with the same fragments may publish first" {
  expect outlook(orlo_view([], [0])).chance_of_scoop(pair("do", "##")) == 0.0
  expect outlook(orlo_view([], [0, 1])).chance_of_scoop(pair("do", "##")) == 1.0
}

test "a fragment with one unknown sign promises a link, and a known one nothing" {
  estimates = outlook(orlo_view(["ba li"], []))
  expect estimates.prospect(2).credit == 2.0
  expect estimates.prospect(0) == Prospect { crossed_out: 0.0, credit: 0.0 }
}

test "a proven match is certain, and an open one isn't" {
  estimates = outlook(orlo_view([], []))
  expect estimates.chance_of(pair("do", "##")) == 1.0
  expect 0.0 < estimates.chance_of(pair("li", "::")) < 0.5
}

test "the claim that ends the game gives nothing away" {
  var game = helpers.new_game(1)
  for word in 0..5 {
    for claimed in game.stone.truth.matches_for(word)[..2] { game.play(:publish(claimed)) }
  }

  last_word = game.stone.truth.matches_for(5)
  game.play(:publish(last_word[0]))
  view = helpers.all_seeing_view(game, :orlo)
  expect outlook(view).giveaway(last_word[1]) == Giveaway { matches: 0.0, credit: 0.0 }
}
