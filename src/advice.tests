import random
import ./game { Move }
import ./helpers { all_pairs, new_game }
import ./sources

test "lines are listed once each" {
  (size, count) = each((2, 21), (3, 35))
  lines = lines_of(1, size)
  expect lines.size == count and Set.of(lines).size == count
  expect lines.all(line => line.script == 1 and line.size() == size)
}

test "a suggested fragment can be studied, and the pair is then settled" (seed: Int) {
  set_time_limit(120s)
  var game = new_game(seed), rng = random.new(seed)
  for _ in 0..rng.below(18) {
    unstudied = game.view(game.turn).unstudied()
    move: Move = if rng.chance(0.7) {
      :study(unstudied[rng.below(unstudied.size)])
    } else {
      :publish(all_pairs()[rng.below(all_pairs().size)])
    }

    if game.refusal(move) is none { game.play(move) }
  }

  me = game.turn
  for pair in rng.sample(all_pairs(), 20) {
    id = fragment_to_settle(game.view(me), pair) else continue
    var later = copy game
    later.play(:study(id))
    expect sources.conclude(sources.held_by(later.view(me)), pair) is not none
  }
}
