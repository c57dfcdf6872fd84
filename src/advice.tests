import random
import ./helpers { after_random_moves, all_pairs }
import ./sources

test "lines are listed once each" {
  (size, count) = each((2, 21), (3, 35))
  lines = lines_of(1, size)
  expect lines.size == count and Set.of(lines).size == count
  expect lines.all(line => line.script == 1 and line.size() == size)
}

test "a suggested fragment can be studied, and the pair is then settled" (seed: Int) {
  set_time_limit(120s)
  var rng = random.new(seed)
  game = after_random_moves(seed, edit rng)
  me = game.turn
  for pair in rng.sample(all_pairs(), 20) {
    id = fragment_to_settle(game.view(me), pair) else continue
    var later = copy game
    later.play(:study(id))
    expect sources.conclude(sources.held_by(later.view(me)), pair) is not none
  }
}
