// Lemmas about games.
part of game

spec fn match_number(pair: Match) -> Int {
  (pair.first.script + pair.second.script - 1) * 49 + pair.first.place * 7 + pair.second.place
}

proof fn all_fragments_force(game: Game, me: Scholar, pair: Match) {
  require game.stone.truth.has(pair),
    every id in 0..stone.fragment_count { game.has_studied(me, id) }
  claim is_forced(game.evidence(me), pair)

  spec all = game.stone.fragments.map(fragment => fragment.clue())
  prove fits(game.stone.truth, all)
  prove is_forced(all, pair)
}
