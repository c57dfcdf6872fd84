import ./helpers { pair, parallel, sign }

fn followed(evidence: [Clue]) -> Grid {
  var grid = Grid.of(evidence)
  grid.follow_chains()
  grid
}

test "one fragment narrows its signs, and pins none" {
  grid = followed([parallel("ba do", "## ==")])
  expect grid.candidate_count(sign("ba"), 1) == 2
  expect grid.candidate_count(sign("ke"), 1) == 5
  expect grid.candidate_count(sign("ba"), 2) == 7
}

test "two fragments that share a sign pin three matches" {
  grid = followed([parallel("ba do", "## =="), parallel("do ke", "<> ##")])
  expect grid.pins(pair("do", "##")) and grid.pins(pair("ba", "==")) and grid.pins(pair("ke", "<>"))
}

test "matches chain across scripts, but only when chains are followed" {
  evidence: List<Clue> = [:confirmed(pair("ba", "##")), :confirmed(pair("##", "OK"))]
  expect not Grid.of(evidence).pins(pair("ba", "OK"))
  expect followed(evidence).pins(pair("ba", "OK"))
}

test "a wrong claim settles a fragment's pair" {
  grid = followed([parallel("ba do", "## =="), :refuted(pair("ba", "##"))])
  expect grid.pins(pair("ba", "==")) and grid.pins(pair("do", "##"))
}
