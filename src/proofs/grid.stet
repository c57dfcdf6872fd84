// Lemmas about grids.
part of grid

proof fn allows_pair(grid: Grid, reading: Reading, a: Sign, b: Sign) {
  claim if grid.allows(reading) and reading.word(a) == reading.word(b) { grid.may_match(a, b) }
}

proof fn last_candidate_matches(grid: Grid, reading: Reading, sign: Sign, candidate: Sign) {
  require grid.allows(reading), grid.has_no_other(sign, candidate)
  claim reading.word(sign) == reading.word(candidate)

  allows_pair(grid, reading, sign, reading.counterpart(sign, candidate.script))
}

pub proof fn last_candidate_is_pinned(grid: Grid, reading: Reading, pair: Match) {
  require grid.allows(reading), reading.has(pair), grid.has_no_other(pair.first, pair.second)
  claim grid.pins(pair)

  prove grid.may_match(pair.first, pair.second)
  prove every place in 0..word_count {
    if grid.may_match(pair.first, Sign { script: pair.second.script, place }) {
      place == pair.second.place
    }
  } by {
    is_last_candidate(grid, pair.first, pair.second, Sign { script: pair.second.script, place })
  }

  prove grid.is_only_candidate(pair.first, pair.second)
}

proof fn is_last_candidate(grid: Grid, sign: Sign, candidate: Sign, other: Sign) {
  require grid.has_no_other(sign, candidate),
    other.script == candidate.script,
    grid.may_match(sign, other)
  claim other == candidate
}

proof fn match_is_linked(grid: Grid, reading: Reading, a: Sign, b: Sign, script: Script) {
  require grid.allows(reading), reading.word(a) == reading.word(b)
  claim grid.is_linked(a, b, script)

  spec link = Sign { script, place: reading.counterpart(a, script).place }
  allows_pair(grid, reading, a, link)
  allows_pair(grid, reading, b, link)
}

proof fn compared_signs_agree(grid: Grid, reading: Reading, a: Line, b: Line, x: Sign, y: Sign) {
  require grid.allows(reading), grid.has_compared(a, b)
  require x.script == a.script, y.script == b.script, reading.word(x) == reading.word(y)
  claim a.has[x.place] == b.has[y.place]
}

proof fn noted_clue_agrees(grid: Grid, reading: Reading, clue: Clue) {
  require grid.allows(reading), grid.has_noted(clue)
  claim agrees(reading, clue)

  match clue {
    :parallel(a, b) => {
      prove every word in 0..word_count {
        a.has[reading.sign(a.script, word).place] == b.has[reading.sign(b.script, word).place]
      } by {
        compared_signs_agree(
          grid,
          reading,
          a,
          b,
          reading.sign(a.script, word),
          reading.sign(b.script, word),
        )
      }
    }
    :confirmed(pair) => last_candidate_matches(grid, reading, pair.first, pair.second)
    :refuted(pair) => allows_pair(grid, reading, pair.first, pair.second)
  }
}

// Numbers every cell, so that they can be counted.
spec fn Grid.is_uncrossed_at(self, cell: Int) -> Bool {
  0 <= cell < sign_count * sign_count
    and @may_match(sign_at(cell / sign_count), sign_at(cell % sign_count))
}

spec fn sign_at(index: Int) -> Sign {
  require 0 <= index < sign_count

  Sign { script: index / word_count, place: index % word_count }
}

// A pair has two cells, one each way round, and each sign has one with itself.
pub spec fn Grid.uncrossed_cell_count(self) -> Int {
  claim result >= 0

  range_list(0, sign_count * sign_count).count(cell => @is_uncrossed_at(cell))
}

// This is why following chains and searching come to an end.
pub proof fn narrowing_crosses_out_cells(narrower: Grid, wider: Grid) {
  require narrower.is_within(wider)
  claim narrower == wider or narrower.uncrossed_cell_count() < wider.uncrossed_cell_count()

  prove every a: Sign, b: Sign {
    if narrower.may_match(a, b) != wider.may_match(a, b) {
      narrower.uncrossed_cell_count() < wider.uncrossed_cell_count()
    }
  } by {
    spec cell = (a.script * word_count + a.place) * sign_count + b.script * word_count + b.place

    fewer_uncrossed(narrower, wider, cell, sign_count * sign_count)
  }

  if narrower.uncrossed_cell_count() >= wider.uncrossed_cell_count() { same_cells(narrower, wider) }
}

proof fn same_cells(one: Grid, other: Grid) {
  require every a: Sign, b: Sign { one.may_match(a, b) == other.may_match(a, b) }
  claim one == other

  prove every script: Script, place: Place, across: Script, column: Place {
    one.rows[script][place][across][column] == other.rows[script][place][across][column]
  } by {
    same_cell(one, other, Sign { script, place }, Sign { script: across, place: column })
  }
}

proof fn same_cell(one: Grid, other: Grid, a: Sign, b: Sign) {
  require every x: Sign, y: Sign { one.may_match(x, y) == other.may_match(x, y) }
  claim one.may_match(a, b) == other.may_match(a, b)
}

proof fn fewer_uncrossed(narrower: Grid, wider: Grid, crossed: Int, end: Int) {
  require 0 <= crossed,
    0 <= end,
    wider.is_uncrossed_at(crossed) and not narrower.is_uncrossed_at(crossed)
  require every cell in 0..end {
    if narrower.is_uncrossed_at(cell) { wider.is_uncrossed_at(cell) }
  }

  claim range_list(0, end).count(cell => narrower.is_uncrossed_at(cell)) + Int(crossed < end)
    <= range_list(0, end).count(cell => wider.is_uncrossed_at(cell))

  if end > 0 { fewer_uncrossed(narrower, wider, crossed, end - 1) }
}
