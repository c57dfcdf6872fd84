// Lemmas about the search.
part of deduction

// If all of a reading's matches are forced, no reading that fits has room for another.
pub proof fn one_reading_settles(evidence: [Clue], known: Reading) {
  require every pair: Match {
    if known.has(pair) { is_forced(evidence, pair) }
  }

  claim settles(evidence)

  prove every reading: Reading, pair: Match {
    if fits(reading, evidence) and reading.has(pair) { is_forced(evidence, pair) }
  } by {
    spec forced = Match {
      first: pair.first,
      second: known.counterpart(pair.first, pair.second.script),
    }

    prove is_forced(evidence, forced)
    prove reading.has(forced)
    prove forced == pair
  }
}

// In a settled grid, two signs that may match the same River sign may match each other.
proof fn river_joins(grid: Grid, a: Sign, b: Sign, river: Sign) {
  require is_settled(grid), grid.is_chained(), river.script == 0
  require grid.may_match(a, river), grid.may_match(b, river)
  claim grid.may_match(a, b)

  // The hard case is a Wedge sign and a Tower sign, whose one match has to run by way of River.
  spec wedge = if a.script == 1 { a } else { b }
  if a.script != b.script and a.script != 0 and b.script != 0 {
    if grid.only_candidate(wedge, 2) is some(only) { prove grid.is_linked(wedge, only, 0) }
  }
}

// The reading in which the two signs have traded words has none of the first one's matches.
proof fn trade_is_allowed(grid: Grid, reading: Reading, sign: Sign, other: Sign) {
  require sign.script == other.script, sign != other
  require may_mean(grid, reading, sign, reading.word(other))
  require may_mean(grid, reading, other, reading.word(sign))
  claim every pair: Match {
    if grid.allows(reading) and (pair.first == sign or pair.second == sign) {
      not grid.forces(pair)
    }
  }

  spec trade = traded(reading, sign, other)
  if grid.allows(reading) { prove grid.allows(trade) }
}

fn traded(take reading: Reading, sign: Sign, other: Sign) -> Reading {
  claim every x: Sign {
    if sign.script == other.script {
      result.word(x)
        == (old reading).word(if x == sign { other } else if x == other { sign } else { x })
    }
  }

  reading.assign(sign, reading.word(other))
  reading
}
