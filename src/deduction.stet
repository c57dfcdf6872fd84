// Decides exactly what evidence forces, by searching for a reading that does without it.
part proofs/deduction

import random { Rng }
import ./clues { Clue, fits, is_forced, is_ruled_out, settles }
import ./grid as grids { Grid }
import ./reading { Reading, Word }
import ./signs { Match, Script, Sign, match_count, word_count }

// Random numbers for a search or an estimate that isn't a rival's own. The seed is fixed so that
// the same evidence always gets the same reply, and asking uses up none of the rivals' numbers. Any
// seed would do, but another would reorder `forced_matches`, and so change how old stones play.
pub fn fixed_rng() -> Rng { random.new(0) }

pub fn forces(evidence: [Clue], pair: Match) -> Bool {
  claim result == is_forced(evidence, pair)

  grid_forces(Grid.of(evidence), pair)
}

pub fn rules_out(evidence: [Clue], pair: Match) -> Bool {
  claim result == is_ruled_out(evidence, pair)

  var grid = Grid.of(evidence), rng = fixed_rng()
  grid.note(:confirmed(pair))
  search(grid, edit rng) is none
}

// What the sign could still mean in another script.
pub fn possible_meanings(evidence: [Clue], sign: Sign, script: Script) -> List<Sign> {
  require script != sign.script
  claim every other in result { other.script == script }
  claim every other: Sign, pair: Match {
    if other.script == script and Match.between(sign, other) == pair {
      result.has(other) == not is_ruled_out(evidence, pair)
    }
  }

  signs.signs_of(script).filter(other => not rules_out(evidence, Match.joining(sign, other)))
}

pub fn forced_matches(evidence: [Clue]) -> List<Match> {
  claim every pair: Match { result.has(pair) == is_forced(evidence, pair) }
  claim (result.size == match_count) == settles(evidence)

  // A forced match is in every reading that fits, so any one of them lists all the candidates.
  reading = any_reading(evidence)
  forced = reading.matches().filter(pair => forces(evidence, pair))
  prove if forced.size == match_count { settles(evidence) } by {
    one_reading_settles(evidence, reading)
  }

  forced
}

pub fn is_conclusive(evidence: [Clue]) -> Bool {
  claim result == settles(evidence)

  forced_matches(evidence).size == match_count
}

// Draws one of the readings that fit the evidence. Any can come up, though not equally often.
pub fn imagine(evidence: [Clue], edit rng: Rng) -> Reading {
  claim fits(result, evidence)

  search(Grid.of(evidence), edit rng) else panic("the evidence contradicts itself")
}

// One reading that fits the evidence, and always the same one.
pub fn any_reading(evidence: [Clue]) -> Reading {
  claim fits(result, evidence)

  var rng = fixed_rng()
  imagine(evidence, edit rng)
}

// Leaves the grid pinning just the matches that it forces. `known` is any reading that it allows.
pub fn pin_forced(edit grid: Grid, known: Reading) {
  claim every reading: Reading { grid.allows(reading) == (old grid).allows(reading) }
  claim every pair: Match {
    if (old grid).allows(known) { grid.pins(pair) == grid.forces(pair) }
  }

  grid.follow_chains()
  matches = known.matches()
  for at, pair in matches {
    invariant every reading: Reading { grid.allows(reading) == (old grid).allows(reading) }
    invariant every done in matches[..at] {
      if (old grid).allows(known) and (old grid).forces(done) {
        grid.has_no_other(done.first, done.second)
      }
    }

    // Chains seldom miss a match, so these quick tests spare nearly every search.
    if grid.pins(pair)
        or can_trade(grid, known, pair.first)
        or can_trade(grid, known, pair.second) {
      continue
    }

    if grid_forces(grid, pair) { grid.note(:confirmed(pair)) }
  }

  prove every pair: Match {
    if (old grid).allows(known) and grid.forces(pair) { grid.pins(pair) }
  } by {
    grids.last_candidate_is_pinned(grid, known, pair)
  }
}

// Whether the grid would still allow the reading if this sign traded words with another.
fn can_trade(grid: Grid, reading: Reading, sign: Sign) -> Bool {
  claim every pair: Match {
    if result and grid.allows(reading) and (pair.first == sign or pair.second == sign) {
      not grid.forces(pair)
    }
  }

  for place in 0..word_count {
    other = Sign { script: sign.script, place }
    if other != sign
        and may_mean(grid, reading, sign, reading.word(other))
        and may_mean(grid, reading, other, reading.word(sign)) {
      proof trade_is_allowed(grid, reading, sign, other)
      return true
    }
  }

  false
}

// Whether the sign may match both of the word's signs in the other scripts.
fn may_mean(grid: Grid, reading: Reading, sign: Sign, word: Word) -> Bool {
  grid.may_match(sign, reading.sign((sign.script + 1) % 3, word))
    and grid.may_match(sign, reading.sign((sign.script + 2) % 3, word))
}

fn grid_forces(take grid: Grid, pair: Match) -> Bool {
  claim result == (old grid).forces(pair)

  var rng = fixed_rng()
  grid.note(:refuted(pair))
  search(grid, edit rng) is none
}

fn search(take grid: Grid, edit rng: Rng) -> Reading? {
  claim if result is some(reading) { (old grid).allows(reading) }
  claim if result is none {
    every reading: Reading { not (old grid).allows(reading) }
  }

  claim terminates
  claim never panics except ["deep recursion"]
  decreases grid.uncrossed_cell_count()

  grid.follow_chains()
  proof grids.narrowing_crosses_out_cells(grid, old grid)
  (sign, script) = tightest_choice(grid) else return read_off(grid)
  candidate = try rng.choice(grid.candidates(sign, script))
  guess = Match.between(sign, candidate) else panic("a sign is settled in its own script")

  var with_guess = grid
  with_guess.note(:confirmed(guess))

  // The sign had another candidate, so the guess has crossed something out.
  prove not grid.is_only_candidate(sign, candidate)
  prove with_guess != grid
  if search(with_guess, edit rng) is some(reading) { return reading }

  grid.note(:refuted(guess))
  search(grid, edit rng)
}

// Whether each sign has just one candidate in each script.
spec fn is_settled(grid: Grid) -> Bool {
  every sign: Sign, script: Script { grid.only_candidate(sign, script) is not none }
}

// Finds the unsettled sign with the fewest candidates in some script, which may be none at all.
fn tightest_choice(grid: Grid) -> (Sign, Script)? {
  claim if result is none { is_settled(grid) }
  claim if result is some((sign, script)) { grid.candidate_count(sign, script) != 1 }

  var tightest: (Sign, Script)? = none, fewest = word_count + 1
  for own_script in 0..3 {
    for place in 0..word_count {
      sign = Sign { script: own_script, place }
      for script in 0..3 {
        count = grid.candidate_count(sign, script)
        if count != 1 and count < fewest {
          tightest = (sign, script)
          fewest = count
        }
      }
    }
  }

  tightest
}

// Turns a settled grid into a reading, whose words are numbered by the first script's places.
fn read_off(grid: Grid) -> Reading {
  proved require is_settled(grid) and grid.is_chained()
  claim grid.allows(result)

  var reading = Reading.in_order()
  for script in 1..3 {
    for place in 0..word_count {
      invariant every done: Sign {
        if done.script < script or (done.script == script and done.place < place) {
          grid.may_match(done, Sign { script: 0, place: reading.word(done) })
        }
      }

      sign = Sign { script, place }
      counterpart = grid.only_candidate(sign, 0) else panic("the grid isn't settled")
      reading.assign(sign, counterpart.place)
    }
  }

  prove every a: Sign, b: Sign {
    if reading.word(a) == reading.word(b) { grid.may_match(a, b) }
  } by {
    river_joins(grid, a, b, Sign { script: 0, place: reading.word(a) })
  }

  reading
}
