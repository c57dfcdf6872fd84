// Decides exactly what evidence forces, by searching for a reading that does without it.
import random { Rng }
import ./clues { Clue, is_forced }
import ./grid { Grid }
import ./reading { Reading }
import ./signs { Match, Script, Sign, word_count }

pub fn forces(evidence: [Clue], pair: Match) -> Bool {
  claim if result { is_forced(evidence, pair) }

  var grid = Grid.of(evidence), rng = random.new(0)
  grid.note(:refuted(pair))
  search(grid, edit rng) is none
}

pub fn forced_matches(evidence: [Clue]) -> List<Match> {
  claim every pair in result { is_forced(evidence, pair) }

  // A forced match is in every reading that fits, so any one of them lists all the candidates.
  var rng = random.new(0)
  imagine(evidence, edit rng).matches().filter(pair => forces(evidence, pair))
}

pub fn is_conclusive(evidence: [Clue]) -> Bool { forced_matches(evidence).size == 3 * word_count }

// Draws one of the readings that fit the evidence. Any can come up, though not equally often.
pub fn imagine(evidence: [Clue], edit rng: Rng) -> Reading {
  search(Grid.of(evidence), edit rng) else panic("the evidence contradicts itself")
}

fn search(take grid: Grid, edit rng: Rng) -> Reading? {
  claim if result is none {
    every reading: Reading { not (old grid).allows(reading) }
  }

  grid.follow_chains()
  (sign, script) = tightest_choice(grid) else return read_off(grid)
  candidate = try rng.choice(grid.candidates(sign, script))
  guess = Match.between(sign, candidate) else panic("a sign is settled in its own script")

  var with_guess = grid
  with_guess.note(:confirmed(guess))
  if search(with_guess, edit rng) is some(reading) { return reading }

  grid.note(:refuted(guess))
  search(grid, edit rng)
}

// Finds the unsettled sign with the fewest candidates in some script, which may be none at all.
fn tightest_choice(grid: Grid) -> (Sign, Script)? {
  var tightest: (Sign, Script)? = none, fewest = word_count + 1
  for own_script in 0..3 {
    for place in 0..word_count {
      sign = Sign { script: own_script, place }
      for script in 0..3 {
        count = grid.candidate_count(sign, script)
        if count != 1 and count < fewest {
          tightest = (sign, script)
          fewest = count
        }
      }
    }
  }

  tightest
}

// Turns a settled grid into a reading, whose words are numbered by the first script's places.
fn read_off(grid: Grid) -> Reading {
  var reading = Reading.in_order()
  for script in 1..3 {
    for place in 0..word_count {
      sign = Sign { script, place }
      counterpart = grid.only_candidate(sign, 0) else panic("the grid isn't settled")
      reading.assign(sign, counterpart.place)
    }
  }

  reading
}
