// The grid of a logic puzzle: which signs may still mean the same. Each step is proved to keep
// just the readings that it should.
part proofs/grid

import ./clues { Clue, Line, agrees, fits }
import ./reading { Reading }
import ./signs { Match, Place, Script, Sign, sign_count, word_count }

// Whether a sign may mean the same as each sign of each script.
type Row = [[Bool; word_count]; 3]

pub type Grid { rows: [[Row; word_count]; 3] }
  claim every a: Sign, b: Sign { @may_match(a, b) == @may_match(b, a) }
  // No sign means another of its own script.
  claim every a: Sign, b: Sign {
    if a.script == b.script and @may_match(a, b) { a == b }
  }

// Whether none of the reading's matches has been crossed out.
pub spec fn Grid.allows(self, reading: Reading) -> Bool {
  every a: Sign, b: Sign {
    if reading.word(a) == reading.word(b) { @may_match(a, b) }
  }
}

// Whether every reading that the grid allows has this match.
pub spec fn Grid.forces(self, pair: Match) -> Bool {
  every reading: Reading {
    if @allows(reading) { reading.has(pair) }
  }
}

// Whether all that the other grid has crossed out is crossed out here too.
pub spec fn Grid.is_within(self, other: Grid) -> Bool {
  every a: Sign, b: Sign {
    if @may_match(a, b) { other.may_match(a, b) }
  }
}

// Whether some sign of this script may mean both a and b.
pub spec fn Grid.is_linked(self, a: Sign, b: Sign, script: Script) -> Bool {
  any place in 0..word_count {
    @may_match(a, Sign { script, place }) and @may_match(b, Sign { script, place })
  }
}

// Whether the sign may mean this one, and no other of its script.
pub spec fn Grid.is_only_candidate(self, sign: Sign, only: Sign) -> Bool {
  every place in 0..word_count {
    @may_match(sign, Sign { script: only.script, place }) == (place == only.place)
  }
}

// Whether all the sign's candidates in a script are crossed out, except perhaps this one.
pub spec fn Grid.has_no_other(self, sign: Sign, candidate: Sign) -> Bool {
  every other: Sign {
    if other.script == candidate.script and @may_match(sign, other) { other == candidate }
  }
}

// Whether no sign that's on one line may mean a sign that's missing from the other.
pub spec fn Grid.has_compared(self, a: Line, b: Line) -> Bool {
  every x: Sign, y: Sign {
    if x.script == a.script and y.script == b.script and @may_match(x, y) {
      a.has[x.place] == b.has[y.place]
    }
  }
}

// Whether all that the clue rules out by itself is crossed out.
pub spec fn Grid.has_noted(self, clue: Clue) -> Bool {
  match clue {
    :parallel(a, b) => @has_compared(a, b)
    :confirmed(pair) =>
      @has_no_other(pair.first, pair.second) and @has_no_other(pair.second, pair.first)
    :refuted(pair) => not @may_match(pair.first, pair.second)
  }
}

// Whether each Wedge and Tower sign that may match can also be linked by way of River.
pub spec fn Grid.is_chained(self) -> Bool {
  every a: Sign, b: Sign {
    if a.script == 1 and b.script == 2 and @may_match(a, b) { @is_linked(a, b, 0) }
  }
}

// Any two signs of different scripts may mean the same.
fn Grid.blank() -> Grid {
  claim every a: Sign, b: Sign { result.may_match(a, b) == (a.script != b.script or a == b) }

  var rows = [[[[true; word_count]; 3]; word_count]; 3]
  for script in 0..3 {
    for place in 0..word_count {
      rows[script][place][script] = [false; word_count]
      rows[script][place][script][place] = true
    }
  }

  Grid { rows }
}

// Crosses out what each clue rules out by itself, and follows no chain.
pub fn Grid.of(evidence: [Clue]) -> Grid {
  claim every reading: Reading { result.allows(reading) == fits(reading, evidence) }

  var grid = Grid.blank()
  for clue in evidence { grid.note(clue) }
  grid
}

// Whether the pair hasn't been crossed out. The evidence may still settle it, either way.
pub fn Grid.may_match(self, a: Sign, b: Sign) -> Bool {
  @rows[a.script][a.place][b.script][b.place]
}

pub fn Grid.candidates(self, sign: Sign, script: Script) -> List<Sign> {
  claim every other in result { other.script == script and @may_match(sign, other) }
  claim every reading: Reading {
    if @allows(reading) { result.has(reading.counterpart(sign, script)) }
  }

  signs.signs_of(script).filter(other => @may_match(sign, other))
}

pub fn Grid.candidate_count(self, sign: Sign, script: Script) -> Int {
  claim 0 <= result <= word_count
  claim (result == 1) == (@only_candidate(sign, script) is not none)

  row = @rows[sign.script][sign.place][script]
  prove if row.count(is_candidate => is_candidate) == 1 {
    @only_candidate(sign, script) is not none
  } by {
    if row.find(true) is some(place) { prove @is_only_candidate(sign, Sign { script, place }) }
  }

  row.count(is_candidate => is_candidate)
}

// Returns the sign's counterpart in this script, if just one candidate is left.
pub fn Grid.only_candidate(self, sign: Sign, script: Script) -> Sign? {
  claim every only: Sign {
    (result == only) == (only.script == script and @is_only_candidate(sign, only))
  }

  claim if result is some(only) {
    every reading: Reading {
      if @allows(reading) { reading.word(sign) == reading.word(only) }
    }
  }

  var found: Place? = none
  for place in 0..word_count {
    if not @may_match(sign, Sign { script, place }) { continue }
    if found is not none { return none }
    found = place
  }

  only = Sign { script, place: try found }
  prove @has_no_other(sign, only)
  prove every reading: Reading {
    if @allows(reading) { reading.word(sign) == reading.word(only) }
  } by {
    last_candidate_matches(self, reading, sign, only)
  }

  only
}

pub fn Grid.note(edit self, clue: Clue) {
  claim @is_within(old self) and @has_noted(clue)
  claim every reading: Reading {
    @allows(reading) == ((old self).allows(reading) and agrees(reading, clue))
  }

  match clue {
    :parallel(a, b) => @compare(a, b)
    :confirmed(pair) => @join(pair.first, pair.second)
    :refuted(pair) => @cross_out(pair.first, pair.second)
  }

  prove every reading: Reading {
    if @allows(reading) { agrees(reading, clue) }
  } by {
    noted_clue_agrees(self, reading, clue)
  }
}

fn Grid.cross_out(edit self, a: Sign, b: Sign) {
  claim every x: Sign, y: Sign {
    @may_match(x, y)
      == ((old self).may_match(x, y) and not (x == a and y == b) and not (x == b and y == a))
  }

  claim every reading: Reading {
    @allows(reading) == ((old self).allows(reading) and reading.word(a) != reading.word(b))
  }

  @rows[a.script][a.place][b.script][b.place] = false
  @rows[b.script][b.place][a.script][a.place] = false
}

// If a and b mean the same, neither can mean another sign of its counterpart's script.
fn Grid.join(edit self, a: Sign, b: Sign) {
  claim @is_within(old self)
  claim @has_no_other(a, b) and @has_no_other(b, a)

  claim every reading: Reading {
    if (old self).allows(reading) and reading.word(a) == reading.word(b) { @allows(reading) }
  }

  for place in 0..word_count {
    if place != b.place { @cross_out(a, Sign { script: b.script, place }) }
    if place != a.place { @cross_out(b, Sign { script: a.script, place }) }
  }
}

// A sign that's on one line can't mean a sign that's missing from the other.
fn Grid.compare(edit self, a: Line, b: Line) {
  claim @is_within(old self)
  claim @has_compared(a, b)

  claim every reading: Reading {
    if (old self).allows(reading) and clues.have_same_words(reading, a, b) { @allows(reading) }
  }

  for i in 0..word_count {
    for j in 0..word_count {
      invariant every reading: Reading {
        if (old self).allows(reading) and clues.have_same_words(reading, a, b) { @allows(reading) }
      }

      invariant every x: Sign, y: Sign {
        if x.script == a.script
            and y.script == b.script
            and (x.place < i or (x.place == i and y.place < j))
            and @may_match(x, y) {
          a.has[x.place] == b.has[y.place]
        }
      }

      if a.has[i] != b.has[j] {
        @cross_out(Sign { script: a.script, place: i }, Sign { script: b.script, place: j })
      }
    }
  }
}

// Follows eliminations and chains until they cross out nothing more. That's quick, but it can miss
// a match that only a search would prove.
pub fn Grid.follow_chains(edit self) {
  claim @is_within(old self)
  claim every reading: Reading {
    if (old self).allows(reading) { @allows(reading) }
  }

  claim @is_chained()
  claim terminates

  loop {
    decreases @uncrossed_cell_count()

    before = copy self
    for script in 0..3 {
      for place in 0..word_count {
        invariant @is_within(before)
        invariant every a: Sign, b: Sign {
          if a.script == 1
              and b.script == 2
              and (script > 1 or (script == 1 and a.place < place))
              and @may_match(a, b) {
            before.is_linked(a, b, 0)
          }
        }

        @narrow(Sign { script, place }, (script + 1) % 3, (script + 2) % 3)
        @narrow(Sign { script, place }, (script + 2) % 3, (script + 1) % 3)
      }
    }

    proof narrowing_crosses_out_cells(self, before)
    if self == before { return }
  }
}

// Keeps the sign's candidates in one script that it can also reach by way of another.
fn Grid.narrow(edit self, sign: Sign, script: Script, via: Script) {
  claim @is_within(old self)
  claim every other: Sign {
    if other.script == script and @may_match(sign, other) { (old self).is_linked(sign, other, via) }
  }

  claim every reading: Reading {
    if (old self).allows(reading) { @allows(reading) }
  }

  for place in 0..word_count {
    invariant @is_within(old self)
    invariant every other: Sign {
      if other.script == script and other.place < place and @may_match(sign, other) {
        (old self).is_linked(sign, other, via)
      }
    }

    candidate = Sign { script, place }
    if @may_match(sign, candidate) and not @has_link(sign, candidate, via) {
      @cross_out(sign, candidate)
    }
  }

  if @only_candidate(sign, script) is some(only) { @join(sign, only) }
}

fn Grid.has_link(self, a: Sign, b: Sign, script: Script) -> Bool {
  claim result == @is_linked(a, b, script)
  claim every reading: Reading {
    if @allows(reading) and reading.word(a) == reading.word(b) { result }
  }

  prove every reading: Reading {
    if @allows(reading) and reading.word(a) == reading.word(b) { @is_linked(a, b, script) }
  } by {
    match_is_linked(self, reading, a, b, script)
  }

  for place in 0..word_count {
    if @may_match(a, Sign { script, place }) and @may_match(b, Sign { script, place }) {
      return true
    }
  }

  false
}

pub fn Grid.pins(self, pair: Match) -> Bool {
  @only_candidate(pair.first, pair.second.script) == pair.second
}

// How many pairs of signs from different scripts haven't been crossed out.
pub fn Grid.uncrossed_pair_count(self) -> Int {
  var count = 0
  for script in 0..3 {
    for place in 0..word_count {
      count += @candidate_count(Sign { script, place }, (script + 1) % 3)
    }
  }

  count
}
