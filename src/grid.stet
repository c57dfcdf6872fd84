// The grid of a logic puzzle: which signs may still mean the same. Each step is proved to keep
// every reading that it should.
import ./clues { Clue, Line, agrees, fits }
import ./reading { Reading }
import ./signs { Match, Place, Script, Sign, word_count }

// Whether a sign may mean the same as each sign of each script.
type Row = [[Bool; word_count]; 3]

pub type Grid { rows: [[Row; word_count]; 3] }

// Whether none of the reading's matches has been crossed out.
pub spec fn Grid.allows(self, reading: Reading) -> Bool {
  every a: Sign, b: Sign {
    if reading.word(a) == reading.word(b) { @is_open(a, b) }
  }
}

// Crosses out what each clue rules out by itself, and follows no chain.
pub fn Grid.of(evidence: [Clue]) -> Grid {
  claim every reading: Reading {
    if fits(reading, evidence) { result.allows(reading) }
  }

  var grid = Grid { rows: [[[[true; word_count]; 3]; word_count]; 3] }
  for script in 0..3 {
    for place in 0..word_count { grid.join(Sign { script, place }, Sign { script, place }) }
  }

  for clue in evidence { grid.note(clue) }
  grid
}

pub fn Grid.is_open(self, a: Sign, b: Sign) -> Bool { @rows[a.script][a.place][b.script][b.place] }

pub fn Grid.candidates(self, sign: Sign, script: Script) -> List<Sign> {
  claim every reading: Reading {
    if @allows(reading) { result.has(reading.counterpart(sign, script)) }
  }

  signs.signs_of(script).filter(other => @is_open(sign, other))
}

pub fn Grid.candidate_count(self, sign: Sign, script: Script) -> Int {
  @rows[sign.script][sign.place][script].count(is_open => is_open)
}

// Returns the sign's counterpart in this script, if just one candidate is left.
pub fn Grid.only_candidate(self, sign: Sign, script: Script) -> Sign? {
  claim if result is some(only) {
    every reading: Reading {
      if @allows(reading) { reading.word(sign) == reading.word(only) }
    }
  }

  var found: Place? = none
  for place in 0..word_count {
    if not @is_open(sign, Sign { script, place }) { continue }
    if found is not none { return none }
    found = place
  }

  Sign { script, place: try found }
}

pub fn Grid.note(edit self, clue: Clue) {
  claim every reading: Reading {
    if (old self).allows(reading) and agrees(reading, clue) { @allows(reading) }
  }

  match clue {
    :parallel(a, b) => @compare(a, b)
    :confirmed(pair) => @join(pair.first, pair.second)
    :refuted(pair) => @cross_out(pair.first, pair.second)
  }
}

fn Grid.cross_out(edit self, a: Sign, b: Sign) {
  claim every reading: Reading {
    if (old self).allows(reading) and reading.word(a) != reading.word(b) { @allows(reading) }
  }

  @rows[a.script][a.place][b.script][b.place] = false
  @rows[b.script][b.place][a.script][a.place] = false
}

// If a and b mean the same, neither can mean another sign of its counterpart's script.
fn Grid.join(edit self, a: Sign, b: Sign) {
  claim every reading: Reading {
    if (old self).allows(reading) and reading.word(a) == reading.word(b) { @allows(reading) }
  }

  for place in 0..word_count {
    if place != b.place { @cross_out(a, Sign { script: b.script, place }) }
    if place != a.place { @cross_out(b, Sign { script: a.script, place }) }
  }
}

// A sign that's on one line can't mean a sign that's missing from the other.
fn Grid.compare(edit self, a: Line, b: Line) {
  claim every reading: Reading {
    if (old self).allows(reading) and clues.have_same_words(reading, a, b) { @allows(reading) }
  }

  for i in 0..word_count {
    for j in 0..word_count {
      if a.has[i] != b.has[j] {
        @cross_out(Sign { script: a.script, place: i }, Sign { script: b.script, place: j })
      }
    }
  }
}

// Follows eliminations and chains until they cross out nothing more. That's quick, but it can miss
// a match that only a search would prove.
pub fn Grid.follow_chains(edit self) {
  claim every reading: Reading {
    if (old self).allows(reading) { @allows(reading) }
  }

  loop {
    before = copy self
    for script in 0..3 {
      for place in 0..word_count {
        @narrow(Sign { script, place }, (script + 1) % 3, (script + 2) % 3)
        @narrow(Sign { script, place }, (script + 2) % 3, (script + 1) % 3)
      }
    }

    if self == before { return }
  }
}

// Keeps the sign's candidates in one script that it can also reach by way of another.
fn Grid.narrow(edit self, sign: Sign, script: Script, via: Script) {
  claim every reading: Reading {
    if (old self).allows(reading) { @allows(reading) }
  }

  for place in 0..word_count {
    candidate = Sign { script, place }
    if @is_open(sign, candidate) and not @has_link(sign, candidate, via) {
      @cross_out(sign, candidate)
    }
  }

  if @only_candidate(sign, script) is some(only) { @join(sign, only) }
}

// Whether some sign of this script may mean both a and b.
fn Grid.has_link(self, a: Sign, b: Sign, script: Script) -> Bool {
  claim every reading: Reading {
    if @allows(reading) and reading.word(a) == reading.word(b) { result }
  }

  for place in 0..word_count {
    if @is_open(a, Sign { script, place }) and @is_open(b, Sign { script, place }) { return true }
  }

  false
}

pub fn Grid.pins(self, pair: Match) -> Bool {
  @only_candidate(pair.first, pair.second.script) == pair.second
}

// How many matches are still possible.
pub fn Grid.open_count(self) -> Int {
  var count = 0
  for script in 0..3 {
    for place in 0..word_count {
      count += @candidate_count(Sign { script, place }, (script + 1) % 3)
    }
  }

  count
}
