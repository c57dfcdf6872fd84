// What a scholar can know, and what it means for a reading to agree with it.
import ./reading { Reading }
import ./signs { Match, Script, Sign, signs_of, word_count }

// The signs of one line of text. A line keeps no word order, so its order can't give a match away.
pub data Line { script: Script, has: [Bool; word_count] }

pub type Clue =
  | parallel(Line, Line)  // The two lines have the same words.
  | confirmed(Match)
  | refuted(Match)

pub fn Line.signs(self) -> List<Sign> { signs_of(@script).filter(sign => @has[sign.place]) }

pub fn Line.size(self) -> Size { @has.count(has => has) }

// The rest of the script's signs.
pub fn Line.others(self) -> Line {
  var has = @has
  for place in 0..word_count { has[place] = not @has[place] }
  Line { script: @script, has }
}

pub Line is Shown {
  fn text(self) -> Text { @signs().map(sign => sign.glyph()).join(" ") }
}

// Writes the same words in another script.
pub fn Line.translated(self, reading: Reading, script: Script) -> Line {
  claim result.script == script and have_same_words(reading, self, result)

  var has = [false; word_count]
  for place in 0..word_count {
    has[place] = @has[reading.counterpart(Sign { script, place }, @script).place]
  }

  Line { script, has }
}

pub spec fn have_same_words(reading: Reading, a: Line, b: Line) -> Bool {
  every word in 0..word_count {
    a.has[reading.sign(a.script, word).place] == b.has[reading.sign(b.script, word).place]
  }
}

pub spec fn agrees(reading: Reading, clue: Clue) -> Bool {
  match clue {
    :parallel(a, b) => have_same_words(reading, a, b)
    :confirmed(pair) => reading.has(pair)
    :refuted(pair) => not reading.has(pair)
  }
}

pub spec fn fits(reading: Reading, evidence: [Clue]) -> Bool {
  every clue in evidence { agrees(reading, clue) }
}

// Evidence forces a match if there's no way to read the stone without it.
pub spec fn is_forced(evidence: [Clue], pair: Match) -> Bool {
  every reading: Reading {
    if fits(reading, evidence) { reading.has(pair) }
  }
}

// Evidence rules a match out if there's no way to read the stone with it.
pub spec fn is_ruled_out(evidence: [Clue], pair: Match) -> Bool {
  every reading: Reading {
    if fits(reading, evidence) { not reading.has(pair) }
  }
}

// Whether the evidence leaves nothing to guess: all the readings that fit have the same matches.
pub spec fn settles(evidence: [Clue]) -> Bool {
  every reading: Reading, pair: Match {
    if fits(reading, evidence) and reading.has(pair) { is_forced(evidence, pair) }
  }
}
