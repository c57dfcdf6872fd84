// A reading says what every sign means. One is the truth, and scholars imagine others.
import random { Rng }
import ./signs { Match, Place, Script, Sign, match_count, word_count }

pub type Word = Int where 0 <= it < word_count

// The two tables undo each other, so each script has one sign for each word.
pub type Reading { words: [[Word; word_count]; 3], places: [[Place; word_count]; 3] }
  claim every script in 0..3 {
    every i in 0..word_count {
      @places[script][@words[script][i]] == i and @words[script][@places[script][i]] == i
    }
  }

// The reading in which signs mean the same if they have the same place.
pub fn Reading.in_order() -> Reading {
  Reading { words: [[0, 1, 2, 3, 4, 5, 6]; 3], places: [[0, 1, 2, 3, 4, 5, 6]; 3] }
}

pub fn Reading.shuffled(edit rng: Rng) -> Reading {
  var reading = Reading.in_order()
  for script in 0..3 {
    for place in 1..word_count {
      other = Sign { script, place: rng.below(place + 1) }
      reading.assign(Sign { script, place }, reading.word(other))
    }
  }

  reading
}

// Gives the sign this word. The sign of its script that had the word gets the old one in exchange.
pub fn Reading.assign(edit self, sign: Sign, word: Word) {
  claim @word(sign) == word
  claim every other: Sign {
    if other.script != sign.script or (other != sign and (old self).word(other) != word) {
      @word(other) == (old self).word(other)
    }
  }

  old_word = @words[sign.script][sign.place]
  old_place = @places[sign.script][word]
  @words[sign.script][old_place] = old_word
  @places[sign.script][old_word] = old_place
  @words[sign.script][sign.place] = word
  @places[sign.script][word] = sign.place
}

pub fn Reading.word(self, sign: Sign) -> Word { @words[sign.script][sign.place] }

pub fn Reading.sign(self, script: Script, word: Word) -> Sign {
  Sign { script, place: @places[script][word] }
}

pub fn Reading.counterpart(self, sign: Sign, script: Script) -> Sign {
  // Each sign has exactly one counterpart in each script.
  claim result.script == script and @word(result) == @word(sign)
  claim every other: Sign {
    if other.script == script and @word(other) == @word(sign) { other == result }
  }

  @sign(script, @word(sign))
}

pub fn Reading.has(self, pair: Match) -> Bool { @word(pair.first) == @word(pair.second) }

// The three matches among a word's signs.
pub fn Reading.matches_for(self, word: Word) -> List<Match> {
  claim result.size == 3
  claim every pair: Match {
    result.has(pair) == (@has(pair) and @word(pair.first) == word)
  }

  river = @sign(0, word)
  wedge = @sign(1, word)
  tower = @sign(2, word)
  [
    Match { first: river, second: wedge },
    Match { first: river, second: tower },
    Match { first: wedge, second: tower },
  ]
}

pub fn Reading.matches(self) -> List<Match> {
  claim result.size == match_count
  claim every pair: Match { result.has(pair) == @has(pair) }

  var matches = List<Match>()
  for word in 0..word_count {
    invariant every pair: Match {
      matches.has(pair) == (@has(pair) and @word(pair.first) < word)
    }

    matches.append(@matches_for(word))
  }

  matches
}

test "a reading lists exactly the matches that it has" (seed: Int, pair: Match) {
  var rng = random.new(seed)
  reading = Reading.shuffled(edit rng)
  expect Set.of(reading.matches()).size == match_count
  expect reading.matches().has(pair) == reading.has(pair)
}

test "a sign's place doesn't give away its word" {
  var rng = random.new(1), counts = [0; word_count]
  sign = Sign { script: each(0..3), place: each(0..word_count) }
  for _ in 0..1400 { counts[Reading.shuffled(edit rng).word(sign)] += 1 }
  expect counts.all(count => 150 <= count <= 250)
}
