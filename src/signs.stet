// The three scripts, their signs, and the matches that can be claimed between them.

// The stone's text has this many different words, so each script has this many signs.
pub const word_count = 7

// The signs of all three scripts together.
pub const sign_count = 3 * word_count

// The matches in any one reading: a word's three signs make three pairs.
pub const match_count = 3 * word_count

pub type Script = Int where 0 <= it < 3

// Where a sign comes in its script's own order, which says nothing about its meaning.
pub type Place = Int where 0 <= it < word_count

pub data Sign { script: Script, place: Place }

// Two signs that may mean the same. Their order is fixed, so a match has only one spelling.
pub data Match { first: Sign, second: Sign } where first.script < second.script

pub const script_names: [Str; 3] = ["River", "Wedge", "Tower"]

const glyphs: [[Str; word_count]; 3] = [
  ["ba", "do", "ke", "li", "mu", "ra", "so"],
  ["<>", "##", "/\\", "==", ">>", "|+", "::"],
  ["AX", "EZ", "IV", "OK", "UL", "YR", "ET"],
]

pub fn signs_of(script: Script) -> List<Sign> {
  List.filled_by(word_count, place => Sign { script, place })
}

// The script that's neither of these two.
pub fn third_script(a: Script, b: Script) -> Script {
  require a != b
  claim result != a and result != b

  3 - a - b  // The three scripts are numbered 0, 1 and 2, which add up to 3.
}

pub fn Sign.glyph(self) -> Str { glyphs[@script][@place] }

// Finds the sign that's written this way, in either case.
pub fn Sign.parse(text: Str) -> Sign? {
  for script in 0..3 {
    for sign in signs_of(script) {
      if sign.glyph().equals_no_case_ascii(text) { return sign }
    }
  }

  none
}

// Returns none if the two signs are in the same script.
pub fn Match.between(a: Sign, b: Sign) -> Match? {
  if a.script == b.script { return none }
  if a.script < b.script { Match { first: a, second: b } } else { Match { first: b, second: a } }
}

pub fn Match.joining(a: Sign, b: Sign) -> Match {
  Match.between(a, b) else panic("a match joins two scripts")
}

pub Match is Shown {
  fn text(self) -> Text { "{@first.glyph()} means {@second.glyph()}" }
}

test "every sign is found by its own glyph, in either case" {
  sign = Sign { script: each(0..3), place: each(0..word_count) }
  expect Sign.parse(sign.glyph().lower_ascii()) == sign
  expect Sign.parse(sign.glyph().upper_ascii()) == sign
}

expect Sign.parse("zz") is none

test "a match is the same whichever sign comes first" (a: Sign, b: Sign) {
  expect Match.between(a, b) == Match.between(b, a)
  expect (Match.between(a, b) is none) == (a.script == b.script)
}
