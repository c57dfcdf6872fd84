// The stone: its fragments, and the true reading that they all agree with.
import random { Rng }
import ./clues { Clue, Line, agrees, have_same_words, settles }
import ./deduction
import ./inscription { Inscription, Verse }
import ./reading { Reading }
import ./signs { Script, Sign, word_count }

pub const fragment_count = inscription.verse_count

pub type FragmentId = Int where 0 <= it < fragment_count

// One verse. Anyone can read its face, a crust hides a second script, and the third has broken off.
pub data Fragment { face: Line, crusted: Line }

// What anyone can see of a fragment without studying it.
pub data Exhibit { face: Line, crusted_script: Script }

pub type Stone {
  pub readonly truth: Reading,
  pub readonly text: Inscription,
  pub readonly fragments: List<Fragment>,
}
  claim @fragments.size == fragment_count
  // No fragment lies.
  claim every fragment in @fragments { have_same_words(@truth, fragment.face, fragment.crusted) }
  // Every stone can be read without guessing.
  claim settles(@fragments.map(fragment => fragment.clue()))

pub fn Fragment.clue(self) -> Clue { :parallel(@face, @crusted) }

// Makes a stone whose fragments, taken together, force every match.
pub fn Stone.carve(edit rng: Rng) -> Stone {
  loop {
    truth = Reading.shuffled(edit rng)
    text = inscription.compose(edit rng)
    var fragments = List<Fragment>()
    for id in 0..fragment_count { fragments.push(break_off(id, text.verses[id], truth)) }

    evidence = fragments.map(fragment => fragment.clue())
    if deduction.is_conclusive(evidence) { return Stone { truth, text, fragments } }
  }
}

// The fragments are shared equally among the three pairs of scripts. Those of a pair all show the
// same script, so that a scholar can see which ones overlap.
fn break_off(id: FragmentId, verse: Verse, truth: Reading) -> Fragment {
  claim have_same_words(truth, result.face, result.crusted)

  script = id / (fragment_count / 3)
  var face = Line { script, has: [false; word_count] }
  for word in verse.words { face.has[truth.sign(script, word).place] = true }
  Fragment { face, crusted: face.translated(truth, (script + 1) % 3) }
}

pub fn Stone.exhibits(self) -> List<Exhibit> {
  @fragments.map(piece => Exhibit { face: piece.face, crusted_script: piece.crusted.script })
}

// The English for what this sign means.
pub fn Stone.noun(self, sign: Sign) -> Text { @text.nouns[@truth.word(sign)] }

// What a scholar learns by studying this fragment.
pub fn Stone.clue(self, id: FragmentId) -> Clue {
  claim agrees(@truth, result)

  @fragments[id].clue()
}

fn carved(seed: Int) -> Stone {
  var rng = random.new(seed)
  Stone.carve(edit rng)
}

test "both lines of a fragment spell out its verse" (seed: Int) {
  stone = carved(seed)
  for id, fragment in stone.fragments {
    expect fragment.face.script != fragment.crusted.script
    for line in [fragment.face, fragment.crusted] {
      words = line.signs().map(sign => stone.truth.word(sign))
      expect words.sorted() == stone.text.verses[id].words.sorted()
    }
  }
}

test "the fragments force the true reading" (seed: Int) {
  stone = carved(seed)
  evidence = List.filled_by(fragment_count, id => stone.clue(id))
  expect Set.of(deduction.forced_matches(evidence)) == Set.of(stone.truth.matches())
}
