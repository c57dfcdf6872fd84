// Composes the text that's on the stone. The scripts write only its nouns.
import random { Rng }
import ./reading { Word }
import ./signs { word_count }

pub const verse_count = 12

pub data Verse { words: List<Word>, translation: Text }

// `nouns` has the English for each word.
pub data Inscription { nouns: List<Text>, verses: List<Verse> }

const all_nouns: List<Text> = [
  "queen", "heron", "moon", "ferryman", "ox", "storm", "child", "sea", "fox", "potter", "sun",
  "stranger", "bee", "mountain", "widow", "serpent", "thief", "wind",
]

// Each _ stands for a noun. The text always opens and closes the same way.
const opening = "In the first year, the _ woke the _."
const closing = "The _ cut this stone, so that the _ would remember the _."

const middles: List<Text> = [
  "The _ waited all winter for the _.",
  "The _ owed the _ nine jars of oil.",
  "Nobody but the _ could calm the _.",
  "The _ taught the _ to count.",
  "At the harvest, the _ married the _.",
  "The _ stole the name of the _.",
  "The _ sang until the _ slept.",
  "The _ never forgave the _.",
  "The _ hid the _ from the _.",
  "The _ judged between the _ and the _.",
  "The _ and the _ went looking for the _.",
  "The _ carried the _ home to the _.",
  "When the _ wept, the _ blamed the _.",
  "The _ dreamed that the _ had swallowed the _.",
]

// No verse repeats a noun, and no two verses have the same set of nouns.
pub fn compose(edit rng: Rng) -> Inscription {
  nouns = rng.sample(all_nouns, word_count)
  var patterns = rng.sample(middles, verse_count - 2), verses = List<Verse>()
  patterns.insert(0, opening)
  patterns.push(closing)
  for pattern in patterns {
    words = unused_words(pattern.count("_"), verses, edit rng)
    verses.push(Verse { words, translation: fill(pattern, words.map(word => nouns[word])) })
  }

  Inscription { nouns, verses }
}

fn unused_words(count: Size, verses: [Verse], edit rng: Rng) -> List<Word> {
  all_words: List<Word> = List.filled_by(word_count, word => word)
  loop {
    words = rng.sample(all_words, count)
    if verses.all(verse => verse.words.sorted() != words.sorted()) { return words }
  }
}

fn fill(pattern: Str, nouns: [Text]) -> Text {
  var sentence = ""
  for at, part in pattern.split('_').list() {
    if at > 0 { sentence.add(nouns[at - 1]) }
    sentence.add(part)
  }

  sentence
}

expect fill("The _ hid the _.", ["ox", "bee"]) == "The ox hid the bee."

test "each verse is new, and its translation has its words" (seed: Int) {
  var rng = random.new(seed)
  text = compose(edit rng)
  expect Set.of(text.verses.map(verse => verse.words.sorted())).size == verse_count
  for verse in text.verses {
    expect verse.words.all(word => verse.translation.contains("he {text.nouns[word]}"))
  }
}
