import ./clues { Line }
import ./helpers { pair, parallel }

test "no evidence forces nothing" {
  expect forced_matches([]).is_empty()
  expect not is_conclusive([])
}

test "a likely match isn't forced" {
  expect not forces([parallel("ba do", "## ==")], pair("ba", "##"))
}

test "the search proves what following chains misses" {
  evidence = helpers.papers_that_take_a_search().map(source => source.clue())
  var grid = Grid.of(evidence)
  grid.follow_chains()
  expect not grid.pins(pair("ke", "=="))
  expect forced_matches(evidence) == [pair("ke", "==")]
}

// The model tries every way to pair the signs. To keep that quick, the first words are given.
const given_words = 3

// For each script, the word at each place.
type Pairing = [List<Int>; 3]

fn orders() -> List<List<Int>> {
  var all: List<List<Int>> = [List.filled_by(given_words, word => word)]
  for _ in given_words..word_count {
    var longer = List<List<Int>>()
    for order in all {
      for word in given_words..word_count {
        if not order.has(word) { longer.push(order + [word]) }
      }
    }

    all = longer
  }

  all
}

fn model_word(pairing: Pairing, sign: Sign) -> Int { pairing[sign.script][sign.place] }

fn model_has(pairing: Pairing, pair: Match) -> Bool {
  model_word(pairing, pair.first) == model_word(pairing, pair.second)
}

fn model_words(pairing: Pairing, line: Line) -> List<Int> {
  line.signs().map(sign => model_word(pairing, sign)).sorted()
}

fn model_agrees(pairing: Pairing, clue: Clue) -> Bool {
  match clue {
    :parallel(a, b) => model_words(pairing, a) == model_words(pairing, b)
    :confirmed(pair) => model_has(pairing, pair)
    :refuted(pair) => not model_has(pairing, pair)
  }
}

fn random_clue(truth: Reading, edit rng: Rng) -> Clue {
  script = rng.below(3)
  other_script = (script + rng.between(1, 2)) % 3
  a = Sign { script, place: rng.between(given_words, word_count - 1) }
  b = Sign { script: other_script, place: rng.between(given_words, word_count - 1) }
  if rng.chance(0.7) {
    claimed = Match.between(a, b) else panic("the scripts differ")
    return if truth.has(claimed) { :confirmed(claimed) } else { :refuted(claimed) }
  }

  var line = Line { script, has: [false; word_count] }
  for _ in 0..4 { line.has[rng.below(word_count)] = true }
  :parallel(line, line.translated(truth, other_script))
}

test "forces just the matches that are in every pairing that fits" (seed: Int) {
  var rng = random.new(seed), truth = Reading.shuffled(edit rng), evidence = List<Clue>()
  for word in 0..given_words {
    for script in 0..3 { truth.assign(Sign { script, place: word }, word) }
    evidence.append(truth.matches_for(word).map(given => Clue.confirmed(given)))
  }

  for _ in 0..rng.below(14) { evidence.push(random_clue(truth, edit rng)) }

  var fitting = List<Pairing>()
  all_orders = orders()
  for wedge in all_orders {
    for tower in all_orders {
      pairing: Pairing = [all_orders[0], wedge, tower]
      if evidence.all(clue => model_agrees(pairing, clue)) { fitting.push(pairing) }
    }
  }

  expected = truth.matches().filter(pair => fitting.all(pairing => model_has(pairing, pair)))
  expect Set.of(forced_matches(evidence)) == Set.of(expected)
  expect is_conclusive(evidence) == (fitting.size == 1)

  sign = Sign { script: rng.below(3), place: rng.below(word_count) }
  script = (sign.script + rng.between(1, 2)) % 3
  expect possible_meanings(evidence, sign, script) == signs.signs_of(script).filter(
    other => fitting.any(pairing => model_word(pairing, sign) == model_word(pairing, other))
  )

  imagined = imagine(evidence, edit rng).matches()
  expect fitting.any(pairing => imagined.all(pair => model_has(pairing, pair)))
}
