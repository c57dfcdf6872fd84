// Lemmas about the lines that a crust may hide.
part of advice

proof fn same_words_same_size(reading: Reading, a: Line, b: Line) {
  claim if have_same_words(reading, a, b) { a.size() == b.size() }

  // Neither line is longer than the other.
  if have_same_words(reading, a, b) {
    is_no_longer(reading, a, b)
    is_no_longer(reading, b, a)
  }
}

// Each sign of the first line has a counterpart of its own on the second.
proof fn is_no_longer(reading: Reading, a: Line, b: Line) {
  require have_same_words(reading, a, b)
  claim a.size() <= b.size()

  spec on_a = range_list(0, word_count).filter(place => a.has[place])
  spec on_b = range_list(0, word_count).filter(place => b.has[place])
  prove on_a.size == a.size()
  prove on_b.size == b.size()
  pigeonhole(
    on_a,
    place => reading.sign(b.script, reading.word(Sign { script: a.script, place })).place,
    on_b,
  )
}
