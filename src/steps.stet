// The numbered steps of an explanation, and the check that they have to pass before they're shown.
import ./clues { Clue, Line, fits }
import ./deduction
import ./reading { Reading }
import ./signs { Match, Sign, word_count }
import ./sources { Conclusion, Source, all_agree }

// That a sign means one of these signs of another script.
pub data Fact { sign: Sign, options: Line } where sign.script != options.script

pub type Rule =
  | allowed  // It's what a fragment or a paper allows.
  | taken(Line, List<Sign>)  // One or two signs are taken, by as many others.
  | left  // The earlier steps leave nothing else.
  | chain(Line)  // The sign means one of these in the third script, by the first earlier step.
  | cases  // It takes trying each case.

// `sources` and `earlier` are what the step names. `earlier` has positions in the list of steps.
pub data Step { fact: Fact, rule: Rule, sources: List<Source> = [], earlier: List<Size> = [] }

pub spec fn Fact.holds(self, reading: Reading) -> Bool {
  @options.has[reading.counterpart(@sign, @options.script).place]
}

// That the sign means the other, or that it doesn't.
pub fn Fact.about(sign: Sign, other: Sign, is_match: Bool) -> Fact {
  var has = [not is_match; word_count]
  has[other.place] = is_match
  Fact { sign, options: Line { script: other.script, has } }
}

// Whether it's shorter to say what the sign may mean than what it doesn't.
pub fn Fact.has_few_options(self) -> Bool { 2 * @options.size() < word_count }

// A conclusion can be stated about either of its signs.
pub fn statements_of(conclusion: Conclusion) -> List<Fact> {
  claim every fact in result {
    every reading: Reading {
      fact.holds(reading) == (reading.has(conclusion.pair) == conclusion.is_match)
    }
  }

  Match { first, second } = conclusion.pair
  [Fact.about(first, second, conclusion.is_match), Fact.about(second, first, conclusion.is_match)]
}

fn Fact.crossed_out(self) -> List<Match> {
  claim every reading: Reading {
    @holds(reading) == every pair in result { not reading.has(pair) }
  }

  @options.others().signs().map(other => Match.joining(@sign, other))
}

fn Fact.clues(self) -> List<Clue> {
  claim every reading: Reading { fits(reading, result) == @holds(reading) }

  @crossed_out().map(pair => Clue.refuted(pair))
}

// Whether there's no way to read the stone that fits all that the step names, and not its fact.
pub spec fn follows(step: Step, before: [Step]) -> Bool {
  (every at in step.earlier { at < before.size }) and every reading: Reading {
    if all_agree(reading, step.sources)
        and every at in step.earlier { before[at].fact.holds(reading) } {
      step.fact.holds(reading)
    }
  }
}

fn is_sound(step: Step, before: [Step]) -> Bool {
  claim if result { follows(step, before) }

  if step.earlier.any(at => at >= before.size) { return false }
  var evidence = sources.evidence_in(step.sources)
  for at in step.earlier {
    invariant every reading: Reading {
      if all_agree(reading, step.sources)
          and every cited in step.earlier { before[cited].fact.holds(reading) } {
        fits(reading, evidence)
      }
    }

    evidence.append(before[at].fact.clues())
  }

  step.fact.crossed_out().all(pair => deduction.rules_out(evidence, pair))
}

pub spec fn is_explanation(steps: [Step], listed: [Source], conclusion: Conclusion) -> Bool {
  (every at in 0..steps.size { follows(steps[at], steps[..at]) })
    // The steps name all the listed sources, and no others.
    and (every step in steps {
      every source in step.sources { listed.has(source) }
    })
    and (every source in listed {
      any step in steps { step.sources.has(source) }
    })
    // Each step is named by a later one, except for the last, which is the conclusion.
    and (every at in 0..steps.size - 1 {
      any step in steps { step.earlier.has(at) }
    })
    and steps.last() is some(last)
    and every reading: Reading {
      last.fact.holds(reading) == (reading.has(conclusion.pair) == conclusion.is_match)
    }
}

pub fn check(steps: [Step], listed: [Source], conclusion: Conclusion) -> Bool {
  claim if result { is_explanation(steps, listed, conclusion) }

  for at, step in steps {
    if not is_sound(step, steps[..at]) { return false }
    if not step.sources.all(source => listed.has(source)) { return false }
    if at < steps.size - 1 and not steps.any(later => later.earlier.has(at)) { return false }
  }

  listed.all(source => steps.any(step => step.sources.has(source)))
    and steps.last() is some(last)
    and statements_of(conclusion).has(last.fact)
}
