// The reply to `why`. It's drawn from the player's own View, so it knows no more than they do.
import ./advice
import ./citations
import ./clues { Clue, Line }
import ./deduction
import ./derivation
import ./game { View }
import ./signs { Match, Script, Sign, script_names }
import ./sources
import ./steps { Fact, Step }
import ./stone { Fragment, FragmentId }
import ./wording { in_brief, in_full, numbered, series, whose, wrapped }

pub fn why(view: View, pair: Match) -> Text {
  held = sources.held_by(view)
  conclusion = sources.conclude(held, pair) else return open_pair(view, pair)
  chosen = citations.choose(held, conclusion)
  grounds = """
    Your evidence {if conclusion.is_match { "proves" } else { "rules out" }} that {pair}.
    That rests on:
    {chosen.map(source => "  {in_full(source)}").join("\n")}
    """

  if chosen.any(source => source.is_paper_on(pair)) { return grounds }
  "{grounds}\nStep by step:\n{step_by_step(derivation.find_steps(chosen, conclusion))}"
}

fn one_of(listed: [Sign]) -> Text { series(listed.map(sign => "{sign.glyph()}"), "or") }

fn all_of(listed: [Sign]) -> Text { series(listed.map(sign => "{sign.glyph()}"), "and") }

fn step_by_step(found: [Step]) -> Text {
  List
    .filled_by(found.size, at => {
      number = "{at + 1}".pad_start(3)
      wrapped("{number}. {statement(found[at].fact)}, {reason(found[at])}.", indent: 5)
    })
    .join("\n")
}

// A fact about one pair has its signs in a paper's order.
fn statement(fact: Fact) -> Text {
  [other] = telling_signs(fact) else return "{fact.sign.glyph()} {predicate(fact)}"
  Match { first, second } = Match.joining(fact.sign, other)
  "{first.glyph()} {verb(fact)} {second.glyph()}"
}

fn predicate(fact: Fact) -> Text { "{verb(fact)} {one_of(telling_signs(fact))}" }

fn verb(fact: Fact) -> Str {
  if fact.has_few_options() { "means" } else { "doesn't mean" }
}

// The signs that are left or the ones that are crossed out, whichever are fewer.
fn telling_signs(fact: Fact) -> List<Sign> {
  if fact.has_few_options() { fact.options.signs() } else { fact.options.others().signs() }
}

fn reason(step: Step) -> Text {
  fact = step.fact
  match step.rule {
    :allowed => match step.sources[0] {
      :fragment(id, fragment) => fragment_reason(fact, id, fragment)
      :paper(paper) => "as {whose(paper)} showed"
    }
    :taken(gone, takers) => {
      (is_or_are, how) = if takers.size == 1 { ("is", "") } else { ("are", " between them") }
      cited = numbered("step", step.earlier.sorted())
      "because {all_of(gone.signs())} {is_or_are} taken by {all_of(takers)}{how} ({cited})"
    }
    :left => {
      noun = if fact.options.size() == 1 { "sign" } else { "signs" }
      cited = numbered("step", step.earlier.sorted())
      "the only {script_names[fact.options.script]} {noun} left for {fact.sign.glyph()} by {cited}"
    }
    :chain(via) => {
      middle = one_of(via.signs())
      start = "{fact.sign.glyph()} means {middle} ({numbered("step", step.earlier[..1])})"
      "because {start}, and {onward(fact, via)} ({numbered("step", step.earlier[1..].sorted())})"
    }
    :cases => "though that takes trying each case, given {in_brief(step.sources)}"
  }
}

fn fragment_reason(fact: Fact, id: FragmentId, fragment: Fragment) -> Text {
  glyph = fact.sign.glyph()
  if fact.has_few_options() { return "because {glyph} is on fragment {id + 1}" }
  names = all_of(telling_signs(fact))
  if (fragment.face.signs() + fragment.crusted.signs()).has(fact.sign) {
    "because fragment {id + 1} has {glyph} but not {names}"
  } else {
    "because fragment {id + 1} has {names} but not {glyph}"
  }
}

// The second half of a chain, which goes on from the third script.
fn onward(fact: Fact, via: Line) -> Text {
  if via.signs() is [middle] { return "{middle.glyph()} {predicate(fact)}" }
  ends = one_of(telling_signs(fact))
  "{if fact.has_few_options() { "each" } else { "none" }} of those means {ends}"
}

fn open_pair(view: View, pair: Match) -> Text {
  evidence = view.evidence()
  """
    Your evidence leaves open whether {pair}.
      {could_mean(evidence, pair.first, pair.second.script)}
      {could_mean(evidence, pair.second, pair.first.script)}
    {what_to_study(view, pair)}
    """
}

fn could_mean(evidence: [Clue], sign: Sign, script: Script) -> Text {
  meanings = deduction.possible_meanings(evidence, sign, script)
  "{sign.glyph()} could mean {one_of(meanings)}."
}

fn what_to_study(view: View, pair: Match) -> Text {
  match advice.fragment_to_settle(view, pair) {
    some(id) => "Studying fragment {id + 1} would settle it."
    none => "No single study is sure to settle it."
  }
}
