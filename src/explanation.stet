// Answers `why`. It's drawn from the player's own View, so it knows no more than they do.
import ./clues { Clue }
import ./deduction
import ./game { View }
import ./pages
import ./signs { Match, Script, Sign }

pub fn why(view: View, pair: Match) -> Text {
  if deduction.forces(view.evidence, pair) { return "Your evidence proves that {pair}." }
  if deduction.rules_out(view.evidence, pair) { return "Your evidence rules out that {pair}." }
  """
    Your evidence leaves open whether {pair}.
      {could_mean(view.evidence, pair.first, pair.second.script)}
      {could_mean(view.evidence, pair.second, pair.first.script)}
    """
}

fn could_mean(evidence: [Clue], sign: Sign, script: Script) -> Text {
  meanings = deduction.possible_meanings(evidence, sign, script)
  "{sign.glyph()} could mean {pages.alternatives(meanings)}."
}
