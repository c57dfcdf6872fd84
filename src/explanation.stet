// Answers `why`. It's drawn from the player's own View, so it knows no more than they do.
import ./clues { Clue }
import ./deduction
import ./game { View }
import ./journal { Paper }
import ./pages
import ./signs { Match, Script, Sign }
import ./sources { Source }

pub fn why(view: View, pair: Match) -> Text {
  held = sources.held_by(view)
  conclusion = sources.conclude(held, pair) else return open_pair(view.evidence, pair)
  chosen = sources.choose(held, conclusion)
  """
    Your evidence {if conclusion.is_match { "proves" } else { "rules out" }} that {pair}.
    That rests on:
    {chosen.map(source => "  {in_full(source)}").join("\n")}
    """
}

fn in_full(source: Source) -> Text {
  match source {
    :fragment(id, fragment) =>
      "fragment {id + 1}:  {fragment.face}  has the same words as  {fragment.crusted}"
    :paper(paper) => "{whose(paper)} that {paper.pair}"
  }
}

fn whose(paper: Paper) -> Text {
  owner: Text = if paper.author == :you { "your" } else { "{paper.author.title}'s" }
  if paper.verdict == :wrong { "{owner} wrong paper" } else { "{owner} paper" }
}

fn open_pair(evidence: [Clue], pair: Match) -> Text {
  """
    Your evidence leaves open whether {pair}.
      {could_mean(evidence, pair.first, pair.second.script)}
      {could_mean(evidence, pair.second, pair.first.script)}
    """
}

fn could_mean(evidence: [Clue], sign: Sign, script: Script) -> Text {
  meanings = deduction.possible_meanings(evidence, sign, script)
  "{sign.glyph()} could mean {pages.alternatives(meanings)}."
}
