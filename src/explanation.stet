// Answers `why`. It's drawn from the player's own View, so it knows no more than they do.
import ./clues { Clue }
import ./deduction
import ./game { View }
import ./journal { Paper }
import ./pages
import ./signs { Match, Script, Sign }
import ./sources { Source }

pub fn why(view: View, pair: Match) -> Text {
  held = sources.held_by(view)
  conclusion = sources.conclude(held, pair) else return open_pair(view.evidence, pair)
  chosen = sources.choose(held, conclusion)
  """
    Your evidence {if conclusion.is_match { "proves" } else { "rules out" }} that {pair}.
    That rests on:
    {chosen.map(source => "  {in_full(source)}").join("\n")}
    """
}

fn in_full(source: Source) -> Text {
  match source {
    :fragment(id, fragment) =>
      "fragment {id + 1}:  {fragment.face}  has the same words as  {fragment.crusted}"
    :paper(paper) => "{whose(paper)} that {paper.pair}"
  }
}

// Names sources in a sentence, with fragments by number alone.
pub fn in_brief(chosen: [Source]) -> Text {
  var ids = List<Int>(), phrases = List<Text>()
  for source in chosen {
    match source {
      :fragment(id, _) => ids.push(id)
      :paper(_) => phrases.push(in_full(source))
    }
  }

  if not ids.is_empty() { phrases.insert(0, numbered("fragment", ids)) }
  if phrases.size > 1 { phrases[phrases.size - 1].insert(0, "and ") }
  phrases.join(", ")
}

// Counts from 1, as in "fragments 2 and 3".
fn numbered(noun: Str, indexes: [Int]) -> Text {
  numbers = pages.series(indexes.map(index => "{index + 1}"), "and")
  if indexes.size == 1 { "{noun} {numbers}" } else { "{noun}s {numbers}" }
}

fn whose(paper: Paper) -> Text {
  owner: Text = if paper.author == :you { "your" } else { "{paper.author.title}'s" }
  if paper.verdict == :wrong { "{owner} wrong paper" } else { "{owner} paper" }
}

fn open_pair(evidence: [Clue], pair: Match) -> Text {
  """
    Your evidence leaves open whether {pair}.
      {could_mean(evidence, pair.first, pair.second.script)}
      {could_mean(evidence, pair.second, pair.first.script)}
    """
}

fn could_mean(evidence: [Clue], sign: Sign, script: Script) -> Text {
  meanings = deduction.possible_meanings(evidence, sign, script)
  "{sign.glyph()} could mean {pages.alternatives(meanings)}."
}
