// Tells the player what came of their move. It's drawn from their own View, and from what the
// rivals said aloud, so it can't give a secret away.
import ./game { Move, Refusal, View }
import ./journal { Paper, Scholar }
import ./pages
import ./rival { Decision }
import ./signs { Match }
import ./wording

pub fn refusal(reason: Refusal) -> Text {
  match reason {
    :already_studied => "You've studied that one. Type fragments to see it again."
    :already_published(paper) if paper.verdict == :wrong => "That has already been refuted."
    :already_published(paper) =>
      "{paper.author.title} published that already, and only the first claim counts."
    :game_over => "The stone has been read."
  }
}

// `view` is the player's once the round is over, and `rival_decisions` are in turn order.
pub fn round_and_prompt(view: View, move: Move, rival_decisions: [Decision]) -> Text {
  "{round(view, move, rival_decisions)}\n\n{pages.prompt(view)}"
}

pub fn round(view: View, move: Move, rival_decisions: [Decision]) -> Text {
  var lines = own_turn(view, move), scholar = view.me
  for decision in rival_decisions {
    scholar = scholar.next()
    lines.append(rival_turn(view, scholar, decision))
  }

  lines.join("\n")
}

fn own_turn(view: View, move: Move) -> List<Text> {
  match move {
    :study(id) => {
      fragment = view.fragment(id) else panic("a study cleans its fragment")
      ["You study {wording.both_lines(id, fragment)}"]
    }
    :publish(pair) => {
      paper = view.papers[place_in_journal(view, pair)]
      basis = if paper.is_proven { "and your evidence proves it" } else { "as a conjecture" }
      ["You publish that {pair}, {basis}.", outcome(paper)]
    }
  }
}

fn rival_turn(view: View, scholar: Scholar, decision: Decision) -> List<Text> {
  match decision.move {
    :study(id) => {
      aside = if decision.is_holding_back {
        " slips a finished paper into a drawer, and"
      } else {
        ""
      }

      ["{scholar.title}{aside} studies fragment {id + 1}."]
    }
    :publish(pair) => rival_paper(view, place_in_journal(view, pair), decision)
  }
}

fn rival_paper(view: View, at: Size, decision: Decision) -> List<Text> {
  paper = view.papers[at]
  basis = if paper.is_proven { "and calls it proven" } else { "as a conjecture" }
  var lines: List<Text> = [
    "{paper.author.title} publishes that {paper.pair}, {basis}.",
    "  \"{remark(decision)}\"",
    outcome(paper),
  ]

  unlocked = view.with_first_papers(at + 1).newly_provable(view.with_first_papers(at)).size
  if unlocked > 0 {
    lines.push("  That unlocks {unlocked.with_noun("match", "matches")} for you!")
  }

  lines
}

fn place_in_journal(view: View, pair: Match) -> Size {
  view.papers.find_where(paper => paper.pair == pair) else panic("every claim is in the journal")
}

// A rival's estimate of what their claim gives away.
fn remark(decision: Decision) -> Text {
  count = decision.giveaway.round().to_int() else panic("an estimate is a small number")
  if count == 0 { return "I doubt this helps either of you." }
  "By my estimate this gives away {count.with_noun("match", "matches")}. So be it."
}

fn outcome(paper: Paper) -> Text {
  points = wording.points(paper.verdict)
  match paper.verdict {
    :link => "  A new link: {points}."
    :footnote => "  A footnote, since the journal implied it: {points}."
    :wrong => "  Wrong: {points}. Now everyone knows that those signs differ."
    :breakthrough => {
      noun = paper.noun else panic("a breakthrough reads its word")
      "  A breakthrough: {points}. The word is read at last, and it's \"{noun}\"."
    }
  }
}
