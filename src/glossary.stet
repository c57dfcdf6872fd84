// The page that ends a game. It's the only one that shows the answer.
import ./citations
import ./game { Game }
import ./journal { Paper, Scholar }
import ./reading { Word }
import ./signs { Match, word_count }
import ./sources { Conclusion, Source }
import ./wording

// What the journal doesn't tell about a paper.
pub data Backstory {
  held: List<Source>,  // What its author had to go on.
  unlocked: Size,      // How many matches it newly let the other scholars prove.
}

pub fn page(game: Game, backstories: Map<Match, Backstory>) -> Text {
  var rows: List<List<Text>> = [["Word", "Match", "Claimed by", "As", "Credit", "Unlocked"]]
  for word in 0..word_count { rows.append(entry(game, word, backstories)) }
  for at, paper in game.papers.filter(paper => paper.verdict == :wrong) {
    rows.push(row(if at == 0 { "(errata)" } else { "" }, paper, backstories))
  }

  """
    THE GLOSSARY
    {wording.columns(rows)}
    {how_it_was_read(game.papers, backstories)}
    THE STONE READS
    {game.stone.text.verses.map(verse => "  {verse.translation}").join("\n")}

    Final credit: {wording.scores(game.papers)}.
    {if game.is_over() { who_won(game.papers) } else { "You left early, so nobody wins." }}
    """
}

// A word's matches, in the order that they were published.
fn entry(game: Game, word: Word, backstories: Map<Match, Backstory>) -> List<List<Text>> {
  matches = game.stone.truth.matches_for(word)
  var rows =
    game.papers.filter(paper => matches.has(paper.pair)).map(paper => row("", paper, backstories))
  for pair in matches {
    if journal.paper_on(game.papers, pair) is none { rows.push(["", "{pair}", "nobody"]) }
  }

  rows[0][0] = game.stone.text.nouns[word]
  rows
}

fn row(heading: Text, paper: Paper, backstories: Map<Match, Backstory>) -> List<Text> {
  var cells = [heading] + wording.paper_row(paper)
  if backstories.get(paper.pair) is some(backstory) and backstory.unlocked > 0 {
    cells.push("{backstory.unlocked}")
  }

  cells
}

// Has a blank line on each side, or is just that one line if there's nothing to list.
fn how_it_was_read(papers: [Paper], backstories: Map<Match, Backstory>) -> Text {
  discoveries = papers.filter(paper => paper.is_proven and paper.verdict is :link | :breakthrough)
  if discoveries.is_empty() { return "" }
  lines = discoveries.map(paper => {
    backstory = backstories.get(paper.pair) else panic("every paper's sources are recorded")
    chosen = citations.choose(backstory.held, Conclusion { pair: paper.pair, is_match: true })
    sentence = "{paper.pair}, by {paper.author.title}, from {wording.in_brief(chosen)}."
    wording.wrapped("  {sentence}", indent: 4)
  })

  "\nHOW IT WAS READ\n{lines.join("\n")}\n"
}

fn who_won(papers: [Paper]) -> Text {
  match journal.leaders(papers) {
    [:you] => "You win. History will say that you were first to read the stone."
    [winner] => "{winner.title} wins, and will be remembered as the first to read the stone."
    leaders => "{wording.series(leaders.map(scholar => scholar.title), "and")} share the honor."
  }
}
