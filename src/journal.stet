// The scholars, and the public record of what they've claimed.
import ./clues { Clue }
import ./signs { Match }

pub table Scholar | title: Str {
  you             | "You"
  orlo            | "Dr. Orlo"
  quill           | "Prof. Quill"
}

pub table Verdict | credit: Int {
  discovery       | 3  // The claim is right, and the journal didn't yet force it.
  footnote        | 1  // It's right, but anyone could have worked it out from the journal.
  wrong           | -2
}

// A paper is proven if its author's evidence forced it, and otherwise it's a conjecture.
pub data Paper { author: Scholar, pair: Match, verdict: Verdict, is_proven: Bool }

pub fn Scholar.next(self) -> Scholar { Scholar.all[(Int(self) + 1) % Scholar.all.size] }

pub fn Paper.clue(self) -> Clue {
  if @verdict == :wrong { :refuted(@pair) } else { :confirmed(@pair) }
}

pub fn public_evidence(papers: [Paper]) -> List<Clue> { papers.map(paper => paper.clue()) }

pub fn paper_on(papers: [Paper], pair: Match) -> Paper? {
  papers.first_where(paper => paper.pair == pair)
}

pub fn score(papers: [Paper], scholar: Scholar) -> Int {
  papers.sum(paper => if paper.author == scholar { paper.verdict.credit } else { 0 })
}
